// The half of a node that stores quotes. All of it survives a crash.
import ./protocol { Answer, Ballot, Order, Promise, Proposal }
import ./quote { Number }

data Register { promised: Ballot, vote: Proposal? }

// Two numbers stand in for everything that has been erased, so an erased quote takes no room.
pub type Acceptor {
  registers: Map<Number, Register> = Map(),
  // The highest number that has been erased. It and all below it are retired.
  highest_erased: Int = 0,
  // The promise that's kept for every retired number that has no register.
  cutoff: Ballot = 0,
}

pub fn Acceptor.new() -> Acceptor { Acceptor {} }

// The lowest ballot that this node may still vote for.
pub fn Acceptor.promised(self, number: Number) -> Ballot {
  if @registers.get(number) is some(register) { return register.promised }
  if @is_retired(number) { @cutoff } else { 0 }
}

pub fn Acceptor.vote(self, number: Number) -> Proposal? { (try @registers.get(number)).vote }

pub fn Acceptor.is_retired(self, number: Number) -> Bool { number <= @highest_erased }

// The numbers that this node keeps a register for.
pub fn Acceptor.numbers(self) -> List<Number> { @registers.keys() }

pub fn Acceptor.answer(edit self, order: Order) -> Answer {
  match order {
    :prepare(number, ballot) => @prepare(number, ballot)
    :write(proposal) => @write(proposal)
    :forget(number, ballot) => @forget(number, ballot)
  }
}

// A repeated order gets the same promise, until the node has voted in that round.
fn Acceptor.prepare(edit self, number: Number, ballot: Ballot) -> Answer {
  promised = @promised(number)
  last_vote = @vote(number)
  if ballot < promised or (last_vote is some(vote) and vote.ballot == ballot) {
    return :outranked(promised)
  }

  is_retired = @is_retired(number)
  if is_retired and not @registers.has(number) {
    @cutoff = ballot  // Asking after an erased quote mustn't leave a register behind.
  } else {
    @registers[number] = Register { promised: ballot, vote: last_vote }
  }

  :promised(Promise { last_vote, is_retired })
}

fn Acceptor.write(edit self, proposal: Proposal) -> Answer {
  promised = @promised(proposal.number)
  if proposal.ballot < promised { return :outranked(promised) }
  @registers[proposal.number] = Register { promised: proposal.ballot, vote: proposal }
  :voted
}

// Every node has voted for the marker in `ballot`. The cutoff shuts out that round and all before
// it, and takes over any later promise that the register held.
fn Acceptor.forget(edit self, number: Number, ballot: Ballot) -> Answer {
  @cutoff = max(@cutoff, max(@promised(number), ballot + 1))
  @highest_erased = max(@highest_erased, number)
  _ = @registers.swap_remove(number)
  :forgot
}
