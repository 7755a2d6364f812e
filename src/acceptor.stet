// The half of a node that stores quotes. All of it survives a crash.
import ./protocol { Answer, Ballot, Order, Promise, Proposal }
import ./quote { Number }

data Register { promised: Ballot, vote: Proposal? }

pub data Pledge { number: Number, ballot: Ballot, promise: Promise }

// All that an acceptor has ever done. Only proofs keep it.
pub spec data Record {
  orders: SpecSet<Order>,
  pledges: SpecSet<Pledge>,
  votes: SpecSet<(Number, Ballot)>,
  // The marker's ballot, for the first time that each quote was forgotten.
  erasures: SpecMap<Number, Ballot>,
}

pub spec fn Record.erased_before(self, number: Number, ballot: Ballot) -> Bool {
  @erasures.get(number) is some(marked) and marked < ballot
}

pub spec fn Record.backs(self, number: Number, ballot: Ballot, answer: Answer) -> Bool {
  match answer {
    :promised(promise) => @pledges.has(Pledge { number, ballot, promise })
    :voted => @votes.has((number, ballot))
    :forgot | :outranked(_) => true
  }
}

pub spec fn Record.extends(self, earlier: Record) -> Bool {
  (every pledge in earlier.pledges.keys() { @pledges.has(pledge) })
    and (every vote in earlier.votes.keys() { @votes.has(vote) })
    and (every number: Number { not earlier.erasures.has(number) or @erasures.has(number) })
    and every pledge in @pledges.keys() { earlier.pledges.has(pledge) or earlier.permits(pledge) }
}

// A node promises nothing to a round that's older than one it has promised or voted in. Once it has
// forgotten a quote, all that it promises is that the number is retired.
pub spec fn Record.permits(self, pledge: Pledge) -> Bool {
  every vote in @votes.keys() { vote.0 != pledge.number or vote.1 <= pledge.ballot }
    and (every past in @pledges.keys() {
      past.number != pledge.number or past.ballot <= pledge.ballot
    })
    and (not @erasures.has(pledge.number) or pledge.promise.says_erased())
}

pub type Acceptor {
  registers: Map<Number, Register> = Map(),
  // All that's kept of an erased quote: its number, and the cutoff that shuts out its old rounds.
  cutoffs: Map<Number, Ballot> = Map(),
  pub readonly record: ProofOnly<Record> = proof_only(
    Record { orders: SpecSet(), pledges: SpecSet(), votes: SpecSet(), erasures: SpecMap() }
  ),
}
  // A number is retired if that very quote was forgotten, and not otherwise.
  claim every number: Number { @is_retired(number) == @record.erasures.has(number) }
  // A quote that it has forgotten never has a register again, for a marker or even a promise.
  claim every number: Number {
    not (@record.erasures.has(number) and @registers.has(number))
  }
  // No promise, vote or erasure is ever above what the node now promises.
  claim every pledge in @record.pledges.keys() { pledge.ballot <= @promised(pledge.number) }
  claim every vote in @record.votes.keys() { vote.1 <= @promised(vote.0) }
  claim every number: Number {
    if @record.erasures.get(number) is some(marked) {
      marked < @promised(number) and @record.orders.has(:forget(number, marked))
    }
  }
  // It holds its latest vote, unless it was told to forget the quote.
  claim every number, register in @registers {
    if register.vote is some(held) {
      held.number == number
        and held.ballot <= register.promised
        and @record.orders.has(:write(held))
    }
  }
  claim every vote in @record.votes.keys() {
    if @vote(vote.0) is some(held) { vote.1 <= held.ballot } else { @record.erasures.has(vote.0) }
  }
  claim every pledge in @record.pledges.keys() {
    @record.orders.has(:prepare(pledge.number, pledge.ballot))
  }
  // A promise only calls a number retired once that quote has been forgotten.
  claim every pledge in @record.pledges.keys() {
    not pledge.promise.is_retired or @record.erasures.has(pledge.number)
  }
  // A promise reports a real vote, and hides none that's cast in an earlier round, even afterward.
  claim every pledge in @record.pledges.keys() {
    if pledge.promise.last_vote is some(last) {
      last.number == pledge.number
        and last.ballot < pledge.ballot
        and @record.orders.has(:write(last))
    }
  }
  claim every pledge in @record.pledges.keys() {
    every vote in @record.votes.keys() {
      if vote.0 == pledge.number and vote.1 < pledge.ballot {
        if pledge.promise.last_vote is some(last) {
          vote.1 <= last.ballot
        } else {
          pledge.promise.is_retired and @record.erased_before(pledge.number, pledge.ballot)
        }
      }
    }
  }

pub fn Acceptor.new() -> Acceptor {
  claim result.record.orders.is_empty()

  Acceptor {}
}

// The lowest ballot that this node may still vote for.
pub fn Acceptor.promised(self, number: Number) -> Ballot {
  if @registers.get(number) is some(register) { return register.promised }
  @cutoffs.get(number) else 0
}

pub fn Acceptor.vote(self, number: Number) -> Proposal? { (try @registers.get(number)).vote }

pub fn Acceptor.holds_marker(self, number: Number) -> Bool {
  @vote(number) is some(vote) and vote.quote.is_marker()
}

pub fn Acceptor.is_retired(self, number: Number) -> Bool { @cutoffs.has(number) }

// The numbers that this node keeps a register for.
pub fn Acceptor.numbers(self) -> List<Number> { @registers.keys() }

pub fn Acceptor.answer(edit self, order: Order) -> Answer {
  claim @record.backs(order.subject().0, order.subject().1, result)
  claim @record.extends(old @record)
  claim every each in @record.orders.keys() { each == order or (old @record).orders.has(each) }

  // No order about one quote changes anything about another.
  claim every other: Number {
    if other != order.subject().0 {
      @promised(other) == (old self).promised(other)
        and @vote(other) == (old self).vote(other)
        and @is_retired(other) == (old self).is_retired(other)
    }
  }

  @record = proof_only(Record { ..@record, orders: @record.orders.with_key(order) })
  match order {
    :prepare(number, ballot) => @prepare(number, ballot)
    :write(proposal) => @write(proposal)
    :forget(number, ballot) => @forget(number, ballot)
  }
}

// A repeated order gets the same promise, until the node has voted in that round.
fn Acceptor.prepare(edit self, number: Number, ballot: Ballot) -> Answer {
  proved require @record.orders.has(:prepare(number, ballot))

  promised = @promised(number)
  last_vote = @vote(number)
  if ballot < promised or (last_vote is some(vote) and vote.ballot == ballot) {
    return :outranked(promised)
  }

  @store(number, Register { promised: ballot, vote: last_vote })
  promise = Promise { last_vote, is_retired: @is_retired(number) }
  spec pledges = @record.pledges.with_key(Pledge { number, ballot, promise })
  @record = proof_only(Record { ..@record, pledges })
  :promised(promise)
}

fn Acceptor.write(edit self, proposal: Proposal) -> Answer {
  proved require @record.orders.has(:write(proposal))

  promised = @promised(proposal.number)
  if proposal.ballot < promised { return :outranked(promised) }
  @store(proposal.number, Register { promised: proposal.ballot, vote: proposal })
  spec votes = @record.votes.with_key((proposal.number, proposal.ballot))
  @record = proof_only(Record { ..@record, votes })
  :voted
}

// For an erased quote, this only raises the cutoff. All that a later round can write is the marker,
// so the node votes for it, which lets the others finish erasing it, but doesn't keep it.
fn Acceptor.store(edit self, number: Number, register: Register) {
  proved require register.promised >= @promised(number)
  proved require register.vote == @vote(number)
    or (register.vote is some(vote)
      and vote.number == number
      and vote.ballot == register.promised
      and @record.orders.has(:write(vote)))

  if @is_retired(number) {
    @cutoffs[number] = register.promised
  } else {
    @registers[number] = register
  }
}

// Every node has voted for the marker in `ballot`. The cutoff shuts out that round and all before
// it, and takes over any later promise that the register held.
fn Acceptor.forget(edit self, number: Number, ballot: Ballot) -> Answer {
  proved require @record.orders.has(:forget(number, ballot))

  @cutoffs[number] = max(@promised(number), ballot + 1)
  _ = @registers.swap_remove(number)
  spec erasures = @record.erasures.with_entry(number, @record.erasures.get(number) else ballot)
  @record = proof_only(Record { ..@record, erasures })
  :forgot
}
