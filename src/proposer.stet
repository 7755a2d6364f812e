// The half of a node that runs rounds, at most one for each quote. It's safe whenever its methods
// are called, so it knows nothing of time.
import ./decision { Goal, Job, Outcome, Ticket }
import ./protocol { Ballot, NodeId, Order, Reply }
import ./quote { Number }
import ./round { Round }

// Every reply that a proposer has heard, and the state that each left its round in. Only proofs
// keep it.
pub spec data History { replies: SpecSet<Reply>, rounds: SpecSet<Round> }

pub type Proposer {
  pub readonly id: NodeId,
  pub readonly node_count: Size,
  // The highest ballot used or heard of. It survives a crash, so that none is used twice.
  highest_ballot: Ballot = 0,
  rounds: Map<Number, Round> = Map(),
  pub readonly history: ProofOnly<History> =
    proof_only(History { replies: SpecSet(), rounds: SpecSet() }),
} where id < node_count
  claim every number, running in @rounds {
    running.job.number == number
      and @owns(running)
      and (running.decision is none or @history.rounds.has(running))
  }
  claim every past in @history.rounds.keys() { @owns(past) }
  // One ballot never has two decisions, even if the node crashes.
  claim every past in @history.rounds.keys() {
    if @rounds.get(past.job.number) is some(running) and running.ballot == past.ballot {
      past.decision is none or past.decision == running.decision
    }
  }
  claim every one in @history.rounds.keys() {
    every other in @history.rounds.keys() {
      if one.job.number == other.job.number and one.ballot == other.ballot {
        one.decision is none or other.decision is none or one.decision == other.decision
      }
    }
  }

pub spec fn Proposer.owns(self, round: Round) -> Bool {
  round.job.node == @id
    and round.promises.size == @node_count
    and round.ballot <= @highest_ballot
    and owner(round.ballot, @node_count) == @id
    and round.rests_on(@history.replies)
}

pub spec fn History.backs(self, order: Order) -> Bool {
  order is :prepare(_, _) or any past in @rounds.keys() { past.may_send(order) }
}

pub spec fn History.extends(self, earlier: History) -> Bool {
  every past in earlier.rounds.keys() { @rounds.has(past) }
}

// How a job ended, and whose it was.
pub data Ending { ticket: Ticket?, outcome: Outcome }

pub type Progress = unchanged | advanced | finished(Ending)

pub fn Proposer.new(id: NodeId, node_count: Size) -> Proposer { Proposer { id, node_count } }

// The node that a ballot belongs to.
pub spec fn owner(ballot: Int, node_count: Int) -> Int {
  if node_count > 0 { ballot % node_count } else { 0 }
}

fn ballot_after(ballot: Ballot, id: NodeId, node_count: Size) -> Ballot {
  require id < node_count
  claim result > ballot and owner(result, node_count) == id

  (ballot / node_count + 1) * node_count + id
}

// Later rounds will outrank this ballot.
pub fn Proposer.note_ballot(edit self, ballot: Ballot) {
  @highest_ballot = max(@highest_ballot, ballot)
}

pub fn Proposer.is_idle(self, number: Number) -> Bool { not @rounds.has(number) }

// Whether a client is waiting for the job that's running for this quote.
pub fn Proposer.is_serving(self, number: Number) -> Bool {
  @rounds.get(number) is some(running) and running.job.ticket is not none
}

// This may replace a sweep, but never a client's job, whose edit may have been sent out.
pub fn Proposer.start(edit self, number: Number, goal: Goal, ticket: Ticket? = none) {
  proved require not @is_serving(number)

  @begin_round(Job { node: @id, number, goal, ticket })
}

// A retry skips this many of the node's ballots. The very next one would often be out of date by
// the time it arrived, so a rival that runs one round after another could starve it.
const head_start = 4

pub fn Proposer.retry_if_outranked(edit self, number: Number) {
  // A retry is the same job, so it remembers every attempt.
  claim @rounds.get(number)?.job == (old @rounds).get(number)?.job

  running = @rounds.get(number) else return
  if not running.needs_retry() { return }
  @note_ballot(@highest_ballot + head_start * @node_count)
  @begin_round(running.job)
}

fn Proposer.begin_round(edit self, job: Job) {
  proved require job.node == @id
    and every attempt in job.attempts { attempt.ballot <= @highest_ballot }

  @highest_ballot = ballot_after(@highest_ballot, @id, @node_count)
  @rounds[job.number] = Round(job, @highest_ballot, @node_count)
}

// The order about this quote that a node has yet to answer, if any.
pub fn Proposer.order_for(self, number: Number, node: NodeId) -> Order? {
  claim if result is some(order) { @history.backs(order) }

  (try @rounds.get(number)).order_for(node)
}

pub fn Proposer.hear(edit self, reply: Reply) -> Progress {
  claim @history.extends(old @history)
  claim @history.replies == (old @history).replies.with_key(reply)
  claim if result is :finished(ending) {
    any past in @history.rounds.keys() {
      past.job.number == reply.number
        and past.job.ticket == ending.ticket
        and past.may_report(ending.outcome)
    }
  }

  if reply.answer is :outranked(ballot) { @note_ballot(ballot) }
  @history = proof_only(History { ..@history, replies: @history.replies.with_key(reply) })
  edit running = @rounds.get(reply.number) else return :unchanged
  has_advanced = running.hear(reply)
  @history = proof_only(History { ..@history, rounds: @history.rounds.with_key(running) })
  if not has_advanced { return :unchanged }
  :finished(outcome) = running.phase() else return :advanced
  ending = Ending { ticket: running.job.ticket, outcome }
  _ = @rounds.swap_remove(reply.number)
  :finished(ending)
}

pub fn Proposer.give_up(edit self, number: Number) -> Ending {
  claim result.outcome is :uncertain(_)
    or (result.outcome is :refused(_)
      and (old @rounds).get(number) is some(last)
      and last.job.attempts.is_empty())

  running = @rounds.swap_remove(number) else panic("only a job that's running is given up")
  Ending { ticket: running.job.ticket, outcome: running.job.timed_out() }
}

pub fn Proposer.crash(edit self) { @rounds.clear() }
