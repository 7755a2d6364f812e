// The half of a node that runs rounds, at most one for each quote. It's safe whenever its methods
// are called, so it knows nothing of time.
import ./decision { Goal, Job, Outcome }
import ./protocol { Ballot, NodeId, Order, Reply }
import ./quote { Number }
import ./round { Round }

pub type Proposer {
  pub readonly id: NodeId,
  pub readonly node_count: Size,
  // The highest ballot used or heard of. It survives a crash, so that none is used twice.
  highest_ballot: Ballot = 0,
  rounds: Map<Number, Round> = Map(),
} where id < node_count

pub type Progress = unchanged | advanced | finished(Outcome)

pub fn Proposer.new(id: NodeId, node_count: Size) -> Proposer { Proposer { id, node_count } }

// The node that a ballot belongs to.
pub fn owner(ballot: Ballot, node_count: Size) -> NodeId { ballot % node_count }

fn ballot_after(ballot: Ballot, id: NodeId, node_count: Size) -> Ballot {
  (ballot / node_count + 1) * node_count + id
}

// Later rounds will outrank this ballot.
pub fn Proposer.note_ballot(edit self, ballot: Ballot) {
  @highest_ballot = max(@highest_ballot, ballot)
}

// Replaces any job that's running for this quote.
pub fn Proposer.start(edit self, number: Number, goal: Goal) {
  @begin_round(Job { node: @id, number, goal })
}

pub fn Proposer.retry_if_outranked(edit self, number: Number) {
  running = @rounds.get(number) else return
  if running.needs_retry() { @begin_round(running.job) }
}

fn Proposer.begin_round(edit self, job: Job) {
  @highest_ballot = ballot_after(@highest_ballot, @id, @node_count)
  @rounds[job.number] = Round(job, @highest_ballot, @node_count)
}

// The order about this quote that a node has yet to answer, if any.
pub fn Proposer.order_for(self, number: Number, node: NodeId) -> Order? {
  (try @rounds.get(number)).order_for(node)
}

pub fn Proposer.hear(edit self, reply: Reply) -> Progress {
  if reply.answer is :outranked(ballot) { @note_ballot(ballot) }
  edit running = @rounds.get(reply.number) else return :unchanged
  if not running.hear(reply) { return :unchanged }
  :finished(outcome) = running.phase() else return :advanced
  _ = @rounds.swap_remove(reply.number)
  :finished(outcome)
}

pub fn Proposer.give_up(edit self, number: Number) -> Outcome {
  running = @rounds.swap_remove(number) else panic("only a job that's running is given up")
  running.job.timed_out()
}

pub fn Proposer.crash(edit self) { @rounds.clear() }
