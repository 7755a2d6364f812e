// One compare-and-swap round: gather promises from a majority, decide, and gather votes.
//
// A round that erases needs a vote for the marker from every node, and then has them all forget it.
// With only a majority, a node that missed the marker would still hold the quote, and that would be
// the newest value once the others had forgotten theirs.
import ./decision { Decision, Job, Outcome, decide }
import ./protocol { Ballot, NodeId, Order, Promise, Proposal, Reply }

// Each list has an item for each node, so a repeated reply can't count twice.
pub type Round {
  pub readonly job: Job,
  pub readonly ballot: Ballot,
  is_outranked: Bool = false,
  promises: List<Promise?>,
  decision: Decision? = none,
  votes: List<Bool>,
  forgotten: List<Bool>,
}

pub type Phase = preparing | writing(Proposal) | forgetting | finished(Outcome)

pub fn Round.new(job: Job, ballot: Ballot, node_count: Size) -> Round {
  Round {
    job,
    ballot,
    promises: List.filled(node_count, none),
    votes: List.filled(node_count, false),
    forgotten: List.filled(node_count, false),
  }
}

fn is_majority(count: Size, node_count: Size) -> Bool { 2 * count > node_count }

pub fn Round.phase(self) -> Phase {
  decided = @decision else return :preparing
  proposal = decided.proposal else return :finished(decided.outcome)
  if decided.outcome is :erased {
    if @votes.has(false) { return :writing(proposal) }
    if @forgotten.has(false) { return :forgetting }
  } else if not is_majority(@votes.count(voted => voted), @votes.size) {
    return :writing(proposal)
  }

  :finished(decided.outcome)
}

// The order that a node has yet to answer, if any.
pub fn Round.order_for(self, node: NodeId) -> Order? {
  match @phase() {
    :preparing => if @promises[node] is none { :prepare(@job.number, @ballot) } else { none }
    :writing(proposal) => if @votes[node] { none } else { :write(proposal) }
    :forgetting => if @forgotten[node] { none } else { :forget(@job.number, @ballot) }
    :finished(_) => none
  }
}

// No ballot can stop a node from forgetting, so that phase never has to start again.
pub fn Round.needs_retry(self) -> Bool { @is_outranked and @phase() is not :forgetting }

// Takes in a reply, and returns whether that began the next phase.
pub fn Round.hear(edit self, reply: Reply) -> Bool {
  if reply.number != @job.number or reply.ballot != @ballot { return false }
  before = @phase()
  match reply.answer {
    :promised(promise) => if before is :preparing { @count_promise(reply.from, promise) }
    :voted => if before is :writing(_) { @votes[reply.from] = true }
    :forgot => if before is :forgetting { @forgotten[reply.from] = true }
    :outranked(promised) => if promised > @ballot { @is_outranked = true }
  }

  @phase() != before
}

fn Round.count_promise(edit self, from: NodeId, promise: Promise) {
  @promises[from] = promise
  if not is_majority(@promises.count(each => each is not none), @promises.size) { return }
  decided = decide(@job, @ballot, combine(@promises))
  if decided.attempt is some(attempt) { @job.attempts.push(attempt) }
  @decision = decided
}

// The newest vote that any of the nodes reported, and whether any has retired the number.
fn combine(promises: [Promise?]) -> Promise {
  var newest: Proposal? = none, is_retired = false
  for each in promises {
    promise = each else continue
    is_retired = is_retired or promise.is_retired
    vote = promise.last_vote else continue
    if newest is some(best) and best.ballot >= vote.ballot { continue }
    newest = vote
  }

  Promise { last_vote: newest, is_retired }
}
