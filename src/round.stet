// One compare-and-swap round: gather promises from a majority, decide, and gather votes.
//
// A round that erases needs a vote for the marker from every node, and then has them all forget it.
// With only a majority, a node that missed the marker would still hold the quote, and that would be
// the newest value once the others had forgotten theirs.
import ./decision { Decision, builds_on, decide, is_faithful, is_justified }
import ./job { Attempt, Job }
import ./protocol { Ballot, NodeId, Order, Promise, Proposal, Reply }
import ./request { Outcome }

// Each list has an item for each node, so a repeated reply can't count twice.
pub type Round {
  pub readonly job: Job,
  pub readonly ballot: Ballot,
  is_outranked: Bool = false,
  pub readonly promises: List<Promise?>,
  // What those promises add up to.
  pub readonly found: Promise = Promise { last_vote: none, is_retired: false },
  pub readonly decision: Decision? = none,
  pub readonly votes: List<Bool>,
  has_forgotten: List<Bool>,
}
  claim @votes.size == @promises.size and @has_forgotten.size == @promises.size
  claim every attempt in @job.attempts {
    attempt.ballot < @ballot or (attempt.ballot == @ballot and @decision is not none)
  }
  claim sums_up(@found, @promises)
  // Nothing is decided without promises from a majority.
  claim if @decision is some(decided) {
    2 * @promises.count(each => each is not none) > @promises.size
      and is_justified(decided.outcome, @job, decided.proposal)
  }
  claim if @proposal() is some(proposal) {
    proposal.number == @job.number() and proposal.ballot == @ballot and builds_on(proposal, @found)
  }
  claim if @decision is some(decided) { is_faithful(decided, @job, @ballot, @found) }
  // An edit that's sent out is never left out of the job's attempts.
  claim if @decision is some(decided) and decided.attempt is some(attempt) {
    @job.attempts.has(attempt)
  }

// `found` has the newest vote in these promises, and is retired just if any of them is.
pub spec fn sums_up(found: Promise, promises: [Promise?]) -> Bool {
  (every node in 0..promises.size {
    if promises[node] is some(promise) { covers(found, promise) }
  })
    and (found.last_vote is none or any node in 0..promises.size {
      promises[node] is some(promise) and promise.last_vote == found.last_vote
    })
    and (not found.is_retired
      or any node in 0..promises.size { promises[node] is some(promise) and promise.is_retired })
}

pub spec fn covers(found: Promise, promise: Promise) -> Bool {
  (found.is_retired or not promise.is_retired)
    and if promise.last_vote is some(vote) {
      found.last_vote is some(newest) and vote.ballot <= newest.ballot
    }
}

pub spec fn Round.proposal(self) -> Proposal? { (try @decision).proposal }

pub spec fn Round.attempt(self) -> Attempt? { (try @decision).attempt }

// A majority has stored the proposal.
pub spec fn Round.is_confirmed(self) -> Bool {
  @proposal() is not none and 2 * @votes.count(voted => voted) > @votes.size
}

// Every node has stored a marker.
pub spec fn Round.is_marked_everywhere(self) -> Bool {
  @proposal() is some(proposal)
    and proposal.quote.is_marker()
    and every node in 0..@votes.size { @votes[node] }
}

pub spec fn Round.may_send(self, order: Order) -> Bool {
  match order {
    :prepare(_, ballot) => ballot == @ballot
    :write(proposal) => @proposal() == proposal
    :forget(number, ballot) =>
      number == @job.number() and ballot == @ballot and @is_marked_everywhere()
  }
}

pub spec fn Round.may_report(self, outcome: Outcome) -> Bool {
  @decision is some(decided)
    and decided.outcome == outcome
    and (decided.proposal is none or @is_confirmed())
    and (not @is_erasing() or @is_marked_everywhere())
}

// It's the same round at a later time. Its job only gains the attempt that the round itself makes.
pub spec fn Round.continues(self, earlier: Round) -> Bool {
  @ballot == earlier.ballot
    and @job == Job { ..earlier.job, attempts: @job.attempts }
    and (every attempt in earlier.job.attempts { @job.attempts.has(attempt) })
    and (every attempt in @job.attempts {
      earlier.job.attempts.has(attempt) or (@attempt() == attempt and attempt.ballot == @ballot)
    })
    and (earlier.decision is none or (@decision == earlier.decision and @job == earlier.job))
}

// Every promise and vote that it has counted is one of these replies.
pub spec fn Round.rests_on(self, replies: SpecSet<Reply>) -> Bool {
  (every from in 0..@promises.size {
    if @promises[from] is some(promise) {
      replies.has(Reply {
        from,
        number: @job.number(),
        ballot: @ballot,
        answer: :promised(promise),
      })
    }
  })
    and every from in 0..@votes.size {
      if @votes[from] {
        replies.has(Reply { from, number: @job.number(), ballot: @ballot, answer: :voted })
      }
    }
}

pub type Phase = preparing | writing(Proposal) | forgetting | finished(Outcome)

pub fn Round.new(job: Job, ballot: Ballot, node_count: Size) -> Round {
  proved require every attempt in job.attempts { attempt.ballot < ballot }
  claim result.job == job and result.ballot == ballot and result.decision is none
  claim result.promises.size == node_count
  claim every node in 0..node_count { result.promises[node] is none and not result.votes[node] }

  Round {
    job,
    ballot,
    promises: List.filled(node_count, none),
    votes: List.filled(node_count, false),
    has_forgotten: List.filled(node_count, false),
  }
}

fn is_majority(count: Size, node_count: Size) -> Bool { 2 * count > node_count }

// It's a sweep, and it found a marker. One that finds a live quote just writes that back, which
// replaces a marker that lost its race.
fn Round.is_erasing(self) -> Bool {
  @job.work is :sweep(_)
    and @decision is some(Decision { proposal: some(found), .. })
    and found.quote.is_marker()
}

pub fn Round.phase(self) -> Phase {
  claim if result is :finished(outcome) { @may_report(outcome) }

  decided = @decision else return :preparing
  proposal = decided.proposal else return :finished(decided.outcome)
  if @is_erasing() {
    if @votes.has(false) { return :writing(proposal) }
    if @has_forgotten.has(false) { return :forgetting }
  } else if not is_majority(@votes.count(voted => voted), @votes.size) {
    return :writing(proposal)
  }

  :finished(decided.outcome)
}

// The order that a node has yet to answer, if any.
pub fn Round.order_for(self, node: NodeId) -> Order? {
  claim if result is some(order) { @may_send(order) }

  match @phase() {
    :preparing => if @promises[node] is none { :prepare(@job.number(), @ballot) } else { none }
    :writing(proposal) => if @votes[node] { none } else { :write(proposal) }
    :forgetting => if @has_forgotten[node] { none } else { :forget(@job.number(), @ballot) }
    :finished(_) => none
  }
}

// No ballot can stop a node from forgetting, so that phase never has to start again.
pub fn Round.needs_retry(self) -> Bool { @is_outranked and @phase() is not :forgetting }

// Takes in a reply, and returns whether that began the next phase.
pub fn Round.hear(edit self, reply: Reply) -> Bool {
  claim @continues(old self) and @promises.size == old @promises.size
  claim every from in 0..@promises.size {
    @promises[from] == (old @promises)[from]
      or (@promises[from] is some(promise)
        and reply
          == Reply { from, number: @job.number(), ballot: @ballot, answer: :promised(promise) })
  }

  claim every from in 0..@votes.size {
    @votes[from] == (old @votes)[from]
      or reply == Reply { from, number: @job.number(), ballot: @ballot, answer: :voted }
  }

  if reply.number != @job.number() or reply.ballot != @ballot { return false }
  before = @phase()
  match reply.answer {
    :promised(promise) => if before is :preparing { @count_promise(reply.from, promise) }
    :voted => if before is :writing(_) { @votes[reply.from] = true }
    :forgot => if before is :forgetting { @has_forgotten[reply.from] = true }
    :outranked(promised) => if promised > @ballot { @is_outranked = true }
  }

  @phase() != before
}

fn Round.count_promise(edit self, from: NodeId, promise: Promise) {
  proved require @decision is none

  if @promises[from] is not none { return }
  @promises[from] = promise
  merge(edit @found, promise)
  if not is_majority(@promises.count(each => each is not none), @promises.size) { return }
  decided = decide(@job, @ballot, @found)
  if decided.attempt is some(attempt) { @job.attempts.push(attempt) }
  @decision = decided
}

// Keeps the newer of the two votes, and whether either node has retired the number.
fn merge(edit found: Promise, promise: Promise) {
  if promise.is_retired { found.is_retired = true }
  vote = promise.last_vote else return
  if found.last_vote is some(newest) and newest.ballot >= vote.ballot { return }
  found.last_vote = vote
}
