// Where a marker comes from, and what a later round finds once one has been stored or erased.
import ../../cluster { Cluster }
import ../../job { Attempt }
import ../../protocol { NodeId, Proposal }
import ../../request { Outcome, Request }
import ../../round { Round }
import ../glossary {
  has_a_withdrawal, has_forgotten, has_run, is_chosen, is_for, is_made_between, last_round, maker,
  says_it_is_gone,
}
import ../guarantees/answers
import ../guarantees/references
import ./consensus
import ./freshness
import ./lineage
import ./serving { was_turned_away }

pub proof fn marker_was_asked(cluster: Cluster, marker: Proposal) {
  require is_chosen(cluster, marker), marker.quote.status is :withdrawn
  claim has_a_withdrawal(cluster, marker.number)

  revision = marker.quote.revision
  answers.every_revision_was_asked(cluster, marker, revision)
  lineage.is_made_of_its_edits(cluster, marker, revision)
  made = maker(cluster, marker, revision) else return
  ticket = made.job.ticket() else return
  request = cluster.asked(made.job.node, ticket) else return
  answers.edit_is_as_asked(cluster, marker, revision, made.job.node, request)
}

pub proof fn retired_was_forgotten(
  cluster: Cluster,
  node: NodeId,
  request: Request,
  outcome: Outcome,
) {
  require cluster.may_tell(node, request, outcome), outcome.refusal() is :retired
  claim request.goal is :change(:create(_), _)
  claim any eraser: NodeId { has_forgotten(cluster, eraser, request.number) }

  if was_turned_away(cluster, node, request, outcome) { return }
  serving.has_a_last_round(cluster, node, request, outcome)
  last = last_round(cluster, node, request, outcome) else return
  eraser =
    last.promises.find_where(each => each is some(promise) and promise.is_retired) else return
  promise = last.promises[eraser] else return
  consensus.promise_is_real(cluster, last, eraser, promise)
  prove has_forgotten(cluster, eraser, request.number)
}

proof fn makes_no_attempt(
  before: Cluster,
  after: Cluster,
  node: NodeId,
  request: Request,
  marker: Proposal,
  attempt: Attempt,
) {
  require is_made_between(before, after, node, request),
    after.asked(node, request.ticket) == request
  require is_chosen(before, marker),
    marker.number == request.number,
    marker.quote.status is :withdrawn
  claim not after.nodes[node].proposer.history.has_made(request.ticket, attempt)

  history = after.nodes[node].proposer.history
  round = history.rounds.keys()
      .first_where(past => past.job.ticket() == request.ticket and past.attempt() == attempt)
    else return
  freshness.round_is_fresh(before, after, node, request, round, marker)
}

pub proof fn finds_it_gone(
  before: Cluster,
  after: Cluster,
  node: NodeId,
  request: Request,
  outcome: Outcome,
  marker: Proposal,
) {
  require is_made_between(before, after, node, request), after.has_answered(node, request, outcome)
  require is_chosen(before, marker),
    marker.number == request.number,
    marker.quote.status is :withdrawn
  claim says_it_is_gone(outcome, request)

  case = after.nodes[node].proposer.history.cases.get(request.ticket) else return
  if case.job.attempts.first() is some(attempt) {
    makes_no_attempt(before, after, node, request, marker, attempt)
  }

  // The edit was never sent out, so there's nothing to be uncertain about.
  prove case.job.attempts.is_empty()
  if outcome.is_timeout() { return }
  if was_turned_away(after, node, request, outcome) { return }
  serving.has_a_last_round(after, node, request, outcome)
  last = last_round(after, node, request, outcome) else return
  freshness.round_is_fresh(before, after, node, request, last, marker)
  found = last.found.last_vote else return
  consensus.found_is_proposed(after, last, found)
  if request.goal.reference() is some(reference) {
    references.marker_keeps_its_own(after, found, reference)
  }
}

pub proof fn finds_it_erased(
  before: Cluster,
  after: Cluster,
  node: NodeId,
  request: Request,
  round: Round,
) {
  require before.has_erased(round.job.number()), is_made_between(before, after, node, request)
  require has_run(after, round), is_for(round, node, request), round.decision is not none
  claim round.found.says_erased()

  prove every from in 0..round.promises.size {
    if round.promises[from] is some(promise) { promise.says_erased() }
  } by {
    if round.promises[from] is some(promise) {
      freshness.promise_is_new(before, after, node, request, round, from, promise)
    }
  }
}
