// What clients are told about a quote that has been withdrawn, and perhaps erased.
import ../cluster { Cluster }
import ../job { Attempt }
import ../protocol { NodeId, Proposal }
import ../quote { Number }
import ../request { Outcome, Request }
import ../round { Round }
import ./answers { was_turned_away }
import ./consensus
import ./freshness
import ./glossary {
  has_a_withdrawal, has_edit, has_forgotten, has_landed, has_run, is_chosen, is_for,
  is_made_between, is_unanimous_marker, is_withdrawn, last_round, maker, says_it_is_gone,
}
import ./lineage
import ./safety

// That's so before any node forgets the quote, or a run says that it's erased.
pub proof fn erased_is_withdrawn(cluster: Cluster, node: NodeId, number: Number) {
  require has_forgotten(cluster, node, number) or cluster.has_erased(number)
  claim is_withdrawn(cluster, number)

  prove every eraser: NodeId {
    if has_forgotten(cluster, eraser, number) { is_withdrawn(cluster, number) }
  } by {
    safety.erased_never_returns(cluster, eraser, number, eraser)
  }
}

// It's also so once a withdrawal has landed, as one has if its client is told that it was accepted.
pub proof fn landed_is_withdrawn(cluster: Cluster, node: NodeId, request: Request, revision: Int) {
  require cluster.asked(node, request.ticket) == request, request.goal is :change(:withdraw, _)
  require has_landed(cluster, node, request, revision)
  claim is_withdrawn(cluster, request.number)

  prove every stored: Proposal {
    if is_chosen(cluster, stored) and has_edit(cluster, stored, revision, node, request) {
      stored.number == request.number and stored.quote.status is :withdrawn
    }
  } by {
    answers.edit_is_as_asked(cluster, stored, revision, node, request)

    // No edit can follow a withdrawal, so it made the value's last revision.
    lineage.has_a_maker(cluster, stored, revision + 1)
    lineage.is_made_of_its_edits(cluster, stored, revision + 1)
  }
}

proof fn marker_was_asked(cluster: Cluster, marker: Proposal) {
  require is_chosen(cluster, marker), marker.quote.status is :withdrawn
  claim has_a_withdrawal(cluster, marker.number)

  revision = marker.quote.revision
  answers.every_revision_was_asked(cluster, marker, revision)
  lineage.is_made_of_its_edits(cluster, marker, revision)
  made = maker(cluster, marker, revision) else return
  ticket = made.job.ticket() else return
  request = cluster.asked(made.job.node, ticket) else return
  answers.edit_is_as_asked(cluster, marker, revision, made.job.node, request)
}

// So nothing is erased unless a client asked for it to be withdrawn.
pub proof fn withdrawn_was_asked(cluster: Cluster, number: Number) {
  require is_withdrawn(cluster, number)
  claim has_a_withdrawal(cluster, number)

  prove every marker: Proposal {
    if is_chosen(cluster, marker) and marker.quote.status is :withdrawn {
      has_a_withdrawal(cluster, marker.number)
    }
  } by {
    marker_was_asked(cluster, marker)
  }
}

proof fn retired_was_forgotten(cluster: Cluster, node: NodeId, request: Request, outcome: Outcome) {
  require cluster.may_tell(node, request, outcome), outcome.refusal() is :retired
  claim request.goal is :change(:create(_), _)
  claim any eraser: NodeId { has_forgotten(cluster, eraser, request.number) }

  if was_turned_away(cluster, node, request, outcome) { return }
  answers.has_a_last_round(cluster, node, request, outcome)
  last = last_round(cluster, node, request, outcome) else return
  eraser =
    last.promises.find_where(each => each is some(promise) and promise.is_retired) else return
  promise = last.promises[eraser] else return
  consensus.promise_is_real(cluster, last, eraser, promise)
  prove has_forgotten(cluster, eraser, request.number)
}

// A create is refused for its number only if that very quote was withdrawn, and marked on every
// node. So erasing one quote never retires another's number.
pub proof fn only_erased_is_retired(
  cluster: Cluster,
  node: NodeId,
  request: Request,
  outcome: Outcome,
) {
  require cluster.may_tell(node, request, outcome), outcome.refusal() is :retired
  claim request.goal is :change(:create(_), _) and has_a_withdrawal(cluster, request.number)
  claim any marker: Proposal {
    is_unanimous_marker(cluster, marker) and marker.number == request.number
  }

  retired_was_forgotten(cluster, node, request, outcome)
  eraser = range_list(0, cluster.nodes.size)
      .first_where(each => has_forgotten(cluster, each, request.number))
    else return
  safety.erased_never_returns(cluster, eraser, request.number, eraser)
  withdrawn_was_asked(cluster, request.number)
}

proof fn makes_no_attempt(
  before: Cluster,
  after: Cluster,
  node: NodeId,
  request: Request,
  marker: Proposal,
  attempt: Attempt,
) {
  require is_made_between(before, after, node, request),
    after.asked(node, request.ticket) == request
  require is_chosen(before, marker),
    marker.number == request.number,
    marker.quote.status is :withdrawn
  claim not after.nodes[node].proposer.history.has_made(request.ticket, attempt)

  history = after.nodes[node].proposer.history
  round = history.rounds.keys()
      .first_where(past => past.job.ticket() == request.ticket and past.attempt() == attempt)
    else return
  freshness.round_is_fresh(before, after, node, request, round, marker)
}

proof fn finds_it_gone(
  before: Cluster,
  after: Cluster,
  node: NodeId,
  request: Request,
  outcome: Outcome,
  marker: Proposal,
) {
  require is_made_between(before, after, node, request), after.has_answered(node, request, outcome)
  require is_chosen(before, marker),
    marker.number == request.number,
    marker.quote.status is :withdrawn
  claim says_it_is_gone(outcome, request)

  case = after.nodes[node].proposer.history.cases.get(request.ticket) else return
  if case.job.attempts.first() is some(attempt) {
    makes_no_attempt(before, after, node, request, marker, attempt)
  }

  // The edit was never sent out, so there's nothing to be uncertain about.
  prove case.job.attempts.is_empty()
  if outcome.is_timeout() { return }
  if was_turned_away(after, node, request, outcome) { return }
  answers.has_a_last_round(after, node, request, outcome)
  last = last_round(after, node, request, outcome) else return
  freshness.round_is_fresh(before, after, node, request, last, marker)
  found = last.found.last_vote else return
  consensus.found_is_proposed(after, last, found)
  if request.goal.reference() is some(reference) {
    lineage.marker_keeps_its_own(after, found, reference)
  }
}

// Once a quote is withdrawn, every new request about it is told so, at any node and ever after.
pub proof fn stays_gone(
  before: Cluster,
  after: Cluster,
  node: NodeId,
  request: Request,
  outcome: Outcome,
) {
  require is_withdrawn(before, request.number), is_made_between(before, after, node, request)
  require after.may_tell(node, request, outcome)
  claim says_it_is_gone(outcome, request)

  // With no reference there's no earlier sending to be in doubt about, whatever `refusing` says.
  claim match request.goal {
    :change(_, none) => outcome is :refused(_) | :uncertain(:node_crashed)
    :show => outcome is :shown(_) | :refused(_) | :uncertain(:node_crashed)
    else => true
  }

  if not after.has_answered(node, request, outcome) { return }
  prove every marker: Proposal {
    if is_chosen(before, marker)
        and marker.number == request.number
        and marker.quote.status is :withdrawn {
      says_it_is_gone(outcome, request)
    }
  } by {
    finds_it_gone(before, after, node, request, outcome, marker)
  }
}

// Once a run has said that a quote is erased, no node has a register for it, so none can list it.
pub proof fn erased_is_held_nowhere(cluster: Cluster, number: Number, node: NodeId) {
  require cluster.has_erased(number), node < cluster.nodes.size
  claim cluster.nodes[node].acceptor.vote(number) is none
  claim not cluster.nodes[node].acceptor.numbers().has(number)
}

proof fn finds_it_erased(
  before: Cluster,
  after: Cluster,
  node: NodeId,
  request: Request,
  round: Round,
) {
  require before.has_erased(round.job.number()), is_made_between(before, after, node, request)
  require has_run(after, round), is_for(round, node, request), round.decision is not none
  claim round.found.says_erased()

  prove every from in 0..round.promises.size {
    if round.promises[from] is some(promise) { promise.says_erased() }
  } by {
    if round.promises[from] is some(promise) {
      freshness.promise_is_new(before, after, node, request, round, from, promise)
    }
  }
}

// Once a run has said that a quote is erased, no new request finds it or creates it again.
pub proof fn stays_erased(
  before: Cluster,
  after: Cluster,
  node: NodeId,
  request: Request,
  outcome: Outcome,
) {
  require before.has_erased(request.number), is_made_between(before, after, node, request)
  require after.may_tell(node, request, outcome)
  claim match outcome.refusal() {
    :retired => request.goal is :change(:create(_), _)
    :objection(:missing) => request.goal is not :change(:create(_), _)
    :no_majority | :node_down => true
    :out_of_time(limit) => request.limit == limit
    else => outcome is :uncertain(:node_crashed)
  }

  claim if request.goal.reference() is none {
    outcome is :refused(_) | :uncertain(:node_crashed)
  } else {
    outcome is :uncertain(_)
  }

  erased_is_withdrawn(before, node, request.number)
  stays_gone(before, after, node, request, outcome)
  if outcome.is_timeout() or not after.has_answered(node, request, outcome) { return }
  if was_turned_away(after, node, request, outcome) { return }
  answers.has_a_last_round(after, node, request, outcome)
  last = last_round(after, node, request, outcome) else return
  finds_it_erased(before, after, node, request, last)
}
