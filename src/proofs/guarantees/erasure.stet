// What everyone can rely on about a quote that has been withdrawn, and perhaps erased.
import ../../cluster { Cluster }
import ../../protocol { NodeId, Proposal }
import ../../quote { Number, Quote }
import ../../request { Outcome, Request }
import ../../round { Round }
import ../glossary {
  has_a_withdrawal, has_edit, has_forgotten, has_landed, has_shown, has_voted, is_chosen,
  is_made_between, is_unanimous_marker, is_withdrawn, last_round, says_it_is_gone,
}
import ../steps/consensus
import ../steps/lineage
import ../steps/serving { was_turned_away }
import ../steps/withdrawal
import ./answers

pub proof fn erased_never_returns(cluster: Cluster, eraser: NodeId, number: Number, node: NodeId) {
  require has_forgotten(cluster, eraser, number), node < cluster.nodes.size

  // A node only forgets a quote once every node has voted for its marker.
  claim any marker: Proposal {
    is_unanimous_marker(cluster, marker) and marker.number == number
  }

  // From then on, no node ever holds more of it than a marker.
  claim if cluster.nodes[node].acceptor.vote(number) is some(held) { held.quote.is_marker() }

  marked = cluster.nodes[eraser].acceptor.record.erasures.get(number) else return
  consensus.erasure_had_a_marker(cluster, eraser, number, marked)
  held = cluster.nodes[node].acceptor.vote(number) else return
  prove cluster.nodes[node].has_heard(:order(:write(held)))
  prove every marker: Proposal {
    if is_unanimous_marker(cluster, marker) and marker.number == number { held.quote.is_marker() }
  } by {
    prove has_voted(cluster, node, marker)
    consensus.later_rounds_follow(cluster, marker, held)
  }
}

// A quote that a customer has accepted is never erased.
pub proof fn frozen_is_never_erased(cluster: Cluster, round: Round, quote: Quote, node: NodeId) {
  require has_shown(cluster, round, quote), quote.status is :frozen(_)
  claim not has_forgotten(cluster, node, round.job.number())

  if not has_forgotten(cluster, node, round.job.number()) { return }
  erased_never_returns(cluster, node, round.job.number(), node)
  frozen = round.proposal() else return
  consensus.confirmed_is_chosen(cluster, round, frozen)
  prove every marker: Proposal {
    if is_unanimous_marker(cluster, marker) { marker.number != round.job.number() }
  } by {
    if marker.number == frozen.number {
      if frozen.ballot <= marker.ballot {
        consensus.later_rounds_follow(cluster, frozen, marker)
      } else {
        consensus.later_rounds_follow(cluster, marker, frozen)
      }
    }
  }
}

// A quote is withdrawn before any node forgets it, or a run says that it's erased.
pub proof fn erased_is_withdrawn(cluster: Cluster, node: NodeId, number: Number) {
  require has_forgotten(cluster, node, number) or cluster.has_erased(number)
  claim is_withdrawn(cluster, number)

  prove every eraser: NodeId {
    if has_forgotten(cluster, eraser, number) { is_withdrawn(cluster, number) }
  } by {
    erased_never_returns(cluster, eraser, number, eraser)
  }
}

// It's also withdrawn once a withdrawal has landed, as one has if it was accepted.
pub proof fn landed_is_withdrawn(cluster: Cluster, node: NodeId, request: Request, revision: Int) {
  require cluster.asked(node, request.ticket) == request, request.goal is :change(:withdraw, _)
  require has_landed(cluster, node, request, revision)
  claim is_withdrawn(cluster, request.number)

  prove every stored: Proposal {
    if is_chosen(cluster, stored) and has_edit(cluster, stored, revision, node, request) {
      stored.number == request.number and stored.quote.status is :withdrawn
    }
  } by {
    answers.edit_is_as_asked(cluster, stored, revision, node, request)

    // No edit can follow a withdrawal, so it made the value's last revision.
    lineage.has_a_maker(cluster, stored, revision + 1)
    lineage.is_made_of_its_edits(cluster, stored, revision + 1)
  }
}

// Nothing is erased unless a client asked for it to be withdrawn.
pub proof fn withdrawn_was_asked(cluster: Cluster, number: Number) {
  require is_withdrawn(cluster, number)
  claim has_a_withdrawal(cluster, number)

  prove every marker: Proposal {
    if is_chosen(cluster, marker) and marker.quote.status is :withdrawn {
      has_a_withdrawal(cluster, marker.number)
    }
  } by {
    withdrawal.marker_was_asked(cluster, marker)
  }
}

// A create is refused for its number only if that very quote was withdrawn, and marked on every
// node. So erasing one quote never retires another's number.
pub proof fn only_erased_is_retired(
  cluster: Cluster,
  node: NodeId,
  request: Request,
  outcome: Outcome,
) {
  require cluster.may_tell(node, request, outcome), outcome.refusal() is :retired
  claim request.goal is :change(:create(_), _) and has_a_withdrawal(cluster, request.number)
  claim any marker: Proposal {
    is_unanimous_marker(cluster, marker) and marker.number == request.number
  }

  withdrawal.retired_was_forgotten(cluster, node, request, outcome)
  eraser = range_list(0, cluster.nodes.size)
      .first_where(each => has_forgotten(cluster, each, request.number))
    else return
  erased_never_returns(cluster, eraser, request.number, eraser)
  withdrawn_was_asked(cluster, request.number)
}

// Once a quote is withdrawn, every new request about it is told so, at any node and ever after.
pub proof fn stays_gone(
  before: Cluster,
  after: Cluster,
  node: NodeId,
  request: Request,
  outcome: Outcome,
) {
  require is_withdrawn(before, request.number), is_made_between(before, after, node, request)
  require after.may_tell(node, request, outcome)
  claim says_it_is_gone(outcome, request)

  // With no reference there's no earlier sending to be in doubt about, whatever `refusing` says.
  claim match request.goal {
    :change(_, none) => outcome is :refused(_) | :uncertain(:node_crashed)
    :show => outcome is :shown(_) | :refused(_) | :uncertain(:node_crashed)
    else => true
  }

  if not after.has_answered(node, request, outcome) { return }
  prove every marker: Proposal {
    if is_chosen(before, marker)
        and marker.number == request.number
        and marker.quote.status is :withdrawn {
      says_it_is_gone(outcome, request)
    }
  } by {
    withdrawal.finds_it_gone(before, after, node, request, outcome, marker)
  }
}

// Once a run has said that a quote is erased, no node has a register for it, so none can list it.
pub proof fn erased_is_held_nowhere(cluster: Cluster, number: Number, node: NodeId) {
  require cluster.has_erased(number), node < cluster.nodes.size
  claim cluster.nodes[node].acceptor.vote(number) is none
  claim not cluster.nodes[node].acceptor.numbers().has(number)
}

// Once a run has said that a quote is erased, no new request finds it or creates it again.
pub proof fn stays_erased(
  before: Cluster,
  after: Cluster,
  node: NodeId,
  request: Request,
  outcome: Outcome,
) {
  require before.has_erased(request.number), is_made_between(before, after, node, request)
  require after.may_tell(node, request, outcome)
  claim match outcome.refusal() {
    :retired => request.goal is :change(:create(_), _)
    :objection(:missing) => request.goal is not :change(:create(_), _)
    :no_majority | :node_down => true
    :out_of_time(limit) => request.limit == limit
    else => outcome is :uncertain(:node_crashed)
  }

  claim if request.goal.reference() is none {
    outcome is :refused(_) | :uncertain(:node_crashed)
  } else {
    outcome is :uncertain(_)
  }

  erased_is_withdrawn(before, node, request.number)
  stays_gone(before, after, node, request, outcome)
  if outcome.is_timeout() or not after.has_answered(node, request, outcome) { return }
  if was_turned_away(after, node, request, outcome) { return }
  serving.has_a_last_round(after, node, request, outcome)
  last = last_round(after, node, request, outcome) else return
  withdrawal.finds_it_erased(before, after, node, request, last)
}
