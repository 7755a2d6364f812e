// From a request's answer back to the rounds that served it, and what those knew of its attempts.
import ../../cluster { Cluster }
import ../../job { Attempt }
import ../../protocol { NodeId, Proposal }
import ../../request { Outcome, Request }
import ../../round { Round }
import ../glossary {
  has_edit, has_forgotten, has_run, is_chosen, is_for, is_proposed, last_round, maker,
}
import ./consensus
import ./lineage

// The node refused the request with no round, since it had erased the quote.
pub spec fn was_turned_away(
  cluster: Cluster,
  node: NodeId,
  request: Request,
  outcome: Outcome,
) -> Bool {
  has_forgotten(cluster, node, request.number)
    and outcome == request.goal.too_late()
    and cluster.nodes[node].proposer.history.cases.get(request.ticket) is some(case)
    and case.job.attempts.is_empty()
}

// All of a ticket's rounds work on the request that was made with it.
pub proof fn serves_its_request(cluster: Cluster, round: Round, node: NodeId, request: Request) {
  require has_run(cluster, round), is_for(round, node, request)
  claim round.job.work is :request(served) and cluster.asked(node, request.ticket) == served
}

pub proof fn has_a_last_round(cluster: Cluster, node: NodeId, request: Request, outcome: Outcome) {
  require cluster.has_answered(node, request, outcome)
  require not outcome.is_timeout()
  require not was_turned_away(cluster, node, request, outcome)
  claim last_round(cluster, node, request, outcome) is some(last)
    and has_run(cluster, last)
    and is_for(last, node, request)
    and last.job.number() == request.number
    and last.job.goal() == request.goal
    and last.may_report(outcome)

  last = last_round(cluster, node, request, outcome) else return
  serves_its_request(cluster, last, node, request)
}

// A refusal allows for every attempt that any of the ticket's rounds made.
proof fn refusal_knows_attempt(
  cluster: Cluster,
  node: NodeId,
  request: Request,
  outcome: Outcome,
  made: Round,
  attempt: Attempt,
) {
  require cluster.may_tell(node, request, outcome), outcome.disowns_edit()
  require has_run(cluster, made), is_for(made, node, request), made.attempt() == attempt
  claim cluster.has_answered(node, request, outcome) and not outcome.is_timeout()
  claim not was_turned_away(cluster, node, request, outcome)
  claim if last_round(cluster, node, request, outcome) is some(last) {
    last.job.attempts.has(attempt)
  }

  prove cluster.nodes[node].proposer.history.has_filed(made)
  prove made.job.attempts.has(attempt)
}

pub proof fn refused_is_not_in(
  cluster: Cluster,
  node: NodeId,
  request: Request,
  outcome: Outcome,
  stored: Proposal,
  revision: Int,
) {
  require cluster.may_tell(node, request, outcome),
    outcome.disowns_edit(),
    is_chosen(cluster, stored)
  claim not has_edit(cluster, stored, revision, node, request)

  made = maker(cluster, stored, revision) else return
  if not is_for(made, node, request) { return }
  lineage.has_a_maker(cluster, stored, revision)
  attempt = made.attempt() else return
  refusal_knows_attempt(cluster, node, request, outcome, made, attempt)
  serves_its_request(cluster, made, node, request)
  has_a_last_round(cluster, node, request, outcome)
  last = last_round(cluster, node, request, outcome) else return

  rival = last.proposal() else return

  // The last round stored a rival value, which is later than the attempt and doesn't have it.
  prove rival.stamp_of(node) < made.ballot < rival.ballot
  consensus.confirmed_is_chosen(cluster, last, rival)
  lineage.has_a_maker(cluster, rival, revision)
  if rival.ballot <= stored.ballot {
    lineage.edits_last(cluster, rival, stored, revision)
  } else {
    lineage.edits_last(cluster, stored, rival, revision)
  }
}

// A retry that finds one of its attempts' stamps has found that attempt's edit.
pub proof fn stamp_tells_the_truth(
  cluster: Cluster,
  node: NodeId,
  request: Request,
  value: Proposal,
  attempt: Attempt,
) {
  require is_proposed(cluster, value), value.number == request.number, node < cluster.nodes.size
  require cluster.asked(node, request.ticket) == request
  require cluster.nodes[node].proposer.history.has_made(request.ticket, attempt)
  require value.stamp_of(node) == attempt.ballot
  claim has_edit(cluster, value, attempt.revision, node, request)

  history = cluster.nodes[node].proposer.history
  sender = history.rounds.keys()
      .first_where(past => past.job.ticket() == request.ticket and past.attempt() == attempt)
    else return
  prove has_run(cluster, sender)
    and is_for(sender, node, request)
    and sender.ballot == attempt.ballot > 0
  serves_its_request(cluster, sender, node, request)
  lineage.stamp_has_a_maker(cluster, value, node)
  prove every revision: Int {
    if maker(cluster, value, revision) is some(made)
        and made.job.node == node
        and made.ballot == attempt.ballot {
      revision == attempt.revision and is_for(made, node, request)
    }
  } by {
    lineage.has_a_maker(cluster, value, revision)
  }
}
