// What a client can rely on, given what it was told about its own request. `Cluster.may_tell` holds
// of every answer in a run's log. An answer stays there, so each rule also holds at all later
// times.
import ./agenda { Request }
import ./cluster { Cluster }
import ./consensus
import ./consensus { has_run, is_chosen, is_proposed }
import ./decision { Attempt, Outcome, Refusal }
import ./lineage
import ./lineage { maker, quote_at }
import ./protocol { NodeId, Proposal }
import ./round { Round }
import ./safety

pub spec fn is_for(round: Round, node: NodeId, request: Request) -> Bool {
  round.job.node == node and round.job.ticket == request.ticket
}

// This request's edit made that revision, on the way to the value.
pub spec fn has_edit(
  cluster: Cluster,
  value: Proposal,
  revision: Int,
  node: NodeId,
  request: Request,
) -> Bool {
  maker(cluster, value, revision) is some(made) and is_for(made, node, request)
}

// A majority has stored a value that has the edit, whichever round carried it there.
pub spec fn has_landed(cluster: Cluster, node: NodeId, request: Request, revision: Int) -> Bool {
  any stored: Proposal {
    is_chosen(cluster, stored) and has_edit(cluster, stored, revision, node, request)
  }
}

// The round that gave the node its answer, unless the job ran out of time.
pub spec fn last_round(
  cluster: Cluster,
  node: NodeId,
  request: Request,
  outcome: Outcome,
) -> Round? {
  history = (try cluster.nodes.get(node)).proposer.history
  case = try history.cases.get(request.ticket)
  history.rounds.keys().first_where(round => round.job == case.job and round.may_report(outcome))
}

// All of a ticket's rounds work on the request that was made with it.
pub proof fn serves_its_request(cluster: Cluster, round: Round, node: NodeId, request: Request) {
  require has_run(cluster, round), is_for(round, node, request)
  claim cluster.asked(node, request.ticket) is some(asked)
    and asked.number == round.job.number
    and asked.goal == round.job.goal

  history = cluster.nodes[node].proposer.history
  prove history.has_filed(round)
  prove history.subject(request.ticket) == (round.job.number, round.job.goal)
}

pub proof fn has_a_last_round(cluster: Cluster, node: NodeId, request: Request, outcome: Outcome) {
  require cluster.has_answered(node, request, outcome)
  require outcome is not :refused(:no_majority) | :uncertain(:no_majority)
  claim last_round(cluster, node, request, outcome) is some(last)
    and has_run(cluster, last)
    and is_for(last, node, request)
    and last.job.number == request.number
    and last.job.goal == request.goal
    and last.may_report(outcome)

  last = last_round(cluster, node, request, outcome) else return
  prove has_run(cluster, last)
  serves_its_request(cluster, last, node, request)
}

// A refusal allows for every attempt that any of the ticket's rounds made.
proof fn refusal_knows_attempt(
  cluster: Cluster,
  node: NodeId,
  request: Request,
  refusal: Refusal,
  made: Round,
  attempt: Attempt,
) {
  require cluster.may_tell(node, request, :refused(refusal))
  require has_run(cluster, made), is_for(made, node, request), made.attempt() == attempt
  claim cluster.has_answered(node, request, :refused(refusal)) and refusal is not :no_majority
  claim if last_round(cluster, node, request, :refused(refusal)) is some(last) {
    last.job.attempts.has(attempt)
  }

  serves_its_request(cluster, made, node, request)
  prove cluster.nodes[node].proposer.history.has_filed(made)
  prove made.job.attempts.has(attempt)
}

proof fn refused_is_not_in(
  cluster: Cluster,
  node: NodeId,
  request: Request,
  refusal: Refusal,
  stored: Proposal,
  revision: Int,
) {
  require cluster.may_tell(node, request, :refused(refusal)), is_chosen(cluster, stored)
  claim not has_edit(cluster, stored, revision, node, request)

  made = maker(cluster, stored, revision) else return
  if not is_for(made, node, request) { return }
  lineage.has_a_maker(cluster, stored, revision)
  attempt = made.attempt() else return
  refusal_knows_attempt(cluster, node, request, refusal, made, attempt)
  serves_its_request(cluster, made, node, request)
  has_a_last_round(cluster, node, request, :refused(refusal))
  last = last_round(cluster, node, request, :refused(refusal)) else return

  // The last round stored a rival value, which is later than the attempt and doesn't have it.
  rival = last.proposal() else return
  prove rival.stamp_of(node) < made.ballot < rival.ballot and rival.number == stored.number
  safety.confirmed_is_chosen(cluster, last, rival)
  lineage.has_a_maker(cluster, rival, revision)
  if rival.ballot <= stored.ballot {
    lineage.edits_last(cluster, rival, stored, revision)
  } else {
    lineage.edits_last(cluster, stored, rival, revision)
  }
}

// If I'm told that my edit was refused, for whatever reason, it hasn't landed.
pub proof fn refused_has_not_landed(
  cluster: Cluster,
  node: NodeId,
  request: Request,
  refusal: Refusal,
  revision: Int,
) {
  require cluster.may_tell(node, request, :refused(refusal))
  claim not has_landed(cluster, node, request, revision)

  prove every stored: Proposal {
    if is_chosen(cluster, stored) { not has_edit(cluster, stored, revision, node, request) }
  } by {
    refused_is_not_in(cluster, node, request, refusal, stored, revision)
  }
}
