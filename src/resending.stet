// What a client can rely on when it gives an edit a reference, and then sends it again or checks
// it. Each sending is a request of its own, with its own ticket.
import ./agenda { Request }
import ./answers
import ./answers { basis, has_edit, has_landed, last_round }
import ./cluster { Cluster }
import ./consensus { is_chosen }
import ./decision { Outcome }
import ./lineage
import ./lineage { maker }
import ./protocol { NodeId, Proposal }
import ./quote { Revision }
import ./safety

// At most one edit ever lands on a quote under one reference, whoever sends it.
pub proof fn one_edit_per_reference(
  cluster: Cluster,
  node: NodeId,
  request: Request,
  revision: Int,
  other_node: NodeId,
  other: Request,
  other_revision: Int,
) {
  require cluster.asked(node, request.ticket) == request,
    has_landed(cluster, node, request, revision)
  require cluster.asked(other_node, other.ticket) == other,
    has_landed(cluster, other_node, other, other_revision)
  require request.number == other.number
  require request.goal is :change(_, some(reference))
    and other.goal is :change(_, some(same))
    and same == reference
  claim revision == other_revision and node == other_node and request == other

  prove every one: Proposal {
    every two: Proposal {
      if is_chosen(cluster, one)
          and has_edit(cluster, one, revision, node, request)
          and is_chosen(cluster, two)
          and has_edit(cluster, two, other_revision, other_node, other) {
        revision == other_revision
      }
    }
  } by {
    // The later of the two values has both edits.
    latest = if one.ballot < two.ballot { two } else { one }
    answers.edit_is_as_asked(cluster, one, revision, node, request)
    answers.edit_is_as_asked(cluster, two, other_revision, other_node, other)
    lineage.edits_last(cluster, one, latest, revision)
    lineage.edits_last(cluster, two, latest, other_revision)
    if revision != other_revision {
      lineage.no_reference_twice(
        cluster,
        latest,
        min(revision, other_revision),
        max(revision, other_revision),
      )
    }
  }

  answers.lands_once(cluster, node, request, revision, other_node, other, other_revision)
}

// `sending` is the edit that `request` asks about: the very same one, or one that it checks.
pub spec fn is_sending_of(sending: Request, request: Request) -> Bool {
  :change(_, some(reference)) = sending.goal else return false
  sending.number == request.number
    and (request.goal == sending.goal or request.goal == :check(reference))
}

// If I'm told that my edit has already landed, a sending of that very edit made that revision.
pub proof fn landed_as_told(
  cluster: Cluster,
  node: NodeId,
  request: Request,
  outcome: Outcome,
  revision: Revision,
) {
  require cluster.may_tell(node, request, outcome)
  require outcome is :already_landed(told, _) | :checked(some(told), _) and told == revision
  claim basis(cluster, node, request, outcome) is some(stored)
    and is_chosen(cluster, stored)
    and stored.quote == outcome.quote()
    and maker(cluster, stored, revision) is some(made)
    and made.job.ticket is some(ticket)
    and cluster.asked(made.job.node, ticket) is some(sending)
    and sending.ticket == ticket
    and is_sending_of(sending, request)
    and has_landed(cluster, made.job.node, sending, revision)

  answers.has_a_last_round(cluster, node, request, outcome)
  last = last_round(cluster, node, request, outcome) else return
  stored = last.proposal() else return
  safety.confirmed_is_chosen(cluster, last, stored)
  reference = request.goal.reference() else return
  lineage.receipt_has_a_maker(cluster, stored, reference)
  lineage.has_a_maker(cluster, stored, revision)
  answers.every_revision_was_asked(cluster, stored, revision)
  made = maker(cluster, stored, revision) else return
  ticket = made.job.ticket else return
  sending = cluster.asked(made.job.node, ticket) else return
  answers.serves_its_request(cluster, made, made.job.node, sending)
}
