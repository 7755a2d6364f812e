// What a client can rely on when it gives an edit a reference, and then sends it again or checks
// it. Each sending is a request of its own, with its own ticket.
import ../../cluster { Cluster }
import ../../protocol { NodeId, Proposal }
import ../../quote { Quote, Revision }
import ../../receipts { Reference }
import ../../request { Outcome, Request }
import ../glossary {
  basis, freezes, has_edit, has_landed, is_chosen, is_made_between, is_proposed, is_sending_of,
  last_round, maker, round_of, says_not_landed, was_answered,
}
import ../steps/consensus
import ../steps/lineage
import ../steps/resending
import ../steps/serving
import ./answers
import ./revisions

// At most one edit ever lands on a quote under one reference, whoever sends it.
pub proof fn one_edit_per_reference(
  cluster: Cluster,
  node: NodeId,
  request: Request,
  revision: Int,
  other_node: NodeId,
  other: Request,
  other_revision: Int,
) {
  require cluster.asked(node, request.ticket) == request,
    has_landed(cluster, node, request, revision)
  require cluster.asked(other_node, other.ticket) == other,
    has_landed(cluster, other_node, other, other_revision)
  require request.number == other.number
  require request.goal is :change(_, some(reference))
    and other.goal is :change(_, some(same))
    and same == reference
  claim revision == other_revision and node == other_node and request == other

  prove every one: Proposal {
    every two: Proposal {
      if is_chosen(cluster, one)
          and has_edit(cluster, one, revision, node, request)
          and is_chosen(cluster, two)
          and has_edit(cluster, two, other_revision, other_node, other) {
        revision == other_revision
      }
    }
  } by {
    // The later of the two values has both edits.
    latest = if one.ballot < two.ballot { two } else { one }
    answers.edit_is_as_asked(cluster, one, revision, node, request)
    answers.edit_is_as_asked(cluster, two, other_revision, other_node, other)
    lineage.edits_last(cluster, one, latest, revision)
    lineage.edits_last(cluster, two, latest, other_revision)
    if revision != other_revision {
      lineage.no_reference_twice(
        cluster,
        latest,
        min(revision, other_revision),
        max(revision, other_revision),
      )
    }
  }

  answers.lands_once(cluster, node, request, revision, other_node, other, other_revision)
}

// If I'm told that my edit has already landed, a sending of that very edit made that revision.
pub proof fn landed_as_told(
  cluster: Cluster,
  node: NodeId,
  request: Request,
  outcome: Outcome,
  revision: Revision,
) {
  require cluster.may_tell(node, request, outcome)
  require outcome is :already_landed(told, _) | :checked(some(told), _) and told == revision
  claim basis(cluster, node, request, outcome) is some(stored)
    and is_chosen(cluster, stored)
    and stored.quote == outcome.quote()
    and maker(cluster, stored, revision) is some(made)
    and made.job.ticket() is some(ticket)
    and cluster.asked(made.job.node, ticket) is some(sending)
    and sending.ticket == ticket
    and is_sending_of(sending, request)
    and has_landed(cluster, made.job.node, sending, revision)

  serving.has_a_last_round(cluster, node, request, outcome)
  last = last_round(cluster, node, request, outcome) else return
  stored = last.proposal() else return
  consensus.confirmed_is_chosen(cluster, last, stored)
  reference = request.goal.reference() else return
  lineage.receipt_has_a_maker(cluster, stored, reference)
  lineage.has_a_maker(cluster, stored, revision)
  answers.every_revision_was_asked(cluster, stored, revision)
  made = maker(cluster, stored, revision) else return
  ticket = made.job.ticket() else return
  sending = cluster.asked(made.job.node, ticket) else return
  serving.serves_its_request(cluster, made, made.job.node, sending)
}

// So an acceptance that has already landed is as exact as one that's accepted the first time.
pub proof fn resent_acceptance_is_exact(
  cluster: Cluster,
  node: NodeId,
  request: Request,
  named: Revision,
  revision: Revision,
  quote: Quote,
) {
  require request.goal is :change(:accept(shown), _) and shown == named
  require cluster.may_tell(node, request, :already_landed(revision, quote))
  claim revision == named + 1 and freezes(cluster, request.number, named, quote)

  outcome = Outcome.already_landed(revision, quote)
  landed_as_told(cluster, node, request, outcome, revision)
  revisions.told_was_given(cluster, node, request, outcome, quote)
  stored = basis(cluster, node, request, outcome) else return
  made = maker(cluster, stored, revision) else return
  ticket = made.job.ticket() else return
  sending = cluster.asked(made.job.node, ticket) else return
  revisions.given_acceptance_freezes(cluster, stored, revision, made.job.node, sending, named)
}

// If my edit with a reference is refused, or a check says "not landed", then no sending of it that
// was answered before I asked has landed. `after` is any later time, so it never will.
pub proof fn earlier_never_lands(
  before: Cluster,
  after: Cluster,
  node: NodeId,
  request: Request,
  outcome: Outcome,
  sender: NodeId,
  sending: Request,
  its_outcome: Outcome,
  revision: Int,
) {
  require is_made_between(before, after, node, request),
    after.may_tell(node, request, outcome),
    says_not_landed(outcome)
  require is_sending_of(sending, request), was_answered(before, after, sender, sending, its_outcome)
  claim not has_landed(after, sender, sending, revision)

  if its_outcome.refusal() is not none {
    answers.refused_has_not_landed(after, sender, sending, its_outcome, revision)
    return
  }

  prove every stored: Proposal {
    if is_chosen(after, stored) { not has_edit(after, stored, revision, sender, sending) }
  } by {
    resending.earlier_is_not_in(
      before, after, node, request, outcome, sender, sending, its_outcome, stored, revision,
    )
  }
}

// A marker has no receipt but its own withdrawal's, so it holds no terms.
pub proof fn marker_keeps_its_own(cluster: Cluster, value: Proposal, reference: Reference) {
  require is_proposed(cluster, value), value.quote.is_marker()
  decreases value.ballot
  claim if value.receipts.get(reference) is some(receipt) { receipt.made_by is :withdraw }

  round = round_of(cluster, value) else return
  lineage.one_step_back(cluster, value, round)
  found = round.found.last_vote else return
  if round.attempt() is none { marker_keeps_its_own(cluster, found, reference) }
}
