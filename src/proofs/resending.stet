// What a client can rely on when it gives an edit a reference, and then sends it again or checks
// it. Each sending is a request of its own, with its own ticket.
import ../cluster { Cluster, is_later }
import ../job { Attempt }
import ../protocol { NodeId, Proposal }
import ../quote { Quote, Revision }
import ../request { Outcome, Request }
import ../round { Round }
import ./answers
import ./freshness
import ./glossary {
  basis, freezes, has_edit, has_landed, has_run, is_chosen, is_for, is_made_between, is_sending_of,
  last_round, maker, says_not_landed, was_answered,
}
import ./lineage
import ./safety

// At most one edit ever lands on a quote under one reference, whoever sends it.
pub proof fn one_edit_per_reference(
  cluster: Cluster,
  node: NodeId,
  request: Request,
  revision: Int,
  other_node: NodeId,
  other: Request,
  other_revision: Int,
) {
  require cluster.asked(node, request.ticket) == request,
    has_landed(cluster, node, request, revision)
  require cluster.asked(other_node, other.ticket) == other,
    has_landed(cluster, other_node, other, other_revision)
  require request.number == other.number
  require request.goal is :change(_, some(reference))
    and other.goal is :change(_, some(same))
    and same == reference
  claim revision == other_revision and node == other_node and request == other

  prove every one: Proposal {
    every two: Proposal {
      if is_chosen(cluster, one)
          and has_edit(cluster, one, revision, node, request)
          and is_chosen(cluster, two)
          and has_edit(cluster, two, other_revision, other_node, other) {
        revision == other_revision
      }
    }
  } by {
    // The later of the two values has both edits.
    latest = if one.ballot < two.ballot { two } else { one }
    answers.edit_is_as_asked(cluster, one, revision, node, request)
    answers.edit_is_as_asked(cluster, two, other_revision, other_node, other)
    lineage.edits_last(cluster, one, latest, revision)
    lineage.edits_last(cluster, two, latest, other_revision)
    if revision != other_revision {
      lineage.no_reference_twice(
        cluster,
        latest,
        min(revision, other_revision),
        max(revision, other_revision),
      )
    }
  }

  answers.lands_once(cluster, node, request, revision, other_node, other, other_revision)
}

// If I'm told that my edit has already landed, a sending of that very edit made that revision.
pub proof fn landed_as_told(
  cluster: Cluster,
  node: NodeId,
  request: Request,
  outcome: Outcome,
  revision: Revision,
) {
  require cluster.may_tell(node, request, outcome)
  require outcome is :already_landed(told, _) | :checked(some(told), _) and told == revision
  claim basis(cluster, node, request, outcome) is some(stored)
    and is_chosen(cluster, stored)
    and stored.quote == outcome.quote()
    and maker(cluster, stored, revision) is some(made)
    and made.job.ticket() is some(ticket)
    and cluster.asked(made.job.node, ticket) is some(sending)
    and sending.ticket == ticket
    and is_sending_of(sending, request)
    and has_landed(cluster, made.job.node, sending, revision)

  answers.has_a_last_round(cluster, node, request, outcome)
  last = last_round(cluster, node, request, outcome) else return
  stored = last.proposal() else return
  safety.confirmed_is_chosen(cluster, last, stored)
  reference = request.goal.reference() else return
  lineage.receipt_has_a_maker(cluster, stored, reference)
  lineage.has_a_maker(cluster, stored, revision)
  answers.every_revision_was_asked(cluster, stored, revision)
  made = maker(cluster, stored, revision) else return
  ticket = made.job.ticket() else return
  sending = cluster.asked(made.job.node, ticket) else return
  answers.serves_its_request(cluster, made, made.job.node, sending)
}

// So an acceptance that has already landed is as exact as one that's accepted the first time.
pub proof fn resent_acceptance_is_exact(
  cluster: Cluster,
  node: NodeId,
  request: Request,
  named: Revision,
  revision: Revision,
  quote: Quote,
) {
  require request.goal is :change(:accept(shown), _) and shown == named
  require cluster.may_tell(node, request, :already_landed(revision, quote))
  claim revision == named + 1 and freezes(cluster, request.number, named, quote)

  outcome = Outcome.already_landed(revision, quote)
  landed_as_told(cluster, node, request, outcome, revision)
  answers.told_was_given(cluster, node, request, outcome, quote)
  stored = basis(cluster, node, request, outcome) else return
  made = maker(cluster, stored, revision) else return
  ticket = made.job.ticket() else return
  sending = cluster.asked(made.job.node, ticket) else return
  answers.given_acceptance_freezes(cluster, stored, revision, made.job.node, sending, named)
}

// A request that has been answered, even by a crash, is never sent out again.
proof fn makes_no_new_attempt(
  before: Cluster,
  after: Cluster,
  node: NodeId,
  request: Request,
  outcome: Outcome,
  made: Round,
  attempt: Attempt,
) {
  require is_later(after.nodes, before.nodes), was_answered(before, after, node, request, outcome)
  require outcome.refusal() is none
  require has_run(after, made), is_for(made, node, request), made.attempt() == attempt
  claim before.asked(node, request.ticket) == request
  claim before.nodes[node].proposer.history.has_made(request.ticket, attempt)

  was = before.nodes[node].proposer.history
  now = after.nodes[node].proposer.history
  prove now.has_filed(made) and made.job.attempts.has(attempt)
  prove now.extends(was)
  prove now.cases.get(request.ticket) == was.cases.get(request.ticket)
}

// Such an answer rests on a stored value that doesn't have the edit, from any sending.
proof fn basis_lacks_it(
  cluster: Cluster,
  node: NodeId,
  request: Request,
  outcome: Outcome,
  sending: Request,
  revision: Int,
) {
  require cluster.may_tell(node, request, outcome),
    says_not_landed(outcome),
    is_sending_of(sending, request)
  claim last_round(cluster, node, request, outcome) is some(last)
    and has_run(cluster, last)
    and is_for(last, node, request)
    and last.proposal() is some(stored)
    and is_chosen(cluster, stored)
    and stored.number == request.number
    and stored.ballot == last.ballot
    and maker(cluster, stored, revision)?.job.goal() != sending.goal

  answers.has_a_last_round(cluster, node, request, outcome)
  last = last_round(cluster, node, request, outcome) else return
  stored = last.proposal() else return
  safety.confirmed_is_chosen(cluster, last, stored)
  lineage.maker_has_a_receipt(cluster, stored, revision)
}

proof fn earlier_is_not_in(
  before: Cluster,
  after: Cluster,
  node: NodeId,
  request: Request,
  outcome: Outcome,
  sender: NodeId,
  sending: Request,
  its_outcome: Outcome,
  stored: Proposal,
  revision: Int,
) {
  require is_made_between(before, after, node, request),
    after.may_tell(node, request, outcome),
    says_not_landed(outcome)
  require is_sending_of(sending, request), was_answered(before, after, sender, sending, its_outcome)
  require its_outcome.refusal() is none, is_chosen(after, stored)
  claim not has_edit(after, stored, revision, sender, sending)

  made = maker(after, stored, revision) else return
  if not is_for(made, sender, sending) { return }
  lineage.has_a_maker(after, stored, revision)
  attempt = made.attempt() else return
  makes_no_new_attempt(before, after, sender, sending, its_outcome, made, attempt)
  answers.serves_its_request(after, made, sender, sending)
  earlier = before.nodes[sender].proposer.history.rounds.keys()
      .first_where(past => past.job.ticket() == sending.ticket and past.attempt() == attempt)
    else return
  prove has_run(before, earlier)
    and is_for(earlier, sender, sending)
    and earlier.ballot == made.ballot
  answers.serves_its_request(before, earlier, sender, sending)

  // The answer's round stored a rival value, which is later than the attempt and doesn't have it.
  basis_lacks_it(after, node, request, outcome, sending, revision)
  last = last_round(after, node, request, outcome) else return
  rival = last.proposal() else return
  freshness.outranks_decided(before, after, node, request, last, earlier)
  if rival.ballot <= stored.ballot {
    lineage.edits_last(after, rival, stored, revision)
  } else {
    lineage.edits_last(after, stored, rival, revision)
  }
}

// If my edit with a reference is refused, or a check says "not landed", then no sending of it that
// was answered before I asked has landed. `after` is any later time, so it never will.
pub proof fn earlier_never_lands(
  before: Cluster,
  after: Cluster,
  node: NodeId,
  request: Request,
  outcome: Outcome,
  sender: NodeId,
  sending: Request,
  its_outcome: Outcome,
  revision: Int,
) {
  require is_made_between(before, after, node, request),
    after.may_tell(node, request, outcome),
    says_not_landed(outcome)
  require is_sending_of(sending, request), was_answered(before, after, sender, sending, its_outcome)
  claim not has_landed(after, sender, sending, revision)

  if its_outcome.refusal() is not none {
    answers.refused_has_not_landed(after, sender, sending, its_outcome, revision)
    return
  }

  prove every stored: Proposal {
    if is_chosen(after, stored) { not has_edit(after, stored, revision, sender, sending) }
  } by {
    earlier_is_not_in(
      before, after, node, request, outcome, sender, sending, its_outcome, stored, revision,
    )
  }
}
