// Why an earlier sending can't land once a later request has been told that it hasn't.
import ../../cluster { Cluster, is_later }
import ../../job { Attempt }
import ../../protocol { NodeId, Proposal }
import ../../request { Outcome, Request }
import ../../round { Round }
import ../glossary {
  has_edit, has_run, is_chosen, is_for, is_made_between, is_sending_of, last_round, maker,
  says_not_landed, was_answered,
}
import ./consensus
import ./freshness
import ./lineage
import ./serving

// A request that has been answered, even by a crash, is never sent out again.
proof fn makes_no_new_attempt(
  before: Cluster,
  after: Cluster,
  node: NodeId,
  request: Request,
  outcome: Outcome,
  made: Round,
  attempt: Attempt,
) {
  require is_later(after.nodes, before.nodes), was_answered(before, after, node, request, outcome)
  require outcome.refusal() is none
  require has_run(after, made), is_for(made, node, request), made.attempt() == attempt
  claim before.asked(node, request.ticket) == request
  claim before.nodes[node].proposer.history.has_made(request.ticket, attempt)

  was = before.nodes[node].proposer.history
  now = after.nodes[node].proposer.history
  prove now.has_filed(made) and made.job.attempts.has(attempt)
  prove now.extends(was)
  prove now.cases.get(request.ticket) == was.cases.get(request.ticket)
}

// An answer that says so rests on a stored value that doesn't have the edit, from any sending.
proof fn basis_lacks_it(
  cluster: Cluster,
  node: NodeId,
  request: Request,
  outcome: Outcome,
  sending: Request,
  revision: Int,
) {
  require cluster.may_tell(node, request, outcome),
    says_not_landed(outcome),
    is_sending_of(sending, request)
  claim last_round(cluster, node, request, outcome) is some(last)
    and has_run(cluster, last)
    and is_for(last, node, request)
    and last.proposal() is some(stored)
    and is_chosen(cluster, stored)
    and stored.number == request.number
    and stored.ballot == last.ballot
    and maker(cluster, stored, revision)?.job.goal() != sending.goal

  serving.has_a_last_round(cluster, node, request, outcome)
  last = last_round(cluster, node, request, outcome) else return
  stored = last.proposal() else return
  consensus.confirmed_is_chosen(cluster, last, stored)
  lineage.maker_has_a_receipt(cluster, stored, revision)
}

pub proof fn earlier_is_not_in(
  before: Cluster,
  after: Cluster,
  node: NodeId,
  request: Request,
  outcome: Outcome,
  sender: NodeId,
  sending: Request,
  its_outcome: Outcome,
  stored: Proposal,
  revision: Int,
) {
  require is_made_between(before, after, node, request),
    after.may_tell(node, request, outcome),
    says_not_landed(outcome)
  require is_sending_of(sending, request), was_answered(before, after, sender, sending, its_outcome)
  require its_outcome.refusal() is none, is_chosen(after, stored)
  claim not has_edit(after, stored, revision, sender, sending)

  made = maker(after, stored, revision) else return
  if not is_for(made, sender, sending) { return }
  lineage.has_a_maker(after, stored, revision)
  attempt = made.attempt() else return
  makes_no_new_attempt(before, after, sender, sending, its_outcome, made, attempt)
  serving.serves_its_request(after, made, sender, sending)
  earlier = before.nodes[sender].proposer.history.rounds.keys()
      .first_where(past => past.job.ticket() == sending.ticket and past.attempt() == attempt)
    else return
  prove has_run(before, earlier)
    and is_for(earlier, sender, sending)
    and earlier.ballot == made.ballot
  serving.serves_its_request(before, earlier, sender, sending)

  // The answer's round stored a rival value, which is later than the attempt and doesn't have it.
  basis_lacks_it(after, node, request, outcome, sending, revision)
  last = last_round(after, node, request, outcome) else return
  rival = last.proposal() else return
  freshness.outranks_decided(before, after, node, request, last, earlier)
  if rival.ballot <= stored.ballot {
    lineage.edits_last(after, rival, stored, revision)
  } else {
    lineage.edits_last(after, stored, rival, revision)
  }
}
