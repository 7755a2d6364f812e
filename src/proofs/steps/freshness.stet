// A request's rounds find all that happened before it was made. Each step compares the cluster at
// two times: `before` the request reaches its node, and any time `after` that.
import ../../acceptor { Pledge }
import ../../cluster { Cluster, is_genuine, is_later, stays_genuine }
import ../../protocol { NodeId, Promise, Proposal }
import ../../quote { Quote, may_become }
import ../../request { Request }
import ../../round { Round }
import ../glossary {
  has_forgotten, has_run, has_voted, is_chosen, is_for, is_made_between, is_unanimous_marker,
}
import ./consensus { has_seen }

proof fn stays_chosen(before: Cluster, after: Cluster, chosen: Proposal) {
  require is_later(after.nodes, before.nodes), is_chosen(before, chosen)
  claim is_chosen(after, chosen)

  stays_genuine(after.nodes, before.nodes)
  prove every node in 0..before.nodes.size {
    if has_voted(before, node, chosen) { has_voted(after, node, chosen) }
  } by {
    prove after.nodes[node].acceptor.record.extends(before.nodes[node].acceptor.record)
  }
}

// No node had used the round's ballot for its quote before the request was made.
proof fn has_a_new_ballot(
  before: Cluster,
  after: Cluster,
  node: NodeId,
  request: Request,
  round: Round,
) {
  require is_made_between(before, after, node, request),
    has_run(after, round),
    is_for(round, node, request)
  claim every id in 0..before.nodes.size {
    not before.nodes[id].proposer.has_reached(round.job.number(), round.ballot)
  }

  prove after.nodes[node].proposer.owns(round)

  // The job began later, so its floor is at least the node's highest ballot at that time.
  prove before.nodes[node].proposer.peak(round.job.number()) < round.ballot
}

// So each promise that the round counts was made since, and respects all that its node had done.
pub proof fn promise_is_new(
  before: Cluster,
  after: Cluster,
  node: NodeId,
  request: Request,
  round: Round,
  from: NodeId,
  promise: Promise,
) {
  require is_made_between(before, after, node, request),
    has_run(after, round),
    is_for(round, node, request)
  require from < round.promises.size, round.promises[from] == promise
  claim from < before.nodes.size and before.nodes[from].acceptor.record.permits(Pledge {
    number: round.job.number(),
    ballot: round.ballot,
    promise,
  })

  has_a_new_ballot(before, after, node, request, round)
  consensus.promise_is_real(after, round, from, promise)
  pledge = Pledge { number: round.job.number(), ballot: round.ballot, promise }
  prove not is_genuine(before.nodes, :order(:prepare(pledge.number, pledge.ballot)))
  prove not before.nodes[from].acceptor.record.pledges.has(pledge)
  prove after.nodes[from].acceptor.record.extends(before.nodes[from].acceptor.record)
}

// Some node that had voted for the chosen value has since made the round a promise.
proof fn outranks_chosen(
  before: Cluster,
  after: Cluster,
  node: NodeId,
  request: Request,
  round: Round,
  chosen: Proposal,
) {
  require is_made_between(before, after, node, request),
    has_run(after, round),
    is_for(round, node, request)
  require round.decision is not none, is_chosen(before, chosen), chosen.number == round.job.number()
  claim chosen.ballot < round.ballot

  has_a_new_ballot(before, after, node, request, round)
  prove chosen.ballot != round.ballot
  nodes = range_list(0, before.nodes.size)
  prove round.promises.size == before.nodes.size

  // A majority has promised the round.
  prove nodes.count(each => round.promises[each] is not none)
    == round.promises.count(each => each is not none)

  // A majority had voted for the value too, so some node has done both.
  counts_overlap(
    nodes,
    each => has_voted(before, each, chosen),
    each => round.promises[each] is not none,
  )
  voter = nodes.first_where(
    each => has_voted(before, each, chosen) and round.promises[each] is not none
  ) else return
  promise = round.promises[voter] else return
  promise_is_new(before, after, node, request, round, voter, promise)
}

// Likewise, some node that had promised the earlier round has since promised this one.
pub proof fn outranks_decided(
  before: Cluster,
  after: Cluster,
  node: NodeId,
  request: Request,
  round: Round,
  earlier: Round,
) {
  require is_made_between(before, after, node, request),
    has_run(after, round),
    is_for(round, node, request)
  require round.decision is not none, earlier.job.number() == round.job.number()
  require has_run(before, earlier), earlier.decision is not none
  claim earlier.ballot < round.ballot

  has_a_new_ballot(before, after, node, request, round)
  prove before.nodes[earlier.job.node].proposer.owns(earlier)
  prove earlier.ballot != round.ballot
  nodes = range_list(0, before.nodes.size)
  prove round.promises.size == before.nodes.size and earlier.promises.size == before.nodes.size
  prove nodes.count(each => round.promises[each] is not none)
    == round.promises.count(each => each is not none)
  prove nodes.count(each => earlier.promises[each] is not none)
    == earlier.promises.count(each => each is not none)
  counts_overlap(
    nodes,
    each => earlier.promises[each] is not none,
    each => round.promises[each] is not none,
  )
  shared = nodes.first_where(
    each => earlier.promises[each] is not none and round.promises[each] is not none
  ) else return
  first = earlier.promises[shared] else return
  second = round.promises[shared] else return
  consensus.promise_is_real(before, earlier, shared, first)
  promise_is_new(before, after, node, request, round, shared, second)
}

// The round found this quote or what became of it, unless that has been erased.
pub spec fn is_up_to_date(cluster: Cluster, round: Round, quote: Quote) -> Bool {
  if round.found.last_vote is some(newest) { return may_become(quote, newest.quote) }
  round.found.is_retired and any node: NodeId { has_forgotten(cluster, node, round.job.number()) }
}

proof fn finds_chosen(cluster: Cluster, chosen: Proposal, round: Round) {
  require is_chosen(cluster, chosen), has_run(cluster, round), round.decision is not none
  require chosen.number == round.job.number(), chosen.ballot < round.ballot
  claim is_up_to_date(cluster, round, chosen.quote)

  newest = round.found.last_vote else {
    consensus.majorities_overlap(cluster, chosen, round)
    voter = range_list(0, round.promises.size)
        .first_where(each => has_voted(cluster, each, chosen) and round.promises[each] is not none)
      else return
    consensus.promise_reveals_vote(cluster, round, voter, chosen)
    prove has_forgotten(cluster, voter, round.job.number())
    return
  }

  consensus.found_is_proposed(cluster, round, newest)
  consensus.sees_chosen_or_marker(cluster, chosen, round)
  if has_seen(round, chosen) {
    consensus.later_rounds_follow(cluster, chosen, newest)
    return
  }

  prove every marker: Proposal {
    if is_unanimous_marker(cluster, marker)
        and marker.number == chosen.number
        and has_seen(round, marker) {
      newest.quote == chosen.quote
    }
  } by {
    consensus.later_rounds_follow(cluster, marker, newest)
    consensus.later_rounds_follow(cluster, marker, chosen)
  }
}

pub proof fn round_is_fresh(
  before: Cluster,
  after: Cluster,
  node: NodeId,
  request: Request,
  round: Round,
  chosen: Proposal,
) {
  require is_made_between(before, after, node, request),
    has_run(after, round),
    is_for(round, node, request)
  require round.decision is not none, is_chosen(before, chosen), chosen.number == round.job.number()
  claim is_up_to_date(after, round, chosen.quote)

  outranks_chosen(before, after, node, request, round, chosen)
  stays_chosen(before, after, chosen)
  finds_chosen(after, chosen, round)
}
