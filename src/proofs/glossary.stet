// The words that the guarantees are stated in. A mistake here would change what they say, so read
// this along with them.
import ../cluster { Cluster, is_genuine, is_later }
import ../proposer { owner }
import ../protocol { NodeId, Proposal }
import ../quote { Number, Quote, Revision }
import ../request { Outcome, Request }
import ../round { Round }

// Rounds, and the values that they store.

// Some node's round was in this state at some time.
pub spec fn has_run(cluster: Cluster, round: Round) -> Bool {
  round.job.node < cluster.nodes.size
    and cluster.nodes[round.job.node].proposer.history.rounds.has(round)
}

pub spec fn is_proposed(cluster: Cluster, proposal: Proposal) -> Bool {
  is_genuine(cluster.nodes, :order(:write(proposal)))
}

pub spec fn has_voted(cluster: Cluster, node: Int, proposal: Proposal) -> Bool {
  0 <= node < cluster.nodes.size
    and cluster.nodes[node].acceptor.record.votes.has((proposal.number, proposal.ballot))
}

// A majority has voted for it, whether or not anyone has heard so.
pub spec fn is_chosen(cluster: Cluster, proposal: Proposal) -> Bool {
  is_proposed(cluster, proposal)
    and 2 * range_list(0, cluster.nodes.size).count(node => has_voted(cluster, node, proposal))
      > cluster.nodes.size
}

// What it means for an edit to land.

// The round that proposed this value.
pub spec fn round_of(cluster: Cluster, value: Proposal) -> Round? {
  opaque

  claim if result is some(round) { has_run(cluster, round) and round.proposal() == value }
  claim if is_proposed(cluster, value) { result is not none }

  node = try cluster.nodes.get(owner(value.ballot, cluster.nodes.size))
  node.proposer.history.rounds.keys().first_where(round => round.proposal() == value)
}

// The round whose edit made this revision, among those that the value was built on.
pub spec fn maker(cluster: Cluster, value: Proposal, revision: Int) -> Round? {
  decreases value.ballot

  round = try round_of(cluster, value)
  if round.attempt() is not none and value.quote.revision == revision { return round }
  found = try round.found.last_vote
  if found.ballot < value.ballot { maker(cluster, found, revision) } else { none }
}

// The quote as it was at this revision, on the way to the value.
pub spec fn quote_at(cluster: Cluster, value: Proposal, revision: Int) -> Quote? {
  (try (try maker(cluster, value, revision)).proposal()).quote
}

pub spec fn is_for(round: Round, node: NodeId, request: Request) -> Bool {
  round.job.node == node and round.job.ticket() == request.ticket
}

// This request's edit made that revision, on the way to the value.
pub spec fn has_edit(
  cluster: Cluster,
  value: Proposal,
  revision: Int,
  node: NodeId,
  request: Request,
) -> Bool {
  maker(cluster, value, revision) is some(made) and is_for(made, node, request)
}

// A majority has stored a value that has the edit, whichever round carried it there.
pub spec fn has_landed(cluster: Cluster, node: NodeId, request: Request, revision: Int) -> Bool {
  any stored: Proposal {
    is_chosen(cluster, stored) and has_edit(cluster, stored, revision, node, request)
  }
}

// Requests, and what their clients are told.

// The request hadn't reached its node at the time `before`, and `after` is any later time.
pub spec fn is_made_between(
  before: Cluster,
  after: Cluster,
  node: NodeId,
  request: Request,
) -> Bool {
  is_later(after.nodes, before.nodes) and before.asked(node, request.ticket) is none
}

// The round that gave the node its answer, unless the job was turned away or ran out of time.
pub spec fn last_round(
  cluster: Cluster,
  node: NodeId,
  request: Request,
  outcome: Outcome,
) -> Round? {
  history = (try cluster.nodes.get(node)).proposer.history
  case = try history.cases.get(request.ticket)
  history.rounds.keys().first_where(round => round.job == case.job and round.may_report(outcome))
}

// The value that a majority stored before the node gave this answer.
pub spec fn basis(cluster: Cluster, node: NodeId, request: Request, outcome: Outcome) -> Proposal? {
  (try last_round(cluster, node, request, outcome)).proposal()
}

// The round finished, and gave this as the quote in its answer to a read or an edit.
pub spec fn has_shown(cluster: Cluster, round: Round, quote: Quote) -> Bool {
  has_run(cluster, round)
    and round.decision is some(decided)
    and round.may_report(decided.outcome)
    and decided.outcome.quote() == quote
}

// Some client was given this as the quote, in the answer to a read or an edit.
pub spec fn was_given(cluster: Cluster, number: Number, quote: Quote) -> Bool {
  any round: Round {
    round.job.number() == number and has_shown(cluster, round, quote)
  }
}

// The quote is the next after revision `named`, and freezes the terms that anyone was given for it.
pub spec fn freezes(cluster: Cluster, number: Number, named: Revision, quote: Quote) -> Bool {
  :frozen(agreed) = quote.status else return false
  quote.revision == named + 1 and every seen: Quote {
    if was_given(cluster, number, seen) and seen.revision == named { seen.status == :open(agreed) }
  }
}

// Sending an edit again.

// `sending` is the edit that `request` asks about: the very same one, or one that it checks.
pub spec fn is_sending_of(sending: Request, request: Request) -> Bool {
  :change(_, some(reference)) = sending.goal else return false
  sending.number == request.number
    and (request.goal == sending.goal or request.goal == :check(reference))
}

// The request had its answer at the earlier time. It's in the run's log, so it still stands later.
pub spec fn was_answered(
  before: Cluster,
  after: Cluster,
  node: NodeId,
  request: Request,
  outcome: Outcome,
) -> Bool {
  before.may_tell(node, request, outcome) and after.may_tell(node, request, outcome)
}

// The answer is "refused", or a check's "not landed".
pub spec fn says_not_landed(outcome: Outcome) -> Bool { outcome is :refused(_) | :checked(none, _) }

// Withdrawal and erasure.

// A majority has stored the quote's marker.
pub spec fn is_withdrawn(cluster: Cluster, number: Number) -> Bool {
  any marker: Proposal {
    is_chosen(cluster, marker) and marker.number == number and marker.quote.status is :withdrawn
  }
}

// A client asked to withdraw the quote, and that landed.
pub spec fn has_a_withdrawal(cluster: Cluster, number: Number) -> Bool {
  any node: NodeId {
    any request: Request {
      cluster.asked(node, request.ticket) == request
        and request.number == number
        and request.goal is :change(:withdraw, _)
        and any revision: Int { has_landed(cluster, node, request, revision) }
    }
  }
}

pub spec fn is_unanimous_marker(cluster: Cluster, proposal: Proposal) -> Bool {
  is_proposed(cluster, proposal)
    and proposal.quote.is_marker()
    and every node in 0..cluster.nodes.size { has_voted(cluster, node, proposal) }
}

pub spec fn has_forgotten(cluster: Cluster, node: NodeId, number: Number) -> Bool {
  node < cluster.nodes.size and cluster.nodes[node].acceptor.record.erasures.has(number)
}

// All that can be said of a quote that's gone. No edit lands, and no terms are shown. Only the
// withdrawal itself may be told that it has already landed.
pub spec fn says_it_is_gone(outcome: Outcome, request: Request) -> Bool {
  goal = request.goal
  match outcome {
    :shown(quote) => goal is not :change(_, _) and quote.status is :withdrawn
    :refused(:reference_taken) => goal is :change(_, some(_))
    :refused(refusal) | :uncertain(:earlier_sending(refusal)) => outcome == goal.refusing(refusal)
      and (refusal is :objection(:withdrawn | :missing) | :retired | :no_majority | :node_down
        or (refusal is :out_of_time(limit) and request.limit == limit))
    :uncertain(doubt) => doubt is :node_crashed
    :already_landed(_, quote) => goal is :change(:withdraw, some(_)) and quote.status is :withdrawn
    :checked(made, quote) => goal is :check(_) and made is not none and quote.status is :withdrawn
    :accepted(_, _) => false
  }
}
