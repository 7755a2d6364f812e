// What a client can rely on, given what it was told about its own request. `Cluster.may_tell` holds
// of every answer in a run's log. An answer stays there, so each rule also holds at all later
// times.
import ../cluster { Cluster }
import ../job { Attempt }
import ../protocol { NodeId, Proposal }
import ../quote { Quote, Revision, is_result_of }
import ../request { Outcome, Request }
import ../round { Round }
import ./glossary {
  basis, freezes, has_edit, has_forgotten, has_landed, has_run, has_shown, is_chosen, is_for,
  is_proposed, last_round, maker, quote_at, was_given,
}
import ./lineage
import ./safety

// The node refused the request with no round, since it had erased the quote.
pub spec fn was_turned_away(
  cluster: Cluster,
  node: NodeId,
  request: Request,
  outcome: Outcome,
) -> Bool {
  has_forgotten(cluster, node, request.number)
    and outcome == request.goal.too_late()
    and cluster.nodes[node].proposer.history.cases.get(request.ticket) is some(case)
    and case.job.attempts.is_empty()
}

// All of a ticket's rounds work on the request that was made with it.
pub proof fn serves_its_request(cluster: Cluster, round: Round, node: NodeId, request: Request) {
  require has_run(cluster, round), is_for(round, node, request)
  claim round.job.work is :request(served) and cluster.asked(node, request.ticket) == served
}

pub proof fn has_a_last_round(cluster: Cluster, node: NodeId, request: Request, outcome: Outcome) {
  require cluster.has_answered(node, request, outcome)
  require not outcome.is_timeout()
  require not was_turned_away(cluster, node, request, outcome)
  claim last_round(cluster, node, request, outcome) is some(last)
    and has_run(cluster, last)
    and is_for(last, node, request)
    and last.job.number() == request.number
    and last.job.goal() == request.goal
    and last.may_report(outcome)

  last = last_round(cluster, node, request, outcome) else return
  serves_its_request(cluster, last, node, request)
}

// I'm only told that my time is up if I set a limit, and then it's my own that I'm told.
pub proof fn limit_is_my_own(cluster: Cluster, node: NodeId, request: Request, outcome: Outcome) {
  require cluster.may_tell(node, request, outcome)
  claim outcome.limit_reached() is none or outcome.limit_reached() == request.limit
}

// A refusal allows for every attempt that any of the ticket's rounds made.
proof fn refusal_knows_attempt(
  cluster: Cluster,
  node: NodeId,
  request: Request,
  outcome: Outcome,
  made: Round,
  attempt: Attempt,
) {
  require cluster.may_tell(node, request, outcome), outcome.disowns_edit()
  require has_run(cluster, made), is_for(made, node, request), made.attempt() == attempt
  claim cluster.has_answered(node, request, outcome) and not outcome.is_timeout()
  claim not was_turned_away(cluster, node, request, outcome)
  claim if last_round(cluster, node, request, outcome) is some(last) {
    last.job.attempts.has(attempt)
  }

  prove cluster.nodes[node].proposer.history.has_filed(made)
  prove made.job.attempts.has(attempt)
}

proof fn refused_is_not_in(
  cluster: Cluster,
  node: NodeId,
  request: Request,
  outcome: Outcome,
  stored: Proposal,
  revision: Int,
) {
  require cluster.may_tell(node, request, outcome),
    outcome.disowns_edit(),
    is_chosen(cluster, stored)
  claim not has_edit(cluster, stored, revision, node, request)

  made = maker(cluster, stored, revision) else return
  if not is_for(made, node, request) { return }
  lineage.has_a_maker(cluster, stored, revision)
  attempt = made.attempt() else return
  refusal_knows_attempt(cluster, node, request, outcome, made, attempt)
  serves_its_request(cluster, made, node, request)
  has_a_last_round(cluster, node, request, outcome)
  last = last_round(cluster, node, request, outcome) else return

  rival = last.proposal() else return

  // The last round stored a rival value, which is later than the attempt and doesn't have it.
  prove rival.stamp_of(node) < made.ballot < rival.ballot
  safety.confirmed_is_chosen(cluster, last, rival)
  lineage.has_a_maker(cluster, rival, revision)
  if rival.ballot <= stored.ballot {
    lineage.edits_last(cluster, rival, stored, revision)
  } else {
    lineage.edits_last(cluster, stored, rival, revision)
  }
}

// If I'm told that my edit was refused, for whatever reason, it hasn't landed. Nor has a sending
// that's told that another one has landed, or may have.
pub proof fn refused_has_not_landed(
  cluster: Cluster,
  node: NodeId,
  request: Request,
  outcome: Outcome,
  revision: Int,
) {
  require cluster.may_tell(node, request, outcome), outcome.disowns_edit()
  claim not has_landed(cluster, node, request, revision)

  prove every stored: Proposal {
    if is_chosen(cluster, stored) { not has_edit(cluster, stored, revision, node, request) }
  } by {
    refused_is_not_in(cluster, node, request, outcome, stored, revision)
  }
}

// Whatever its client is told, an edit never lands twice, and no two edits make the same revision.
pub proof fn lands_once(
  cluster: Cluster,
  node: NodeId,
  request: Request,
  revision: Int,
  other_node: NodeId,
  other: Request,
  other_revision: Int,
) {
  require cluster.asked(node, request.ticket) == request,
    has_landed(cluster, node, request, revision)
  require cluster.asked(other_node, other.ticket) == other,
    has_landed(cluster, other_node, other, other_revision)
  require request.number == other.number
  claim (revision == other_revision) == (node == other_node and request == other)

  prove every one: Proposal {
    every two: Proposal {
      if is_chosen(cluster, one)
          and has_edit(cluster, one, revision, node, request)
          and is_chosen(cluster, two)
          and has_edit(cluster, two, other_revision, other_node, other) {
        (revision == other_revision) == (node == other_node and request.ticket == other.ticket)
      }
    }
  } by {
    // The later of the two values has both edits.
    latest = if one.ballot < two.ballot { two } else { one }
    edit_is_as_asked(cluster, one, revision, node, request)
    edit_is_as_asked(cluster, two, other_revision, other_node, other)
    lineage.edits_last(cluster, one, latest, revision)
    lineage.edits_last(cluster, two, latest, other_revision)
    if revision < other_revision {
      lineage.no_edit_twice(cluster, latest, revision, other_revision)
    }

    if other_revision < revision {
      lineage.no_edit_twice(cluster, latest, other_revision, revision)
    }
  }
}

// Wherever a request's edit is found, it's in the right quote and it did what was asked.
pub proof fn edit_is_as_asked(
  cluster: Cluster,
  value: Proposal,
  revision: Int,
  node: NodeId,
  request: Request,
) {
  require is_proposed(cluster, value), has_edit(cluster, value, revision, node, request)
  require cluster.asked(node, request.ticket) == request
  claim value.number == request.number and 1 <= revision <= value.quote.revision
  claim request.goal is :change(asked, _)
    and quote_at(cluster, value, revision) is some(quote)
    and quote.revision == revision
    and is_result_of(quote, asked, quote_at(cluster, value, revision - 1))
  claim maker(cluster, value, revision)?.job.goal() == request.goal

  lineage.has_a_maker(cluster, value, revision)
  lineage.is_made_of_its_edits(cluster, value, revision)
  made = maker(cluster, value, revision) else return
  serves_its_request(cluster, made, node, request)
}

// Every revision of a stored quote was made by a request that a client really made.
pub proof fn every_revision_was_asked(cluster: Cluster, stored: Proposal, revision: Int) {
  require is_chosen(cluster, stored), 1 <= revision <= stored.quote.revision
  claim maker(cluster, stored, revision) is some(made)
    and made.job.ticket() is some(ticket)
    and cluster.asked(made.job.node, ticket) is some(request)
    and request.ticket == ticket
    and has_edit(cluster, stored, revision, made.job.node, request)

  lineage.has_a_maker(cluster, stored, revision)
  made = maker(cluster, stored, revision) else return
  prove cluster.nodes[made.job.node].proposer.owns(made)
}

// A retry that finds one of its attempts' stamps has found that attempt's edit.
proof fn stamp_tells_the_truth(
  cluster: Cluster,
  node: NodeId,
  request: Request,
  value: Proposal,
  attempt: Attempt,
) {
  require is_proposed(cluster, value), value.number == request.number, node < cluster.nodes.size
  require cluster.asked(node, request.ticket) == request
  require cluster.nodes[node].proposer.history.has_made(request.ticket, attempt)
  require value.stamp_of(node) == attempt.ballot
  claim has_edit(cluster, value, attempt.revision, node, request)

  history = cluster.nodes[node].proposer.history
  sender = history.rounds.keys()
      .first_where(past => past.job.ticket() == request.ticket and past.attempt() == attempt)
    else return
  prove has_run(cluster, sender)
    and is_for(sender, node, request)
    and sender.ballot == attempt.ballot > 0
  serves_its_request(cluster, sender, node, request)
  lineage.stamp_has_a_maker(cluster, value, node)
  prove every revision: Int {
    if maker(cluster, value, revision) is some(made)
        and made.job.node == node
        and made.ballot == attempt.ballot {
      revision == attempt.revision and is_for(made, node, request)
    }
  } by {
    lineage.has_a_maker(cluster, value, revision)
  }
}

// If I'm told that my edit was accepted, it landed as the revision that I was told.
pub proof fn accepted_has_landed(
  cluster: Cluster,
  node: NodeId,
  request: Request,
  revision: Revision,
  quote: Quote,
) {
  require cluster.may_tell(node, request, :accepted(revision, quote))
  claim has_landed(cluster, node, request, revision)
  claim basis(cluster, node, request, :accepted(revision, quote)) is some(stored)
    and is_chosen(cluster, stored)
    and stored.quote == quote
    and has_edit(cluster, stored, revision, node, request)

  has_a_last_round(cluster, node, request, :accepted(revision, quote))
  last = last_round(cluster, node, request, :accepted(revision, quote)) else return
  stored = last.proposal() else return
  safety.confirmed_is_chosen(cluster, last, stored)
  attempt = Attempt { ballot: stored.stamp_of(node), revision }
  stamp_tells_the_truth(cluster, node, request, stored, attempt)
}

// Every later revision that lands is built on an edit that has landed.
pub proof fn later_edits_build_on_it(
  cluster: Cluster,
  node: NodeId,
  request: Request,
  revision: Int,
  later: Proposal,
) {
  require cluster.asked(node, request.ticket) == request,
    has_landed(cluster, node, request, revision)
  require is_chosen(cluster, later),
    later.number == request.number,
    later.quote.revision >= revision
  claim has_edit(cluster, later, revision, node, request)

  prove every stored: Proposal {
    if is_chosen(cluster, stored) and has_edit(cluster, stored, revision, node, request) {
      has_edit(cluster, later, revision, node, request)
    }
  } by {
    edit_is_as_asked(cluster, stored, revision, node, request)
    if stored.ballot <= later.ballot {
      lineage.edits_last(cluster, stored, later, revision)
    } else {
      lineage.edits_last(cluster, later, stored, revision)
    }
  }
}

// So the rules in safety.stet hold of every quote that a client sees.
pub proof fn told_was_given(
  cluster: Cluster,
  node: NodeId,
  request: Request,
  outcome: Outcome,
  quote: Quote,
) {
  require cluster.may_tell(node, request, outcome)
  require outcome.quote() == quote
  claim was_given(cluster, request.number, quote)
}

// That's so of any value that a client is given, if it has an acceptance of that revision.
pub proof fn given_acceptance_freezes(
  cluster: Cluster,
  stored: Proposal,
  revision: Revision,
  node: NodeId,
  request: Request,
  named: Revision,
) {
  require is_proposed(cluster, stored), has_edit(cluster, stored, revision, node, request)
  require cluster.asked(node, request.ticket) == request,
    was_given(cluster, request.number, stored.quote)
  require request.goal is :change(:accept(shown), _) and shown == named
  claim revision == named + 1 and freezes(cluster, request.number, named, stored.quote)

  edit_is_as_asked(cluster, stored, revision, node, request)
  lineage.has_a_maker(cluster, stored, revision + 1)
  lineage.is_made_of_its_edits(cluster, stored, revision + 1)
  prove every last: Round {
    every seen: Quote {
      every round: Round {
        if last.job.number() == request.number
            and has_shown(cluster, last, stored.quote)
            and round.job.number() == request.number
            and has_shown(cluster, round, seen)
            and seen.revision == named {
          stored.quote.status is :frozen(agreed) and seen.status == :open(agreed)
        }
      }
    }
  } by {
    safety.answers_agree(cluster, round, seen, last, stored.quote)
  }
}

// A customer whose acceptance succeeds gets the terms that anyone was given for the revision named.
pub proof fn acceptance_is_exact(
  cluster: Cluster,
  node: NodeId,
  request: Request,
  named: Revision,
  revision: Revision,
  quote: Quote,
) {
  require request.goal is :change(:accept(shown), _) and shown == named,
    cluster.may_tell(node, request, :accepted(revision, quote))
  claim revision == named + 1 and freezes(cluster, request.number, named, quote)

  accepted_has_landed(cluster, node, request, revision, quote)
  told_was_given(cluster, node, request, :accepted(revision, quote), quote)
  stored = basis(cluster, node, request, :accepted(revision, quote)) else return
  given_acceptance_freezes(cluster, stored, revision, node, request, named)
}
