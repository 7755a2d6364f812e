// What everyone can rely on about a quote's revisions: they agree, an acceptance is final, and no
// answer is out of date.
import ../../cluster { Cluster, is_later }
import ../../protocol { NodeId, Proposal }
import ../../quote { Number, Quote, Revision, may_become }
import ../../request { Outcome, Request }
import ../../round { Round }
import ../glossary {
  basis, freezes, has_edit, has_forgotten, has_run, has_shown, is_chosen, is_made_between,
  is_proposed, last_round, was_given,
}
import ../steps/consensus
import ../steps/freshness
import ../steps/lineage
import ../steps/serving { was_turned_away }
import ./answers

// What has happened stays true after every step, so the rules about it hold at all later times.
pub proof fn the_past_stays(before: Cluster, after: Cluster) {
  require is_later(after.nodes, before.nodes)
  claim every round: Round {
    if has_run(before, round) { has_run(after, round) }
  }

  claim every node: NodeId {
    every number: Number {
      if has_forgotten(before, node, number) { has_forgotten(after, node, number) }
    }
  }
}

// Every quote that a client sees was shown by a round, so the rules below hold of it.
pub proof fn told_was_given(
  cluster: Cluster,
  node: NodeId,
  request: Request,
  outcome: Outcome,
  quote: Quote,
) {
  require cluster.may_tell(node, request, outcome)
  require outcome.quote() == quote
  claim was_given(cluster, request.number, quote)
}

// A quote that was shown, or whose edit was accepted, is never lost: every later round builds on
// it.
pub proof fn answers_last(cluster: Cluster, round: Round, quote: Quote, later: Proposal) {
  require has_shown(cluster, round, quote)
  require is_proposed(cluster, later),
    later.number == round.job.number(),
    later.ballot >= round.ballot
  claim may_become(quote, later.quote)

  proposal = round.proposal() else return
  consensus.confirmed_is_chosen(cluster, round, proposal)
  consensus.later_rounds_follow(cluster, proposal, later)
}

pub proof fn answers_agree(
  cluster: Cluster,
  round: Round,
  one: Quote,
  other_round: Round,
  other: Quote,
) {
  require has_shown(cluster, round, one), has_shown(cluster, other_round, other)
  require round.job.number() == other_round.job.number()

  // One revision never has two different sets of terms.
  claim if one.revision == other.revision { one == other }

  // An acceptance freezes the terms that were shown for the revision that it names.
  claim if other.status is :frozen(agreed) and other.revision == one.revision + 1 {
    one.status == :open(agreed)
  }

  // Nothing comes after an acceptance or a withdrawal.
  claim if one.status is :frozen(_) | :withdrawn {
    other == one or (other.revision < one.revision and other.status is :open(_))
  }

  first = round.proposal() else return
  second = other_round.proposal() else return
  consensus.votes_are_real(cluster, round, first)
  consensus.votes_are_real(cluster, other_round, second)
  if first.ballot <= second.ballot {
    answers_last(cluster, round, one, second)
  } else {
    answers_last(cluster, other_round, other, first)
  }
}

// If a client is given a value that has an acceptance, it freezes the terms of the revision named.
pub proof fn given_acceptance_freezes(
  cluster: Cluster,
  stored: Proposal,
  revision: Revision,
  node: NodeId,
  request: Request,
  named: Revision,
) {
  require is_proposed(cluster, stored), has_edit(cluster, stored, revision, node, request)
  require cluster.asked(node, request.ticket) == request,
    was_given(cluster, request.number, stored.quote)
  require request.goal is :change(:accept(shown), _) and shown == named
  claim revision == named + 1 and freezes(cluster, request.number, named, stored.quote)

  answers.edit_is_as_asked(cluster, stored, revision, node, request)
  lineage.has_a_maker(cluster, stored, revision + 1)
  lineage.is_made_of_its_edits(cluster, stored, revision + 1)
  prove every last: Round {
    every seen: Quote {
      every round: Round {
        if last.job.number() == request.number
            and has_shown(cluster, last, stored.quote)
            and round.job.number() == request.number
            and has_shown(cluster, round, seen)
            and seen.revision == named {
          stored.quote.status is :frozen(agreed) and seen.status == :open(agreed)
        }
      }
    }
  } by {
    answers_agree(cluster, round, seen, last, stored.quote)
  }
}

// A customer whose acceptance succeeds gets the terms that anyone was given for the revision named.
pub proof fn acceptance_is_exact(
  cluster: Cluster,
  node: NodeId,
  request: Request,
  named: Revision,
  revision: Revision,
  quote: Quote,
) {
  require request.goal is :change(:accept(shown), _) and shown == named,
    cluster.may_tell(node, request, :accepted(revision, quote))
  claim revision == named + 1 and freezes(cluster, request.number, named, quote)

  answers.accepted_has_landed(cluster, node, request, revision, quote)
  told_was_given(cluster, node, request, :accepted(revision, quote), quote)
  stored = basis(cluster, node, request, :accepted(revision, quote)) else return
  given_acceptance_freezes(cluster, stored, revision, node, request, named)
}

// An answer is never older than what a majority had stored when the request was made.
pub proof fn answers_are_fresh(
  before: Cluster,
  after: Cluster,
  node: NodeId,
  request: Request,
  outcome: Outcome,
  stored: Proposal,
) {
  require is_made_between(before, after, node, request), after.may_tell(node, request, outcome)
  require is_chosen(before, stored), stored.number == request.number
  claim if outcome.quote() is some(quote) { may_become(stored.quote, quote) }
  claim if outcome is :refused(:objection(:stale(revision))) { revision >= stored.quote.revision }

  // A quote that had been stored is only ever missing because it has been erased.
  claim if outcome.refusal() is :objection(:missing) | :retired {
    any eraser: NodeId { has_forgotten(after, eraser, request.number) }
  }

  if outcome.is_timeout() or not after.has_answered(node, request, outcome) { return }
  if was_turned_away(after, node, request, outcome) { return }
  serving.has_a_last_round(after, node, request, outcome)
  last = last_round(after, node, request, outcome) else return
  freshness.round_is_fresh(before, after, node, request, last, stored)
}
