// What a client can rely on, given what it was told about its own request. `Cluster.may_tell` holds
// of every answer in a run's log. An answer stays there, so each rule also holds at all later
// times.
import ../../cluster { Cluster }
import ../../job { Attempt }
import ../../protocol { NodeId, Proposal }
import ../../quote { Quote, Revision, is_result_of }
import ../../request { Outcome, Request }
import ../glossary {
  basis, has_edit, has_landed, is_chosen, is_proposed, last_round, maker, quote_at,
}
import ../steps/consensus
import ../steps/lineage
import ../steps/serving

// If I'm told that my edit was refused, for whatever reason, it hasn't landed. Nor has a sending
// that's told that another one has landed, or may have.
pub proof fn refused_has_not_landed(
  cluster: Cluster,
  node: NodeId,
  request: Request,
  outcome: Outcome,
  revision: Int,
) {
  require cluster.may_tell(node, request, outcome), outcome.disowns_edit()
  claim not has_landed(cluster, node, request, revision)

  prove every stored: Proposal {
    if is_chosen(cluster, stored) { not has_edit(cluster, stored, revision, node, request) }
  } by {
    serving.refused_is_not_in(cluster, node, request, outcome, stored, revision)
  }
}

// If I'm told that my edit was accepted, it landed as the revision that I was told.
pub proof fn accepted_has_landed(
  cluster: Cluster,
  node: NodeId,
  request: Request,
  revision: Revision,
  quote: Quote,
) {
  require cluster.may_tell(node, request, :accepted(revision, quote))
  claim has_landed(cluster, node, request, revision)
  claim basis(cluster, node, request, :accepted(revision, quote)) is some(stored)
    and is_chosen(cluster, stored)
    and stored.quote == quote
    and has_edit(cluster, stored, revision, node, request)

  serving.has_a_last_round(cluster, node, request, :accepted(revision, quote))
  last = last_round(cluster, node, request, :accepted(revision, quote)) else return
  stored = last.proposal() else return
  consensus.confirmed_is_chosen(cluster, last, stored)
  attempt = Attempt { ballot: stored.stamp_of(node), revision }
  serving.stamp_tells_the_truth(cluster, node, request, stored, attempt)
}

// Every later revision that lands is built on an edit that has landed.
pub proof fn later_edits_build_on_it(
  cluster: Cluster,
  node: NodeId,
  request: Request,
  revision: Int,
  later: Proposal,
) {
  require cluster.asked(node, request.ticket) == request,
    has_landed(cluster, node, request, revision)
  require is_chosen(cluster, later),
    later.number == request.number,
    later.quote.revision >= revision
  claim has_edit(cluster, later, revision, node, request)

  prove every stored: Proposal {
    if is_chosen(cluster, stored) and has_edit(cluster, stored, revision, node, request) {
      has_edit(cluster, later, revision, node, request)
    }
  } by {
    edit_is_as_asked(cluster, stored, revision, node, request)
    if stored.ballot <= later.ballot {
      lineage.edits_last(cluster, stored, later, revision)
    } else {
      lineage.edits_last(cluster, later, stored, revision)
    }
  }
}

// Whatever its client is told, an edit never lands twice, and no two edits make the same revision.
pub proof fn lands_once(
  cluster: Cluster,
  node: NodeId,
  request: Request,
  revision: Int,
  other_node: NodeId,
  other: Request,
  other_revision: Int,
) {
  require cluster.asked(node, request.ticket) == request,
    has_landed(cluster, node, request, revision)
  require cluster.asked(other_node, other.ticket) == other,
    has_landed(cluster, other_node, other, other_revision)
  require request.number == other.number
  claim (revision == other_revision) == (node == other_node and request == other)

  prove every one: Proposal {
    every two: Proposal {
      if is_chosen(cluster, one)
          and has_edit(cluster, one, revision, node, request)
          and is_chosen(cluster, two)
          and has_edit(cluster, two, other_revision, other_node, other) {
        (revision == other_revision) == (node == other_node and request.ticket == other.ticket)
      }
    }
  } by {
    // The later of the two values has both edits.
    latest = if one.ballot < two.ballot { two } else { one }
    edit_is_as_asked(cluster, one, revision, node, request)
    edit_is_as_asked(cluster, two, other_revision, other_node, other)
    lineage.edits_last(cluster, one, latest, revision)
    lineage.edits_last(cluster, two, latest, other_revision)
    if revision < other_revision {
      lineage.no_edit_twice(cluster, latest, revision, other_revision)
    }

    if other_revision < revision {
      lineage.no_edit_twice(cluster, latest, other_revision, revision)
    }
  }
}

// Wherever a request's edit is found, it's in the right quote and it did what was asked.
pub proof fn edit_is_as_asked(
  cluster: Cluster,
  value: Proposal,
  revision: Int,
  node: NodeId,
  request: Request,
) {
  require is_proposed(cluster, value), has_edit(cluster, value, revision, node, request)
  require cluster.asked(node, request.ticket) == request
  claim value.number == request.number and 1 <= revision <= value.quote.revision
  claim request.goal is :change(asked, _)
    and quote_at(cluster, value, revision) is some(quote)
    and quote.revision == revision
    and is_result_of(quote, asked, quote_at(cluster, value, revision - 1))
  claim maker(cluster, value, revision)?.job.goal() == request.goal

  lineage.has_a_maker(cluster, value, revision)
  lineage.is_made_of_its_edits(cluster, value, revision)
  made = maker(cluster, value, revision) else return
  serving.serves_its_request(cluster, made, node, request)
}

// Every revision of a stored quote was made by a request that a client really made.
pub proof fn every_revision_was_asked(cluster: Cluster, stored: Proposal, revision: Int) {
  require is_chosen(cluster, stored), 1 <= revision <= stored.quote.revision
  claim maker(cluster, stored, revision) is some(made)
    and made.job.ticket() is some(ticket)
    and cluster.asked(made.job.node, ticket) is some(request)
    and request.ticket == ticket
    and has_edit(cluster, stored, revision, made.job.node, request)

  lineage.has_a_maker(cluster, stored, revision)
  made = maker(cluster, stored, revision) else return
  prove cluster.nodes[made.job.node].proposer.owns(made)
}

// I'm only told that my time is up if I set a limit, and then it's my own that I'm told.
pub proof fn limit_is_my_own(cluster: Cluster, node: NodeId, request: Request, outcome: Outcome) {
  require cluster.may_tell(node, request, outcome)
  claim outcome.limit_reached() is none or outcome.limit_reached() == request.limit
}
