// What users can rely on. Each rule holds for any cluster, whatever its size and whatever order of
// requests, deliveries, timers and crashes led to it.
import ../cluster { Cluster, is_later }
import ../protocol { NodeId, Proposal }
import ../quote { Number, Quote, may_become }
import ../round { Round }
import ./consensus
import ./glossary {
  has_forgotten, has_run, has_shown, has_voted, is_chosen, is_proposed, is_unanimous_marker,
}

// What has happened stays true after every step, so the rules below also hold at all later times.
pub proof fn the_past_stays(before: Cluster, after: Cluster) {
  require is_later(after.nodes, before.nodes)
  claim every round: Round {
    if has_run(before, round) { has_run(after, round) }
  }

  claim every node: NodeId {
    every number: Number {
      if has_forgotten(before, node, number) { has_forgotten(after, node, number) }
    }
  }
}

pub proof fn confirmed_is_chosen(cluster: Cluster, round: Round, proposal: Proposal) {
  require has_run(cluster, round), round.proposal() == proposal, round.is_confirmed()
  claim is_chosen(cluster, proposal)

  consensus.votes_are_real(cluster, round, proposal)
  nodes = range_list(0, cluster.nodes.size)
  prove nodes.count(node => round.votes[node])
    <= nodes.count(node => has_voted(cluster, node, proposal))
}

// A quote that was shown, or whose edit was accepted, is never lost: every later round builds on
// it.
pub proof fn answers_last(cluster: Cluster, round: Round, quote: Quote, later: Proposal) {
  require has_shown(cluster, round, quote)
  require is_proposed(cluster, later),
    later.number == round.job.number(),
    later.ballot >= round.ballot
  claim may_become(quote, later.quote)

  proposal = round.proposal() else return
  confirmed_is_chosen(cluster, round, proposal)
  consensus.later_rounds_follow(cluster, proposal, later)
}

pub proof fn answers_agree(
  cluster: Cluster,
  round: Round,
  one: Quote,
  other_round: Round,
  other: Quote,
) {
  require has_shown(cluster, round, one), has_shown(cluster, other_round, other)
  require round.job.number() == other_round.job.number()

  // One revision never has two different sets of terms.
  claim if one.revision == other.revision { one == other }

  // An acceptance freezes the terms that were shown for the revision that it names.
  claim if other.status is :frozen(agreed) and other.revision == one.revision + 1 {
    one.status == :open(agreed)
  }

  // Nothing comes after an acceptance or a withdrawal.
  claim if one.status is :frozen(_) | :withdrawn {
    other == one or (other.revision < one.revision and other.status is :open(_))
  }

  first = round.proposal() else return
  second = other_round.proposal() else return
  consensus.votes_are_real(cluster, round, first)
  consensus.votes_are_real(cluster, other_round, second)
  if first.ballot <= second.ballot {
    answers_last(cluster, round, one, second)
  } else {
    answers_last(cluster, other_round, other, first)
  }
}

pub proof fn erased_never_returns(cluster: Cluster, eraser: NodeId, number: Number, node: NodeId) {
  require has_forgotten(cluster, eraser, number), node < cluster.nodes.size

  // A node only forgets a quote once every node has voted for its marker.
  claim any marker: Proposal {
    is_unanimous_marker(cluster, marker) and marker.number == number
  }

  // From then on, no node ever holds more of it than a marker.
  claim if cluster.nodes[node].acceptor.vote(number) is some(held) { held.quote.is_marker() }

  marked = cluster.nodes[eraser].acceptor.record.erasures.get(number) else return
  consensus.erasure_had_a_marker(cluster, eraser, number, marked)
  held = cluster.nodes[node].acceptor.vote(number) else return
  prove cluster.nodes[node].has_heard(:order(:write(held)))
  prove every marker: Proposal {
    if is_unanimous_marker(cluster, marker) and marker.number == number { held.quote.is_marker() }
  } by {
    prove has_voted(cluster, node, marker)
    consensus.later_rounds_follow(cluster, marker, held)
  }
}

// A quote that a customer has accepted is never erased.
pub proof fn frozen_is_never_erased(cluster: Cluster, round: Round, quote: Quote, node: NodeId) {
  require has_shown(cluster, round, quote), quote.status is :frozen(_)
  claim not has_forgotten(cluster, node, round.job.number())

  if not has_forgotten(cluster, node, round.job.number()) { return }
  erased_never_returns(cluster, node, round.job.number(), node)
  frozen = round.proposal() else return
  confirmed_is_chosen(cluster, round, frozen)
  prove every marker: Proposal {
    if is_unanimous_marker(cluster, marker) { marker.number != round.job.number() }
  } by {
    if marker.number == frozen.number {
      if frozen.ballot <= marker.ballot {
        consensus.later_rounds_follow(cluster, frozen, marker)
      } else {
        consensus.later_rounds_follow(cluster, marker, frozen)
      }
    }
  }
}
