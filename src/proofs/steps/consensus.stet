// Why the protocol works: once a majority has voted for a value, every later round builds on it.
//
// This is the usual argument for Paxos, with one more case. A node that voted for the value may
// since have erased it, and so report no vote. But then every node voted for a marker, so the round
// either finds that marker or finds the number retired.
import ../../acceptor { Pledge }
import ../../cluster { Cluster, is_genuine }
import ../../protocol { Ballot, NodeId, Promise, Proposal, Reply, follows }
import ../../quote { Number }
import ../../round { Round }
import ../glossary { has_run, has_voted, is_chosen, is_proposed, is_unanimous_marker }

proof fn follows_in_turn(first: Proposal, second: Proposal, third: Proposal) {
  require follows(first, second), follows(second, third)
  claim follows(first, third)
}

pub proof fn has_a_round(cluster: Cluster, proposal: Proposal) {
  require is_proposed(cluster, proposal)
  claim any round: Round { has_run(cluster, round) and round.proposal() == proposal }
}

pub proof fn one_proposal_per_ballot(cluster: Cluster, one: Proposal, other: Proposal) {
  require is_proposed(cluster, one), is_proposed(cluster, other)
  require one.number == other.number, one.ballot == other.ballot
  claim one == other
}

// What a round has counted, the nodes really did.
pub proof fn votes_are_real(cluster: Cluster, round: Round, proposal: Proposal) {
  require has_run(cluster, round), round.proposal() == proposal
  claim is_proposed(cluster, proposal) and round.votes.size == cluster.nodes.size
  claim every node in 0..round.votes.size {
    if round.votes[node] { has_voted(cluster, node, proposal) }
  }

  prove cluster.nodes[round.job.node].backs(:order(:write(proposal)))
  prove every node in 0..round.votes.size {
    if round.votes[node] { has_voted(cluster, node, proposal) }
  } by {
    reply = Reply { from: node, number: proposal.number, ballot: proposal.ballot, answer: :voted }
    prove cluster.nodes[round.job.node].has_heard(:reply(reply))
    prove is_genuine(cluster.nodes, :reply(reply))
  }
}

pub proof fn confirmed_is_chosen(cluster: Cluster, round: Round, proposal: Proposal) {
  require has_run(cluster, round), round.proposal() == proposal, round.is_confirmed()
  claim is_chosen(cluster, proposal)

  votes_are_real(cluster, round, proposal)
  nodes = range_list(0, cluster.nodes.size)
  prove nodes.count(node => round.votes[node])
    <= nodes.count(node => has_voted(cluster, node, proposal))
}

pub proof fn promise_is_real(cluster: Cluster, round: Round, node: NodeId, promise: Promise) {
  require has_run(cluster, round), node < round.promises.size, round.promises[node] == promise
  claim node < cluster.nodes.size and cluster.nodes[node].acceptor.record.pledges.has(Pledge {
    number: round.job.number(),
    ballot: round.ballot,
    promise,
  })

  reply = Reply {
    from: node,
    number: round.job.number(),
    ballot: round.ballot,
    answer: :promised(promise),
  }

  prove cluster.nodes[round.job.node].has_heard(:reply(reply))
}

pub proof fn found_is_proposed(cluster: Cluster, round: Round, newest: Proposal) {
  require has_run(cluster, round), round.found.last_vote == newest
  claim is_proposed(cluster, newest)
    and newest.number == round.job.number()
    and newest.ballot < round.ballot

  prove every node in 0..round.promises.size {
    if round.promises[node] is some(promise) and promise.last_vote == newest {
      is_proposed(cluster, newest)
        and newest.number == round.job.number()
        and newest.ballot < round.ballot
    }
  } by {
    if round.promises[node] is some(promise) { promise_is_real(cluster, round, node, promise) }
  }
}

pub proof fn erasure_had_a_marker(cluster: Cluster, node: NodeId, number: Number, ballot: Ballot) {
  require node < cluster.nodes.size,
    cluster.nodes[node].acceptor.record.erasures.get(number) == ballot
  claim any marker: Proposal {
    is_unanimous_marker(cluster, marker) and marker.number == number and marker.ballot == ballot
  }

  prove cluster.nodes[node].has_heard(:order(:forget(number, ballot)))

  prove every round: Round {
    if has_run(cluster, round) and round.may_send(:forget(number, ballot)) {
      round.proposal() is some(marker)
        and is_unanimous_marker(cluster, marker)
        and marker.number == number
        and marker.ballot == ballot
    }
  } by {
    if round.proposal() is some(marker) { votes_are_real(cluster, round, marker) }
  }
}

pub proof fn unanimous_is_chosen(cluster: Cluster, marker: Proposal) {
  require is_unanimous_marker(cluster, marker)
  claim is_chosen(cluster, marker)
}

pub proof fn majorities_overlap(cluster: Cluster, chosen: Proposal, round: Round) {
  require is_chosen(cluster, chosen), has_run(cluster, round), round.decision is not none
  claim any node in 0..round.promises.size {
    has_voted(cluster, node, chosen) and round.promises[node] is not none
  }

  nodes = range_list(0, cluster.nodes.size)
  prove round.promises.size == cluster.nodes.size
  prove nodes.count(node => round.promises[node] is not none)
    == round.promises.count(each => each is not none)
  counts_overlap(
    nodes,
    node => has_voted(cluster, node, chosen),
    node => round.promises[node] is not none,
  )
}

// A round that made a proposal found this vote or a later one, unless the quote had been erased.
pub spec fn has_seen(round: Round, vote: Proposal) -> Bool {
  round.found.last_vote is some(newest) and vote.ballot <= newest.ballot
}

pub proof fn promise_reveals_vote(cluster: Cluster, round: Round, node: NodeId, vote: Proposal) {
  require has_run(cluster, round), node < round.promises.size, round.promises[node] is not none
  require has_voted(cluster, node, vote),
    vote.number == round.job.number(),
    vote.ballot < round.ballot
  claim has_seen(round, vote)
    or (round.found.is_retired
      and round.promises[node]?.last_vote is none
      and cluster.nodes[node].acceptor.record.erased_before(vote.number, round.ballot))

  if round.promises[node] is some(promise) { promise_is_real(cluster, round, node, promise) }
}

proof fn finds_the_marker(cluster: Cluster, round: Round, marker: Proposal) {
  require has_run(cluster, round), round.found.last_vote is not none
  require is_unanimous_marker(cluster, marker),
    marker.number == round.job.number(),
    marker.ballot < round.ballot
  claim has_seen(round, marker)

  prove every node in 0..round.promises.size {
    if round.promises[node] is some(promise) and promise.last_vote is not none {
      has_seen(round, marker)
    }
  } by {
    promise_reveals_vote(cluster, round, node, marker)
  }
}

// Either the round saw the chosen value, or it saw a marker that every node had taken.
pub proof fn sees_chosen_or_marker(cluster: Cluster, chosen: Proposal, round: Round) {
  require is_chosen(cluster, chosen), has_run(cluster, round), round.decision is not none
  require round.proposal() is not none or round.found.last_vote is not none
  require chosen.number == round.job.number(), chosen.ballot < round.ballot
  claim has_seen(round, chosen) or any marker: Proposal {
    is_unanimous_marker(cluster, marker)
      and marker.number == chosen.number
      and has_seen(round, marker)
  }

  if has_seen(round, chosen) { return }
  majorities_overlap(cluster, chosen, round)
  node = range_list(0, round.promises.size)
      .first_where(each => has_voted(cluster, each, chosen) and round.promises[each] is not none)
    else return
  promise_reveals_vote(cluster, round, node, chosen)
  marked = cluster.nodes[node].acceptor.record.erasures.get(chosen.number) else return
  erasure_had_a_marker(cluster, node, chosen.number, marked)
  prove every marker: Proposal {
    if is_unanimous_marker(cluster, marker)
        and marker.number == chosen.number
        and marker.ballot == marked {
      has_seen(round, marker)
    }
  } by {
    finds_the_marker(cluster, round, marker)
  }
}

pub proof fn later_rounds_follow(cluster: Cluster, chosen: Proposal, later: Proposal) {
  require is_chosen(cluster, chosen), is_proposed(cluster, later)
  require chosen.number == later.number, chosen.ballot <= later.ballot
  decreases later.ballot
  claim follows(chosen, later)

  if chosen.ballot == later.ballot {
    one_proposal_per_ballot(cluster, chosen, later)
    return
  }

  has_a_round(cluster, later)
  prove every round: Round {
    if has_run(cluster, round) and round.proposal() == later { follows(chosen, later) }
  } by {
    sees_chosen_or_marker(cluster, chosen, round)
    if round.found.last_vote is some(newest) {
      found_is_proposed(cluster, round, newest)
      if has_seen(round, chosen) {
        later_rounds_follow(cluster, chosen, newest)

        // The round builds on what it found, which builds on the chosen value.
        follows_in_turn(chosen, newest, later)
      } else {
        prove every marker: Proposal {
          if is_unanimous_marker(cluster, marker)
              and marker.number == chosen.number
              and has_seen(round, marker) {
            follows(chosen, later)
          }
        } by {
          // Both values follow the marker, and nothing changes after one, so they're the same.
          unanimous_is_chosen(cluster, marker)
          later_rounds_follow(cluster, marker, newest)
          later_rounds_follow(cluster, marker, chosen)
        }
      }
    }
  }
}
