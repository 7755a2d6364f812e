// Which edits a value is made of. Each round builds on the value that it found, so following those
// back leads to the round that made each revision. No stamps are involved in that, so this is what
// shows that a stamp tells the truth.
import ../../cluster { Cluster }
import ../../job { Attempt }
import ../../protocol { NodeId, Proposal }
import ../../quote { is_result_of }
import ../../receipts { Reference }
import ../../round { Round }
import ../glossary {
  has_run, is_chosen, is_proposed, is_unanimous_marker, maker, quote_at, round_of,
}
import ./consensus { has_seen }

// A value is the one that its round found, or else the next revision, with a new stamp.
pub proof fn one_step_back(cluster: Cluster, value: Proposal, round: Round) {
  require round_of(cluster, value) == round
  claim round.ballot == value.ballot and round.job.number() == value.number
  claim if round.found.last_vote is some(found) {
    is_proposed(cluster, found) and found.number == value.number and found.ballot < value.ballot
  }

  claim if round.attempt() is some(attempt) {
    attempt == Attempt { ballot: value.ballot, revision: value.quote.revision }
      and value.quote.revision == (round.found.last_vote?.quote.revision else 0) + 1
      and value.stamp_of(round.job.node) == value.ballot
  } else {
    round.found.last_vote is some(found)
      and found.quote == value.quote
      and found.stamps == value.stamps
  }

  if round.found.last_vote is some(found) { consensus.found_is_proposed(cluster, round, found) }
}

// Each revision has a maker, and the value's stamp for that node is at least as late.
pub proof fn has_a_maker(cluster: Cluster, value: Proposal, revision: Int) {
  require is_proposed(cluster, value)
  decreases value.ballot
  claim (maker(cluster, value, revision) is not none) == (1 <= revision <= value.quote.revision)
  claim if maker(cluster, value, revision) is some(made) {
    has_run(cluster, made)
      and made.job.number() == value.number
      and made.attempt() is some(attempt)
      and attempt.ballot == made.ballot
      and attempt.revision == revision
      and made.ballot <= value.stamp_of(made.job.node) <= value.ballot
  }

  round = round_of(cluster, value) else return
  one_step_back(cluster, value, round)
  if round.found.last_vote is some(found) { has_a_maker(cluster, found, revision) }
}

// A value is just what its edits give, when each is made on the revision before it.
pub proof fn is_made_of_its_edits(cluster: Cluster, value: Proposal, revision: Int) {
  require is_proposed(cluster, value)
  decreases value.ballot
  claim quote_at(cluster, value, value.quote.revision) == value.quote
  claim if maker(cluster, value, revision) is some(made) {
    made.job.goal() is :change(request, _)
      and quote_at(cluster, value, revision) is some(quote)
      and is_result_of(quote, request, quote_at(cluster, value, revision - 1))
  }

  round = round_of(cluster, value) else return
  one_step_back(cluster, value, round)
  found = round.found.last_vote else return
  has_a_maker(cluster, found, revision)
  is_made_of_its_edits(cluster, found, revision)
}

pub proof fn stamp_has_a_maker(cluster: Cluster, value: Proposal, node: NodeId) {
  require is_proposed(cluster, value), value.stamp_of(node) > 0
  decreases value.ballot
  claim any revision: Int {
    maker(cluster, value, revision) is some(made)
      and made.job.node == node
      and made.ballot == value.stamp_of(node)
  }

  round = round_of(cluster, value) else return
  one_step_back(cluster, value, round)
  if round.attempt() is not none and round.job.node == node {
    prove maker(cluster, value, value.quote.revision) == round
    return
  }

  found = round.found.last_vote else return
  stamp_has_a_maker(cluster, found, node)
  prove every revision: Int {
    if maker(cluster, found, revision) is some(made) { maker(cluster, value, revision) == made }
  } by {
    has_a_maker(cluster, found, revision)
  }
}

// A later value has a chosen value's edits, and gets any others from later rounds.
pub spec fn keeps_edit(cluster: Cluster, chosen: Proposal, later: Proposal, revision: Int) -> Bool {
  if revision <= chosen.quote.revision {
    return maker(cluster, later, revision) == maker(cluster, chosen, revision)
  }

  maker(cluster, later, revision) is not some(made) or made.ballot > chosen.ballot
}

pub proof fn edits_last(cluster: Cluster, chosen: Proposal, later: Proposal, revision: Int) {
  require is_chosen(cluster, chosen), is_proposed(cluster, later)
  require chosen.number == later.number, chosen.ballot <= later.ballot
  decreases later.ballot
  claim keeps_edit(cluster, chosen, later, revision)

  if chosen.ballot == later.ballot {
    consensus.one_proposal_per_ballot(cluster, chosen, later)
    has_a_maker(cluster, chosen, revision)
    return
  }

  round = round_of(cluster, later) else return
  one_step_back(cluster, later, round)
  consensus.sees_chosen_or_marker(cluster, chosen, round)
  found = round.found.last_vote else return
  if has_seen(round, chosen) {
    consensus.later_rounds_follow(cluster, chosen, found)
    edits_last(cluster, chosen, found, revision)
    return
  }

  prove every marker: Proposal {
    if is_unanimous_marker(cluster, marker)
        and marker.number == chosen.number
        and has_seen(round, marker) {
      keeps_edit(cluster, chosen, later, revision)
    }
  } by {
    // Both values come after the marker, so both have its edits and no more.
    consensus.unanimous_is_chosen(cluster, marker)
    consensus.later_rounds_follow(cluster, marker, found)
    consensus.later_rounds_follow(cluster, marker, chosen)
    edits_last(cluster, marker, found, revision)
    edits_last(cluster, marker, chosen, revision)
    has_a_maker(cluster, found, revision)
  }
}

proof fn retry_knows_attempt(cluster: Cluster, earlier: Round, retry: Round, attempt: Attempt) {
  require has_run(cluster, earlier), has_run(cluster, retry), earlier.job.node == retry.job.node
  require earlier.job.ticket() is not none, earlier.job.ticket() == retry.job.ticket()
  require earlier.attempt() == attempt, attempt.ballot < retry.ballot
  claim retry.job.attempts.has(attempt)

  history = cluster.nodes[retry.job.node].proposer.history
  prove history.has_filed(earlier) and history.has_filed(retry)
}

// However often a job is retried, no value has its edit twice.
pub proof fn no_edit_twice(cluster: Cluster, value: Proposal, first: Int, second: Int) {
  require is_proposed(cluster, value), first < second
  decreases value.ballot
  claim if maker(cluster, value, first) is some(one)
      and maker(cluster, value, second) is some(other) {
    one.job.node != other.job.node
      or one.job.ticket() is none
      or one.job.ticket() != other.job.ticket()
  }

  round = round_of(cluster, value) else return
  one_step_back(cluster, value, round)
  has_a_maker(cluster, value, second)
  found = round.found.last_vote else return
  has_a_maker(cluster, found, first)
  no_edit_twice(cluster, found, first, second)
  one = maker(cluster, found, first) else return
  attempt = one.attempt() else return
  if one.job.node == round.job.node
      and one.job.ticket() is not none
      and one.job.ticket() == round.job.ticket() {
    retry_knows_attempt(cluster, one, round, attempt)

    // The stamp that this round found is no older than that attempt, so it didn't edit again.
    prove round.attempt() is none
  }
}

// A receipt is for the edit that really made its revision, under that reference.
pub proof fn receipt_has_a_maker(cluster: Cluster, value: Proposal, reference: Reference) {
  require is_proposed(cluster, value)
  decreases value.ballot
  claim if value.receipts.get(reference) is some(receipt) {
    maker(cluster, value, receipt.revision) is some(made)
      and made.job.goal() == :change(receipt.made_by, reference)
  }

  round = round_of(cluster, value) else return
  one_step_back(cluster, value, round)
  found = round.found.last_vote else return
  receipt_has_a_maker(cluster, found, reference)
  receipt = found.receipts.get(reference) else return
  has_a_maker(cluster, found, receipt.revision)
}

// An edit keeps its receipt, until a withdrawal drops it.
pub proof fn maker_has_a_receipt(cluster: Cluster, value: Proposal, revision: Int) {
  require is_proposed(cluster, value)
  decreases value.ballot
  claim if maker(cluster, value, revision) is some(made)
      and made.job.goal() is :change(request, some(reference)) {
    if value.receipts.get(reference) is some(receipt) {
      receipt.made_by == request and receipt.revision == revision
    } else {
      value.quote.is_marker() and revision < value.quote.revision
    }
  }

  round = round_of(cluster, value) else return
  one_step_back(cluster, value, round)
  found = round.found.last_vote else return
  has_a_maker(cluster, found, revision)
  maker_has_a_receipt(cluster, found, revision)
}

// Whichever nodes are sent a reference, no value has two edits under it.
pub proof fn no_reference_twice(cluster: Cluster, value: Proposal, first: Int, second: Int) {
  require is_proposed(cluster, value), first < second
  decreases value.ballot
  claim if maker(cluster, value, first) is some(one)
      and maker(cluster, value, second) is some(other) {
    one.job.goal().reference() is none or one.job.goal().reference() != other.job.goal().reference()
  }

  round = round_of(cluster, value) else return
  one_step_back(cluster, value, round)
  has_a_maker(cluster, value, second)
  found = round.found.last_vote else return
  is_made_of_its_edits(cluster, found, first)
  maker_has_a_receipt(cluster, found, first)
  no_reference_twice(cluster, found, first, second)
}
