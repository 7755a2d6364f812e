// What a round writes back, and what it may then report, given what a majority told it.
import ./job { Attempt, Job }
import ./protocol { Ballot, NodeId, Promise, Proposal, follows }
import ./quote { Quote, is_fair, is_result_of }
import ./receipts { Receipt, Receipts, Reference }
import ./request { Goal, Outcome, Refusal }

// The outcome only holds once the proposal, if there is one, has been stored by a majority. That
// goes for a refusal too, since the value that it rests on might otherwise still be replaced.
pub data Decision { proposal: Proposal?, outcome: Outcome, attempt: Attempt? = none }

// A proposal comes from the newest value, or else from nothing under a number that isn't retired.
pub spec fn builds_on(proposal: Proposal, found: Promise) -> Bool {
  newest = found.last_vote else return not found.is_retired
  newest.ballot >= proposal.ballot or follows(newest, proposal)
}

// Whether an outcome is true of a job, once the proposal has been stored.
pub spec fn is_justified(outcome: Outcome, job: Job, proposal: Proposal?) -> Bool {
  match outcome {
    :accepted(_, quote) | :shown(quote) | :checked(_, quote) =>
      proposal is some(stored) and stored.quote == quote
    :already_landed(_, quote) =>
      proposal is some(stored) and stored.quote == quote and shuts_out(proposal, job)
    :refused(_) | :uncertain(:earlier_sending(_)) => shuts_out(proposal, job)
    :uncertain(_) => true
  }
}

// The proposal is later than each of the job's attempts, and has none of them.
pub spec fn shuts_out(proposal: Proposal?, job: Job) -> Bool {
  every attempt in job.attempts {
    proposal is some(stored) and stored.stamp_of(job.node) < attempt.ballot < stored.ballot
  }
}

// Whenever a round changes the quote, that's the job's edit, and it counts as an attempt.
pub spec fn is_faithful(decided: Decision, job: Job, ballot: Ballot, found: Promise) -> Bool {
  attempt =
    decided.attempt else return is_unchanged(decided, found) and fits(decided.outcome, job, found)

  proposal = decided.proposal else return false
  attempt == Attempt { ballot, revision: proposal.quote.revision }
    and decided.outcome == :accepted(attempt.revision, proposal.quote)
    and job.goal() is :change(request, _)
    and is_result_of(proposal.quote, request, found.last_vote?.quote)
    and adds_stamp(proposal, job.node, found)
    and adds_receipt(proposal, job.goal(), found)
    and is_still_needed(job, ballot, found)
}

// Whatever was found is written back as it is, unless the answer doesn't rest on it.
pub spec fn is_unchanged(decided: Decision, found: Promise) -> Bool {
  written =
    decided.proposal else return found.last_vote is none or decided.outcome is :uncertain(:no_trace)
  found.last_vote is some(newest)
    and written.quote == newest.quote
    and written.stamps == newest.stamps
    and written.receipts == newest.receipts
}

// The proposal has this node's new stamp, and keeps all the others.
pub spec fn adds_stamp(proposal: Proposal, editor: NodeId, found: Promise) -> Bool {
  proposal.stamp_of(editor) == proposal.ballot and every node: NodeId {
    node == editor or proposal.stamp_of(node) == (found.last_vote?.stamp_of(node) else 0)
  }
}

// The goal's reference was free, and now has a receipt for this edit. The proposal keeps all the
// other receipts, unless it's a marker.
pub spec fn adds_receipt(proposal: Proposal, goal: Goal, found: Promise) -> Bool {
  :change(made_by, own) = goal else return false
  every reference: Reference {
    if reference == own {
      found.receipt(reference) is none
        and proposal.receipts.get(reference)
          == Receipt { reference, made_by, revision: proposal.quote.revision }
    } else {
      proposal.receipts.get(reference)
        == if proposal.quote.is_marker() { none } else { found.receipt(reference) }
    }
  }
}

// The value that was found is older than all of the job's earlier attempts, by its stamp.
pub spec fn is_still_needed(job: Job, ballot: Ballot, found: Promise) -> Bool {
  newest = found.last_vote else return true
  every attempt in job.attempts {
    attempt.ballot >= ballot or newest.stamp_of(job.node) < attempt.ballot
  }
}

// Whether a round that makes no edit may end this way, given what it found.
pub spec fn fits(outcome: Outcome, job: Job, found: Promise) -> Bool {
  match outcome {
    :accepted(revision, _) => job.goal() is :change(_, _)
      and found.last_vote is some(newest)
      and job.attempts.has(Attempt { ballot: newest.stamp_of(job.node), revision })
    :already_landed(revision, _) => job.goal() is :change(made_by, some(reference))
      and found.receipt(reference) == Receipt { reference, made_by, revision }
    :shown(_) => job.goal() is :show
    :checked(made, quote) => job.goal() is :check(reference)
      and made == found.receipt(reference)?.revision
      and (made is not none or not quote.is_marker())
    :refused(refusal) | :uncertain(:earlier_sending(refusal)) =>
      outcome == job.goal().refusing(refusal) and is_reason(refusal, job.goal(), found)
    :uncertain(doubt) => doubt is :no_trace and not job.attempts.is_empty()
  }
}

// Whether a refusal is true of what a round found. A reference's receipt comes before any
// objection.
pub spec fn is_reason(refusal: Refusal, goal: Goal, found: Promise) -> Bool {
  match refusal {
    :objection(objection) => if goal is :change(request, reference) {
      is_fair(objection, request, found.last_vote?.quote)
        and (reference is not some(named) or found.receipt(named) is none)
    } else if found.last_vote is some(newest) {
      objection is :withdrawn
        and newest.quote.is_marker()
        and goal is :check(reference)
        and found.receipt(reference) is none
    } else {
      objection is :missing
    }
    :reference_taken => goal is :change(request, some(reference))
      and found.receipt(reference) is some(receipt)
      and receipt.made_by != request
    :retired => goal is :change(:create(_), _) and found.last_vote is none and found.is_retired
    :no_majority | :out_of_time(_) | :node_down => false
  }
}

pub fn decide(job: Job, ballot: Ballot, found: Promise) -> Decision {
  claim if result.proposal is some(proposal) {
    proposal.number == job.number() and proposal.ballot == ballot and builds_on(proposal, found)
  }

  claim if every attempt in job.attempts { attempt.ballot < ballot } {
    is_justified(result.outcome, job, result.proposal)
  }

  claim is_faithful(result, job, ballot, found)

  newest = found.last_vote else return decide_on_nothing(job, ballot, found.is_retired)
  unchanged = Proposal { ..newest, number: job.number(), ballot }
  :change(request, reference) = job.goal()
    else return Decision { proposal: unchanged, outcome: look_at(newest, job.goal()) }

  stamp = newest.stamp_of(job.node)
  if job.attempts.first_where(attempt => attempt.ballot == stamp) is some(landed) {
    return Decision { proposal: unchanged, outcome: :accepted(landed.revision, newest.quote) }
  }

  // A later stamp would have replaced the one that this job is looking for.
  if job.attempts.any(attempt => attempt.ballot < stamp) {
    return Decision { proposal: none, outcome: :uncertain(:no_trace) }
  }

  if reference is some(named) and newest.receipts.get(named) is some(receipt) {
    outcome: Outcome = if receipt.made_by == request {
      :already_landed(receipt.revision, newest.quote)
    } else {
      job.goal().refusing(:reference_taken)
    }

    return Decision { proposal: unchanged, outcome }
  }

  match quote.apply(newest.quote, request) {
    :allowed(edited) => attempt_edit(job, ballot, edited, newest.stamps, newest.receipts)
    :denied(objection) => Decision {
      proposal: unchanged,
      outcome: job.goal().refusing(:objection(objection)),
    }
  }
}

// How a job that makes no edit ends.
fn look_at(newest: Proposal, goal: Goal) -> Outcome {
  :check(reference) = goal else return :shown(newest.quote)
  made = newest.receipts.get(reference)?.revision
  if made is none and newest.quote.is_marker() { return goal.refusing(:objection(:withdrawn)) }
  :checked(made, newest.quote)
}

fn decide_on_nothing(job: Job, ballot: Ballot, is_retired: Bool) -> Decision {
  refusal: Refusal = match job.goal() {
    :show | :check(_) => :objection(:missing)
    :change(request, _) => match quote.apply(none, request) {
      :allowed(created) => if is_retired {
        :retired
      } else {
        return attempt_edit(job, ballot, created, [], Receipts())
      }
      :denied(objection) => :objection(objection)
    }
  }

  // An earlier attempt may have landed, and then been erased along with its stamp.
  outcome: Outcome = if job.attempts.is_empty() {
    job.goal().refusing(refusal)
  } else {
    :uncertain(:no_trace)
  }

  Decision { proposal: none, outcome }
}

fn attempt_edit(
  job: Job,
  ballot: Ballot,
  edited: Quote,
  earlier_stamps: [Ballot],
  earlier_receipts: Receipts,
) -> Decision {
  var stamps = copy earlier_stamps
  stamps.grow_to(job.node + 1, 0)
  stamps[job.node] = ballot

  // A receipt holds its edit's terms, and a marker mustn't.
  var receipts = if edited.is_marker() { Receipts() } else { earlier_receipts }
  if job.goal() is :change(made_by, some(reference)) {
    receipts = receipts.adding(Receipt { reference, made_by, revision: edited.revision })
  }

  Decision {
    proposal: Proposal { number: job.number(), ballot, quote: edited, stamps, receipts },
    outcome: :accepted(edited.revision, edited),
    attempt: Attempt { ballot, revision: edited.revision },
  }
}
