import ./quote { Change, Edit, Terms }
import ./tests/samples { create, finding, open_at, reprice, stored, terms, withdraw, work_for }

fn job_for(goal: Goal, attempts: [Attempt] = []) -> Job {
  Job { node: 1, work: work_for(goal), attempts: copy attempts }
}

test "an edit applies to the newest value, and is stamped" {
  edited = Quote { revision: 4, status: :open(Terms { ..terms, price: 9500 }) }
  expect decide(job_for(reprice), 40, finding(stored(30, 3, [30]))) == Decision {
    proposal: Proposal { number: 7, ballot: 40, quote: edited, stamps: [30, 40] },
    outcome: :accepted(4, edited),
    attempt: Attempt { ballot: 40, revision: 4 },
  }
}

test "a read and a refusal write back what they found" {
  found = finding(stored(30, 3, [30]))
  expect decide(job_for(:show), 40, found)
    == Decision { proposal: stored(40, 3, [30]), outcome: :shown(open_at(3)) }
  expect decide(job_for(:change(:accept(2), none)), 40, found)
    == Decision { proposal: stored(40, 3, [30]), outcome: :refused(:objection(:stale(3))) }
}

test "an edit that another node carried forward is accepted, and not applied again" {
  job = job_for(reprice, [Attempt { ballot: 10, revision: 2 }, Attempt { ballot: 22, revision: 3 }])
  expect decide(job, 40, finding(stored(30, 5, [30, 10])))
    == Decision { proposal: stored(40, 5, [30, 10]), outcome: :accepted(2, open_at(5)) }
}

test "an attempt that lost its race is refused once the winner is written back" {
  job = job_for(:change(:accept(2), none), [Attempt { ballot: 22, revision: 3 }])
  expect decide(job, 40, finding(stored(30, 3, [30, 10])))
    == Decision { proposal: stored(40, 3, [30, 10]), outcome: :refused(:objection(:stale(3))) }
}

test "an attempt whose stamp is gone is uncertain" {
  job = job_for(each(reprice, create), [Attempt { ballot: 22, revision: 3 }])
  found = each(finding(none, is_retired: true), finding(stored(30, 5, [30, 25])))
  expect decide(job, 40, found) == Decision { proposal: none, outcome: :uncertain(:no_trace) }
}

test "a retired number can't be created" {
  job = job_for(create)
  expect decide(job, 40, finding(none)).outcome == :accepted(1, open_at(1))
  expect decide(job, 40, finding(none, is_retired: true))
    == Decision { proposal: none, outcome: :refused(:retired) }
}

test "a quote that no one has is missing" {
  expect decide(job_for(each(Goal.show, reprice)), 40, finding(none, each(true, false)))
    == Decision { proposal: none, outcome: :refused(:objection(:missing)) }
}

// What node 0 writes for this goal.
fn after_edit(goal: Goal, earlier: Proposal = stored(20, 3, [])) -> Proposal {
  job = Job { node: 0, work: work_for(goal) }
  decide(job, earlier.ballot + 10, finding(earlier)).proposal else panic("an edit is written")
}

test "a reference that has landed comes before any objection, and is written back" {
  landed = after_edit(:change(:accept(3), "yes"))
  unchanged = Proposal { ..landed, ballot: 40 }
  expect decide(job_for(:change(:accept(3), "yes")), 40, finding(landed))
    == Decision { proposal: unchanged, outcome: :already_landed(4, landed.quote) }
  expect decide(job_for(:change(each(Edit.accept(4), :withdraw), "yes")), 40, finding(landed))
    == Decision { proposal: unchanged, outcome: :refused(:reference_taken) }
  expect decide(job_for(:change(:accept(3), "Yes")), 40, finding(landed)).outcome
    == :refused(:objection(:frozen))
}

test "a retry that finds its own receipt is answered as the sending that made it" {
  goal = Goal.change(:accept(3), "yes")
  landed = after_edit(goal)
  retry = Job { node: 0, work: work_for(goal), attempts: [Attempt { ballot: 30, revision: 4 }] }
  expect decide(retry, 42, finding(landed)).outcome == :accepted(4, landed.quote)
}

test "a marker keeps no receipt but its own" {
  revised = after_edit(:change(:revise(Change { price: 9500 }), "a"))
  expect after_edit(withdraw, revised).receipts == Receipts()
  expect after_edit(:change(:withdraw, "w"), revised).receipts
    == Receipts().adding(Receipt { reference: "w", made_by: :withdraw, revision: 5 })
}

test "an edit that was sent out keeps its own doubt, even with a reference" {
  job = job_for(:change(:withdraw, "w"), [Attempt { ballot: 22, revision: 3 }])
  expect job.timed_out(:retries) == :uncertain(:no_majority)
  expect decide(job, 40, finding(none, is_retired: true)).outcome == :uncertain(:no_trace)
}

test "a check writes back what it found, so that what hasn't landed can't land later" {
  expect decide(job_for(:check("a")), 40, finding(stored(30, 3, [30])))
    == Decision { proposal: stored(40, 3, [30]), outcome: :checked(none, open_at(3)) }
}
