import ./tests/samples { FewNodes }

// Each reference's answers, in order. All of its sendings are one edit, and none overlaps another.
fn answers_by_reference(log: [Entry]) -> Map<Reference, List<Outcome>> {
  var edits = Map<Reference, (Number, Goal)>(), answers = Map<Reference, List<Outcome>>()
  var open = Set<Reference>()
  for entry in log {
    match entry.event {
      :asked(_, Request { number, goal, .. }) if goal is :change(_, _) => {
        reference = goal.reference() else panic("each edit has a reference")
        expect edits.get_or_insert(reference, (number, goal)) == (number, goal)
        expect not open.has(reference)
        open.add(reference)
      }
      :answered(_, Request { goal: :change(_, some(reference)), .. }, outcome) => {
        _ = open.swap_remove(reference)
        answers.get_or_insert(reference, []).push(outcome)
      }
      else => {}
    }
  }

  expect open.is_empty()
  answers
}

test "an uncertain edit is sent up to three more times, and no other is" (
  seed: Int,
  nodes: FewNodes,
) {
  plan = Workload { nodes, requests: 60, outages: 25, resend: true }
  var run = play(plan, Faults { loss: each(0, 30, 100) }, seed)
  run.settle()
  answers = answers_by_reference(run.log)
  for _, outcomes in answers {
    last = outcomes.size - 1
    expect outcomes[..last].all(outcome => outcome is :uncertain(_))
    expect if outcomes[last] is :uncertain(_) { last == 3 } else { last <= 3 }
  }

  shows = run.log.count(entry => entry.event is :asked(_, Request { goal: :show, .. }))
  expect answers.size + shows == 60
}
