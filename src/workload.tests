// The tests of `random`. Its runs are also checked against a model, in tests/consistency.tests.
import server/scenarios { CommandResult, run_command }
import ./main { with_tool }
import ./tests/samples { FewNodes }

test "a random run answers every request, and its seed repeats it" with scenarios {
  with_tool(() => {
    command = "random --nodes 5 --requests 40 --loss 20 --echo 20 --outages 10 --seed 9"
    result = run_command(command)
    expect result.exit_code == 0 and result == run_command(command)
    for ticket in 1..=40 { expect result.stdout.count("#{ticket} ") == 2 }
    expect run_command("random --nodes 0").exit_code == 2
    expect run_command("random --nodes 555555555555555555").exit_code == 2
  })
}

test "a random run uses references only with --resend, and then settles some doubts"
    with scenarios {
  command = "random --requests 200 --loss 20 --outages 20"
  with_tool(() => {
    expect not run_command(command).stdout.contains(" ref ")
    result = run_command("{command} --resend")
    expect result.exit_code == 0 and result == run_command("{command} --resend")
    expect result.stdout.contains("accepted: already landed as ")
  })
}

test "a stormy run with --resend prints the same for its seed as it always has" with scenarios {
  command = "random --nodes 3 --requests 10 --loss 20 --echo 20 --outages 30 --resend --seed 4"
  expected = """
         0 ms  #1 branch1: create 1 panels 10 price 13970.00 ref e1
        13 ms  #1 accepted: revision 1, 10 panels for 13970.00
        44 ms  the network splits off design
        44 ms  #2 branch1: create 2 panels 18 price 11010.00 ref e2
        45 ms  the network heals
        45 ms  #3 branch2: show 1
        55 ms  #2 accepted: revision 1, 18 panels for 11010.00
        62 ms  #3 shown: revision 1, 10 panels for 13970.00
       102 ms  #4 branch1: accept 1 revision 1 ref e3
       135 ms  #4 accepted: revision 2, 10 panels for 13970.00, frozen
       144 ms  branch2 crashes
       144 ms  #5 branch2: revise 2 panels 24 price 10730.00 ref e4
       144 ms  #5 uncertain: the node is down; an earlier sending may have landed
       178 ms  #6 branch1: revise 2 panels 24 price 10730.00 ref e4
       178 ms  #7 branch2: revise 2 panels 28 price 23740.00 ref e5
       178 ms  #7 uncertain: the node is down; an earlier sending may have landed
       205 ms  #6 accepted: revision 2, 24 panels for 10730.00
       233 ms  branch2 restarts
       233 ms  #8 branch1: revise 2 panels 28 price 23740.00 ref e5
       233 ms  #9 branch1: revise 2 price 17690.00 ref e6
       258 ms  #8 accepted: revision 3, 28 panels for 23740.00
       266 ms  #10 branch1: revise 2 panels 29 price 20080.00 revision 3 ref e7
       305 ms  branch1 crashes
       305 ms  #9 uncertain: the node crashed before it answered
       305 ms  #10 uncertain: the node crashed before it answered
       305 ms  #11 branch1: create 3 panels 7 price 6520.00 ref e8
       305 ms  #11 uncertain: the node is down; an earlier sending may have landed
       339 ms  #12 branch2: revise 2 price 17690.00 ref e6
       339 ms  #13 branch2: revise 2 panels 29 price 20080.00 revision 3 ref e7
       339 ms  #14 design: create 3 panels 7 price 6520.00 ref e8
       339 ms  #15 branch1: revise 2 panels 12 ref e9
       339 ms  #15 uncertain: the node is down; an earlier sending may have landed
       354 ms  #14 accepted: revision 1, 7 panels for 6520.00
       357 ms  branch1 restarts
       422 ms  #12 accepted: already landed as revision 4, 28 panels for 17690.00
       582 ms  #13 refused: the quote is at revision 4
       582 ms  #16 branch1: revise 2 panels 12 ref e9
       677 ms  #16 accepted: revision 5, 12 panels for 17690.00

    Edits: 8 accepted, 1 refused, 6 uncertain
    Quote 1 on design, branch1: revision 2, 10 panels for 13970.00, frozen
    Quote 1 on branch2: revision 1, 10 panels for 13970.00
    Quote 2 on design, branch1, branch2: revision 5, 12 panels for 17690.00
    Quote 3 on design, branch2: revision 1, 7 panels for 6520.00
    Where the nodes differ, a copy may be out of date or may never have landed. Use `show` to be sure.
    """

  with_tool(() => {
    expect run_command(command) == CommandResult { stdout: "{expected}\n" }
  })
}

// Each reference's answers, in order. All of its sendings are one edit, and none overlaps another.
fn answers_by_reference(log: [Entry]) -> Map<Reference, List<Outcome>> {
  var edits = Map<Reference, (Number, Goal)>(), answers = Map<Reference, List<Outcome>>()
  var open = Set<Reference>()
  for entry in log {
    match entry.event {
      :asked(_, Request { number, goal, .. }) if goal is :change(_, _) => {
        reference = goal.reference() else panic("each edit has a reference")
        expect edits.get_or_insert(reference, (number, goal)) == (number, goal)
        expect not open.has(reference)
        open.add(reference)
      }
      :answered(_, Request { goal: :change(_, some(reference)), .. }, outcome) => {
        _ = open.swap_remove(reference)
        answers.get_or_insert(reference, []).push(outcome)
      }
      else => {}
    }
  }

  expect open.is_empty()
  answers
}

test "an uncertain edit is sent up to three more times, and no other is" (
  seed: Int,
  nodes: FewNodes,
) {
  plan = Workload { nodes, requests: 60, outages: 25, resend: true }
  var run = play(plan, Faults { loss: each(0, 30, 100) }, seed)
  run.settle()
  answers = answers_by_reference(run.log)
  for _, outcomes in answers {
    last = outcomes.size - 1
    expect outcomes[..last].all(outcome => outcome is :uncertain(_))
    expect if outcomes[last] is :uncertain(_) { last == 3 } else { last <= 3 }
  }

  shows = run.log.count(entry => entry.event is :asked(_, Request { goal: :show, .. }))
  expect answers.size + shows == 60
}
