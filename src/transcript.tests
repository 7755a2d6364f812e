import server/scenarios
import ./main { with_tool }
import ./quote { Change }
import ./script
import ./simulation { Faults }
import ./tests/command { answers_in, asking, check_output, creating, output_of }
import ./tests/samples { FewNodes, open_at, request_for, withdraw }
import ./workload { Workload }

const third = open_at(3)

test describe_outcome {
  :accepted(3, third)              => "accepted: revision 3, 12 panels for 9800.00"
  :accepted(2, third)              => "accepted: revision 2, since followed by revision 3, 12 panels for 9800.00"
  :shown(third)                    => "shown: revision 3, 12 panels for 9800.00"
  :refused(:objection(:missing))   => "refused: there's no such quote"
  :refused(:objection(:exists))    => "refused: the quote already exists"
  :refused(:objection(:stale(4)))  => "refused: the quote is at revision 4"
  :refused(:objection(:frozen))    => "refused: the customer has accepted the quote"
  :refused(:objection(:withdrawn)) => "refused: the quote has been withdrawn"
  :refused(:retired)               => "refused: the number belongs to an erased quote"
  :refused(:node_down)             => "refused: the node is down"
  :uncertain(:node_crashed)        => "uncertain: the node crashed before it answered"
}

test "a refusal and a doubt are never worded as each other" (refusal: Refusal, doubt: Doubt) {
  expect describe_outcome(:refused(refusal)).starts_with("refused: ")
  expect describe_outcome(:uncertain(doubt)).starts_with("uncertain: ")
}

test "a request is printed as a script would make it" (request: Request) {
  Request { number, goal, limit, .. } = request

  // No script can ask for this.
  if goal is :change(:revise(Change { panels: none, price: none, .. }), _) { return }
  text = "nodes north\nnorth: {describe_request(request)}"
  expect script.parse(text).actions == [:ask(0, number, goal, limit)]
}

fn answered(goal: Goal, outcome: Outcome) -> Entry {
  Entry { at_ms: 0, event: :answered(0, request_for(goal), outcome) }
}

test "the totals count edits, and no read however it ends" {
  endings = [Outcome.refused(:node_down), :refused(:no_majority), :uncertain(:node_crashed)]
  edits = endings.map(outcome => answered(withdraw, outcome))
  reads = endings.map(outcome => answered(:show, outcome))
  expect count_edits(edits + reads + [answered(:show, :shown(third))])
    == "Edits: 0 accepted, 2 refused, 1 uncertain"
}

// These runs are stopped with work under way, so that copies are often missing, old or half
// written.
test "a run ends with a warning just if two nodes differ over some quote" (
  seed: Int,
  nodes: FewNodes,
) {
  plan = Workload { nodes, requests: each(0, 3, 20), outages: each(0, 25) }
  var run = workload.play(plan, Faults { loss: each(0, 30) }, seed)
  if each(false, true) { run.settle() }
  acceptors = run.cluster.nodes.map(node => node.acceptor)
  differ = acceptors.any(one => acceptors.any(other => {
    one.numbers().any(number => one.vote(number)?.quote != other.vote(number)?.quote)
  }))

  text = transcript(run, List.filled_by(nodes, id => "n{id}"))
  expect text.count("Where the nodes differ") == if differ { 1 } else { 0 }
  expect text.ends_with(" Use `show` to be sure.\n") == differ
}

const warning = "Where the nodes differ, a copy may be out of date or may never have landed. Use `show` to be sure."

test "the list at the end has each copy, with the newest first" with scenarios {
  lines = """
    north: create 7 panels 12 price 9800
    wait
    wait 100
    crash design
    north: withdraw 7
    south: create 8 panels 1 price 0.5
    """

  expected = """
         0 ms  #1 north: create 7 panels 12 price 9800.00
        18 ms  #1 accepted: revision 1, 12 panels for 9800.00
       118 ms  design crashes
       118 ms  #2 north: withdraw 7
       118 ms  #3 south: create 8 panels 1 price 0.50
       137 ms  #3 accepted: revision 1, 1 panel for 0.50
       139 ms  #2 accepted: revision 2, withdrawn

    Edits: 3 accepted, 0 refused, 0 uncertain
    Quote 7 on north, south: revision 2, withdrawn
    Quote 7 on design: revision 1, 12 panels for 9800.00
    Quote 8 on north, south: revision 1, 1 panel for 0.50
    Where the nodes differ, a copy may be out of date or may never have landed. Use `show` to be sure.
    """

  check_output(lines, expected)
}

test "a marker that can't be erased yet is listed" with scenarios {
  lines = "a: create 1 panels 1 price 1\nwait 100\ncrash c\na: withdraw 1"
  holdings = "Quote 1 on a, b: revision 2, withdrawn\nQuote 1 on c: revision 1, 1 panel for 1.00\n"
  with_tool(() => {
    expect output_of(lines, nodes: "a b c").ends_with("{holdings}{warning}\n")
  })
}

test "the list at the end warns of an acceptance that never landed, until a show settles it"
    with scenarios {
  lines = creating("north", 7)
    + "north: accept 7 revision 1\nwait 12\nsplit north\nwait\n"
    + asking("south", "revise 7 price 9500")
    + "heal\n"
  totals = "\nEdits: 2 accepted, 0 refused, 1 uncertain\n"
  with_tool(() => {
    output = output_of(lines)
    expect answers_in(output)[1..] == [
      "uncertain: the edit was sent out, but no majority confirmed it in time",
      "accepted: revision 2, 12 panels for 9500.00",
    ]

    expect output.ends_with(
      "{totals}Quote 7 on north: revision 2, 12 panels for 9800.00, frozen\n"
        + "Quote 7 on south, design: revision 2, 12 panels for 9500.00\n{warning}\n"
    )

    expect output_of("{lines}north: show 7\n")
      .ends_with("{totals}Quote 7 on north, south, design: revision 2, 12 panels for 9500.00\n")
  })
}

test "the warning comes once, however many quotes a node lacks" with scenarios {
  with_tool(() => {
    expect output_of("crash design\n" + creating("north", 7) + creating("north", 8)).ends_with(
      "\nQuote 7 on north, south: revision 1, 12 panels for 9800.00\n"
        + "Quote 8 on north, south: revision 1, 12 panels for 9800.00\n{warning}\n"
    )
  })
}
