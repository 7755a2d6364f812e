import ./quote { Change }
import ./script
import ./simulation { Faults }
import ./tests/samples { FewNodes, open_at, request_for, withdraw }
import ./workload { Workload }

const third = open_at(3)

test describe_outcome {
  :accepted(3, third)              => "accepted: revision 3, 12 panels for 9800.00"
  :accepted(2, third)              => "accepted: revision 2, since followed by revision 3, 12 panels for 9800.00"
  :shown(third)                    => "shown: revision 3, 12 panels for 9800.00"
  :refused(:objection(:missing))   => "refused: there's no such quote"
  :refused(:objection(:exists))    => "refused: the quote already exists"
  :refused(:objection(:stale(4)))  => "refused: the quote is at revision 4"
  :refused(:objection(:frozen))    => "refused: the customer has accepted the quote"
  :refused(:objection(:withdrawn)) => "refused: the quote has been withdrawn"
  :refused(:retired)               => "refused: the number belongs to an erased quote"
  :refused(:node_down)             => "refused: the node is down"
  :uncertain(:node_crashed)        => "uncertain: the node crashed before it answered"
}

test "a refusal and a doubt are never worded as each other" (refusal: Refusal, doubt: Doubt) {
  expect describe_outcome(:refused(refusal)).starts_with("refused: ")
  expect describe_outcome(:uncertain(doubt)).starts_with("uncertain: ")
}

test "a request is printed as a script would make it" (request: Request) {
  Request { number, goal, limit, .. } = request

  // No script can ask for this.
  if goal is :change(:revise(Change { panels: none, price: none, .. }), _) { return }
  text = "nodes north\nnorth: {describe_request(request)}"
  expect script.parse(text).actions == [:ask(0, number, goal, limit)]
}

fn answered(goal: Goal, outcome: Outcome) -> Entry {
  Entry { at_ms: 0, event: :answered(0, request_for(goal), outcome) }
}

test "the totals count edits, and no read however it ends" {
  endings = [Outcome.refused(:node_down), :refused(:no_majority), :uncertain(:node_crashed)]
  edits = endings.map(outcome => answered(withdraw, outcome))
  reads = endings.map(outcome => answered(:show, outcome))
  expect count_edits(edits + reads + [answered(:show, :shown(third))])
    == "Edits: 0 accepted, 2 refused, 1 uncertain"
}

// These runs are stopped with work under way, so that copies are often missing, old or half
// written.
test "a run ends with a warning just if two nodes differ over some quote" (
  seed: Int,
  nodes: FewNodes,
) {
  plan = Workload { nodes, requests: each(0, 3, 20), outages: each(0, 25) }
  var run = workload.play(plan, Faults { loss: each(0, 30) }, seed)
  if each(false, true) { run.settle() }
  acceptors = run.cluster.nodes.map(node => node.acceptor)
  differ = acceptors.any(one => acceptors.any(other => {
    one.numbers().any(number => one.vote(number)?.quote != other.vote(number)?.quote)
  }))

  text = transcript(run, List.filled_by(nodes, id => "n{id}"))
  expect text.count("Where the nodes differ") == if differ { 1 } else { 0 }
  expect text.ends_with(" Use `show` to be sure.\n") == differ
}
