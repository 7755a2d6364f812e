import server/scenarios
import ./main { with_tool }
import ./tests/command { output_of }
import ./tests/samples { create, resize }

// Three nodes, which begin with quote 7 at revision 1.
pub fn run_with_quote(actions: [Action], seed: Int, faults: Faults = Faults {}) -> Simulation {
  var simulation = Simulation(3, faults, seed)
  for action in [Action.ask(0, 7, create, none), :wait_for_answers] { simulation.perform(action) }
  for action in actions { simulation.perform(action) }
  simulation.settle()
  simulation
}

// In the order that they were asked, without the first.
pub fn outcomes_of(simulation: Simulation) -> List<Outcome> {
  var answers = List<(Ticket, Outcome)>()
  for entry in simulation.log {
    if entry.event is :answered(_, request, outcome) { answers.push((request.ticket, outcome)) }
  }

  answers.sorted_by(answer => answer.0)[1..].map(answer => answer.1)
}

// No message is on its way, and no timer is set.
pub fn is_quiet(simulation: Simulation) -> Bool { simulation.queue.peek() is none }

test "only the larger side of a split can edit" (seed: Int) {
  expect outcomes_of(
    run_with_quote([:split([0]), :ask(0, 7, resize, none), :ask(1, 7, resize, none)], seed)
  ) is [:refused(:no_majority), :accepted(2, _)]
}

test "a crash leaves a request uncertain, and a node that's down refuses" (seed: Int) {
  expect outcomes_of(
    run_with_quote([:ask(0, 7, resize, none), :crash(0), :ask(0, 7, resize, none)], seed)
  ) == [:uncertain(:node_crashed), :refused(:node_down)]
}

// When each message that's on its way to a node is due.
fn Simulation.arrivals_at(self, node: NodeId) -> List<Int> {
  var times = List<Int>()
  for next in @queue.unordered() {
    if next.happening is :arrival(id, _) and @cluster.envelope(id).to == node {
      times.push(next.at_ms)
    }
  }

  times.sorted()
}

// The tests of old messages would pass on a network that repeated none.
test "a message takes 1 to 10 ms, and its echo up to 5 s more" (seed: Int) {
  has_echo = each(false, true)
  var simulation = Simulation(50, Faults { echo: if has_echo { 100 } else { 0 } }, seed)
  simulation.perform(:ask(0, 7, :show, none))
  expect simulation.arrivals_at(0) == [0]
  times = List.filled_by(49, other => simulation.arrivals_at(other + 1))
  for due in times {
    expect due.size == if has_echo { 2 } else { 1 }
    expect 1 <= due[0] <= 10 and due.all(at_ms => at_ms <= due[0] + 5000)
  }

  expect times.any(due => due.any(at_ms => at_ms > 1000)) == has_echo
}

test "an echo reaches a node that missed the first copy" (seed: Int) {
  // Node 1 is down when the first copy of the order comes, and node 0 before it can send another.
  var simulation = Simulation(2, Faults { echo: 100 }, seed)
  for action in [Action.crash(1), :ask(0, 7, :show, none), :crash(0)] { simulation.perform(action) }
  due = simulation.arrivals_at(1)
  simulation.perform(:wait(u32(due[0])))
  simulation.perform(:restart(1))
  expect simulation.cluster.nodes[1].acceptor.promised(7) == 0
  simulation.settle()
  expect (simulation.cluster.nodes[1].acceptor.promised(7) > 0) == (due[1] > due[0])
}

test "a node's messages to itself are never lost" (seed: Int) {
  var simulation = Simulation(1, Faults { loss: 100 }, seed)
  for goal in [create, resize] { simulation.perform(:ask(0, 7, goal, none)) }
  simulation.settle()
  expect outcomes_of(simulation) is [:accepted(2, _)]
}

test "a network that loses everything changes nothing" with scenarios {
  with_tool(() => {
    expect output_of("a: create 1 panels 1 price 1", "--loss 100", nodes: "a b")
      .ends_with("Edits: 0 accepted, 1 refused, 0 uncertain\nNo node holds any quote.\n")
  })
}
