import ./tests/samples { create, resize, terms, withdraw }

// Three nodes, which begin with quote 7 at revision 1.
pub fn run_with_quote(actions: [Action], seed: Int, faults: Faults = Faults {}) -> Simulation {
  var simulation = Simulation(3, faults, seed)
  for action in [Action.ask(0, 7, create, none), :wait_for_answers] { simulation.perform(action) }
  for action in actions { simulation.perform(action) }
  simulation.settle()
  simulation
}

// In the order that they were asked, without the first.
pub fn outcomes_of(simulation: Simulation) -> List<Outcome> {
  var answers = List<(Ticket, Outcome)>()
  for entry in simulation.log {
    if entry.event is :answered(_, request, outcome) { answers.push((request.ticket, outcome)) }
  }

  answers.sorted_by(answer => answer.0)[1..].map(answer => answer.1)
}

// No message is on its way, and no timer is set.
pub fn is_quiet(simulation: Simulation) -> Bool { simulation.queue.peek() is none }

test "on a sound network, every competing edit lands exactly once" (seed: Int) {
  outcomes =
    outcomes_of(run_with_quote(List.filled_by(12, at => Action.ask(at % 3, 7, resize, none)), seed))
  revisions = outcomes.map(outcome => if outcome is :accepted(made, _) { Int(made) } else { 0 })
  expect revisions.sorted() == List.filled_by(12, at => at + 2)
}

test "an acceptance that races a revision gets its own terms or nothing" (seed: Int) {
  outcomes = outcomes_of(
    run_with_quote([:ask(0, 7, :change(:accept(1), none), none), :ask(1, 7, resize, none)], seed)
  )
  if outcomes[0] is :accepted(_, quote) {
    expect quote.status == :frozen(terms)
    expect outcomes[1] == :refused(:objection(:frozen))
  } else {
    expect outcomes is [:refused(:objection(:stale(2))), :accepted(2, _)]
  }
}

test "only the larger side of a split can edit" (seed: Int) {
  expect outcomes_of(
    run_with_quote([:split([0]), :ask(0, 7, resize, none), :ask(1, 7, resize, none)], seed)
  ) is [:refused(:no_majority), :accepted(2, _)]
}

test "a crash leaves a request uncertain, and a node that's down refuses" (seed: Int) {
  expect outcomes_of(
    run_with_quote([:ask(0, 7, resize, none), :crash(0), :ask(0, 7, resize, none)], seed)
  ) == [:uncertain(:node_crashed), :refused(:node_down)]
}

// When each message that's on its way to a node is due.
fn Simulation.arrivals_at(self, node: NodeId) -> List<Int> {
  var times = List<Int>()
  for next in @queue.unordered() {
    if next.happening is :arrival(id, _) and @cluster.envelope(id).to == node {
      times.push(next.at_ms)
    }
  }

  times.sorted()
}

// The tests of old messages would pass on a network that repeated none.
test "a message takes 1 to 10 ms, and its echo up to 5 s more" (seed: Int) {
  has_echo = each(false, true)
  var simulation = Simulation(50, Faults { echo: if has_echo { 100 } else { 0 } }, seed)
  simulation.perform(:ask(0, 7, :show, none))
  expect simulation.arrivals_at(0) == [0]
  times = List.filled_by(49, other => simulation.arrivals_at(other + 1))
  for due in times {
    expect due.size == if has_echo { 2 } else { 1 }
    expect 1 <= due[0] <= 10 and due.all(at_ms => at_ms <= due[0] + 5000)
  }

  expect times.any(due => due.any(at_ms => at_ms > 1000)) == has_echo
}

test "an echo reaches a node that missed the first copy" (seed: Int) {
  // Node 1 is down when the first copy of the order comes, and node 0 before it can send another.
  var simulation = Simulation(2, Faults { echo: 100 }, seed)
  for action in [Action.crash(1), :ask(0, 7, :show, none), :crash(0)] { simulation.perform(action) }
  due = simulation.arrivals_at(1)
  simulation.perform(:wait(u32(due[0])))
  simulation.perform(:restart(1))
  expect simulation.cluster.nodes[1].acceptor.promised(7) == 0
  simulation.settle()
  expect (simulation.cluster.nodes[1].acceptor.promised(7) > 0) == (due[1] > due[0])
}

test "a node's messages to itself are never lost" (seed: Int) {
  var simulation = Simulation(1, Faults { loss: 100 }, seed)
  for goal in [create, resize] { simulation.perform(:ask(0, 7, goal, none)) }
  simulation.settle()
  expect outcomes_of(simulation) is [:accepted(2, _)]
}

test "looking up an erased quote doesn't hold up the edit of a live one" {
  var simulation = Simulation(3, Faults {}, 1)

  // Node 2 misses quote 7, and is needed for a majority once node 1 is down.
  before: List<Action> = [
    :crash(2),
    :ask(0, 7, create, none),
    :ask(0, 8, create, none),
    :wait(100),
    :restart(2),
    :ask(0, 8, withdraw, none),
    :wait(5000),
    :crash(1),
    :ask(0, 7, resize, none),
  ]

  for action in before { simulation.perform(action) }
  for _ in 0..800 {
    for action in [Action.ask(2, 8, :show, none), :wait(10)] { simulation.perform(action) }
  }

  expect outcomes_of(simulation)[2] is :accepted(2, _)
}

// Quotes up to 200 are live, but node 2 missed them. Some up to 4000 are erased, and node 1 is
// down.
fn with_retired_numbers(seed: Int) -> Simulation {
  var simulation = Simulation(3, Faults {}, seed)
  simulation.perform(:crash(2))
  erased: List<Number> = List.filled_by(200, at => 201 + at) + [4000]
  for number in 1..=200 { simulation.perform(:ask(0, number, create, none)) }
  for number in erased { simulation.perform(:ask(0, number, create, none)) }
  for action in [Action.wait(100), :restart(2)] { simulation.perform(action) }
  for number in erased { simulation.perform(:ask(0, number, withdraw, none)) }

  simulation.settle()
  simulation.perform(:crash(1))
  simulation
}

type Spread = Int where 1 <= it <= 199

test "work on other quotes never makes a request run out of time" (seed: Int, spread: Spread) {
  set_time_limit(120s)
  var simulation = with_retired_numbers(seed)
  (first, count, goal) = each((2, spread, resize), (201, spread, Goal.show), (201, 2000, Goal.show))

  // Node 2 keeps busy with live, erased or unused numbers. Now and then, node 0 edits quote 1.
  for turn in 0..2000 {
    simulation.perform(:ask(2, first + turn % count, goal, none))
    if turn % 500 == 499 { simulation.perform(:ask(0, 1, resize, none)) }
    simulation.perform(:wait(5))
  }

  simulation.settle()
  for outcome in outcomes_of(simulation) {
    expect outcome is :accepted(_, _) | :refused(:objection(:missing))
  }

  // The erased quotes take no room, however often they were looked up. Unused numbers may.
  for node in simulation.cluster.nodes {
    expect node.acceptor.numbers().all(each => each <= 200 or 400 < each < first + count)
  }
}
