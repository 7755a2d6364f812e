// Requests that compete, for one quote or for the same nodes.
import server/scenarios
import ../main { with_tool }
import ../quote { Number }
import ../request { Goal }
import ../simulation { Action, Faults, Simulation, outcomes_of, run_with_quote }
import ./command { creating, output_of, totals_in }
import ./samples { create, resize, terms, withdraw }

test "on a sound network, every competing edit lands exactly once" (seed: Int) {
  outcomes =
    outcomes_of(run_with_quote(List.filled_by(12, at => Action.ask(at % 3, 7, resize, none)), seed))
  revisions = outcomes.map(outcome => if outcome is :accepted(made, _) { Int(made) } else { 0 })
  expect revisions.sorted() == List.filled_by(12, at => at + 2)
}

test "an acceptance that races a revision gets its own terms or nothing" (seed: Int) {
  outcomes = outcomes_of(
    run_with_quote([:ask(0, 7, :change(:accept(1), none), none), :ask(1, 7, resize, none)], seed)
  )
  if outcomes[0] is :accepted(_, quote) {
    expect quote.status == :frozen(terms)
    expect outcomes[1] == :refused(:objection(:frozen))
  } else {
    expect outcomes is [:refused(:objection(:stale(2))), :accepted(2, _)]
  }
}

test "three branches that revise two quotes at once have every edit accepted" with scenarios {
  var turn = ""
  for number in 1..=2 {
    for node in ["north", "south", "design"] { turn += "{node}: revise {number} price 9000\n" }
  }

  lines = "north: create 1 panels 12 price 9800\n" + creating("north", 2) + turn.repeat(1000)
  with_tool(() => {
    expect totals_in(output_of(lines, "--seed 1295"))
      == "Edits: 6002 accepted, 0 refused, 0 uncertain"
  })
}

test "looking up an erased quote doesn't hold up the edit of a live one" {
  var simulation = Simulation(3, Faults {}, 1)

  // Node 2 misses quote 7, and is needed for a majority once node 1 is down.
  before: List<Action> = [
    :crash(2),
    :ask(0, 7, create, none),
    :ask(0, 8, create, none),
    :wait(100),
    :restart(2),
    :ask(0, 8, withdraw, none),
    :wait(5000),
    :crash(1),
    :ask(0, 7, resize, none),
  ]

  for action in before { simulation.perform(action) }
  for _ in 0..800 {
    for action in [Action.ask(2, 8, :show, none), :wait(10)] { simulation.perform(action) }
  }

  expect outcomes_of(simulation)[2] is :accepted(2, _)
}

// Quotes up to 200 are live, but node 2 missed them. Some up to 4000 are erased, and node 1 is
// down.
fn with_retired_numbers(seed: Int) -> Simulation {
  var simulation = Simulation(3, Faults {}, seed)
  simulation.perform(:crash(2))
  erased: List<Number> = List.filled_by(200, at => 201 + at) + [4000]
  for number in 1..=200 { simulation.perform(:ask(0, number, create, none)) }
  for number in erased { simulation.perform(:ask(0, number, create, none)) }
  for action in [Action.wait(100), :restart(2)] { simulation.perform(action) }
  for number in erased { simulation.perform(:ask(0, number, withdraw, none)) }

  simulation.settle()
  simulation.perform(:crash(1))
  simulation
}

type Spread = Int where 1 <= it <= 199

test "work on other quotes never makes a request run out of time" (seed: Int, spread: Spread) {
  set_time_limit(120s)
  var simulation = with_retired_numbers(seed)
  (first, count, goal) = each((2, spread, resize), (201, spread, Goal.show), (201, 2000, Goal.show))

  // Node 2 keeps busy with live, erased or unused numbers. Now and then, node 0 edits quote 1.
  for turn in 0..2000 {
    simulation.perform(:ask(2, first + turn % count, goal, none))
    if turn % 500 == 499 { simulation.perform(:ask(0, 1, resize, none)) }
    simulation.perform(:wait(5))
  }

  simulation.settle()
  for outcome in outcomes_of(simulation) {
    expect outcome is :accepted(_, _) | :refused(:objection(:missing))
  }

  // The erased quotes take no room, however often they were looked up. Unused numbers may.
  for node in simulation.cluster.nodes {
    expect node.acceptor.numbers().all(each => each <= 200 or 400 < each < first + count)
  }
}
