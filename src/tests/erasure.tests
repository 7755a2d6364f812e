// Withdrawing and erasing quotes. A single node's part in that is tested beside its code, in
// acceptor.tests, proposer.tests and node.tests.
import server/scenarios
import ../main { with_tool }
import ../simulation { Action, Faults, Simulation, is_quiet, outcomes_of, run_with_quote }
import ./command {
  answers_in, asking, check_output, created, creating, missing, output_of, retired, totals_in,
}
import ./samples { create, withdraw }

// Which numbers are retired.

fn erasing(number: Int) -> Text {
  creating("north", number) + asking("north", "withdraw {number}") + "wait 3000\n"
}

test "erasing a mistyped number leaves the right one free" with scenarios {
  with_tool(() => {
    output = output_of(erasing(9001001) + creating("south", 1001) + creating("design", 9001001))
    expect answers_in(output)[2..] == [created, retired]
    expect output.ends_with(
      "Edits: 3 accepted, 1 refused, 0 uncertain\n"
        + "Quote 1001 on north, south, design: revision 1, 12 panels for 9800.00\n"
    )
  })
}

test "the numbers below, between and above erased ones are free" with scenarios {
  var lines = erasing(5) + erasing(7) + asking("south", "show 6")
  for number in 4..=8 { lines += creating("south", number) }
  with_tool(() => {
    expect answers_in(output_of(lines))[4..]
      == [missing, created, retired, created, retired, created]
  })
}

test "branches that number their own quotes don't block each other" with scenarios {
  branches = [("north", 1000), ("south", 2000), ("design", 3000)]
  var lines = ""
  for turn in 1..=100 {
    for (node, base) in branches { lines += creating(node, base + turn) }
    if turn % 5 != 0 { continue }
    for (node, base) in branches { lines += asking(node, "withdraw {base + turn}") }
    lines += "wait 3000\n"
  }

  with_tool(() => {
    output = output_of(lines)
    expect totals_in(output) == "Edits: 360 accepted, 0 refused, 0 uncertain"
    expect output.count(" is erased\n") == 60 and output.count("\nQuote ") == 240
  })
}

test "a number isn't retired until every node has its marker" with scenarios {
  lines = creating("north", 7)
    + "crash design\n"
    + asking("north", "withdraw 7")
    + "wait 3000\n"
    + asking("south", "show 7")
    + creating("south", 7)
    + "restart design\nwait 30000\n"
    + creating("design", 7)
    + creating("design", 6)
  with_tool(() => {
    (outage, some(rest)) = output_of(lines).cut_text("design restarts") else panic("it's logged")
    expect answers_in(outage)[2..]
      == ["shown: revision 2, withdrawn", "refused: the quote has been withdrawn"]
    expect not outage.contains("is erased")
    expect rest.cut_text("quote 7 is erased").1 is some(later)
      and answers_in(later) == [retired, created]
  })
}

test "an erased number, and no other, is still retired after every node crashes" with scenarios {
  var lines = erasing(7)
  for action in ["crash", "restart"] {
    for node in ["north", "south", "design"] { lines += "{action} {node}\n" }
  }

  lines += creating("design", 7) + creating("design", 3)
  for request in ["show 7", "revise 7 price 1", "accept 7 revision 1", "withdraw 7"] {
    lines += asking("design", request)
  }

  with_tool(() => {
    for options in ["", "--echo 90"] {
      expect answers_in(output_of(lines, options))[2..]
        == [retired, created, missing, missing, missing, missing]
    }
  })
}

// An erased quote never returns.

// Reads race the erasure of quote 7. Each that's asked once it's logged has to find no such quote.
fn check_reads_around_erasure(seed: Int, wait_ms: Int) {
  lines = creating("north", 7)
    + asking("north", "withdraw 7")
    + "wait {wait_ms}\nsouth: show 7\n"
    + asking("design", "show 7")
    + asking("north", "show 7")
    + asking("south", "show 7")
    + "wait 500\n"
    + asking("design", "show 7")
  output = output_of(lines, "--seed {seed}")
  expect output.count("quote 7 is erased") == 1 and output.ends_with("\nNo node holds any quote.\n")
  (before, some(after)) = output.cut_text("quote 7 is erased") else panic("it's logged")
  for ticket in 3..=7 {
    expect before.contains("#{ticket} ") or after.contains("#{ticket} {missing}\n")
  }
}

test "a quote isn't shown as withdrawn once the run has said that it's erased" with scenarios {
  with_tool(() => check_reads_around_erasure(4, 78))
}

test "no read brings an erased quote back, whenever it begins" with scenarios {
  set_time_limit(120s)
  seed = each(1..=20)
  with_tool(() => {
    for wait_ms in 0..200 by 2 { check_reads_around_erasure(seed, wait_ms) }
  })
}

fn Simulation.is_empty(self) -> Bool {
  @cluster.nodes.all(node => node.acceptor.numbers().is_empty())
}

test "an erased quote stays erased when every message comes again" (seed: Int) {
  actions: List<Action> = [
    :ask(1, 7, withdraw, none),
    :wait(8000),
    :ask(2, 7, create, none),
    :ask(0, 7, :show, none),
  ]

  finished = run_with_quote(actions, seed, Faults { echo: 100 })
  expect outcomes_of(finished)
    is [:accepted(2, _), :refused(:retired), :refused(:objection(:missing))]
  expect finished.is_empty()
}

// Erasures finish, whatever gets in their way.

test "erasure waits for a node that's down, and ends when it's back" (seed: Int) {
  withdrawal: List<Action> = [:crash(2), :ask(0, 7, withdraw, none), :wait(20_000)]
  expect run_with_quote(withdrawal, seed).cluster.nodes[0].acceptor.vote(7) is some(vote)
    and vote.quote.is_marker()
  finished = run_with_quote(withdrawal + [Action.restart(0), :restart(2)], seed)
  expect finished.is_empty() and finished.log.count(entry => entry.event == :erased(7)) == 1
}

test "an erasure is logged even if a read interrupts the node that began it" {
  for ms in 50..200 {
    finished =
      run_with_quote([:ask(0, 7, withdraw, none), :wait(u32(ms)), :ask(0, 7, :show, none)], 1)
    expect finished.is_empty() and finished.log.count(entry => entry.event == :erased(7)) == 1
  }
}

test "reads at the other nodes don't stop the last one from erasing its marker" (seed: Int) {
  var simulation = run_with_quote([], seed)
  simulation.perform(:ask(0, 7, withdraw, none))

  // Node 2 misses the order to forget, and node 0 crashes before it can send another.
  while not simulation.cluster.nodes[0].acceptor.is_retired(7) { simulation.perform(:wait(1)) }
  for action in [Action.split([2]), :restart(0), :wait(20), :heal] { simulation.perform(action) }
  expect simulation.cluster.nodes[2].acceptor.vote(7) is not none
  for _ in 0..20 {
    for action in [Action.ask(0, 7, :show, none), :wait(1000)] { simulation.perform(action) }
  }

  expect simulation.log.count(entry => entry.event == :erased(7)) == 1
}

test "25 nodes finish an erasure on a network that loses a fifth of its messages" {
  var simulation = Simulation(25, Faults { loss: 20 }, 1)
  actions: List<Action> = [
    :ask(0, 7, create, none),
    :wait_for_answers,
    :crash(24),
    :ask(0, 7, withdraw, none),
    :wait(10_000),
    :restart(24),
    :wait(120_000),
  ]

  for action in actions { simulation.perform(action) }
  expect simulation.is_empty()
}

type ManyNodes = Int where 3 <= it <= 25
type MildLoss = Int where 0 <= it <= 20
data Outage { nodes: ManyNodes, loss: MildLoss, ms: u16, stops_withdrawer: Bool }

test "once every node is back, an erasure ends and all fall quiet" (seed: Int, outage: Outage) {
  set_time_limit(120s)
  var simulation = Simulation(outage.nodes, Faults { loss: outage.loss }, seed)
  var actions: List<Action> = [
    :crash(1),
    :ask(0, 7, create, none),
    :wait_for_answers,
    :ask(0, 7, withdraw, none),
    :wait_for_answers,
  ]

  if outage.stops_withdrawer { actions.push(:crash(0)) }
  actions.extend([Action.wait(outage.ms), :restart(1)])
  if outage.stops_withdrawer { actions.push(:restart(0)) }
  for action in actions { simulation.perform(action) }
  simulation.perform(:wait(120_000))
  expect simulation.is_empty() and is_quiet(simulation)
}

// Each withdrawal may be followed by a restart, in the midst of its rounds or long after.
data Withdrawal { node: u8, pause_ms: u8, is_long: Bool, restarts: u8? }

test "a node that restarts finishes erasing every quote whose marker it holds" (
  seed: Int,
  withdrawals: [Withdrawal; 8],
) {
  var simulation = Simulation(3, Faults { loss: each(0, 20), echo: 20 }, seed)
  for number in 1..=8 { simulation.perform(:ask(0, number, create, none)) }
  simulation.perform(:wait_for_answers)
  if each(false, true) { simulation.perform(:split([2])) }
  for at, next in withdrawals {
    simulation.perform(:ask(Int(next.node) % 3, at + 1, withdraw, none))
    simulation.perform(:wait(u32(next.pause_ms) * if next.is_long { 100 } else { 1 }))
    if next.restarts is some(node) { simulation.perform(:restart(Int(node) % 3)) }
  }

  // No timer is left from before, and no request follows.
  for action in [Action.heal, :restart(0), :restart(1), :restart(2), :wait(120_000)] {
    simulation.perform(action)
  }

  for node in simulation.cluster.nodes {
    for number in 1..=8 {
      expect node.acceptor.vote(number)?.quote.status != :withdrawn
    }
  }

  expect is_quiet(simulation)
}

test "a lone node that restarts erases its marker, and then answers for that quote" with scenarios {
  lines = """
    solo: create 7 panels 12 price 9800
    solo: withdraw 7 ref w
    solo: show 7
    wait
    restart solo
    wait 200
    solo: create 7 panels 1 price 1
    solo: show 7 within 5
    solo: check 7 ref w
    solo: create 6 panels 1 price 1
    """

  expected = """
         0 ms  #1 solo: create 7 panels 12 price 9800.00
         0 ms  #2 solo: withdraw 7 ref w
         0 ms  #3 solo: show 7
         0 ms  #1 accepted: revision 1, 12 panels for 9800.00
         0 ms  #2 accepted: revision 2, withdrawn
         0 ms  #3 shown: revision 2, withdrawn
         0 ms  solo crashes
         0 ms  solo restarts
        94 ms  quote 7 is erased
       200 ms  #4 solo: create 7 panels 1 price 1.00
       200 ms  #4 refused: the number belongs to an erased quote
       200 ms  #5 solo: show 7 within 5
       200 ms  #5 refused: there's no such quote
       200 ms  #6 solo: check 7 ref w
       200 ms  #6 uncertain: there's no such quote; an earlier sending may have landed
       200 ms  #7 solo: create 6 panels 1 price 1.00
       200 ms  #7 accepted: revision 1, 1 panel for 1.00

    Edits: 3 accepted, 1 refused, 0 uncertain
    Quote 6 on solo: revision 1, 1 panel for 1.00
    """

  check_output(lines, expected, nodes: "solo")
}

test "nodes that restart together erase every marker that was waiting" with scenarios {
  lines = """
    north: create 7 panels 12 price 9800
    wait
    north: create 8 panels 6 price 5400
    wait
    wait 100
    crash design
    north: withdraw 7
    south: withdraw 8
    wait 1000
    crash north
    restart south
    restart north
    restart design
    """

  expected = """
         0 ms  #1 north: create 7 panels 12 price 9800.00
        18 ms  #1 accepted: revision 1, 12 panels for 9800.00
        18 ms  #2 north: create 8 panels 6 price 5400.00
        42 ms  #2 accepted: revision 1, 6 panels for 5400.00
       142 ms  design crashes
       142 ms  #3 north: withdraw 7
       142 ms  #4 south: withdraw 8
       161 ms  #3 accepted: revision 2, withdrawn
       170 ms  #4 accepted: revision 2, withdrawn
      1142 ms  north crashes
      1142 ms  south crashes
      1142 ms  south restarts
      1142 ms  north restarts
      1142 ms  design restarts
      1229 ms  quote 7 is erased
      1229 ms  quote 8 is erased

    Edits: 4 accepted, 0 refused, 0 uncertain
    No node holds any quote.
    """

  check_output(lines, expected)
}
