// Requests that say `within`. A single node's timers are tested beside its code, in node.tests.
import random
import server/scenarios
import ../main { with_tool }
import ../request { Limit, Outcome, Request }
import ../simulation { Action, Entry, Faults, Simulation, run_with_quote }
import ./command {
  answers_in, asking, cannot_tell, check_output, created_as_c, creating, lines_about, output_of,
}
import ./samples { create, resize, withdraw }

// When the answer comes.

const north_cut_off = "north: create 7 panels 12 price 9800\nwait\nsplit north\n"

test "a limit is logged last, and doesn't make a sending another edit" with scenarios {
  lines = """
    solo: create 7 within 500 panels 12 price 9800
    wait
    solo: revise 7 within 1 ref a price 9000
    wait
    solo: revise 7 price 9000 ref a within 2000
    wait
    solo: check 7 within 500 ref a
    wait
    solo: accept 7 within 500 revision 1
    wait
    solo: show 7 within 4294967295
    wait 1000
    solo: accept 7 revision 2 within 500
    wait
    """

  expected = """
         0 ms  #1 solo: create 7 panels 12 price 9800.00 within 500
         0 ms  #1 accepted: revision 1, 12 panels for 9800.00
         0 ms  #2 solo: revise 7 price 9000.00 ref a within 1
         0 ms  #2 accepted: revision 2, 12 panels for 9000.00
         0 ms  #3 solo: revise 7 price 9000.00 ref a within 2000
         0 ms  #3 accepted: already landed as revision 2, 12 panels for 9000.00
         0 ms  #4 solo: check 7 ref a within 500
         0 ms  #4 shown: landed as revision 2, 12 panels for 9000.00
         0 ms  #5 solo: accept 7 revision 1 within 500
         0 ms  #5 refused: the quote is at revision 2
         0 ms  #6 solo: show 7 within 4294967295
         0 ms  #6 shown: revision 2, 12 panels for 9000.00
      1000 ms  #7 solo: accept 7 revision 2 within 500
      1000 ms  #7 accepted: revision 3, 12 panels for 9000.00, frozen

    Edits: 4 accepted, 1 refused, 0 uncertain
    Quote 7 on solo: revision 3, 12 panels for 9000.00, frozen
    """

  check_output(lines, expected, nodes: "solo")
}

test "a node that's cut off answers when the time is up" with scenarios {
  lines = """
    split north
    north: create 7 panels 12 price 9800 within 500
    wait
    north: show 7 within 2000
    wait
    heal
    wait 10000
    """

  expected = """
         0 ms  the network splits off north
         0 ms  #1 north: create 7 panels 12 price 9800.00 within 500
       500 ms  #1 refused: not done within 500 ms
       500 ms  #2 north: show 7 within 2000
      2500 ms  #2 refused: not done within 2000 ms
      2500 ms  the network heals

    Edits: 0 accepted, 1 refused, 0 uncertain
    No node holds any quote.
    """

  check_output(lines, expected)
}

test "a limit runs while its request waits, and limits that end together keep their order"
    with scenarios {
  lines = """
    crash south
    crash design
    north: create 7 panels 12 price 9800 within 900
    north: revise 7 price 9000 within 300
    wait 100
    north: show 7 within 800
    north: show 8 within 50
    wait 200
    north: withdraw 7 within 1000
    """

  expected = """
         0 ms  south crashes
         0 ms  design crashes
         0 ms  #1 north: create 7 panels 12 price 9800.00 within 900
         0 ms  #2 north: revise 7 price 9000.00 within 300
       100 ms  #3 north: show 7 within 800
       100 ms  #4 north: show 8 within 50
       150 ms  #4 refused: not done within 50 ms
       300 ms  #2 refused: not done within 300 ms
       300 ms  #5 north: withdraw 7 within 1000
       900 ms  #1 refused: not done within 900 ms
       900 ms  #3 refused: not done within 800 ms
      1300 ms  #5 refused: not done within 1000 ms

    Edits: 0 accepted, 3 refused, 0 uncertain
    No node holds any quote.
    """

  check_output(lines, expected)
}

test "a crash answers a request that has a limit, and the limit does nothing after it"
    with scenarios {
  lines = """
    split north
    north: create 7 panels 12 price 9800 within 500
    wait 200
    crash north
    north: show 7 within 500
    restart north
    north: show 7 within 1000
    wait
    """

  expected = """
         0 ms  the network splits off north
         0 ms  #1 north: create 7 panels 12 price 9800.00 within 500
       200 ms  north crashes
       200 ms  #1 uncertain: the node crashed before it answered
       200 ms  #2 north: show 7 within 500
       200 ms  #2 refused: the node is down
       200 ms  north restarts
       200 ms  #3 north: show 7 within 1000
      1200 ms  #3 refused: not done within 1000 ms

    Edits: 0 accepted, 0 refused, 1 uncertain
    No node holds any quote.
    """

  check_output(lines, expected)
}

test "a long limit doesn't make a node try for longer" with scenarios {
  lines = "{north_cut_off}north: revise 7 price 9000"
  with_tool(() => {
    for seed in 1..=20 {
      answer = lines_about(2, output_of("{lines} within 60000", "--seed {seed}"))[1]
      expect answer.words == "refused: no majority agreed in time, and the request changed nothing"
      expect answer == lines_about(2, output_of(lines, "--seed {seed}"))[1]
    }
  })
}

// What becomes of an edit whose time is up.

test "a request whose time is up leaves the one ahead of it alone, and never lands" with scenarios {
  lines = "{north_cut_off}north: revise 7 price 9000\nnorth: revise 7 panels 14 within 100\n"
    + "wait 200\nheal\nwait\nwait 10000\nsouth: show 7\n"
  with_tool(() => {
    for seed in 1..=20 {
      output = output_of(lines, "--seed {seed}")
      expect lines_about(3, output) is [asked, answer] and answer.at_ms == asked.at_ms + 100
      expect answers_in(output)[1..] == [
        "refused: not done within 100 ms",
        "accepted: revision 2, 12 panels for 9000.00",
        "shown: revision 2, 12 panels for 9000.00",
      ]
    }
  })
}

test "an edit whose time is up is only refused if it never lands" with scenarios {
  set_time_limit(120s)
  var endings = Set<(Text, Bool)>()
  with_tool(() => {
    for seed in 1..=20 {
      for limit in 1..=30 {
        lines = creating("north", 7)
          + asking("north", "revise 7 price 9000 within {limit}")
          + "wait 100\nsouth: show 7\n"
        answers = answers_in(output_of(lines, "--seed {seed}"))
        endings.add((answers[1].replace(" {limit} ms", " N ms"), answers[2].contains("9000.00")))
      }
    }
  })

  expect endings.keys().sorted() == [
    ("accepted: revision 2, 12 panels for 9000.00", true),
    ("refused: not done within N ms", false),
    (
      "uncertain: not done within N ms; the edit was sent out, and may have landed or may yet",
      true,
    ),
  ]
}

test "a request with a reference isn't refused when its time is up, even in a queue"
    with scenarios {
  again = "revise 7 price 9000 ref a"
  lines = created_as_c
    + asking("south", again)
    + "split north\nnorth: {again} within 300\nnorth: {again} within 100\n"
    + "north: check 7 ref a within 200\n"
  with_tool(() => {
    output = output_of(lines)
    expect answers_in(output)[2..]
      == [100, 200, 300].map(ms => cannot_tell("not done within {ms} ms"))
    expect output.contains("Edits: 2 accepted, 0 refused, 2 uncertain\n")
  })
}

test "a withdrawal whose time was up may land much later, with no new request" with scenarios {
  lines = creating("north", 7)
    + "north: withdraw 7 within 500\nwait 12\nsplit north\nwait 3600000\nheal\n"
  with_tool(() => {
    (before, some(after)) = output_of(lines).cut_text("the network heals") else panic("it's logged")
    expect answers_in(before)[1..] == [
      "uncertain: not done within 500 ms; the edit was sent out, and may have landed or may yet",
    ]
    expect after.contains("quote 7 is erased")
  })
}

// Generated runs, in which many limits compete.

// Three nodes compete over two quotes, with crashes and splits. Each request's limit is a multiple
// of 5 ms, and so is each pause, so that many limits end together.
fn busy_day(seed: Int) -> List<Action> {
  var rng = random.stream(seed, 1), actions = List<Action>()
  goals = [create, resize, resize, resize, :show, :check("a"), :change(:accept(5), "a")]
  for _ in 0..60 {
    (node, number) = (rng.below(3), rng.between(7, 8))
    goal = if rng.below(40) == 0 { withdraw } else { goals[rng.below(goals.size)] }
    actions.push(:ask(node, number, goal, Limit.of(5 * rng.between(-5, 15))))
    actions.push(match rng.below(20) {
      0 => :crash(node)
      1..=2 => :restart(node)
      3 => :split([node])
      4..=5 => :heal
      6 => :wait_for_answers
      else => :wait(u32(5 * rng.below(3)))
    })
  }

  actions
}

// A request, and its answer.
data Call { request: Request, asked_ms: Int, answered_ms: Int, outcome: Outcome }

// In the order that they were answered. Each request has to have been answered just once.
fn Simulation.calls(self) -> List<Call> {
  var open = Map<Request, Int>(), calls = List<Call>()
  for entry in @log {
    match entry.event {
      :asked(_, request) => open[request] = entry.at_ms
      :answered(_, request, outcome) => {
        asked_ms = open.swap_remove(request) else panic("it's open")
        calls.push(Call { request, asked_ms, answered_ms: entry.at_ms, outcome })
      }
      else => {}
    }
  }

  expect open.is_empty()
  calls
}

fn Call.limit_told(self) -> Limit? {
  match @outcome {
    :refused(:out_of_time(ms)) | :uncertain(:out_of_time(ms)) => ms
    :uncertain(:earlier_sending(:out_of_time(ms))) => ms
    else => none
  }
}

test "each request is answered once within its limit, and by no other's" (seed: Int) {
  calls = run_with_quote(busy_day(seed), seed, Faults { loss: each(0, 20), echo: 30 }).calls()
  for call in calls {
    took_ms = call.answered_ms - call.asked_ms
    if call.request.limit is some(limit) { expect took_ms <= limit }
    if call.limit_told() is some(limit) { expect call.request.limit == limit and took_ms == limit }
    if call.outcome.refusal() is :no_majority or call.outcome is :uncertain(:no_majority) {
      expect took_ms >= 3640
    }
  }
}

test "limits that end together are answered in the order of their requests" (seed: Int) {
  cut_short =
    run_with_quote(busy_day(seed), seed).calls().filter(call => call.limit_told() is not none)
  expect cut_short.map(call => (call.answered_ms, call.request.ticket)).is_sorted()
}

fn Simulation.log_without_limits(self) -> List<Entry> {
  @log.map(entry => Entry {
    ..entry,
    event: match entry.event {
      :asked(node, request) => :asked(node, Request { ..request, limit: none })
      :answered(node, request, outcome) =>
        :answered(node, Request { ..request, limit: none }, outcome)
      else => entry.event
    },
  })
}

test "a limit that isn't reached changes nothing else in a run" (seed: Int) {
  faults = Faults { loss: 20, echo: 30 }
  var actions = busy_day(seed)
  for edit action in actions {
    if action is :ask(node, number, goal, _) { action = :ask(node, number, goal, none) }
  }

  // Each request is now given a little more time than it took, or much more.
  plain = run_with_quote(actions, seed, faults)
  var calls = Deque.of(plain.calls().sorted_by(call => call.request.ticket)[1..])
  spare_ms = each(1, 50, 4_000_000_000)
  for edit action in actions {
    :ask(node, number, goal, _) = action else continue
    call = calls.pop_front() else panic("each request was answered")
    action = :ask(node, number, goal, Limit(call.answered_ms - call.asked_ms + spare_ms))
  }

  expect run_with_quote(actions, seed, faults).log_without_limits() == plain.log
}
