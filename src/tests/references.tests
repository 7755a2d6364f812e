// Sending an edit again under its reference, and checking one. Generated runs with references are
// in consistency.tests.
import server/scenarios
import ../main { with_tool }
import ./command {
  answers_in, asking, cannot_tell, check_output, created_as_c, creating, output_of, retired,
}

// What a reference remembers.

test "an edit that's sent again has already landed, and keeps its reference" with scenarios {
  lines = """
    solo: create 7 panels 12 price 9800 ref c
    wait
    solo: create 7 ref c price 9800.00 panels 12
    wait
    solo: revise 7 price 9000.00 revision 1 ref N-1
    wait
    solo: revise 7 price 9500.00
    wait
    solo: revise 7 revision 1 ref N-1 price 9000
    wait
    solo: revise 7 price 9000.00 ref N-1
    wait
    solo: withdraw 7 ref c
    wait
    solo: check 7 ref N-1
    wait
    solo: check 7 ref n-1
    wait
    solo: create 7 panels 12 price 9800.00 ref d
    wait
    solo: create 8 panels 6 price 5400.00 ref N-1
    wait
    """

  expected = """
         0 ms  #1 solo: create 7 panels 12 price 9800.00 ref c
         0 ms  #1 accepted: revision 1, 12 panels for 9800.00
         0 ms  #2 solo: create 7 panels 12 price 9800.00 ref c
         0 ms  #2 accepted: already landed as revision 1, 12 panels for 9800.00
         0 ms  #3 solo: revise 7 price 9000.00 revision 1 ref N-1
         0 ms  #3 accepted: revision 2, 12 panels for 9000.00
         0 ms  #4 solo: revise 7 price 9500.00
         0 ms  #4 accepted: revision 3, 12 panels for 9500.00
         0 ms  #5 solo: revise 7 price 9000.00 revision 1 ref N-1
         0 ms  #5 accepted: already landed as revision 2, since followed by revision 3, 12 panels for 9500.00
         0 ms  #6 solo: revise 7 price 9000.00 ref N-1
         0 ms  #6 refused: the reference belongs to another edit
         0 ms  #7 solo: withdraw 7 ref c
         0 ms  #7 refused: the reference belongs to another edit
         0 ms  #8 solo: check 7 ref N-1
         0 ms  #8 shown: landed as revision 2, since followed by revision 3, 12 panels for 9500.00
         0 ms  #9 solo: check 7 ref n-1
         0 ms  #9 shown: not landed; the quote is at revision 3, 12 panels for 9500.00
         0 ms  #10 solo: create 7 panels 12 price 9800.00 ref d
         0 ms  #10 refused: the quote already exists
         0 ms  #11 solo: create 8 panels 6 price 5400.00 ref N-1
         0 ms  #11 accepted: revision 1, 6 panels for 5400.00

    Edits: 6 accepted, 3 refused, 0 uncertain
    Quote 7 on solo: revision 3, 12 panels for 9500.00
    Quote 8 on solo: revision 1, 6 panels for 5400.00
    """

  check_output(lines, expected, nodes: "solo")
}

test "a refused sending uses up nothing, and a frozen quote remembers its references"
    with scenarios {
  lines = """
    solo: create 7 panels 12 price 9800.00
    wait
    solo: revise 7 panels 14 ref a
    wait
    solo: accept 7 revision 1 ref yes
    wait
    solo: accept 7 ref yes revision 2
    wait
    solo: accept 7 revision 2 ref yes
    wait
    solo: accept 7 revision 1 ref yes
    wait
    solo: accept 7 revision 2 ref again
    wait
    solo: revise 7 panels 14 ref a
    wait
    solo: check 7 ref yes
    wait
    solo: check 7 ref again
    wait
    """

  expected = """
         0 ms  #1 solo: create 7 panels 12 price 9800.00
         0 ms  #1 accepted: revision 1, 12 panels for 9800.00
         0 ms  #2 solo: revise 7 panels 14 ref a
         0 ms  #2 accepted: revision 2, 14 panels for 9800.00
         0 ms  #3 solo: accept 7 revision 1 ref yes
         0 ms  #3 refused: the quote is at revision 2
         0 ms  #4 solo: accept 7 revision 2 ref yes
         0 ms  #4 accepted: revision 3, 14 panels for 9800.00, frozen
         0 ms  #5 solo: accept 7 revision 2 ref yes
         0 ms  #5 accepted: already landed as revision 3, 14 panels for 9800.00, frozen
         0 ms  #6 solo: accept 7 revision 1 ref yes
         0 ms  #6 refused: the reference belongs to another edit
         0 ms  #7 solo: accept 7 revision 2 ref again
         0 ms  #7 refused: the customer has accepted the quote
         0 ms  #8 solo: revise 7 panels 14 ref a
         0 ms  #8 accepted: already landed as revision 2, since followed by revision 3, 14 panels for 9800.00, frozen
         0 ms  #9 solo: check 7 ref yes
         0 ms  #9 shown: landed as revision 3, 14 panels for 9800.00, frozen
         0 ms  #10 solo: check 7 ref again
         0 ms  #10 shown: not landed; the quote is at revision 3, 14 panels for 9800.00, frozen

    Edits: 5 accepted, 3 refused, 0 uncertain
    Quote 7 on solo: revision 3, 14 panels for 9800.00, frozen
    """

  check_output(lines, expected, nodes: "solo")
}

test "an edit that every branch sends at once lands once, and is never forgotten" with scenarios {
  set_time_limit(120s)
  branches = ["north", "south", "design"]
  var lines = copy created_as_c
  for node in branches { lines += "{node}: revise 7 panels 14 ref a\n" }
  lines += "wait\n"
  for turn in 1..=1000 {
    lines += asking(branches[turn % 3], "revise 7 price {turn} ref r{turn}")
  }

  for action in ["crash", "restart"] {
    for node in branches { lines += "{action} {node}\n" }
  }

  lines += asking("south", "revise 7 panels 14 ref a") + "split design\ndesign: check 7 ref a\n"
  again = "accepted: already landed as revision 2, 14 panels for 9800.00"
  with_tool(() => {
    for seed in 1..=100 {
      answers = answers_in(output_of(lines, "--seed {seed}"))
      expect answers[1..4].sorted() == [again, again, "accepted: revision 2, 14 panels for 9800.00"]
      expect answers[1004..] == [
        "accepted: already landed as revision 2, since followed by revision 1002, 14 panels for 1000.00",
        cannot_tell("no majority agreed in time, and the request changed nothing"),
      ]
    }
  })
}

test "a withdrawal keeps its own reference alone, until the quote is erased" with scenarios {
  lines = created_as_c
    + "crash design\n"
    + asking("north", "withdraw 7 ref w")
    + asking("south", "withdraw 7 ref w")
    + asking("south", "check 7 ref w")
    + asking("south", "revise 7 price 1 ref w")
    + asking("south", "check 7 ref c")
    + "restart design\nwait 30000\n"
    + asking("south", "withdraw 7 ref w")
    + asking("south", "check 7 ref w")
    + created_as_c
    + creating("north", 7)
  with_tool(() => {
    (before, some(after)) = output_of(lines).cut_text("quote 7 is erased") else panic("it's logged")
    expect answers_in(before)[1..] == [
      "accepted: revision 2, withdrawn",
      "accepted: already landed as revision 2, withdrawn",
      "shown: landed as revision 2, withdrawn",
      "refused: the reference belongs to another edit",
      cannot_tell("the quote has been withdrawn"),
    ]

    expect answers_in(after) == [
      cannot_tell("there's no such quote"),
      cannot_tell("there's no such quote"),
      cannot_tell("the number belongs to an erased quote"),
      retired,
    ]

    expect after.ends_with("Edits: 3 accepted, 2 refused, 2 uncertain\nNo node holds any quote.\n")
  })
}

// Settling an edit that a crash left uncertain.

test "a price that's sent again after a crash never undoes a rival's" with scenarios {
  set_time_limit(120s)
  landed = [
    "accepted: revision 3, 12 panels for 9500.00",
    "accepted: already landed as revision 2, since followed by revision 3, 12 panels for 9500.00",
  ]

  lost = [
    "accepted: revision 2, 12 panels for 9500.00",
    "accepted: revision 3, 12 panels for 9000.00",
  ]
  var landings = 0
  with_tool(() => {
    for seed in 1..=20 {
      for wait_ms in 0..20 {
        lines = created_as_c
          + "north: revise 7 price 9000 ref a\nwait {wait_ms}\ncrash north\nwait 100\n"
          + asking("design", "revise 7 price 9500")
          + asking("south", "revise 7 price 9000 ref a")
        output = output_of(lines, "--seed {seed}")
        answers = answers_in(output)[2..].join("\n")
        if answers == landed.join("\n") { landings += 1 } else { expect answers == lost.join("\n") }
        expect not output.contains("revision 4")
      }
    }
  })

  expect 0 < landings < 400
}

test "a check settles an acceptance that a crash left uncertain" with scenarios {
  set_time_limit(120s)
  frozen = "revision 2, 12 panels for 9800.00, frozen"
  not_landed = "shown: not landed; the quote is at revision 1, 12 panels for 9800.00"
  var landings = 0
  with_tool(() => {
    for seed in 1..=20 {
      for wait_ms in 0..20 {
        lines = created_as_c
          + "north: accept 7 revision 1 ref yes\nwait {wait_ms}\ncrash north\n"
          + asking("south", "check 7 ref yes")
          + "restart north\ncrash south\n"
          + asking("north", "check 7 ref yes")
          + asking("design", "accept 7 revision 1 ref yes")
        answers = answers_in(output_of(lines, "--seed {seed}"))[2..]
        if answers[0] == "shown: landed as {frozen}" {
          landings += 1
          expect answers == [answers[0], answers[0], "accepted: already landed as {frozen}"]
        } else {
          expect answers == [not_landed, not_landed, "accepted: {frozen}"]
        }
      }
    }
  })

  expect 0 < landings < 400
}

// When a node can't tell.

test "an edit with a reference isn't refused by a node that can't tell" with scenarios {
  again = "revise 7 price 9000 ref a"
  lines = created_as_c
    + asking("north", again)
    + "split design\n"
    + asking("design", again)
    + "crash design\n"
    + asking("design", again)
    + asking("north", "withdraw 7")
    + asking("south", again)
    + "heal\nrestart design\nwait 30000\n"
    + asking("south", again)
    + asking("south", "create 7 panels 12 price 9800 ref c")
    + asking("south", "withdraw 8 ref w")
  with_tool(() => {
    expect answers_in(output_of(lines))[2..] == [
      cannot_tell("no majority agreed in time, and the request changed nothing"),
      cannot_tell("the node is down"),
      "accepted: revision 3, withdrawn",
      cannot_tell("the quote has been withdrawn"),
      cannot_tell("there's no such quote"),
      cannot_tell("the number belongs to an erased quote"),
      cannot_tell("there's no such quote"),
    ]
  })
}

test "a check can't tell while there's no quote or no node, and can after a restart"
    with scenarios {
  lines = """
    solo: check 7 ref c
    wait
    solo: revise 7 price 9000.00 ref a
    wait
    solo: create 7 panels 12 price 9800.00 ref c
    wait
    solo: revise 7 price 9000.00 ref a
    crash solo
    solo: revise 7 price 9000.00 ref a
    wait
    solo: check 7 ref a
    wait
    solo: revise 7 price 9000.00
    wait
    restart solo
    solo: check 7 ref c
    wait
    solo: check 7 ref a
    wait
    solo: revise 7 price 9000.00 ref a
    wait
    """

  expected = """
         0 ms  #1 solo: check 7 ref c
         0 ms  #1 uncertain: there's no such quote; an earlier sending may have landed
         0 ms  #2 solo: revise 7 price 9000.00 ref a
         0 ms  #2 uncertain: there's no such quote; an earlier sending may have landed
         0 ms  #3 solo: create 7 panels 12 price 9800.00 ref c
         0 ms  #3 accepted: revision 1, 12 panels for 9800.00
         0 ms  #4 solo: revise 7 price 9000.00 ref a
         0 ms  solo crashes
         0 ms  #4 uncertain: the node crashed before it answered
         0 ms  #5 solo: revise 7 price 9000.00 ref a
         0 ms  #5 uncertain: the node is down; an earlier sending may have landed
         0 ms  #6 solo: check 7 ref a
         0 ms  #6 uncertain: the node is down; an earlier sending may have landed
         0 ms  #7 solo: revise 7 price 9000.00
         0 ms  #7 refused: the node is down
         0 ms  solo restarts
         0 ms  #8 solo: check 7 ref c
         0 ms  #8 shown: landed as revision 1, 12 panels for 9800.00
         0 ms  #9 solo: check 7 ref a
         0 ms  #9 shown: not landed; the quote is at revision 1, 12 panels for 9800.00
         0 ms  #10 solo: revise 7 price 9000.00 ref a
         0 ms  #10 accepted: revision 2, 12 panels for 9000.00

    Edits: 2 accepted, 1 refused, 3 uncertain
    Quote 7 on solo: revision 2, 12 panels for 9000.00
    """

  check_output(lines, expected, nodes: "solo")
}
