// These tests run the real main on a simulated machine.
import server/scenarios { CommandResult, run_command }
import ./tests/command {
  answers_in, asking, check_mistake, check_output, creating, output_of, result_of, totals_in,
}

const race_script: Str = embed "../examples/race.quotes"
const race_output: Str = embed "../examples/race.out"

pub fn with_tool(scene: fn()) {
  scenarios.run(main, autostart: false, files: [("race", race_script)], scene)
}

test "the example prints its transcript, from a file or standard input" with scenarios {
  with_tool(() => {
    expect run_command("run race") == CommandResult { stdout: race_output }
    expect result_of(race_script) == CommandResult { stdout: race_output }
    expect run_command("run race --seed 2").stdout != race_output
  })
}

test "a network that loses everything changes nothing" with scenarios {
  with_tool(() => {
    expect output_of("a: create 1 panels 1 price 1", "--loss 100", nodes: "a b")
      .ends_with("Edits: 0 accepted, 1 refused, 0 uncertain\nNo node holds any quote.\n")
  })
}

test "a marker that can't be erased yet is listed" with scenarios {
  lines = "a: create 1 panels 1 price 1\nwait 100\ncrash c\na: withdraw 1"
  holdings = "Quote 1 on a, b: revision 2, withdrawn\nQuote 1 on c: revision 1, 1 panel for 1.00\n"
  with_tool(() => {
    expect output_of(lines, nodes: "a b c").ends_with("{holdings}{warning}\n")
  })
}

test "each mistake has its message and its exit code" with scenarios {
  with_tool(() => {
    expect result_of("nodes a\nb: show 1")
      == CommandResult { exit_code: 1, stderr: "quotes: line 2: there's no node with that name\n" }
    expect run_command("run x")
      == CommandResult { exit_code: 2, stderr: "quotes: \"x\": no such file or folder\n" }
    expect run_command("run race --loss 101").exit_code == 2
  })
}

test "the message for an unknown request lists every verb" with scenarios {
  message = "expected create, revise, accept, withdraw, show or check, and a quote's number"
  with_tool(() => {
    expect result_of("nodes a\na: erase 1")
      == CommandResult { exit_code: 1, stderr: "quotes: line 2: {message}\n" }
  })
}

test "a random run answers every request, and its seed repeats it" with scenarios {
  with_tool(() => {
    command = "random --nodes 5 --requests 40 --loss 20 --echo 20 --outages 10 --seed 9"
    result = run_command(command)
    expect result.exit_code == 0 and result == run_command(command)
    for ticket in 1..=40 { expect result.stdout.count("#{ticket} ") == 2 }
    expect run_command("random --nodes 0").exit_code == 2
    expect run_command("random --nodes 555555555555555555").exit_code == 2
  })
}

test "a reference of 33 characters is a mistake in the script" with scenarios {
  longest = "x".repeat(32)
  input = "nodes solo\nsolo: create 7 panels 12 price 9800 ref {longest}\n"
    + "solo: withdraw 7 ref {longest}x\n"
  check_mistake(input, 3, :bad_reference)
}

test "a random run uses references only with --resend, and then settles some doubts"
    with scenarios {
  command = "random --requests 200 --loss 20 --outages 20"
  with_tool(() => {
    expect not run_command(command).stdout.contains(" ref ")
    result = run_command("{command} --resend")
    expect result.exit_code == 0 and result == run_command("{command} --resend")
    expect result.stdout.contains("accepted: already landed as ")
  })
}

test "a limit of 0 is a mistake in the script" with scenarios {
  check_mistake("nodes solo\nsolo: show 7 within 1\nsolo: show 7 within 0\n", 3, :bad_limit)
}

test "a price of 9.800 is a mistake, and isn't frozen as 9.80" with scenarios {
  input = "nodes north south design\nnorth: create 7 panels 12 price 9.800\nwait\n"
    + "north: accept 7 revision 1\n"
  check_mistake(input, 2, :bad_price)
}

test "a price has no sign or exponent, and digits on both sides of any point" with scenarios {
  price = each("98e2", "12.000", "9.8000", "1E3", "1e-2", "9800.", ".5", "+5", "-0")
  request = each("create 8 panels 12", "revise 7")
  input = "nodes solo\nsolo: create 7 panels 12 price 9800\nwait\nsolo: {request} price {price}\n"
  check_mistake(input, 4, :bad_price)
}

test "a reference with a # in it is a mistake, and isn't cut short" with scenarios {
  input = """
    nodes solo
    solo: create 7 panels 12 price 9800
    wait
    # The reference on the next line has a # in it.
    solo: revise 7 price 9000 ref N#1
    """

  check_mistake(input, 5, :hash_in_word)
}

test "a # inside a word or at its end is a mistake on any kind of line" with scenarios {
  line = each("nodes a#1 b", "wait 5#00", "heal#", "solo: show 7#8", "solo: revise 7 price 98#00")
  is_first = line.starts_with("nodes")
  input = if is_first { "{line}\n" } else { "nodes solo\n{line}\n" }
  check_mistake(input, if is_first { 1 } else { 2 }, :hash_in_word)
}

test "a word that begins with # begins a comment, which may hold anything" with scenarios {
  input = """
    #note
    nodes solo #1 of 1
    solo: create 7 panels 12 price 9800.5 #order N#1, at 9.800
    wait\t# after a tab
    solo: revise 7 price 0 ref N-1 # within 5
    wait #
      ## indented
    solo: revise 7 price 009.80
    wait
    solo: revise 7 price 92233720368547758.07
    """

  expected = """
         0 ms  #1 solo: create 7 panels 12 price 9800.50
         0 ms  #1 accepted: revision 1, 12 panels for 9800.50
         0 ms  #2 solo: revise 7 price 0.00 ref N-1
         0 ms  #2 accepted: revision 2, 12 panels for 0.00
         0 ms  #3 solo: revise 7 price 9.80
         0 ms  #3 accepted: revision 3, 12 panels for 9.80
         0 ms  #4 solo: revise 7 price 92233720368547758.07
         0 ms  #4 accepted: revision 4, 12 panels for 92233720368547758.07

    Edits: 4 accepted, 0 refused, 0 uncertain
    Quote 7 on solo: revision 4, 12 panels for 92233720368547758.07
    """

  with_tool(() => {
    expect result_of("{input}\n") == CommandResult { stdout: "{expected}\n" }
  })
}

const warning = "Where the nodes differ, a copy may be out of date or may never have landed. Use `show` to be sure."

test "the list at the end warns of an acceptance that never landed, until a show settles it"
    with scenarios {
  lines = creating("north", 7)
    + "north: accept 7 revision 1\nwait 12\nsplit north\nwait\n"
    + asking("south", "revise 7 price 9500")
    + "heal\n"
  totals = "\nEdits: 2 accepted, 0 refused, 1 uncertain\n"
  with_tool(() => {
    output = output_of(lines)
    expect answers_in(output)[1..] == [
      "uncertain: the edit was sent out, but no majority confirmed it in time",
      "accepted: revision 2, 12 panels for 9500.00",
    ]

    expect output.ends_with(
      "{totals}Quote 7 on north: revision 2, 12 panels for 9800.00, frozen\n"
        + "Quote 7 on south, design: revision 2, 12 panels for 9500.00\n{warning}\n"
    )

    expect output_of("{lines}north: show 7\n")
      .ends_with("{totals}Quote 7 on north, south, design: revision 2, 12 panels for 9500.00\n")
  })
}

test "the warning comes once, however many quotes a node lacks" with scenarios {
  with_tool(() => {
    expect output_of("crash design\n" + creating("north", 7) + creating("north", 8)).ends_with(
      "\nQuote 7 on north, south: revision 1, 12 panels for 9800.00\n"
        + "Quote 8 on north, south: revision 1, 12 panels for 9800.00\n{warning}\n"
    )
  })
}

test "three branches that revise two quotes at once have every edit accepted" with scenarios {
  var turn = ""
  for number in 1..=2 {
    for node in ["north", "south", "design"] { turn += "{node}: revise {number} price 9000\n" }
  }

  lines = "north: create 1 panels 12 price 9800\n" + creating("north", 2) + turn.repeat(1000)
  with_tool(() => {
    expect totals_in(output_of(lines, "--seed 1295"))
      == "Edits: 6002 accepted, 0 refused, 0 uncertain"
  })
}

test "the list at the end has each copy, with the newest first" with scenarios {
  lines = """
    north: create 7 panels 12 price 9800
    wait
    wait 100
    crash design
    north: withdraw 7
    south: create 8 panels 1 price 0.5
    """

  expected = """
         0 ms  #1 north: create 7 panels 12 price 9800.00
        18 ms  #1 accepted: revision 1, 12 panels for 9800.00
       118 ms  design crashes
       118 ms  #2 north: withdraw 7
       118 ms  #3 south: create 8 panels 1 price 0.50
       137 ms  #3 accepted: revision 1, 1 panel for 0.50
       139 ms  #2 accepted: revision 2, withdrawn

    Edits: 3 accepted, 0 refused, 0 uncertain
    Quote 7 on north, south: revision 2, withdrawn
    Quote 7 on design: revision 1, 12 panels for 9800.00
    Quote 8 on north, south: revision 1, 1 panel for 0.50
    Where the nodes differ, a copy may be out of date or may never have landed. Use `show` to be sure.
    """

  check_output(lines, expected)
}

test "a file may have a byte-order mark and CR LF line ends" with scenarios {
  lines = """
    nodes north south design
    north: create 7 panels 12 price 9800
    wait
    south: accept 7 revision 1
    design: revise 7 panels 14 revision 1
    wait
    north: show 7
    """

  expected = """
         0 ms  #1 north: create 7 panels 12 price 9800.00
        10 ms  #1 accepted: revision 1, 12 panels for 9800.00
        10 ms  #2 south: accept 7 revision 1
        10 ms  #3 design: revise 7 panels 14 revision 1
        35 ms  #3 accepted: revision 2, 14 panels for 9800.00
       105 ms  #2 refused: the quote is at revision 2
       105 ms  #4 north: show 7
       127 ms  #4 shown: revision 2, 14 panels for 9800.00

    Edits: 2 accepted, 1 refused, 0 uncertain
    Quote 7 on north, south, design: revision 2, 14 panels for 9800.00
    """

  with_tool(() => {
    scenarios.write_file("day.quotes", "\u{feff}{lines}\n".replace("\n", "\r\n"))
    expect run_command("run day.quotes --seed 3") == CommandResult { stdout: "{expected}\n" }
  })
}

test "a stormy run with --resend prints the same for its seed as it always has" with scenarios {
  command = "random --nodes 3 --requests 10 --loss 20 --echo 20 --outages 30 --resend --seed 4"
  expected = """
         0 ms  #1 branch1: create 1 panels 10 price 13970.00 ref e1
        13 ms  #1 accepted: revision 1, 10 panels for 13970.00
        44 ms  the network splits off design
        44 ms  #2 branch1: create 2 panels 18 price 11010.00 ref e2
        45 ms  the network heals
        45 ms  #3 branch2: show 1
        55 ms  #2 accepted: revision 1, 18 panels for 11010.00
        62 ms  #3 shown: revision 1, 10 panels for 13970.00
       102 ms  #4 branch1: accept 1 revision 1 ref e3
       135 ms  #4 accepted: revision 2, 10 panels for 13970.00, frozen
       144 ms  branch2 crashes
       144 ms  #5 branch2: revise 2 panels 24 price 10730.00 ref e4
       144 ms  #5 uncertain: the node is down; an earlier sending may have landed
       178 ms  #6 branch1: revise 2 panels 24 price 10730.00 ref e4
       178 ms  #7 branch2: revise 2 panels 28 price 23740.00 ref e5
       178 ms  #7 uncertain: the node is down; an earlier sending may have landed
       205 ms  #6 accepted: revision 2, 24 panels for 10730.00
       233 ms  branch2 restarts
       233 ms  #8 branch1: revise 2 panels 28 price 23740.00 ref e5
       233 ms  #9 branch1: revise 2 price 17690.00 ref e6
       258 ms  #8 accepted: revision 3, 28 panels for 23740.00
       266 ms  #10 branch1: revise 2 panels 29 price 20080.00 revision 3 ref e7
       305 ms  branch1 crashes
       305 ms  #9 uncertain: the node crashed before it answered
       305 ms  #10 uncertain: the node crashed before it answered
       305 ms  #11 branch1: create 3 panels 7 price 6520.00 ref e8
       305 ms  #11 uncertain: the node is down; an earlier sending may have landed
       339 ms  #12 branch2: revise 2 price 17690.00 ref e6
       339 ms  #13 branch2: revise 2 panels 29 price 20080.00 revision 3 ref e7
       339 ms  #14 design: create 3 panels 7 price 6520.00 ref e8
       339 ms  #15 branch1: revise 2 panels 12 ref e9
       339 ms  #15 uncertain: the node is down; an earlier sending may have landed
       354 ms  #14 accepted: revision 1, 7 panels for 6520.00
       357 ms  branch1 restarts
       422 ms  #12 accepted: already landed as revision 4, 28 panels for 17690.00
       582 ms  #13 refused: the quote is at revision 4
       582 ms  #16 branch1: revise 2 panels 12 ref e9
       677 ms  #16 accepted: revision 5, 12 panels for 17690.00

    Edits: 8 accepted, 1 refused, 6 uncertain
    Quote 1 on design, branch1: revision 2, 10 panels for 13970.00, frozen
    Quote 1 on branch2: revision 1, 10 panels for 13970.00
    Quote 2 on design, branch1, branch2: revision 5, 12 panels for 17690.00
    Quote 3 on design, branch2: revision 1, 7 panels for 6520.00
    Where the nodes differ, a copy may be out of date or may never have landed. Use `show` to be sure.
    """

  with_tool(() => {
    expect run_command(command) == CommandResult { stdout: "{expected}\n" }
  })
}

test "of several mistakes, the limit's is reported, then the reference's, then a value's"
    with scenarios {
  (ending, mistake) = each(
    ("ref a_b within 0", script.Mistake.bad_limit),
    ("ref a_b within 5", :bad_reference),
    ("ref a within 5", :bad_price),
  )

  check_mistake("nodes solo\nsolo: revise 0 price x {ending}\n", 2, mistake)
}
