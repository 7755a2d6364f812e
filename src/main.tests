// These tests run the real main on a simulated machine.
import server/scenarios { CommandResult, run_command }
import ./tests/command { check_mistake, result_of }

const race_script: Str = embed "../examples/race.quotes"
const race_output: Str = embed "../examples/race.out"

pub fn with_tool(scene: fn()) {
  scenarios.run(main, autostart: false, files: [("race", race_script)], scene)
}

test "the example prints its transcript, from a file or standard input" with scenarios {
  with_tool(() => {
    expect run_command("run race") == CommandResult { stdout: race_output }
    expect result_of(race_script) == CommandResult { stdout: race_output }
    expect run_command("run race --seed 2").stdout != race_output
  })
}

test "each mistake has its message and its exit code" with scenarios {
  with_tool(() => {
    expect result_of("nodes a\nb: show 1")
      == CommandResult { exit_code: 1, stderr: "quotes: line 2: there's no node with that name\n" }
    expect run_command("run x")
      == CommandResult { exit_code: 2, stderr: "quotes: \"x\": no such file or folder\n" }
    expect run_command("run race --loss 101").exit_code == 2
  })
}

test "the message for an unknown request lists every verb" with scenarios {
  message = "expected create, revise, accept, withdraw, show or check, and a quote's number"
  with_tool(() => {
    expect result_of("nodes a\na: erase 1")
      == CommandResult { exit_code: 1, stderr: "quotes: line 2: {message}\n" }
  })
}

test "a reference of 33 characters is a mistake in the script" with scenarios {
  longest = "x".repeat(32)
  input = "nodes solo\nsolo: create 7 panels 12 price 9800 ref {longest}\n"
    + "solo: withdraw 7 ref {longest}x\n"
  check_mistake(input, 3, :bad_reference)
}

test "a limit of 0 is a mistake in the script" with scenarios {
  check_mistake("nodes solo\nsolo: show 7 within 1\nsolo: show 7 within 0\n", 3, :bad_limit)
}

test "a price of 9.800 is a mistake, and isn't frozen as 9.80" with scenarios {
  input = "nodes north south design\nnorth: create 7 panels 12 price 9.800\nwait\n"
    + "north: accept 7 revision 1\n"
  check_mistake(input, 2, :bad_price)
}

test "a price has no sign or exponent, and digits on both sides of any point" with scenarios {
  price = each("98e2", "12.000", "9.8000", "1E3", "1e-2", "9800.", ".5", "+5", "-0")
  request = each("create 8 panels 12", "revise 7")
  input = "nodes solo\nsolo: create 7 panels 12 price 9800\nwait\nsolo: {request} price {price}\n"
  check_mistake(input, 4, :bad_price)
}

test "a reference with a # in it is a mistake, and isn't cut short" with scenarios {
  input = """
    nodes solo
    solo: create 7 panels 12 price 9800
    wait
    # The reference on the next line has a # in it.
    solo: revise 7 price 9000 ref N#1
    """

  check_mistake(input, 5, :hash_in_word)
}

test "a # inside a word or at its end is a mistake on any kind of line" with scenarios {
  line = each("nodes a#1 b", "wait 5#00", "heal#", "solo: show 7#8", "solo: revise 7 price 98#00")
  is_first = line.starts_with("nodes")
  input = if is_first { "{line}\n" } else { "nodes solo\n{line}\n" }
  check_mistake(input, if is_first { 1 } else { 2 }, :hash_in_word)
}

test "a word that begins with # begins a comment, which may hold anything" with scenarios {
  input = """
    #note
    nodes solo #1 of 1
    solo: create 7 panels 12 price 9800.5 #order N#1, at 9.800
    wait\t# after a tab
    solo: revise 7 price 0 ref N-1 # within 5
    wait #
      ## indented
    solo: revise 7 price 009.80
    wait
    solo: revise 7 price 92233720368547758.07
    """

  expected = """
         0 ms  #1 solo: create 7 panels 12 price 9800.50
         0 ms  #1 accepted: revision 1, 12 panels for 9800.50
         0 ms  #2 solo: revise 7 price 0.00 ref N-1
         0 ms  #2 accepted: revision 2, 12 panels for 0.00
         0 ms  #3 solo: revise 7 price 9.80
         0 ms  #3 accepted: revision 3, 12 panels for 9.80
         0 ms  #4 solo: revise 7 price 92233720368547758.07
         0 ms  #4 accepted: revision 4, 12 panels for 92233720368547758.07

    Edits: 4 accepted, 0 refused, 0 uncertain
    Quote 7 on solo: revision 4, 12 panels for 92233720368547758.07
    """

  with_tool(() => {
    expect result_of("{input}\n") == CommandResult { stdout: "{expected}\n" }
  })
}

test "a file may have a byte-order mark and CR LF line ends" with scenarios {
  lines = """
    nodes north south design
    north: create 7 panels 12 price 9800
    wait
    south: accept 7 revision 1
    design: revise 7 panels 14 revision 1
    wait
    north: show 7
    """

  expected = """
         0 ms  #1 north: create 7 panels 12 price 9800.00
        10 ms  #1 accepted: revision 1, 12 panels for 9800.00
        10 ms  #2 south: accept 7 revision 1
        10 ms  #3 design: revise 7 panels 14 revision 1
        35 ms  #3 accepted: revision 2, 14 panels for 9800.00
       105 ms  #2 refused: the quote is at revision 2
       105 ms  #4 north: show 7
       127 ms  #4 shown: revision 2, 14 panels for 9800.00

    Edits: 2 accepted, 1 refused, 0 uncertain
    Quote 7 on north, south, design: revision 2, 14 panels for 9800.00
    """

  with_tool(() => {
    scenarios.write_file("day.quotes", "\u{feff}{lines}\n".replace("\n", "\r\n"))
    expect run_command("run day.quotes --seed 3") == CommandResult { stdout: "{expected}\n" }
  })
}

test "of several mistakes, the limit's is reported, then the reference's, then a value's"
    with scenarios {
  (ending, mistake) = each(
    ("ref a_b within 0", script.Mistake.bad_limit),
    ("ref a_b within 5", :bad_reference),
    ("ref a within 5", :bad_price),
  )

  check_mistake("nodes solo\nsolo: revise 0 price x {ending}\n", 2, mistake)
}
