// These tests run the real main on a simulated machine.
import server/scenarios { CommandResult, run_command }

const race_script: Str = embed "../examples/race.quotes"
const race_output: Str = embed "../examples/race.out"

fn with_tool(scene: fn()) {
  scenarios.run(main, autostart: false, files: [("race", race_script)], scene)
}

test "the example prints its transcript, from a file or standard input" with scenarios {
  with_tool(() => {
    expect run_command("run race") == CommandResult { stdout: race_output }
    expect run_command("run -", input: race_script) == CommandResult { stdout: race_output }
    expect run_command("run race --seed 2").stdout != race_output
  })
}

test "a network that loses everything changes nothing" with scenarios {
  with_tool(() => {
    result = run_command("run - --loss 100", input: "nodes a b\na: create 1 panels 1 price 1")
    expect result.stdout.ends_with(
      "Edits: 0 accepted, 1 refused, 0 uncertain\nNo node holds any quote.\n"
    )
  })
}

test "a marker that can't be erased yet is listed" with scenarios {
  input = "nodes a b c\na: create 1 panels 1 price 1\nwait 100\ncrash c\na: withdraw 1"
  holdings = "Quote 1 on a, b: revision 2, withdrawn\nQuote 1 on c: revision 1, 1 panel for 1.00\n"
  with_tool(() => {
    expect run_command("run -", input: input).stdout.ends_with(holdings)
  })
}

test "each mistake has its message and its exit code" with scenarios {
  with_tool(() => {
    expect run_command("run -", input: "nodes a\nb: show 1")
      == CommandResult { exit_code: 1, stderr: "quotes: line 2: there's no node with that name\n" }
    expect run_command("run x")
      == CommandResult { exit_code: 2, stderr: "quotes: \"x\": no such file or folder\n" }
    expect run_command("run race --loss 101").exit_code == 2
  })
}

test "a random run answers every request, and its seed repeats it" with scenarios {
  with_tool(() => {
    command = "random --nodes 5 --requests 40 --loss 20 --echo 20 --outages 10 --seed 9"
    result = run_command(command)
    expect result.exit_code == 0 and result == run_command(command)
    for ticket in 1..=40 { expect result.stdout.count("#{ticket} ") == 2 }
    expect run_command("random --nodes 0").exit_code == 2
    expect run_command("random --nodes 555555555555555555").exit_code == 2
  })
}
