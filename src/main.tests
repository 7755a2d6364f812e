// These tests run the real main on a simulated machine, for its input and its exit codes. What it
// reads and prints is tested in script.tests, transcript.tests and workload.tests, and each subject
// that spans modules has a file in tests/.
import server/scenarios { CommandResult, run_command }
import ./tests/command { result_of }

const race_script: Str = embed "../examples/race.quotes"
const race_output: Str = embed "../examples/race.out"
const first_script: Str = embed "../examples/first.quotes"
const readme: Str = embed "../README.md"

pub fn with_tool(scene: fn()) {
  scenarios.run(main, autostart: false, files: [("race", race_script)], scene)
}

test "the example prints its transcript, from a file or standard input" with scenarios {
  with_tool(() => {
    expect run_command("run race") == CommandResult { stdout: race_output }
    expect result_of(race_script) == CommandResult { stdout: race_output }
    expect run_command("run race --seed 2").stdout != race_output
  })
}

fn as_code_block(text: Str) -> Text {
  lines = text.lines().map(line => if line.is_empty() { "" } else { "    {line}" })
  "\n\n{lines.join("\n")}\n\n"
}

test "README.md shows the first example, and all that it prints" with scenarios {
  expect readme.contains(as_code_block(first_script))
  with_tool(() => {
    expect readme.contains(as_code_block(result_of(first_script).stdout))
  })
}

test "each mistake has its message and its exit code" with scenarios {
  with_tool(() => {
    expect result_of("nodes a\nb: show 1")
      == CommandResult { exit_code: 1, stderr: "quotes: line 2: there's no node with that name\n" }
    expect run_command("run x")
      == CommandResult { exit_code: 2, stderr: "quotes: \"x\": no such file or folder\n" }
    expect run_command("run race --loss 101").exit_code == 2
  })
}
