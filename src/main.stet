// The `quotes` command, which runs a simulation and prints what happened.
import cli
import io
import system
import ./script
import ./simulation { Faults, Percent, Simulation }
import ./transcript { transcript }
import ./workload { NodeCount, Workload }

// Simulates nodes that agree on solar quotes, and reports each edit as accepted, refused or
// uncertain.
data Options {
  seed: Int = 1,      // the same seed repeats a run
  loss: Percent = 0,  // the percentage of messages that are lost
  echo: Percent = 0,  // the percentage that come again, up to 5 seconds late
  command: Command,
}

type Command =
  | run(script: cli.FileOrDash)  // follow a script, or standard input if it's -
  | random(RandomOptions)        // make up competing requests

data RandomOptions {
  nodes: NodeCount = 3,  // how many nodes there are
  requests: Size = 30,   // how many requests are made
  outages: Percent = 0,  // the percentage of requests that follow a crash or a split
  resend: Bool,          // give each edit a reference, and send it again while it's uncertain
}

Options is cli.Cli { command as "COMMAND" }

fn run_script(file: cli.FileOrDash, faults: Faults, seed: Int) -> Text {
  plan = script.parse(io.reader_or_stdin(file.path()).read_all())
  var run = Simulation(plan.names.size, faults, seed)
  for action in plan.actions { run.perform(action) }
  run.settle()
  transcript(run, plan.names)
}

fn run_random(options: RandomOptions, faults: Faults, seed: Int) -> Text {
  plan = Workload {
    nodes: options.nodes,
    requests: options.requests,
    outages: options.outages,
    resend: options.resend,
  }

  var run = workload.play(plan, faults, seed)
  run.settle()
  transcript(run, List.filled_by(plan.nodes, id => if id == 0 { "design" } else { "branch{id}" }))
}

fn complain(exit_code: u8, message: Str) -> u8 {
  io.report(exit_code, "quotes: {system.unquoted_line(message)}")
}

fn main() -> u8 {
  options = cli.read<Options>("quotes") catch e { return cli.report(e) }
  faults = Faults { loss: options.loss, echo: options.echo }
  output = match options.command {
    :run(file) => run_script(file, faults, options.seed) catch e {
      return match e {
        script.BadLine(bad) => complain(1, "line {bad.line_number}: {bad.mistake.message}")
        io.Error(reason) => complain(2, "{reason}")
      }
    }
    :random(sizes) => run_random(sizes, faults, options.seed)
  }

  io.with_stdout(add => add(output)) catch e { return complain(3, "the output is incomplete: {e}") }
  0
}
