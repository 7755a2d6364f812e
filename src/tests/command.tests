// Helpers for the tests that run the real command. They run scripts, write them, and read the log.
import server/scenarios { CommandResult, run_command }
import ../main { with_tool }
import ../script { Mistake }

// This has to be inside `with_tool`, as does `output_of`.
pub fn result_of(input: Str, options: Str = "") -> CommandResult {
  run_command("run - {options}".trim(), input: input)
}

const three_branches = "north south design"

// What these nodes print for a script, which has to run without a complaint.
pub fn output_of(lines: Str, options: Str = "", nodes: Str = three_branches) -> Text {
  result = result_of("nodes {nodes}\n{lines}", options)
  expect result.exit_code == 0 and result.stderr == ""
  result.stdout
}

// The script prints just these lines.
pub fn check_output(lines: Str, expected: Str, nodes: Str = three_branches) {
  with_tool(() => { expect output_of(lines, nodes: nodes) == "{expected}\n" })
}

// The script is refused for a mistake on that line, and nothing runs.
pub fn check_mistake(input: Str, line_number: Int, mistake: Mistake) {
  stderr = "quotes: line {line_number}: {mistake.message}\n"
  with_tool(() => {
    expect result_of(input) == CommandResult { exit_code: 1, stderr }
  })
}

// A script's lines for one request, and for the wait for its answer.
pub fn asking(node: Str, request: Str) -> Text { "{node}: {request}\nwait\n" }

pub fn creating(node: Str, number: Int) -> Text {
  asking(node, "create {number} panels 12 price 9800")
}

pub const created_as_c = "north: create 7 panels 12 price 9800 ref c\nwait\n"

// A line of the log that gives a request, or its answer.
pub data TicketLine { at_ms: Int, ticket: Int, words: Text }

fn ticket_lines(output: Str) -> List<TicketLine> {
  output.lines().filter_map(line => {
    words = line.words().list()
    [time, "ms", label, ..] = words else return none
    ticket = try (try label.strip_prefix("#")).to_int()
    TicketLine { at_ms: try time.to_int(), ticket, words: words[3..].join(" ") }
  })
}

// A request's own line, and then each answer to it.
pub fn lines_about(ticket: Int, output: Str) -> List<TicketLine> {
  ticket_lines(output).filter(line => line.ticket == ticket)
}

// In the order that they were printed, without their times and tickets.
pub fn answers_in(output: Str) -> List<Text> {
  ticket_lines(output)
    .map(line => line.words)
    .filter(words => words.cut(':').0 is "accepted" | "refused" | "uncertain" | "shown")
}

pub fn totals_in(output: Str) -> Str? {
  output.lines().first_where(line => line.starts_with("Edits:"))
}

pub const created = "accepted: revision 1, 12 panels for 9800.00"
pub const retired = "refused: the number belongs to an erased quote"
pub const missing = "refused: there's no such quote"

pub fn cannot_tell(reason: Str) -> Text {
  "uncertain: {reason}; an earlier sending may have landed"
}
