// Runs the real main on a simulated machine, for the tests in scenes/. The tests here are of the
// exit codes that no input can bring about.
import server/scenarios { CommandResult, run_command, start_command, write_file }
import ./helpers { recording_of, runbook_of }

const failover = """
  page: not primary_up
  promote: not primary_up and (replica_up or standby_up)
  """

pub const incident = """
  time,primary_up,replica_up,standby_up
  09:00,true,,
  09:14,false,false,unknown
  """

// The machine starts with a runbook named `book`, and a recording named `facts`.
pub fn with_files(book: Str, facts: Str, scene: fn()) {
  scenarios.run(main, autostart: false, files: [("book", book), ("facts", facts)], scene)
}

pub fn with_tool(scene: fn()) { with_files(failover, incident, scene) }

// Call this inside `with_tool`.
pub fn explained(book: Str, facts: Str, options: [Text]) -> CommandResult {
  write_file("book", "{book}\n")
  write_file("facts", "{facts}\n")
  run_command("explain book facts {options.map(option => "'{option}'").join(" ")}")
}

pub fn refusal(message: Str) -> CommandResult {
  CommandResult { exit_code: 2, stderr: "preconditions: {message}\n" }
}

pub fn run_on_warning(file: Str, first_line: Int, last_line: Int) -> Text {
  "preconditions: {file}:{first_line}: this row runs on to line {last_line}, so check its quotes\n"
}

// The simulated clock stands still, so test/run.sh looks at real times.
pub const bench_table = """
  evaluator               ns per snapshot  speedup
  plain                               0.0
  compiled                            0.0  too quick to measure
  compiled, with packing              0.0  too quick to measure
  """

// Gets the second step wrong, as the real compiler never does.
fn bench_with_faulty_compiler() -> u8 {
  book = runbook_of(failover)
  faulty = Checker.compile([book.steps[0].precondition, :any([])])
  bench(book, faulty, recording_of(incident, book.fact_names, 2))
}

fn faulty_main() -> u8 {
  bench_with_faulty_compiler() catch _ { panic("the samples are valid") }
}

test "bench names a step that disagrees, and exits with 1" with scenarios {
  scenarios.run(faulty_main, autostart: false, () => {
    outcome = run_command("")
    expect outcome.exit_code == 1
    expect outcome.stdout.lines().last_items(2) == [
      "The answers disagree for 1 step:",
      "  promote: in 1 snapshot, first at 09:14 (plain unknown, compiled false)",
    ]
  })
}

test "a reader that goes away ends the tool with 141" with scenarios {
  with_tool(() => {
    process = start_command("{each("check", "explain")} book facts")
    process.close_output()
    expect process.wait_for_exit(1m) == 141
  })
}
