// These tests run the real main on a simulated machine.
import sim
import server/scenarios { CommandResult, run_command, start_command, write_file }
import ./condition { Condition }
import ./helpers { written }
import ./truth { Truth }

const failover = """
  page: not primary_up
  promote: not primary_up and (replica_up or standby_up)
  """

pub const incident = """
  time,primary_up,replica_up,standby_up
  09:00,true,,
  09:14,false,false,unknown
  """

const incident_answers = """
  09:00
    false    page
    false    promote
  09:14
    true     page
    unknown  promote

  """

// The machine starts with a runbook named `book`, and a recording named `facts`.
pub fn with_files(book: Str, facts: Str, scene: fn()) {
  scenarios.run(main, autostart: false, files: [("book", book), ("facts", facts)], scene)
}

pub fn with_tool(scene: fn()) { with_files(failover, incident, scene) }

pub fn refusal(message: Str) -> CommandResult {
  CommandResult { exit_code: 2, stderr: "preconditions: {message}\n" }
}

test "check answers for every step of every snapshot" with scenarios {
  with_tool(() => {
    expect run_command("check book facts") == CommandResult { stdout: incident_answers }
    expect run_command("check book -", input: incident)
      == CommandResult { stdout: incident_answers }
  })
}

test "a fact that's cut off is unknown, and so is that fact or its opposite" with scenarios {
  with_tool(() => {
    write_file("book", "either: fenced or not fenced\nup: disk\n")
    write_file("facts", "time,disk,fenced\n09:00,true,false\n09:01,true,")
    expect run_command("check book facts") == CommandResult {
      stdout: "09:00\n  true     either\n  true     up\n09:01\n  unknown  either\n  true     up\n",
    }
  })
}

pub fn run_on_warning(file: Str, first_line: Int, last_line: Int) -> Text {
  "preconditions: {file}:{first_line}: this row runs on to line {last_line}, so check its quotes\n"
}

// Forty steps name enough of these facts to need two pairs of masks.
const fact_count = 90

fn any_fact() -> Condition { :fact(Sim.below(fact_count)) }

fn any_precondition() -> Condition {
  :any([
    :all([any_fact(), :negation(any_fact())]),
    :all([any_fact(), :any([any_fact(), any_fact()])]),
  ])
}

// Most of the facts, in any order.
fn any_columns() -> List<Size> {
  var columns = List<Size>()
  for fact in 0..fact_count {
    if Sim.below(8) > 0 { columns.insert(Sim.below(columns.size + 1), fact) }
  }

  columns
}

pub fn any_cell(truth: Truth) -> Text {
  word = if truth == :unknown { sim.one_of(["unknown", ""]) } else { truth.word }
  sim.one_of(["{word}", "{word}", "{word}", " {word} ", "\"{word}\""])
}

// The proofs cover the parts, so this is about how they're joined. The expected answers are worked
// out from the truths that were drawn, with no reader, and the fact fN is always the Nth. The
// program numbers facts as the runbook names them, and the columns come in a third order.
test "check prints what the drawn truths give each step" (_seed: u8) with scenarios {
  steps = List.filled_by(sim.one_of([1, 5, 40]), _ => any_precondition())
  columns = any_columns()
  var book = "", facts = "t,note{columns.map(fact => ",f{fact}").join("")}\n", expected = ""
  for at, step in steps { book.add("step {at}: {written(step)}\n") }

  var truths = List.filled(fact_count, Truth.unknown), cells = columns.map(_ => Text.new())
  for row in 0..1 + Sim.below(8) {
    for _ in 0..if row == 0 { 200 } else { sim.one_of([0, 1, 3, 30]) } {
      at = Sim.below(columns.size)
      truths[columns[at]] = sim.one_of(Truth.all)
      cells[at] = any_cell(truths[columns[at]])
    }

    // A line break leaves the rest of the file to the general reader.
    note = sim.one_of(["", "", "", "true", "true", "\"a,b\"", "\"a\nb\""])
    facts.add("row {row},{note},{cells.join(",")}\n")
    expected.add("row {row}\n")
    for at, step in steps {
      expected.add("  {step.evaluate(truths).word.pad_end(7)}  step {at}\n")
    }
  }

  scenarios.run(main, autostart: false, files: [("book", book), ("facts", facts)], () => {
    outcome = run_command("check book facts")
    expect outcome.stdout == expected and outcome.exit_code == 0
  })
}

test "a name or a label can't forge a line of output" with scenarios {
  with_tool(() => {
    write_file("odd", "a\u{1b}[2Kb: false")
    expect run_command("check odd -", input: "t\n\"now\n  true\"\n") == CommandResult {
      stdout: "now\u{fffd}  true\n  false    a\u{fffd}[2Kb\n",
      stderr: run_on_warning("-", 2, 3),
    }

    // The fast reader takes a row only if it has a line ending.
    expect run_command("check odd -", input: "t\n\u{a0}\u{a0}true     a{each("\n", "")}")
      == CommandResult { stdout: "true     a\n  false    a\u{fffd}[2Kb\n" }
  })
}

// The simulated clock stands still, so test/run.sh looks at real times.
pub const bench_table = """
  evaluator               ns per snapshot  speedup
  plain                               0.0
  compiled                            0.0  too quick to measure
  compiled, with packing              0.0  too quick to measure
  """

test "bench reports the times, and that the answers agree" with scenarios {
  with_tool(() => {
    expect run_command("bench book facts") == CommandResult {
      stdout: "2 steps, 3 facts, 2 snapshots\n\n{bench_table}\n\nNo step's answers disagree.\n",
    }
  })
}

// Gets the second step wrong, as the real compiler never does.
fn bench_with_faulty_compiler() -> u8 {
  book = runbook.parse(failover)
  faulty = Checker.compile([book.steps[0].precondition, :any([])])
  bench(book, faulty, recording.parse(incident, book.fact_names, 2))
}

fn faulty_main() -> u8 {
  bench_with_faulty_compiler() catch _ { panic("the samples are valid") }
}

test "bench names a step that disagrees, and exits with 1" with scenarios {
  scenarios.run(faulty_main, autostart: false, () => {
    outcome = run_command("")
    expect outcome.exit_code == 1
    expect outcome.stdout.lines().last_items(2) == [
      "The answers disagree for 1 step:",
      "  promote: in 1 snapshot, first at 09:14 (plain unknown, compiled false)",
    ]
  })
}

test "with no steps or no snapshots, check succeeds and bench refuses" with scenarios {
  with_tool(() => {
    write_file("empty", "")
    header = incident.lines()[0]
    expect run_command("check empty facts") == CommandResult { stdout: "09:00\n09:14\n" }
    expect run_command("check book -", input: header) == CommandResult {}
    expect run_command("bench empty facts") == refusal("there are no steps to time")
    expect run_command("bench book -", input: header) == refusal("there are no snapshots to time")
  })
}

test "a reader that goes away ends the tool with 141" with scenarios {
  with_tool(() => {
    process = start_command("{each("check", "explain")} book facts")
    process.close_output()
    expect process.wait_for_exit(1m) == 141
  })
}

pub fn explained(book: Str, facts: Str, options: [Text]) -> CommandResult {
  write_file("book", "{book}\n")
  write_file("facts", "{facts}\n")
  run_command("explain book facts {options.map(option => "'{option}'").join(" ")}")
}
