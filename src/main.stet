// The `preconditions` command. Only this module and loading.stet read files, and only this prints.
import cli
import cores
import io
import system
import ./checker { Checker }
import ./explanation
import ./general_reader { InvalidRow }
import ./loading
import ./masks { max_facts }
import ./printer { Printer }
import ./recording { Recording }
import ./runbook { Parsed, Runbook, Step }
import ./segment { Snapshot }
import ./tracker { Tracker }
import ./trial

// Checks a runbook's preconditions against recorded snapshots of facts.
type Command =
  | check(Files)  // answer true, false or unknown for every step
  | bench(Files)  // time the compiled form against the plain one, and compare their answers
  | explain(Files, Choice)  // give the reason for each answer in one snapshot, and what to find out

data Files {
  runbook: cli.File,          // a line for each step, such as "restart: not up and (a or b)"
  snapshots: cli.FileOrDash,  // CSV, with a column of labels and then one for each fact
}

data Choice {
  at: cli.AnyText?,  // explain the last snapshot with this label, and not the last of all
  steps: List<cli.AnyText>,  // show only this step, and any others that are named
  brief: Bool,  // stop each reason after three facts, unless it takes more to settle the answer
}

Command is cli.Cli
Files is cli.Cli { runbook as "RUNBOOK", snapshots as "SNAPSHOTS" }

Choice is cli.Cli {
  at as "--at LABEL", steps as "--step NAME", brief as "--brief"
}

data BadInput { message: Text }

const disagreement_code: u8 = 1
const bad_input_code: u8 = 2
const lost_output_code: u8 = 3

// A core reads this much of a file at a time.
const part_size = 2 << 20

fn main() -> u8 {
  command = cli.read<Command>("preconditions") catch e { return cli.report(e) }
  run(command) catch failure {
    match failure {
      BadInput(e) => report(bad_input_code, e.message)
      io.Error(e) => report(lost_output_code, "the output is incomplete: {e}")
    }
  }
}

fn run(command: Command) -> u8 {
  files = match command {
    :check(named) | :bench(named) | :explain(named, _) => named
  }

  (book, compiled) = read_runbook(files.runbook)
  recorded = read_recording(files.snapshots, book)
  warn_about(recorded, files.snapshots)
  match command {
    :check(_) => check(book, compiled, recorded)
    :bench(_) => bench(book, compiled, recorded)
    :explain(_, choice) => explain(book, recorded, choice)
  }
}

fn check(book: Runbook, compiled: Checker, recorded: Recording) -> u8 {
  tracker = Tracker.new(compiled, book.fact_names.size)
  _ = cores.fold(
    recorded.segments,
    :in_order,
    Printer.new(book.steps, write_size(book)),
    segment => tracker.history(segment),
    (edit printer, take history) => io.with_stdout(add => printer.print(history, add)),
  )

  0
}

// Large writes cost the system less, but the printer has more to correct in a buffer that holds
// many snapshots. This is room for about eight, in a typical runbook.
fn write_size(book: Runbook) -> Size { (256 * book.steps.size).clamp(64 << 10, 256 << 10) }

fn bench(book: Runbook, compiled: Checker, recorded: Recording) -> u8 {
  claim if succeeds {
    (result == 0) == not any step: Size {
      trial.ever_disagrees(book.steps, compiled, recorded.segments, step)
    }
  }

  if book.steps.is_empty() { fail BadInput { message: "there are no steps to time" } }
  if recorded.count() == 0 { fail BadInput { message: "there are no snapshots to time" } }

  outcome = trial.run(book.steps, compiled, recorded)
  sizes = [
    book.steps.size.with_noun("step", "steps"),
    book.fact_names.size.with_noun("fact", "facts"),
    recorded.count().with_noun("snapshot", "snapshots"),
  ]

  findings = outcome.findings.report(book.steps)
  io.with_stdout(add => add("{sizes.join(", ")}\n\n{outcome.times.report()}\n{findings}"))
  if outcome.findings.is_empty() { 0 } else { disagreement_code }
}

fn explain(take book: Runbook, recorded: Recording, choice: Choice) -> u8 {
  keep_chosen(edit book.steps, choice.steps)
  snapshot = chosen_snapshot(recorded, choice.at)
  io.with_stdout(add => add(explanation.report(book, snapshot, choice.brief)))
  0
}

fn keep_chosen(edit steps: List<Step>, names: [cli.AnyText]) {
  if names.is_empty() { return }

  wanted = Set.of(names.map(name => as_typed(name)))
  steps.retain(step => wanted.has(step.printed_name.bytes))
  found = Set.of(steps.map(step => step.printed_name.bytes.list()))
  if names.first_where(name => not found.has(as_typed(name))) is some(missing) {
    fail BadInput { message: "there's no step \"{missing.text()}\"" }
  }
}

fn chosen_snapshot(recorded: Recording, at: cli.AnyText?) -> Snapshot {
  some(label) = at else {
    return recorded.last(none) else fail BadInput { message: "there are no snapshots to explain" }
  }

  recorded.last(as_typed(label))
    else fail BadInput { message: "there's no snapshot \"{label.text()}\"" }
}

fn as_typed(argument: cli.AnyText) -> List<u8> { system.raw_name_bytes(argument.text()) }

// Refuses a runbook for its earliest mistake. The steps that were parsed all lie above any line
// that couldn't be, so the compiler's refusal comes first.
fn read_runbook(file: cli.File) -> (Runbook, Checker) {
  bytes = io.reader(file.path()).read_all() catch e { fail unreadable(e) }
  Parsed { book, mistake } = runbook.parse(bytes)
  compiled = compile(book, file)
  if mistake is some(e) {
    place = if e.column is some(column) { "{e.line}:{column}" } else { "{e.line}" }
    fail BadInput { message: "{file.text()}:{place}: {e.message}" }
  }

  (book, compiled)
}

fn compile(book: Runbook, file: cli.File) -> Checker {
  claim if succeeds {
    result.conditions() == book.steps.map(step => step.precondition)
  }

  Checker.compile(book.preconditions()) catch e {
    step = book.steps[e.step]
    problem = "\"{step.name}\" names {e.fact_count} facts, but the masks hold {max_facts}"
    fail BadInput { message: "{file.text()}:{step.line}: {problem}" }
  }
}

// A segment is a core's unit of work, so this gives each about a quarter of a million answers.
fn segment_capacity(book: Runbook) -> Size { ((1 << 18) / max(book.steps.size, 1)).clamp(8, 4096) }

fn read_recording(file: cli.FileOrDash, book: Runbook) -> Recording {
  capacity = segment_capacity(book)
  loading.load(file.path(), book.fact_names, capacity, part_size) catch failure {
    fail match failure {
      io.Error(e) => unreadable(e)
      InvalidRow(e) => BadInput { message: "{file.text()}:{e.line}: {e.message}" }
    }
  }
}

fn warn_about(recorded: Recording, file: cli.FileOrDash) {
  // A misspelled fact would otherwise look like one that nobody has found out yet.
  for name in recorded.missing_facts {
    warn("{file.text()} has no column for {name}, so it's always unknown")
  }

  // Two stray quotes would otherwise put a later row's facts under an earlier label, unnoticed.
  for row in recorded.run_ons {
    warning = "this row runs on to line {row.last_line}, so check its quotes"
    warn("{file.text()}:{row.first_line}: {warning}")
  }
}

fn unreadable(error: io.Error) -> BadInput { BadInput { message: "{error.unquoted()}" } }

fn warn(message: Str) { Log.line(stderr_line(message)) }

fn report(exit_code: u8, message: Str) -> u8 { io.report(exit_code, stderr_line(message)) }

fn stderr_line(message: Str) -> LogLine { "preconditions: {system.unquoted_line(message)}" }
