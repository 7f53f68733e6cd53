// The `preconditions` command. This is the only module that reads files or prints.
import cli
import io
import printf { replace_control_chars }
import system
import ./checker { Checker }
import ./masks { max_facts }
import ./recording { Snapshot }
import ./runbook { Runbook }

// Checks a runbook's preconditions against recorded snapshots of facts.
type Command =
  | check(Files)  // answer true, false or unknown for every step

data Files {
  runbook: cli.File,          // a line for each step, such as "restart: not up and (a or b)"
  snapshots: cli.FileOrDash,  // CSV, with a column of labels and then one for each fact
}

Command is cli.Cli
Files is cli.Cli { runbook as "RUNBOOK", snapshots as "SNAPSHOTS" }

data BadInput { message: Text }

const bad_input_code: u8 = 2
const lost_output_code: u8 = 3

fn main() -> u8 {
  command = cli.read<Command>("preconditions") catch e { return cli.report(e) }
  run(command) catch failure {
    match failure {
      BadInput(e) => report(bad_input_code, e.message)
      io.Error(e) => report(lost_output_code, "the output is incomplete: {e}")
    }
  }
}

fn run(command: Command) -> u8 {
  match command {
    :check(files) => check(files)
  }
}

fn check(files: Files) -> u8 {
  book = read_runbook(files.runbook)
  compiled = compile(book, files.runbook)
  snapshots = read_snapshots(files.snapshots, book)
  names = book.steps.map(step => replace_control_chars(step.name))
  var workspace = compiled.workspace()
  io.with_stdout(
    add => for snapshot in snapshots {
      compiled.answer(snapshot.truths, edit workspace)
      var block = "{replace_control_chars(snapshot.label)}\n"
      for step, answer in workspace.answers {
        block.add("  {answer.word.pad_end(7)}  {names[step]}\n")
      }

      add(block)
    }
  )

  0
}

fn compile(book: Runbook, file: cli.File) -> Checker {
  Checker.compile(book.preconditions()) catch e {
    step = book.steps[e.step]
    problem = "\"{step.name}\" names {e.fact_count} facts, but the masks hold {max_facts}"
    fail BadInput { message: "{file.text()}:{step.line}: {problem}" }
  }
}

fn read_runbook(file: cli.File) -> Runbook {
  runbook.parse(read_text(file.path(), file.text())) catch runbook.InvalidLine(e) {
    fail BadInput { message: "{file.text()}:{e.line}:{e.column}: {e.message}" }
  }
}

fn read_snapshots(file: cli.FileOrDash, book: Runbook) -> List<Snapshot> {
  text = read_text(file.path(), file.text())
  recorded = recording.parse(text, book.fact_names) catch e {
    fail BadInput { message: "{file.text()}:{e.line}: {e.message}" }
  }

  // A misspelled fact would otherwise look like one that nobody has found out yet.
  for name in recorded.missing_facts {
    _ = report(0, "{file.text()} has no column for {name}, so it's always unknown")
  }

  take recorded.snapshots
}

// Reads standard input if there's no path.
fn read_text(path: Path?, name: Str) -> Text {
  bytes = io.reader_or_stdin(path).read_all() catch e {
    fail BadInput { message: "{e.unquoted()}" }
  }

  bytes.into_text() else fail BadInput { message: "{name}: the text isn't UTF-8" }
}

fn report(exit_code: u8, message: Str) -> u8 {
  io.report(exit_code, "preconditions: {system.unquoted_line(message)}")
}
