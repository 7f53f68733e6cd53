// What `check` prints.
import sim
import server/scenarios { CommandResult, run_command, write_file }
import ../helpers { any_precondition, any_spelling_of, text_of }
import ../main { incident, run_on_warning, with_files, with_tool }
import ../truth { Truth }

const incident_answers = """
  09:00
    false    page
    false    promote
  09:14
    true     page
    unknown  promote

  """

test "check answers for every step of every snapshot" with scenarios {
  with_tool(() => {
    expect run_command("check book facts") == CommandResult { stdout: incident_answers }
    expect run_command("check book -", input: incident)
      == CommandResult { stdout: incident_answers }
  })
}

test "operators bind in order, and columns are found by name" with scenarios {
  book = """
    loose: a or not b and c
    grouped: (a or not b) and c
    negated: not (a or b)
    fixed: c and false or not true
    """

  facts = "time,c,load,b,a\n1,false,0.7,true,true\n2,,high,false,false\n3,true,,unknown,false\n"
  expected = """
    1
      true     loose
      false    grouped
      false    negated
      false    fixed
    2
      unknown  loose
      unknown  grouped
      true     negated
      false    fixed
    3
      unknown  loose
      unknown  grouped
      unknown  negated
      false    fixed

    """

  with_tool(() => {
    write_file("book", book)
    expect run_command("check book -", input: facts) == CommandResult { stdout: expected }
  })
}

test "a step may name 64 facts, and the next a 65th" with scenarios {
  names = List.filled_by(65, at => "f{at + 1}")
  book = "all: {names[..64].join(" and ")} and f1\nnext: f64 or f65\n"
  start = ",true".repeat(63)
  facts = "t,{names.join(",")}\na{start},true,false\nb{start},,false\nc{start},false,true\n"
  expected = """
    a
      true     all
      true     next
    b
      unknown  all
      unknown  next
    c
      false    all
      true     next

    """

  with_files(book, facts, () => {
    expect run_command("check book facts") == CommandResult { stdout: expected }
  })
}

test "byte-order marks, blank lines, quotes and spaces aren't part of what's read" with scenarios {
  facts = "\u{feff}\r\ntime, up ,note\r\n\"say \"\"hi\"\", then\",\" true \",\r\n\r\n"
    + " 09:01 ,false,\"a\r\nb\"\r\n09:02,\"\",\r\n"

  with_files("\u{feff}go: up\r\n", facts, () => {
    expect run_command("check book facts") == CommandResult {
      stdout: "say \"hi\", then\n  true     go\n09:01\n  false    go\n09:02\n  unknown  go\n",
      stderr: run_on_warning("facts", 5, 6),
    }
  })
}

test "with no steps, no cell is read as a fact, and labels may repeat" with scenarios {
  with_files("# nothing yet\n", "time,up\n09:00,maybe\n09:00,true\n", () => {
    expect run_command("check book facts") == CommandResult { stdout: "09:00\n09:00\n" }
  })
}

test "a fact that's cut off is unknown, and so is that fact or its opposite" with scenarios {
  with_tool(() => {
    write_file("book", "either: fenced or not fenced\nup: disk\n")
    write_file("facts", "time,disk,fenced\n09:00,true,false\n09:01,true,")
    expect run_command("check book facts") == CommandResult {
      stdout: "09:00\n  true     either\n  true     up\n09:01\n  unknown  either\n  true     up\n",
    }
  })
}

test "a name or a label can't forge a line of output" with scenarios {
  with_tool(() => {
    write_file("odd", "a\u{1b}[2Kb: false")
    expect run_command("check odd -", input: "t\n\"now\n  true\"\n") == CommandResult {
      stdout: "now\u{fffd}  true\n  false    a\u{fffd}[2Kb\n",
      stderr: run_on_warning("-", 2, 3),
    }

    // The fast reader takes a row only if it has a line ending.
    expect run_command("check odd -", input: "t\n\u{a0}\u{a0}true     a{each("\n", "")}")
      == CommandResult { stdout: "true     a\n  false    a\u{fffd}[2Kb\n" }
  })
}

// Forty steps name enough of these facts to need two pairs of masks.
const fact_count = 90

// Most of the facts, in any order.
fn any_columns() -> List<Size> {
  var columns = List<Size>()
  for fact in 0..fact_count {
    if Sim.below(8) > 0 { columns.insert(Sim.below(columns.size + 1), fact) }
  }

  columns
}

// The proofs cover the parts, so this is about how they're joined. The expected answers are worked
// out from the truths that were drawn, with no reader, and the fact fN is always the Nth. The
// program numbers facts as the runbook names them, and the columns come in a third order.
test "check prints what the drawn truths give each step" (_seed: u8) with scenarios {
  steps = List.filled_by(sim.one_of([1, 5, 40]), _ => any_precondition(fact_count))
  columns = any_columns()
  var book = "", facts = "t,note{columns.map(fact => ",f{fact}").join("")}\n", expected = ""
  for at, step in steps { book.add("step {at}: {text_of(step)}\n") }

  var truths = List.filled(fact_count, Truth.unknown), cells = columns.map(_ => Text.new())
  for row in 0..1 + Sim.below(8) {
    for _ in 0..if row == 0 { 200 } else { sim.one_of([0, 1, 3, 30]) } {
      at = Sim.below(columns.size)
      truths[columns[at]] = sim.one_of(Truth.all)
      cells[at] = any_spelling_of(truths[columns[at]])
    }

    // A line break leaves the rest of the file to the general reader.
    note = sim.one_of(["", "", "", "true", "true", "\"a,b\"", "\"a\nb\""])
    facts.add("row {row},{note},{cells.join(",")}\n")
    expected.add("row {row}\n")
    for at, step in steps {
      expected.add("  {step.evaluate(truths).word.pad_end(7)}  step {at}\n")
    }
  }

  with_files(book, facts, () => {
    outcome = run_command("check book facts")
    expect outcome.stdout == expected and outcome.exit_code == 0
  })
}
