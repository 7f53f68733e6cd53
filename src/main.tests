// These tests run the real main on a simulated machine.
import sim
import server/scenarios { CommandResult, run_command, start_command, write_file }
import ./condition { Condition }
import ./helpers { written }
import ./truth { Truth }

const failover = """
  page: not primary_up
  promote: not primary_up and (replica_up or standby_up)
  """

pub const incident = """
  time,primary_up,replica_up,standby_up
  09:00,true,,
  09:14,false,false,unknown
  """

const incident_answers = """
  09:00
    false    page
    false    promote
  09:14
    true     page
    unknown  promote

  """

// The machine starts with a runbook named `book`, and a recording named `facts`.
pub fn with_files(book: Str, facts: Str, scene: fn()) {
  scenarios.run(main, autostart: false, files: [("book", book), ("facts", facts)], scene)
}

pub fn with_tool(scene: fn()) { with_files(failover, incident, scene) }

pub fn refusal(message: Str) -> CommandResult {
  CommandResult { exit_code: 2, stderr: "preconditions: {message}\n" }
}

test "check answers for every step of every snapshot" with scenarios {
  with_tool(() => {
    expect run_command("check book facts") == CommandResult { stdout: incident_answers }
    expect run_command("check book -", input: incident)
      == CommandResult { stdout: incident_answers }
  })
}

test "a fact that's cut off is unknown, and so is that fact or its opposite" with scenarios {
  with_tool(() => {
    write_file("book", "either: fenced or not fenced\nup: disk\n")
    write_file("facts", "time,disk,fenced\n09:00,true,false\n09:01,true,")
    expect run_command("check book facts") == CommandResult {
      stdout: "09:00\n  true     either\n  true     up\n09:01\n  unknown  either\n  true     up\n",
    }
  })
}

pub fn run_on_warning(file: Str, first_line: Int, last_line: Int) -> Text {
  "preconditions: {file}:{first_line}: this row runs on to line {last_line}, so check its quotes\n"
}

// Forty steps name enough of these facts to need two pairs of masks.
const fact_count = 90

fn any_fact() -> Condition { :fact(Sim.below(fact_count)) }

fn any_precondition() -> Condition {
  :any([
    :all([any_fact(), :negation(any_fact())]),
    :all([any_fact(), :any([any_fact(), any_fact()])]),
  ])
}

// Most of the facts, in any order.
fn any_columns() -> List<Size> {
  var columns = List<Size>()
  for fact in 0..fact_count {
    if Sim.below(8) > 0 { columns.insert(Sim.below(columns.size + 1), fact) }
  }

  columns
}

pub fn any_cell(truth: Truth) -> Text {
  word = if truth == :unknown { sim.one_of(["unknown", ""]) } else { truth.word }
  sim.one_of(["{word}", "{word}", "{word}", " {word} ", "\"{word}\""])
}

// The proofs cover the parts, so this is about how they're joined. The expected answers are worked
// out from the truths that were drawn, with no reader, and the fact fN is always the Nth. The
// program numbers facts as the runbook names them, and the columns come in a third order.
test "check prints what the drawn truths give each step" (_seed: u8) with scenarios {
  steps = List.filled_by(sim.one_of([1, 5, 40]), _ => any_precondition())
  columns = any_columns()
  var book = "", facts = "t,note{columns.map(fact => ",f{fact}").join("")}\n", expected = ""
  for at, step in steps { book.add("step {at}: {written(step)}\n") }

  var truths = List.filled(fact_count, Truth.unknown), cells = columns.map(_ => Text.new())
  for row in 0..1 + Sim.below(8) {
    for _ in 0..if row == 0 { 200 } else { sim.one_of([0, 1, 3, 30]) } {
      at = Sim.below(columns.size)
      truths[columns[at]] = sim.one_of(Truth.all)
      cells[at] = any_cell(truths[columns[at]])
    }

    // A line break leaves the rest of the file to the general reader.
    note = sim.one_of(["", "", "", "true", "true", "\"a,b\"", "\"a\nb\""])
    facts.add("row {row},{note},{cells.join(",")}\n")
    expected.add("row {row}\n")
    for at, step in steps {
      expected.add("  {step.evaluate(truths).word.pad_end(7)}  step {at}\n")
    }
  }

  scenarios.run(main, autostart: false, files: [("book", book), ("facts", facts)], () => {
    outcome = run_command("check book facts")
    expect outcome.stdout == expected and outcome.exit_code == 0
  })
}

test "a name or a label can't forge a line of output" with scenarios {
  with_tool(() => {
    write_file("odd", "a\u{1b}[2Kb: false")
    expect run_command("check odd -", input: "t\n\"now\n  true\"\n") == CommandResult {
      stdout: "now\u{fffd}  true\n  false    a\u{fffd}[2Kb\n",
      stderr: run_on_warning("-", 2, 3),
    }

    // The fast reader takes a row only if it has a line ending.
    expect run_command("check odd -", input: "t\n\u{a0}\u{a0}true     a{each("\n", "")}")
      == CommandResult { stdout: "true     a\n  false    a\u{fffd}[2Kb\n" }
  })
}

// The simulated clock stands still, so test/run.sh looks at real times.
pub const bench_table = """
  evaluator               ns per snapshot  speedup
  plain                               0.0
  compiled                            0.0  too quick to measure
  compiled, with packing              0.0  too quick to measure
  """

test "bench reports the times, and that the answers agree" with scenarios {
  with_tool(() => {
    expect run_command("bench book facts") == CommandResult {
      stdout: "2 steps, 3 facts, 2 snapshots\n\n{bench_table}\n\nNo step's answers disagree.\n",
    }
  })
}

// Gets the second step wrong, as the real compiler never does.
fn bench_with_faulty_compiler() -> u8 {
  book = runbook.parse(failover)
  faulty = Checker.compile([book.steps[0].precondition, :any([])])
  bench(book, faulty, recording.parse(incident, book.fact_names, 2))
}

fn faulty_main() -> u8 {
  bench_with_faulty_compiler() catch _ { panic("the samples are valid") }
}

test "bench names a step that disagrees, and exits with 1" with scenarios {
  scenarios.run(faulty_main, autostart: false, () => {
    outcome = run_command("")
    expect outcome.exit_code == 1
    expect outcome.stdout.lines().last_items(2) == [
      "The answers disagree for 1 step:",
      "  promote: in 1 snapshot, first at 09:14 (plain unknown, compiled false)",
    ]
  })
}

test "with no steps or no snapshots, check succeeds and bench refuses" with scenarios {
  with_tool(() => {
    write_file("empty", "")
    header = incident.lines()[0]
    expect run_command("check empty facts") == CommandResult { stdout: "09:00\n09:14\n" }
    expect run_command("check book -", input: header) == CommandResult {}
    expect run_command("bench empty facts") == refusal("there are no steps to time")
    expect run_command("bench book -", input: header) == refusal("there are no snapshots to time")
  })
}

test "a reader that goes away ends the tool with 141" with scenarios {
  with_tool(() => {
    process = start_command("{each("check", "explain")} book facts")
    process.close_output()
    expect process.wait_for_exit(1m) == 141
  })
}

test "explain gives the reasons for the last snapshot's answers" with scenarios {
  book = """
    restart: drained and backed_up and approved and not frozen
    page: not (up and quiet) or frozen or approved
    resume: up and (drained or quiet) and not backed_up
    log it: true
    never: approved and false
    either: up or true
    """

  facts = """
    time,up,quiet,drained,backed_up,approved,frozen
    10:00,,,,,,
    10:05,true,false,true,false,,true
    """

  expected = """
    10:05
      false    restart
               because backed_up is false, frozen is true
      true     page
               because quiet is false, frozen is true
      true     resume
               because up is true, drained is true, backed_up is false
      true     log it
               whatever the facts are
      false    never
               whatever the facts are
      true     either
               because up is true

    """

  with_tool(() => {
    write_file("book", book)
    expect run_command("explain book -", input: facts) == CommandResult { stdout: expected }
  })
}

const readme_book = """
  # What to do when the primary database stops answering.
  page the on-call: not primary_reachable or not disk_under_90
  trim the logs: primary_reachable and not disk_under_90
  fence the primary: not primary_reachable and not primary_fenced
  promote a replica: primary_fenced and (east_caught_up or west_caught_up)
  """

const readme_facts = """
  time,primary_reachable,disk_under_90,primary_fenced,east_caught_up,west_caught_up
  09:14,false,,false,,
  09:20,false,,true,false,unknown
  09:23,false,,true,false,true
  """

pub fn explained(book: Str, facts: Str, options: [Text]) -> CommandResult {
  write_file("book", "{book}\n")
  write_file("facts", "{facts}\n")
  run_command("explain book facts {options.map(option => "'{option}'").join(" ")}")
}

test "explain refuses a label that isn't there, and a recording with no snapshots" with scenarios {
  with_tool(() => {
    for label in ["09:2", " 09:20", "time", ""] {
      expect explained(readme_book, readme_facts, ["--at", label])
        == refusal("there's no snapshot \"{label}\"")
    }

    expect explained("a: up", "t,up", []) == refusal("there are no snapshots to explain")
    expect explained("a: up", "t,up", ["--at", "now"]) == refusal("there's no snapshot \"now\"")
  })
}

test "explain matches a label as check prints it" with scenarios {
  (cell, label) = each(
    (" 09:20\u{a0}", "09:20"),
    ("\"a, \"\"b\"\"\"", "a, \"b\""),
    ("a\tb", "a\u{fffd}b"),
    ("-T", "-T"),
    ("", ""),
  )

  with_tool(() => {
    expect explained("a: up", "t,up\n{cell},false\n{cell},true\nlater,false", ["--at", label])
      == CommandResult { stdout: "{label}\n  true     a\n           because up is true\n" }
  })
}

test "with no steps, explain gives just the label" with scenarios {
  with_tool(() => {
    expect explained("", incident, []) == CommandResult { stdout: "09:14\n" }
  })
}

test "explain says what to find out" with scenarios {
  expected = """
    09:20
      true     page the on-call
               because primary_reachable is false
      false    trim the logs
               because primary_reachable is false
      false    fence the primary
               because primary_fenced is true
      unknown  promote a replica
               waits on west_caught_up

    find out
      west_caught_up: 1 waiting, settles 1 if true, 1 if false

    """

  with_tool(() => {
    expect explained(readme_book, readme_facts, ["--at", "09:20"])
      == CommandResult { stdout: expected }
  })
}

test "a step waits on the facts that count as it's written" with scenarios {
  book = """
    masked: (c and off) or a
    order: (b and off) or (a and b)
    both ways: a or not a
    as written: a or (a and b)
    """

  facts = "time,a,b,c,off\nt,,unknown,,false"
  expected = """
    t
      unknown  masked
               waits on a
      unknown  order
               waits on b, a
      unknown  both ways
               waits on a
      unknown  as written
               waits on a, b

    find out
      a: 4 waiting, settles 3 if true, 4 if false
      b: 2 waiting, settles 0 if true, 1 if false

    """

  with_tool(() => {
    expect explained(book, facts, []) == CommandResult { stdout: expected }
  })
}

test "facts are ranked by what they settle, by what waits on them, and by name" with scenarios {
  book = """
    promote: fenced and (west or east)
    reroute: fenced and (west or east) and dns
    wake: not consensus
    rebuild: disk9 and disk10 and Spare
    stop: up and dns
    """

  facts = "time,up,fenced,west,east,dns,disk9,disk10,Spare\nt,false,,,,,,,"
  expected = """
    t
      unknown  promote
               waits on fenced, west, east
      unknown  reroute
               waits on fenced, west, east, dns
      unknown  wake
               waits on consensus
      unknown  rebuild
               waits on disk9, disk10, Spare
      false    stop
               because up is false

    find out
      fenced: 2 waiting, settles 0 if true, 2 if false
      consensus: 1 waiting, settles 1 if true, 1 if false
      Spare: 1 waiting, settles 0 if true, 1 if false
      disk10: 1 waiting, settles 0 if true, 1 if false
      disk9: 1 waiting, settles 0 if true, 1 if false
      dns: 1 waiting, settles 0 if true, 1 if false
      east: 2 waiting, settles 0 if true, 0 if false
      west: 2 waiting, settles 0 if true, 0 if false

    """

  with_tool(() => {
    expect explained(book, facts, []) == CommandResult {
      stdout: expected,
      stderr: "preconditions: facts has no column for consensus, so it's always unknown\n",
    }
  })
}

test "--step shows just the steps named, once each and in order" with scenarios {
  book = """
    fence: not up and approved
    go: approved and dns
    go live: (up or warm) and approved
    """

  facts = "time,up,warm,approved,dns\n09:20,true,true,true,true\n 09:20 ,false,,,\n09:20:30,false,true,false,true"
  expected = """
    09:20
      unknown  fence
               waits on approved
      unknown  go live
               waits on warm, approved

    find out
      approved: 2 waiting, settles 1 if true, 2 if false
      warm: 1 waiting, settles 0 if true, 1 if false

    """

  with_tool(() => {
    expect explained(book, facts, [
      "--step", "go live", "--at", "09:20", "--step", "fence", "--step", "go live",
    ]) == CommandResult { stdout: expected }
  })
}

test "explain refuses a step that isn't there" with scenarios {
  name = each("promote", "Promote a replica", "")
  with_tool(() => {
    expect explained(readme_book, readme_facts, ["--step", "trim the logs", "--step", name])
      == refusal("there's no step \"{name}\"")
  })
}

test "explain matches a step's name as check prints it" with scenarios {
  book = "a\tb: true\nother: up\n-x: false\na\u{1b}b: false"
  expected = """
    now
      true     a\u{fffd}b
               whatever the facts are
      false    -x
               whatever the facts are
      false    a\u{fffd}b
               whatever the facts are

    """

  with_tool(() => {
    expect explained(book, "t,up\nnow,", ["--step", "-x", "--step", "a\u{fffd}b"])
      == CommandResult { stdout: expected }
  })
}

test "explain reads both files whole, whatever is chosen" with scenarios {
  options: List<Text> = ["--at", "09:00", "--step", "page"]
  book = "page: not up\ntrim: full"
  facts = "time,up\n09:00,false"
  wide = List.filled_by(65, i => "f{i}").join(" or ")
  with_tool(() => {
    expect explained(book, "time,up,full\n09:00,false,true\n09:05,false,maybe", options)
      == refusal("facts:3: full is \"maybe\", but must be true, false, unknown or empty")
    expect explained("{book} or", facts, options) == refusal("book:2:14: expected a fact")
    expect explained("{book}\nwide: {wide}", facts, options)
      == refusal("book:3: \"wide\" names 65 facts, but the masks hold 64")
    expect explained(book, facts, options) == CommandResult {
      stdout: "09:00\n  true     page\n           because up is false\n",
      stderr: "preconditions: facts has no column for full, so it's always unknown\n",
    }
  })
}
