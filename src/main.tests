// These tests run the real main on a simulated machine.
import sim
import server/scenarios { CommandResult, run_command, start_command, write_file }
import ./condition { Condition }
import ./helpers { written }
import ./truth { Truth }

const failover = """
  page: not primary_up
  promote: not primary_up and (replica_up or standby_up)
  """

pub const incident = """
  time,primary_up,replica_up,standby_up
  09:00,true,,
  09:14,false,false,unknown
  """

const incident_answers = """
  09:00
    false    page
    false    promote
  09:14
    true     page
    unknown  promote

  """

// The machine starts with a runbook named `book`, and a recording named `facts`.
pub fn with_files(book: Str, facts: Str, scene: fn()) {
  scenarios.run(main, autostart: false, files: [("book", book), ("facts", facts)], scene)
}

pub fn with_tool(scene: fn()) { with_files(failover, incident, scene) }

pub fn refusal(message: Str) -> CommandResult {
  CommandResult { exit_code: 2, stderr: "preconditions: {message}\n" }
}

test "check answers for every step of every snapshot" with scenarios {
  with_tool(() => {
    expect run_command("check book facts") == CommandResult { stdout: incident_answers }
    expect run_command("check book -", input: incident)
      == CommandResult { stdout: incident_answers }
  })
}

test "a fact that's cut off is unknown, and so is that fact or its opposite" with scenarios {
  with_tool(() => {
    write_file("book", "either: fenced or not fenced\nup: disk\n")
    write_file("facts", "time,disk,fenced\n09:00,true,false\n09:01,true,")
    expect run_command("check book facts") == CommandResult {
      stdout: "09:00\n  true     either\n  true     up\n09:01\n  unknown  either\n  true     up\n",
    }
  })
}

pub fn run_on_warning(file: Str, first_line: Int, last_line: Int) -> Text {
  "preconditions: {file}:{first_line}: this row runs on to line {last_line}, so check its quotes\n"
}

// Forty steps name enough of these facts to need two pairs of masks.
const fact_count = 90

fn any_fact() -> Condition { :fact(Sim.below(fact_count)) }

fn any_precondition() -> Condition {
  :any([
    :all([any_fact(), :negation(any_fact())]),
    :all([any_fact(), :any([any_fact(), any_fact()])]),
  ])
}

// Most of the facts, in any order.
fn any_columns() -> List<Size> {
  var columns = List<Size>()
  for fact in 0..fact_count {
    if Sim.below(8) > 0 { columns.insert(Sim.below(columns.size + 1), fact) }
  }

  columns
}

fn any_cell(truth: Truth) -> Text {
  word = if truth == :unknown { sim.one_of(["unknown", ""]) } else { truth.word }
  sim.one_of(["{word}", "{word}", "{word}", " {word} ", "\"{word}\""])
}

// The proofs cover the parts, so this is about how they're joined. The expected answers are worked
// out from the truths that were drawn, with no reader, and the fact fN is always the Nth. The
// program numbers facts as the runbook names them, and the columns come in a third order.
test "check prints what the drawn truths give each step" (_seed: u8) with scenarios {
  steps = List.filled_by(sim.one_of([1, 5, 40]), _ => any_precondition())
  columns = any_columns()
  var book = "", facts = "t,note{columns.map(fact => ",f{fact}").join("")}\n", expected = ""
  for at, step in steps { book.add("step {at}: {written(step)}\n") }

  var truths = List.filled(fact_count, Truth.unknown), cells = columns.map(_ => Text.new())
  for row in 0..1 + Sim.below(8) {
    for _ in 0..if row == 0 { 200 } else { sim.one_of([0, 1, 3, 30]) } {
      at = Sim.below(columns.size)
      truths[columns[at]] = sim.one_of(Truth.all)
      cells[at] = any_cell(truths[columns[at]])
    }

    // A line break leaves the rest of the file to the general reader.
    note = sim.one_of(["", "", "", "true", "true", "\"a,b\"", "\"a\nb\""])
    facts.add("row {row},{note},{cells.join(",")}\n")
    expected.add("row {row}\n")
    for at, step in steps {
      expected.add("  {step.evaluate(truths).word.pad_end(7)}  step {at}\n")
    }
  }

  scenarios.run(main, autostart: false, files: [("book", book), ("facts", facts)], () => {
    outcome = run_command("check book facts")
    expect outcome.stdout == expected and outcome.exit_code == 0
  })
}

test "a name or a label can't forge a line of output" with scenarios {
  with_tool(() => {
    write_file("odd", "a\u{1b}[2Kb: false")
    expect run_command("check odd -", input: "t\n\"now\n  true\"\n") == CommandResult {
      stdout: "now\u{fffd}  true\n  false    a\u{fffd}[2Kb\n",
      stderr: run_on_warning("-", 2, 3),
    }

    // The fast reader takes a row only if it has a line ending.
    expect run_command("check odd -", input: "t\n\u{a0}\u{a0}true     a{each("\n", "")}")
      == CommandResult { stdout: "true     a\n  false    a\u{fffd}[2Kb\n" }
  })
}

// The simulated clock stands still, so test/run.sh looks at real times.
pub const bench_table = """
  evaluator               ns per snapshot  speedup
  plain                               0.0
  compiled                            0.0  too quick to measure
  compiled, with packing              0.0  too quick to measure
  """

test "bench reports the times, and that the answers agree" with scenarios {
  with_tool(() => {
    expect run_command("bench book facts") == CommandResult {
      stdout: "2 steps, 3 facts, 2 snapshots\n\n{bench_table}\n\nNo step's answers disagree.\n",
    }
  })
}

// Gets the second step wrong, as the real compiler never does.
fn bench_with_faulty_compiler() -> u8 {
  book = runbook.parse(failover)
  faulty = Checker.compile([book.steps[0].precondition, :any([])])
  bench(book, faulty, recording.parse(incident, book.fact_names, 2))
}

fn faulty_main() -> u8 {
  bench_with_faulty_compiler() catch _ { panic("the samples are valid") }
}

test "bench names a step that disagrees, and exits with 1" with scenarios {
  scenarios.run(faulty_main, autostart: false, () => {
    outcome = run_command("")
    expect outcome.exit_code == 1
    expect outcome.stdout.lines().last_items(2) == [
      "The answers disagree for 1 step:",
      "  promote: in 1 snapshot, first at 09:14 (plain unknown, compiled false)",
    ]
  })
}

test "with no steps or no snapshots, check succeeds and bench refuses" with scenarios {
  with_tool(() => {
    write_file("empty", "")
    header = incident.lines()[0]
    expect run_command("check empty facts") == CommandResult { stdout: "09:00\n09:14\n" }
    expect run_command("check book -", input: header) == CommandResult {}
    expect run_command("bench empty facts") == refusal("there are no steps to time")
    expect run_command("bench book -", input: header) == refusal("there are no snapshots to time")
  })
}

test "a reader that goes away ends the tool with 141" with scenarios {
  with_tool(() => {
    process = start_command("{each("check", "explain")} book facts")
    process.close_output()
    expect process.wait_for_exit(1m) == 141
  })
}

test "explain gives the reasons for the last snapshot's answers" with scenarios {
  book = """
    restart: drained and backed_up and approved and not frozen
    page: not (up and quiet) or frozen or approved
    resume: up and (drained or quiet) and not backed_up
    log it: true
    never: approved and false
    either: up or true
    """

  facts = """
    time,up,quiet,drained,backed_up,approved,frozen
    10:00,,,,,,
    10:05,true,false,true,false,,true
    """

  expected = """
    10:05
      false    restart
               because backed_up is false, frozen is true
      true     page
               because quiet is false, frozen is true
      true     resume
               because up is true, drained is true, backed_up is false
      true     log it
               whatever the facts are
      false    never
               whatever the facts are
      true     either
               because up is true

    """

  with_tool(() => {
    write_file("book", book)
    expect run_command("explain book -", input: facts) == CommandResult { stdout: expected }
  })
}

const readme_book = """
  # What to do when the primary database stops answering.
  page the on-call: not primary_reachable or not disk_under_90
  trim the logs: primary_reachable and not disk_under_90
  fence the primary: not primary_reachable and not primary_fenced
  promote a replica: primary_fenced and (east_caught_up or west_caught_up)
  """

const readme_facts = """
  time,primary_reachable,disk_under_90,primary_fenced,east_caught_up,west_caught_up
  09:14,false,,false,,
  09:20,false,,true,false,unknown
  09:23,false,,true,false,true
  """

fn explained(book: Str, facts: Str, options: [Text]) -> CommandResult {
  write_file("book", "{book}\n")
  write_file("facts", "{facts}\n")
  run_command("explain book facts {options.map(option => "'{option}'").join(" ")}")
}

test "explain refuses a label that isn't there, and a recording with no snapshots" with scenarios {
  with_tool(() => {
    for label in ["09:2", " 09:20", "time", ""] {
      expect explained(readme_book, readme_facts, ["--at", label])
        == refusal("there's no snapshot \"{label}\"")
    }

    expect explained("a: up", "t,up", []) == refusal("there are no snapshots to explain")
    expect explained("a: up", "t,up", ["--at", "now"]) == refusal("there's no snapshot \"now\"")
  })
}

test "explain matches a label as check prints it" with scenarios {
  (cell, label) = each(
    (" 09:20\u{a0}", "09:20"),
    ("\"a, \"\"b\"\"\"", "a, \"b\""),
    ("a\tb", "a\u{fffd}b"),
    ("-T", "-T"),
    ("", ""),
  )

  with_tool(() => {
    expect explained("a: up", "t,up\n{cell},false\n{cell},true\nlater,false", ["--at", label])
      == CommandResult { stdout: "{label}\n  true     a\n           because up is true\n" }
  })
}

test "with no steps, explain gives just the label" with scenarios {
  with_tool(() => {
    expect explained("", incident, []) == CommandResult { stdout: "09:14\n" }
  })
}

test "explain says what to find out" with scenarios {
  expected = """
    09:20
      true     page the on-call
               because primary_reachable is false
      false    trim the logs
               because primary_reachable is false
      false    fence the primary
               because primary_fenced is true
      unknown  promote a replica
               waits on west_caught_up

    find out
      west_caught_up: 1 waiting, settles 1 if true, 1 if false

    """

  with_tool(() => {
    expect explained(readme_book, readme_facts, ["--at", "09:20"])
      == CommandResult { stdout: expected }
  })
}

test "a step waits on the facts that count as it's written" with scenarios {
  book = """
    masked: (c and off) or a
    order: (b and off) or (a and b)
    both ways: a or not a
    as written: a or (a and b)
    """

  facts = "time,a,b,c,off\nt,,unknown,,false"
  expected = """
    t
      unknown  masked
               waits on a
      unknown  order
               waits on b, a
      unknown  both ways
               waits on a
      unknown  as written
               waits on a, b

    find out
      a: 4 waiting, settles 3 if true, 4 if false
      b: 2 waiting, settles 0 if true, 1 if false

    """

  with_tool(() => {
    expect explained(book, facts, []) == CommandResult { stdout: expected }
  })
}

test "facts are ranked by what they settle, by what waits on them, and by name" with scenarios {
  book = """
    promote: fenced and (west or east)
    reroute: fenced and (west or east) and dns
    wake: not consensus
    rebuild: disk9 and disk10 and Spare
    stop: up and dns
    """

  facts = "time,up,fenced,west,east,dns,disk9,disk10,Spare\nt,false,,,,,,,"
  expected = """
    t
      unknown  promote
               waits on fenced, west, east
      unknown  reroute
               waits on fenced, west, east, dns
      unknown  wake
               waits on consensus
      unknown  rebuild
               waits on disk9, disk10, Spare
      false    stop
               because up is false

    find out
      fenced: 2 waiting, settles 0 if true, 2 if false
      consensus: 1 waiting, settles 1 if true, 1 if false
      Spare: 1 waiting, settles 0 if true, 1 if false
      disk10: 1 waiting, settles 0 if true, 1 if false
      disk9: 1 waiting, settles 0 if true, 1 if false
      dns: 1 waiting, settles 0 if true, 1 if false
      east: 2 waiting, settles 0 if true, 0 if false
      west: 2 waiting, settles 0 if true, 0 if false

    """

  with_tool(() => {
    expect explained(book, facts, []) == CommandResult {
      stdout: expected,
      stderr: "preconditions: facts has no column for consensus, so it's always unknown\n",
    }
  })
}

test "--step shows just the steps named, once each and in order" with scenarios {
  book = """
    fence: not up and approved
    go: approved and dns
    go live: (up or warm) and approved
    """

  facts = "time,up,warm,approved,dns\n09:20,true,true,true,true\n 09:20 ,false,,,\n09:20:30,false,true,false,true"
  expected = """
    09:20
      unknown  fence
               waits on approved
      unknown  go live
               waits on warm, approved

    find out
      approved: 2 waiting, settles 1 if true, 2 if false
      warm: 1 waiting, settles 0 if true, 1 if false

    """

  with_tool(() => {
    expect explained(book, facts, [
      "--step", "go live", "--at", "09:20", "--step", "fence", "--step", "go live",
    ]) == CommandResult { stdout: expected }
  })
}

test "explain refuses a step that isn't there" with scenarios {
  name = each("promote", "Promote a replica", "")
  with_tool(() => {
    expect explained(readme_book, readme_facts, ["--step", "trim the logs", "--step", name])
      == refusal("there's no step \"{name}\"")
  })
}

test "explain matches a step's name as check prints it" with scenarios {
  book = "a\tb: true\nother: up\n-x: false\na\u{1b}b: false"
  expected = """
    now
      true     a\u{fffd}b
               whatever the facts are
      false    -x
               whatever the facts are
      false    a\u{fffd}b
               whatever the facts are

    """

  with_tool(() => {
    expect explained(book, "t,up\nnow,", ["--step", "-x", "--step", "a\u{fffd}b"])
      == CommandResult { stdout: expected }
  })
}

test "explain reads both files whole, whatever is chosen" with scenarios {
  options: List<Text> = ["--at", "09:00", "--step", "page"]
  book = "page: not up\ntrim: full"
  facts = "time,up\n09:00,false"
  wide = List.filled_by(65, i => "f{i}").join(" or ")
  with_tool(() => {
    expect explained(book, "time,up,full\n09:00,false,true\n09:05,false,maybe", options)
      == refusal("facts:3: full is \"maybe\", but must be true, false, unknown or empty")
    expect explained("{book} or", facts, options) == refusal("book:2:14: expected a fact")
    expect explained("{book}\nwide: {wide}", facts, options)
      == refusal("book:3: \"wide\" names 65 facts, but the masks hold 64")
    expect explained(book, facts, options) == CommandResult {
      stdout: "09:00\n  true     page\n           because up is false\n",
      stderr: "preconditions: facts has no column for full, so it's always unknown\n",
    }
  })
}

const reopen = "reopen traffic: db_up and cache_up and queue_up and dns_ok and not frozen"
const outage = "time,db_up,cache_up,queue_up,dns_ok,frozen\n09:14,false,false,false,false,true"

test "--brief stops a reason after three facts" with scenarios {
  start = "09:14\n  false    reopen traffic\n           because "
  first_three = "db_up is false, cache_up is false, queue_up is false"
  with_tool(() => {
    expect explained(reopen, outage, ["--brief"])
      == CommandResult { stdout: "{start}{first_three}\n" }
    expect explained(reopen, outage, [])
      == CommandResult { stdout: "{start}{first_three}, dns_ok is false, frozen is true\n" }
  })
}

test "--brief goes on past three facts until a reason is enough" with scenarios {
  book = """
    go: a and b and c and d
    stop: (not a or not b or not c or not d) and not e
    """

  expected = """
    1
      true     go
               because a is true, b is true, c is true, d is true
      false    stop
               because a is true, b is true, c is true, d is true

    """

  with_tool(() => {
    expect explained(book, "t,a,b,c,d,e\n1,true,true,true,true,true", ["--brief"])
      == CommandResult { stdout: expected }
  })
}

test "--brief may stand anywhere after explain, and takes no value" with scenarios {
  book = "page the on-call: not db_up or dns_ok or disk_full or not cache_up or lagging\n"
  facts = "time,lagging,cache_up,disk_full,dns_ok,db_up\n09:14,true,false,true,false,false\n"
  expected = """
    09:14
      true     page the on-call
               because db_up is false, disk_full is true, cache_up is false

    """

  with_tool(() => {
    write_file("book", book)
    for words in ["--brief book -", "book --brief -", "book - --brief"] {
      expect run_command("explain {words}", input: facts) == CommandResult { stdout: expected }
    }

    expect run_command("explain book - --brief=true", input: facts)
      == refusal("--brief doesn't take a value (see --help)")
  })
}

test "--brief leaves a short reason as it is" with scenarios {
  book = "three: a and b and c\ntwo: not a or not b\none: a or d\nnone: true"
  expected = """
    1
      true     three
               because a is true, b is true, c is true
      false    two
               because a is true, b is true
      true     one
               because a is true
      true     none
               whatever the facts are

    """

  with_tool(() => {
    expect explained(book, "t,a,b,c,d\n1,true,true,true,", ["--brief"])
      == CommandResult { stdout: expected }
  })
}

test "--brief leaves what's waited on, what to find out and the warnings" with scenarios {
  book = "reopen: p and q and r and s and t\nblocked: p and a and b and c and d"
  facts = "time,a,b,c,d,p,q,r,s\n1,false,false,false,false,,,unknown,"
  expected = """
    1
      unknown  reopen
               waits on p, q, r, s, t
      false    blocked
               because a is false, b is false, c is false

    find out
      p: 1 waiting, settles 0 if true, 1 if false
      q: 1 waiting, settles 0 if true, 1 if false
      r: 1 waiting, settles 0 if true, 1 if false
      s: 1 waiting, settles 0 if true, 1 if false
      t: 1 waiting, settles 0 if true, 1 if false

    """

  with_tool(() => {
    expect explained(book, facts, ["--brief"]) == CommandResult {
      stdout: expected,
      stderr: "preconditions: facts has no column for t, so it's always unknown\n",
    }
  })
}

test "--brief works with --at and --step, and keeps their refusals" with scenarios {
  book = "wait: up\npromote: (west or up) and fenced and (east or north) and west and quorum"
  facts = """
    time,up,west,fenced,east,north,quorum
    09:14,true,false,false,false,false,false
    09:20,true,true,true,true,true,true
    """

  expected = """
    09:14
      false    promote
               because west is false, fenced is false, east is false

    """

  with_tool(() => {
    expect explained(book, facts, ["--at", "09:14", "--brief", "--step", "promote"])
      == CommandResult { stdout: expected }
    expect explained(book, facts, ["--brief", "--at", "9"]) == refusal("there's no snapshot \"9\"")
    expect explained(book, facts, ["--brief", "--step", "go"]) == refusal("there's no step \"go\"")
  })
}

test "--brief shortens the reasons of a runbook with over 64 facts" with scenarios {
  hosts = List.filled_by(80, at => "h{at + 1}")
  terms = hosts.map(host => if host == "h70" { "not frozen" } else { host })
  book = "rack one: {terms[..40].join(" and ")}\nrack two: {terms[40..].join(" and ")}"
  down = [23, 31, 38, 40, 66, 72, 79, 80]
  cells = List.filled_by(80, at => "{not down.has(at + 1)}")
  facts = "time,frozen,{hosts.join(",")}\n09:14,true,{cells.join(",")}"
  expected = """
    09:14
      false    rack one
               because h23 is false, h31 is false, h38 is false
      false    rack two
               because h66 is false, frozen is true, h72 is false

    """

  with_tool(() => {
    expect explained(book, facts, ["--brief"]) == CommandResult { stdout: expected }
  })
}

test "only explain has --brief, and its help gives it" with scenarios {
  with_tool(() => {
    expect run_command("{each("check", "bench")} book facts --brief")
      == refusal("unknown option --brief (see --help)")
    expect run_command("explain --help").stdout.contains("\n  --brief ")
  })
}

// A slow model of `explain`, from the rules in NOTES.md. It has the facts of a condition as they're
// written, with repeats, and whether each counts in that place.
fn mentions(condition: Condition, truths: [Truth], is_counted: Bool) -> List<(Size, Bool)> {
  match condition {
    :fact(fact) => [(fact, is_counted)]
    :negation(inner) => mentions(inner, truths, is_counted)
    :all(parts) | :any(parts) => parts.flat_map(part => {
      mentions(part, truths, is_counted and part.evaluate(truths) == condition.evaluate(truths))
    })
  }
}

fn counted_facts(condition: Condition, truths: [Truth]) -> List<Size> {
  all = mentions(condition, truths, true)
  var facts = List<Size>()
  for (fact, _) in all {
    if all.has((fact, true)) { facts.push_unique(fact) }
  }

  facts
}

// The first three facts, and one more for as long as the answer would be lost without the others.
fn brief_facts(condition: Condition, truths: [Truth]) -> List<Size> {
  facts = counted_facts(condition, truths)
  for count in 3..facts.size {
    given = facts[..count]
    known = List.filled_by(truths.size, at => if given.has(at) { truths[at] } else { :unknown })
    if condition.evaluate(known) != :unknown { return given }
  }

  facts
}

fn modeled_reason(condition: Condition, truths: [Truth], is_brief: Bool) -> Text {
  facts = if is_brief { brief_facts(condition, truths) } else { counted_facts(condition, truths) }
  if facts.is_empty() { return "whatever the facts are" }
  match condition.evaluate(truths) {
    :unknown => "waits on {facts.map(fact => "f{fact}").join(", ")}"
    else => "because {facts.map(fact => "f{fact} is {truths[fact].word}").join(", ")}"
  }
}

fn modeled_leads(conditions: [Condition], truths: [Truth]) -> Text {
  unknown = conditions.filter(condition => condition.evaluate(truths) == :unknown)
  if unknown.is_empty() { return "" }

  var lines = List<(Int, Int, Text, Text)>()
  for fact in 0..truths.size {
    waiting = unknown.filter(condition => counted_facts(condition, truths).has(fact))
    settled = [Truth.yes, :no].map(truth => {
      supposed = List.filled_by(truths.size, at => if at == fact { truth } else { truths[at] })
      waiting.count(condition => condition.evaluate(supposed) != :unknown)
    })

    line = "{waiting.size} waiting, settles {settled[0]} if true, {settled[1]} if false"
    if waiting.size > 0 { lines.push((-settled.sum(), -waiting.size, "f{fact}", line)) }
  }

  "\nfind out\n{lines.sorted().map(((_, _, name, line)) => "  {name}: {line}\n").join("")}"
}

// There are enough facts for f10 to come before f2, and the last has no column.
const few_facts = 12

fn any_tree(depth: Int) -> Condition {
  if depth == 0 { return :fact(Sim.below(few_facts)) }

  parts = List.filled_by(sim.one_of([2, 2, 3, 2, 3, 1, 0]), _ => any_tree(Sim.below(depth)))
  tree: Condition = if Sim.below(2) == 0 { :all(parts) } else { :any(parts) }
  if Sim.below(4) == 0 { :negation(tree) } else { tree }
}

test "explain agrees with a slow model, and with check" (_seed: u8) with scenarios {
  steps = List.filled_by(1 + Sim.below(8), _ => any_tree(Sim.below(5)))
  book = List.filled_by(steps.size, at => "step {at}: {written(steps[at])}").join("\n")
  rows = List.filled_by(1 + Sim.below(5), _ => {
    ("t{Sim.below(3)}", List.filled_by(few_facts - 1, _ => sim.one_of(Truth.all)))
  })

  var facts = "t{List.filled_by(few_facts - 1, fact => ",f{fact}").join("")}"
  for (label, cells) in rows { facts.add("\n{label},{cells.map(any_cell).join(",")}") }

  named = List.filled_by(sim.one_of([0, 0, 1, 4]), _ => Sim.below(steps.size))
  var options = List<Text>(), row = rows.size - 1
  for at in named { options.extend(["--step", "step {at}"]) }
  if Sim.below(2) == 0 {
    label = sim.one_of(rows).0
    options.extend(["--at", label])
    while rows[row].0 != label { row -= 1 }
  }

  truths = rows[row].1 + [Truth.unknown]
  shown = List.filled_by(steps.size, at => at).filter(at => named.is_empty() or named.has(at))
  with_tool(() => {
    for is_brief in [false, true] {
      outcome = explained(book, facts, if is_brief { options + ["--brief"] } else { options })
      checked = run_command("check book facts")
      lines = checked.stdout.lines()[row * (steps.size + 1)..]
      expected = "{lines[0]}\n"
        + shown
          .map(at => "{lines[1 + at]}\n           {modeled_reason(steps[at], truths, is_brief)}\n")
          .join("")
        + modeled_leads(shown.map(at => steps[at]), truths)

      expect outcome == CommandResult { stdout: expected, stderr: checked.stderr }
    }
  })
}

// Here the facts are mostly true, so that reasons are long, and often need more than three.
test "brief reasons agree with the slow model" (_seed: u8) {
  truths = List.filled_by(few_facts, _ => sim.one_of([Truth.yes, :yes, :yes, :yes, :no, :unknown]))
  steps = List.filled_by(20, _ => any_tree(3 + Sim.below(3)))
  book = Runbook {
    steps: steps.map(precondition => Step { name: "step", line: 1, precondition }),
    fact_names: Set.of(List.filled_by(few_facts, fact => "f{fact}")),
  }

  lines = explanation.report(book, Snapshot { label: "now", truths }, true).lines()
  for at, step in steps {
    expect lines[2 + 2 * at].trim() == modeled_reason(step, truths, true)
  }
}
