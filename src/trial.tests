import ./helpers { recording_of, runbook_of }

const three_rows = "1,true,true\n2,true,\n3,false,true\n"

// The real compiler never disagrees, so this stands in a checker that's made from other text.
fn report_when_compiled_as(compiled_text: Str, rows: Str = three_rows, capacity: Size = 2) -> Text {
  book = runbook_of("page: a\nwait: a or b\nstop: a and b")
  checker = Checker.compile(runbook_of(compiled_text).preconditions())
  recorded = recording_of("t,a,b\n{rows}", book.fact_names, capacity)
  run(book.steps, checker, recorded).findings.report(book.steps)
}

expect report_when_compiled_as("page: a\nwait: a or b\nstop: a and b")
  == "No step's answers disagree.\n"

test "each step that disagrees is listed once, with its first example" {
  expect report_when_compiled_as("page: a\nwait: a and b\nstop: a").lines() == [
    "The answers disagree for 2 steps:",
    "  wait: in 2 snapshots, first at 2 (plain true, compiled unknown)",
    "  stop: in 1 snapshot, first at 2 (plain unknown, compiled true)",
  ]
}

test "a disagreement is found in whichever lap or segment it's in" {
  odd_row = each(0, 255, 256, 299, 300, 399)
  rows = List.filled_by(400, row => "{row},true,{row != odd_row}\n").join("")
  expect report_when_compiled_as("page: a\nwait: a or b\nstop: a", rows, each(3, 300)).lines() == [
    "The answers disagree for 1 step:",
    "  stop: in 1 snapshot, first at {odd_row} (plain false, compiled true)",
  ]
}

test "a name or a label can't forge a line of the findings" {
  book = runbook_of("a\u{1b}b: true")
  recorded = recording_of("t\n\"x\ny\"\n", book.fact_names, 2)
  findings = run(book.steps, Checker.compile([:any([])]), recorded).findings
  expect findings.report(book.steps).lines()[1..]
    == ["  a\u{fffd}b: in 1 snapshot, first at x\u{fffd}y (plain true, compiled false)"]
}

test "a segment's laps are recorded where they lay, and the last may be short" {
  book = runbook_of("page: a")
  segments = recording_of("t,a\n{"1,true\n".repeat(1130)}", book.fact_names, 600).segments
  pass = run_on(segments, 1, [Tree.of(:fact(0))], Checker.compile(book.preconditions()))
  expect pass.laps.map(lap => lap.snapshots) == [256, 256, 18]
  expect pass.spans == [
    Span { segment: 1, start: 0, size: 256 },
    Span { segment: 1, start: 256, size: 256 },
    Span { segment: 1, start: 512, size: 18 },
  ]
}

// Each reading is `tick_ns` after the last, and one of them is a second late.
shared type TickingClock { tick_ns: Int, late_reading: Int, readings: Int = 0 }

TickingClock is FineClock {
  fn nanos(edit self) -> Int {
    @readings += 1
    @readings * @tick_ns + if @readings > @late_reading { 1_000_000_000 } else { 0 }
  }
}

fn times_for(row_count: Size, capacity: Size) -> Times {
  book = runbook_of("page: a")
  recorded = recording_of("t,a\n{"1,true\n".repeat(row_count)}", book.fact_names, capacity)
  run(book.steps, Checker.compile(book.preconditions()), recorded).times
}

// 40 segments of three laps each.
test "every lap is timed, and one that's held up is timed again" {
  with FineClock = TickingClock { tick_ns: 600_000, late_reading: each(1, 6, 11, 200, 479) } {
    times = times_for(40 * 600, 600)
    expect [times.plain_ns, times.compiled.ns, times.with_packing.ns] == [3000.0, 3000.0, 6000.0]
  }
}

// Repeating reads the clock far more often than the four times that a lap does.
test "a recording whose laps are slow is gone over just once, however short it is" {
  lap_count = each(1, 2, 50, 99, 100)
  with FineClock = TickingClock { tick_ns: 100_000_000, late_reading: Int.max_value() } {
    _ = times_for(lap_count * 10, 10)
    expect FineClock.readings == 4 * lap_count
  }
}
