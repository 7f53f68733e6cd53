import ./recording
import ./runbook

// The real compiler never disagrees, so this stands in a checker that's made from other text.
fn report_when_compiled_as(compiled_text: Str) -> Text {
  book = runbook.parse("page: a\nwait: a or b\nstop: a and b")
  checker = Checker.compile(runbook.parse(compiled_text).preconditions())
  recorded = recording.parse("t,a,b\n1,true,true\n2,true,\n3,false,true\n", book.fact_names, 2)
  report(disagreements(book.steps, checker, recorded.snapshots()))
}

expect report_when_compiled_as("page: a\nwait: a or b\nstop: a and b")
  == "No step's answers disagree.\n"

test "each step that disagrees is listed once, with its first example" {
  expect report_when_compiled_as("page: a\nwait: a and b\nstop: a").lines() == [
    "The answers disagree for 2 steps:",
    "  wait: in 2 snapshots, first at 2 (plain true, compiled unknown)",
    "  stop: in 1 snapshot, first at 2 (plain unknown, compiled true)",
  ]
}
