// Times the two evaluators on recorded snapshots.
import unicode
import extra/timing
import ./checker { Checker }
import ./masks { Masks }
import ./segment { Snapshot }
import ./runbook { Step }
import ./truth { Truth }

// Each is the time to answer every step for one snapshot. `compiled` starts from the masks, and
// `with_packing` from the same list of truths as `plain`.
pub data Times { plain: timing.Case, compiled: timing.Case, with_packing: timing.Case }

// A timed call returns the answer of `returned_step`. The optimizer can't see which step that is,
// so it can't skip any.
data Input { truths: [Truth], masks: List<Masks>, returned_step: Size }

const rounds = 25

pub fn measure(steps: [Step], checker: Checker, snapshots: [Snapshot]) -> Times {
  require not steps.is_empty(), not snapshots.is_empty()

  var workspace = checker.workspace(), prepared = List<Input>()
  for at, snapshot in snapshots {
    checker.pack(snapshot.truths, edit workspace.masks)
    prepared.push(Input {
      truths: snapshot.truths,
      masks: workspace.masks,
      returned_step: at % steps.size,
    })
  }

  inputs = timing.inputs(prepared)
  timed = timing.run(timing.Options { rounds }, (edit bench) => {
    bench.time("plain", inputs, input => {
      for at, step in steps {
        workspace.answers[at] = step.precondition.evaluate(input.truths)
      }

      workspace.answers[input.returned_step]
    })

    bench.time("compiled", inputs, input => {
      checker.check(input.masks, edit workspace.wires, edit workspace.answers)
      workspace.answers[input.returned_step]
    })

    bench.time("compiled, with packing", inputs, input => {
      checker.answer(input.truths, edit workspace)
      workspace.answers[input.returned_step]
    })
  })

  [plain, compiled, with_packing] = timed.cases else panic("three cases were timed")
  Times { plain, compiled, with_packing }
}

pub fn Times.report(self) -> Text {
  rows: List<List<Text>> = [
    ["evaluator", "ns per snapshot", "speedup"],
    [@plain.name, nanoseconds(@plain)],
    [@compiled.name, nanoseconds(@compiled), speedup(@compiled, @plain)],
    [@with_packing.name, nanoseconds(@with_packing), speedup(@with_packing, @plain)],
  ]

  unicode.format_table(rows, [:left, :right, :left])
}

fn nanoseconds(case: timing.Case) -> Text { case.median().to_fixed(1).with_commas() }

// This is the ratio of the two times that are printed, so it's below 1 if `case` is slower.
fn speedup(case: timing.Case, plain: timing.Case) -> Text {
  ratio = (plain.median() / case.median()).to_fixed(2)
  match case.compare(plain) {
    :faster(_) | :slower(_) => "{ratio}x"
    :inconclusive(_) => "{ratio}x, within the noise"
    :too_short => "too quick to measure"
  }
}
