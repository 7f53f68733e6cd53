// Times the two evaluators on recorded snapshots.
import unicode
import extra/timing
import ./checker { Checker }
import ./masks { Masks }
import ./plain { Tree, level_of }
import ./segment { Snapshot }
import ./truth { Truth }

// Each is the time to answer every step for one snapshot. `compiled` starts from the masks, and
// `with_packing` from the same list of truths as `plain`.
pub data Times { plain: timing.Case, compiled: timing.Case, with_packing: timing.Case }

const plain_name = "plain"
const compiled_name = "compiled"
const with_packing_name = "compiled, with packing"

const rounds = 25

// How long a few snapshots in a row took.
pub data Lap { snapshots: Size, plain_ns: Int, packing_ns: Int, checking_ns: Int }

const min_laps_per_round = 4

// The most that reading the clock, and its resolution, may add to a lap.
const lap_overhead_ns = 100.0

// Deals the laps out to the rounds in turn, so that each round has some from all through the
// recording. Returns none if there are too few for that.
pub fn from_laps(laps: [Lap]) -> Times? {
  if laps.size < rounds * min_laps_per_round { return none }
  Times {
    plain: case_of(plain_name, laps, lap => lap.plain_ns),
    compiled: case_of(compiled_name, laps, lap => lap.checking_ns),
    with_packing: case_of(with_packing_name, laps, lap => lap.packing_ns + lap.checking_ns),
  }
}

fn case_of(name: Str, laps: [Lap], time_of: fn(Lap) -> Int) -> timing.Case {
  samples_ns = List.filled_by(rounds, round => {
    var time = 0, snapshots = 0
    for at in round..laps.size by rounds {
      time += time_of(laps[at])
      snapshots += laps[at].snapshots
    }

    F64(time) / F64(snapshots)
  })

  overhead_ns = lap_overhead_ns * F64(laps.size) / F64(laps.sum(lap => lap.snapshots))
  timing.Case { name, samples_ns, overhead_ns }
}

// A timed call returns the answer at `returned_step`, or the compiled answers at `returned_word`.
// The optimizer can't see which those are, so it can't skip any.
data Input { truths: [Truth], masks: List<Masks>, returned_step: Size, returned_word: Size }

// Times a recording that's too short to share out among the rounds, by going over all of it in
// each.
pub fn by_repeating(steps: [Tree], checker: Checker, snapshots: [Snapshot]) -> Times {
  require not steps.is_empty(), not snapshots.is_empty()

  var workspace = checker.workspace(), prepared = List<Input>()
  for at, snapshot in snapshots {
    checker.pack(snapshot.truths, edit workspace.masks)
    prepared.push(Input {
      truths: snapshot.truths,
      masks: workspace.masks,
      returned_step: at % steps.size,
      returned_word: at % workspace.levels.size,
    })
  }

  var answers = List.filled(steps.size, Truth.unknown)
  inputs = timing.inputs(prepared)
  timed = timing.run(timing.Options { rounds, time_per_case: 100ms }, (edit bench) => {
    bench.time(plain_name, inputs, input => {
      answer_plainly(steps, input.truths, edit answers)
      answers[input.returned_step]
    })

    bench.time(compiled_name, inputs, input => {
      checker.check(input.masks, edit workspace.carries, edit workspace.levels)
      workspace.levels[input.returned_word]
    })

    bench.time(with_packing_name, inputs, input => {
      checker.answer(input.truths, edit workspace)
      workspace.levels[input.returned_word]
    })
  })

  [plain, compiled, with_packing] = timed.cases else panic("three cases were timed")
  Times { plain, compiled, with_packing }
}

pub fn answer_plainly(steps: [Tree], truths: [Truth], edit answers: [Truth]) {
  require answers.size == steps.size
  claim every at, step in steps { answers[at].level() == level_of(step, truths) }

  for at, step in steps { answers[at] = step.evaluate(truths) }
}

pub fn Times.report(self) -> Text {
  rows: List<List<Text>> = [
    ["evaluator", "ns per snapshot", "speedup"],
    [@plain.name, nanoseconds(@plain)],
    [@compiled.name, nanoseconds(@compiled), speedup(@compiled, @plain)],
    [@with_packing.name, nanoseconds(@with_packing), speedup(@with_packing, @plain)],
  ]

  unicode.format_table(rows, [:left, :right, :left])
}

fn nanoseconds(case: timing.Case) -> Text { case.median().to_fixed(1).with_commas() }

// This is the ratio of the two times that are printed, so it's below 1 if `case` is slower.
fn speedup(case: timing.Case, plain: timing.Case) -> Text {
  ratio = (plain.median() / case.median()).to_fixed(2)
  match case.compare(plain) {
    :faster(_) | :slower(_) => "{ratio}x"
    :inconclusive(_) => "{ratio}x, within the noise"
    :too_short => "too quick to measure"
  }
}
