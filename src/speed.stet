// Times the two evaluators on recorded snapshots.
import unicode
import extra/timing
import ./checker { Checker }
import ./masks { Masks }
import ./plain { Tree, level_of }
import ./segment { Snapshot }
import ./truth { Truth }

// Each is the time to answer every step for one snapshot. `compiled` starts from the masks, and
// `with_packing` from the same list of truths as `plain`.
pub data Times { plain: timing.Case, compiled: timing.Case, with_packing: timing.Case }

const plain_name = "plain"
const compiled_name = "compiled"
const with_packing_name = "compiled, with packing"

const rounds = 25

// How long a few snapshots in a row took.
pub data Lap { snapshots: Size, plain_ns: Int, packing_ns: Int, checking_ns: Int }

fn Lap.total_ns(self) -> Int { @plain_ns + @packing_ns + @checking_ns }

// The most that reading the clock, and its resolution, may add to a lap.
const lap_overhead_ns = 100.0

// A lap's time for one snapshot, to compare with another's. The overhead keeps it above zero.
fn pace(lap: Lap, time_of: fn(Lap) -> Int) -> F64 {
  (F64(time_of(lap)) + lap_overhead_ns) / F64(lap.snapshots)
}

// Times that are further apart than this differ by an interruption or by their work.
const max_jitter = 2.0

// On a busy machine, a lap may be interrupted again when it's retimed.
const max_retimings = 3
const retiming_budget_ns = 250_000_000

// An interruption and a brief, costly stretch both make a lap stand out from its neighbors. But
// only the stretch is still there when the lap is timed again, which `retime` does for the laps at
// the positions that it's given.
pub fn drop_interruptions(edit laps: [Lap], retime: fn([Size]) -> List<Lap>) {
  var spent_ns = 0
  for _ in 0..max_retimings {
    suspects = List<Size>.filled_by(laps.size, at => at).filter(at => stands_out(laps, at))
    if suspects.is_empty() or spent_ns > retiming_budget_ns { return }

    for at, again in retime(suspects) {
      edit lap = laps[suspects[at]]
      lap.plain_ns = uninterrupted(lap.plain_ns, again.plain_ns)
      lap.packing_ns = uninterrupted(lap.packing_ns, again.packing_ns)
      lap.checking_ns = uninterrupted(lap.checking_ns, again.checking_ns)
      spent_ns += again.total_ns()
    }
  }
}

fn stands_out(laps: [Lap], at: Size) -> Bool {
  // With no neighbor to go by, a lap is retimed if there's time for that.
  if laps.size == 1 { return laps[at].total_ns() <= retiming_budget_ns }

  laps[max(at - 1, 0)..min(at + 2, laps.size)].any(other => {
    is_far_slower(laps[at], other, lap => lap.plain_ns)
      or is_far_slower(laps[at], other, lap => lap.checking_ns)
      or is_far_slower(laps[at], other, lap => lap.packing_ns + lap.checking_ns)
  })
}

fn is_far_slower(lap: Lap, other: Lap, time_of: fn(Lap) -> Int) -> Bool {
  pace(lap, time_of) > max_jitter * pace(other, time_of)
}

// Always taking the quicker time would favor the laps that are retimed, which are the costly ones.
fn uninterrupted(first_ns: Int, again_ns: Int) -> Int {
  if F64(first_ns) > max_jitter * F64(again_ns) { again_ns } else { first_ns }
}

// A few laps give steadier times if they're repeated. But `by_repeating` goes over them at least
// seven times for each case, on one core, so this keeps it to under a second.
pub fn is_worth_repeating(laps: [Lap]) -> Bool {
  round_ns = laps.sum(lap => lap.total_ns() + lap.checking_ns)
  laps.size < 100 and round_ns <= 75_000_000
}

// Each time is the laps' total, divided by the number of their snapshots.
pub fn from_laps(laps: [Lap]) -> Times {
  require not laps.is_empty()

  Times {
    plain: case_of(plain_name, laps, lap => lap.plain_ns),
    compiled: case_of(compiled_name, laps, lap => lap.checking_ns),
    with_packing: case_of(with_packing_name, laps, lap => lap.packing_ns + lap.checking_ns),
  }
}

// A Case's time is the median of its rounds, and its noise is their spread. Here there's only one
// pass, so the rounds lie in pairs on either side of its average, each pair as far from it as some
// lap is from the next.
fn case_of(name: Str, laps: [Lap], time_of: fn(Lap) -> Int) -> timing.Case {
  snapshots = F64(laps.sum(lap => lap.snapshots))
  average = F64(laps.sum(time_of)) / snapshots
  var samples_ns: List<F64> = [average]
  for pair in 0..rounds / 2 {
    at = pair * laps.size / (rounds / 2)
    change = pace(laps[min(at + 1, laps.size - 1)], time_of) / pace(laps[at], time_of)
    jitter = if 1.0 / max_jitter <= change <= max_jitter { change } else { 1.0 }
    samples_ns.extend([average * jitter, average / jitter])
  }

  timing.Case { name, samples_ns, overhead_ns: lap_overhead_ns * F64(laps.size) / snapshots }
}

// A timed call returns the answer at `returned_step`, or the compiled answers at `returned_word`.
// The optimizer can't see which those are, so it can't skip any.
data Input { truths: [Truth], masks: List<Masks>, returned_step: Size, returned_word: Size }

// Times a short recording by going over all of it in each round.
pub fn by_repeating(steps: [Tree], checker: Checker, snapshots: [Snapshot]) -> Times {
  require not steps.is_empty(), not snapshots.is_empty()

  var workspace = checker.workspace(), prepared = List<Input>()
  for at, snapshot in snapshots {
    checker.pack(snapshot.truths, edit workspace.masks)
    prepared.push(Input {
      truths: snapshot.truths,
      masks: workspace.masks,
      returned_step: at % steps.size,
      returned_word: at % workspace.levels.size,
    })
  }

  var answers = List.filled(steps.size, Truth.unknown)
  inputs = timing.inputs(prepared)
  timed = timing.run(timing.Options { rounds, time_per_case: 100ms }, (edit bench) => {
    bench.time(plain_name, inputs, input => {
      answer_plainly(steps, input.truths, edit answers)
      answers[input.returned_step]
    })

    bench.time(compiled_name, inputs, input => {
      checker.check(input.masks, edit workspace.carries, edit workspace.levels)
      workspace.levels[input.returned_word]
    })

    bench.time(with_packing_name, inputs, input => {
      checker.answer(input.truths, edit workspace)
      workspace.levels[input.returned_word]
    })
  })

  [plain, compiled, with_packing] = timed.cases else panic("three cases were timed")
  Times { plain, compiled, with_packing }
}

pub fn answer_plainly(steps: [Tree], truths: [Truth], edit answers: [Truth]) {
  require answers.size == steps.size
  claim every at, step in steps { answers[at].level() == level_of(step, truths) }

  for at, step in steps { answers[at] = step.evaluate(truths) }
}

pub fn Times.report(self) -> Text {
  rows: List<List<Text>> = [
    ["evaluator", "ns per snapshot", "speedup"],
    [@plain.name, nanoseconds(@plain)],
    [@compiled.name, nanoseconds(@compiled), speedup(@compiled, @plain)],
    [@with_packing.name, nanoseconds(@with_packing), speedup(@with_packing, @plain)],
  ]

  unicode.format_table(rows, [:left, :right, :left])
}

fn nanoseconds(case: timing.Case) -> Text { case.median().to_fixed(1).with_commas() }

// This is the ratio of the two times that are printed, so it's below 1 if `case` is slower.
fn speedup(case: timing.Case, plain: timing.Case) -> Text {
  ratio = (plain.median() / case.median()).to_fixed(2)
  match case.compare(plain) {
    :faster(_) | :slower(_) => "{ratio}x"
    :inconclusive(_) => "{ratio}x, within the noise"
    :too_short => "too quick to measure"
  }
}
