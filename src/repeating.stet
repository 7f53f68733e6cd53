// Times a short recording by going over all of it in each of several rounds.
import extra/timing
import ./checker { Checker }
import ./lap { Lap }
import ./masks { Masks }
import ./plain { Tree, answer_plainly }
import ./segment { Snapshot }
import ./speed { Time, Times, Verdict }
import ./truth { Truth }

const rounds = 25

// With this many laps, one pass already gives steady times.
const enough_laps = 100

// However slow a round is, extra/timing runs one to warm up and at least six more, on one core.
// This keeps those seven well under a second.
const max_round_ns = 75_000_000

// `laps` are from one pass over the whole recording.
pub fn is_worth_repeating(laps: [Lap]) -> Bool {
  // A round has the three cases of `by_repeating`, so it checks both with and without packing.
  round_ns = laps.sum(lap => lap.plain_ns + lap.checking_ns + lap.with_packing_ns())
  laps.size < enough_laps and round_ns <= max_round_ns
}

// A timed call returns the answer at `returned_step`, or the compiled answers at `returned_word`.
// The optimizer can't see which those are, so it can't skip any.
data Input { truths: [Truth], masks: List<Masks>, returned_step: Size, returned_word: Size }

pub fn by_repeating(steps: [Tree], checker: Checker, snapshots: [Snapshot]) -> Times {
  require not steps.is_empty(), not snapshots.is_empty()

  var workspace = checker.workspace(), prepared = List<Input>()
  for at, snapshot in snapshots {
    checker.pack(snapshot.truths, edit workspace.masks)
    prepared.push(Input {
      truths: snapshot.truths,
      masks: workspace.masks,
      returned_step: at % steps.size,
      returned_word: at % workspace.gate_bits.size,
    })
  }

  var answers = List.filled(steps.size, Truth.unknown)
  inputs = timing.inputs(prepared)
  timed = timing.run(timing.Options { rounds, time_per_case: 100ms }, (edit bench) => {
    bench.time("plain", inputs, input => {
      answer_plainly(steps, input.truths, edit answers)
      answers[input.returned_step]
    })

    bench.time("compiled", inputs, input => {
      checker.check(input.masks, edit workspace.carries, edit workspace.gate_bits)
      workspace.gate_bits[input.returned_word]
    })

    bench.time("with packing", inputs, input => {
      checker.answer(input.truths, edit workspace)
      workspace.gate_bits[input.returned_word]
    })
  })

  [plain, compiled, with_packing] = timed.cases else panic("three cases were timed")
  from_rounds(plain, compiled, with_packing)
}

// Each time is the median of its rounds.
fn from_rounds(plain: timing.Case, compiled: timing.Case, with_packing: timing.Case) -> Times {
  Times {
    plain_ns: plain.median(),
    compiled: against(plain, compiled),
    with_packing: against(plain, with_packing),
  }
}

fn against(plain: timing.Case, case: timing.Case) -> Time {
  verdict: Verdict = match case.compare(plain) {
    :faster(_) | :slower(_) => :clear
    :inconclusive(_) => :within_noise
    :too_short => :too_quick
  }

  Time { ns: case.median(), verdict }
}
