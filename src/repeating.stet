// Times a short recording by going over all of it in each of several rounds.
import extra/timing
import ./checker { Checker }
import ./lap { Lap }
import ./masks { Masks }
import ./plain { Tree, answer_plainly }
import ./segment { Snapshot }
import ./speed { Time, Times, Verdict }
import ./truth { Truth }

const rounds = 25

// A few laps give steadier times if they're repeated. But `by_repeating` goes over them at least
// seven times for each case, on one core, so this keeps it to under a second.
pub fn is_worth_repeating(laps: [Lap]) -> Bool {
  round_ns = laps.sum(lap => lap.total_ns() + lap.checking_ns)
  laps.size < 100 and round_ns <= 75_000_000
}

// A timed call returns the answer at `returned_step`, or the compiled answers at `returned_word`.
// The optimizer can't see which those are, so it can't skip any.
data Input { truths: [Truth], masks: List<Masks>, returned_step: Size, returned_word: Size }

pub fn by_repeating(steps: [Tree], checker: Checker, snapshots: [Snapshot]) -> Times {
  require not steps.is_empty(), not snapshots.is_empty()

  var workspace = checker.workspace(), prepared = List<Input>()
  for at, snapshot in snapshots {
    checker.pack(snapshot.truths, edit workspace.masks)
    prepared.push(Input {
      truths: snapshot.truths,
      masks: workspace.masks,
      returned_step: at % steps.size,
      returned_word: at % workspace.levels.size,
    })
  }

  var answers = List.filled(steps.size, Truth.unknown)
  inputs = timing.inputs(prepared)
  timed = timing.run(timing.Options { rounds, time_per_case: 100ms }, (edit bench) => {
    bench.time("plain", inputs, input => {
      answer_plainly(steps, input.truths, edit answers)
      answers[input.returned_step]
    })

    bench.time("compiled", inputs, input => {
      checker.check(input.masks, edit workspace.carries, edit workspace.levels)
      workspace.levels[input.returned_word]
    })

    bench.time("with packing", inputs, input => {
      checker.answer(input.truths, edit workspace)
      workspace.levels[input.returned_word]
    })
  })

  [plain, compiled, with_packing] = timed.cases else panic("three cases were timed")
  from_rounds(plain, compiled, with_packing)
}

// Each time is the median of its rounds.
fn from_rounds(plain: timing.Case, compiled: timing.Case, with_packing: timing.Case) -> Times {
  Times {
    plain_ns: plain.median(),
    compiled: against(plain, compiled),
    with_packing: against(plain, with_packing),
  }
}

fn against(plain: timing.Case, case: timing.Case) -> Time {
  verdict: Verdict = match case.compare(plain) {
    :faster(_) | :slower(_) => :clear
    :inconclusive(_) => :within_noise
    :too_short => :too_quick
  }

  Time { ns: case.median(), verdict }
}
