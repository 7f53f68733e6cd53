// Runs both evaluators on every snapshot, with the clock going, and compares their answers.
import cores
import ./audit { Findings }
import ./changes { Changes }
import ./checker { Checker }
import ./circuit { Levels }
import ./masks { Masks }
import ./plain { Tree }
import ./recording { Recording }
import ./runbook { Step }
import ./segment { Segment }
import ./speed { Lap, Times }
import ./truth { Truth }

pub data Outcome { times: Times, findings: Findings }

pub fn run(steps: [Step], checker: Checker, recorded: Recording) -> Outcome {
  require not steps.is_empty(), recorded.count() > 0

  trees = steps.map(step => Tree.of(step.precondition))
  var laps = List<Lap>(), findings = Findings.new()
  for (more_laps, found) in cores.map(
    recorded.segments,
    segment => run_on(segment, trees, checker),
  ) {
    laps.extend(more_laps)
    findings.add(found)
  }

  times = speed.from_laps(laps) else speed.by_repeating(trees, checker, recorded.snapshots())
  Outcome { times, findings }
}

// A lap is long enough that reading the clock doesn't count, and short enough to stay in the cache.
fn lap_size(step_count: Size) -> Size { ((1 << 15) / max(step_count, 1)).clamp(1, 256) }

// One snapshot of a lap, with room for all that's worked out from it.
data Slot { truths: List<Truth>, masks: List<Masks>, plain: List<Truth>, levels: List<Levels> }

fn run_on(segment: Segment, steps: [Tree], checker: Checker) -> (List<Lap>, Findings) {
  var workspace = checker.workspace(), truths = copy segment.start
  var compiled = checker.answers(workspace.levels), scratch = Changes.new()
  var slots = List.filled(min(lap_size(steps.size), segment.count), Slot {
    truths,
    masks: workspace.masks,
    plain: compiled,
    levels: workspace.levels,
  })

  var changes = segment.change_reader(), laps = List<Lap>(), findings = Findings.new(), done = 0
  while done < segment.count {
    edit lap = slots.first_items(segment.count - done)
    for edit slot in lap {
      changes.advance(edit truths)
      slot.truths.copy_from(truths)
    }

    start = FineClock.nanos()
    for edit slot in lap { speed.answer_plainly(steps, slot.truths, edit slot.plain) }
    walked = FineClock.nanos()
    for edit slot in lap { checker.pack(slot.truths, edit slot.masks) }
    packed = FineClock.nanos()
    for edit slot in lap {
      checker.check(slot.masks, edit workspace.carries, edit slot.levels)
    }

    checked = FineClock.nanos()
    laps.push(Lap {
      snapshots: lap.size,
      plain_ns: walked - start,
      packing_ns: packed - walked,
      checking_ns: checked - packed,
    })

    for at, slot in lap {
      checker.update(workspace.levels, slot.levels, edit scratch, edit compiled)
      workspace.levels.copy_from(slot.levels)
      findings.compare(slot.plain, compiled, () => segment.label(done + at))
    }

    done += lap.size
  }

  (laps, findings)
}
