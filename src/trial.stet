// Runs both evaluators on every snapshot, with the clock going, and compares their answers.
import cores
import ./audit { Findings }
import ./changes { Changes }
import ./checker { Checker, Workspace, steps_are_counted }
import ./circuit { Levels }
import ./condition { meaning }
import ./masks { Masks }
import ./plain { Tree, level_of }
import ./recording { Recording }
import ./runbook { Step }
import ./segment { ChangeReader, Segment }
import ./speed { Lap, Times }
import ./truth { Truth }

pub data Outcome { times: Times, findings: Findings }

// Whether a step's answer, as written, is ever not the one that `checker` gives it.
pub spec fn ever_disagrees(
  steps: [Step],
  checker: Checker,
  segments: [Segment],
  step: Int,
) -> Bool {
  0 <= step < min(steps.size, checker.conditions().size) and any segment in segments {
    any snapshot in segment.truths {
      meaning(steps[step].precondition, snapshot) != meaning(checker.conditions()[step], snapshot)
    }
  }
}

pub fn run(steps: [Step], checker: Checker, recorded: Recording) -> Outcome {
  require not steps.is_empty(), recorded.count() > 0
  claim every step: Size {
    result.findings.has(step) == ever_disagrees(steps, checker, recorded.segments, step)
  }

  trees = steps.map(step => Tree.of(step.precondition))
  var laps = List<Lap>(), findings = Findings.new()
  results = cores.map(recorded.segments, segment => run_on(segment, trees, checker))
  prove every at, segment in recorded.segments {
    are_found(results[at].1, trees, checker, segment.truths, segment.count)
  }

  prove every at, tree in trees {
    every snapshot: List<Truth> {
      level_of(tree, snapshot) == meaning(steps[at].precondition, snapshot).level()
    }
  }

  for at, (more_laps, found) in results {
    invariant every step: Size {
      findings.has(step) == any done in 0..at { results[done].1.has(step) }
    }

    laps.extend(more_laps)
    findings.add(found)
  }

  Outcome { times: times_of(laps, recorded, trees, checker), findings }
}

fn times_of(take laps: List<Lap>, recorded: Recording, steps: [Tree], checker: Checker) -> Times {
  starts = lap_starts(recorded.segments, steps.size)
  speed.drop_interruptions(edit laps, suspects => cores.map(suspects, at => {
    retime(recorded.segments[starts[at].segment], starts[at].snapshot, steps, checker)
  }))

  if speed.is_worth_repeating(laps) {
    speed.by_repeating(steps, checker, recorded.snapshots())
  } else {
    speed.from_laps(laps)
  }
}

// A lap is long enough that reading the clock doesn't count, and short enough to stay in the cache.
fn lap_size(step_count: Size) -> Size { ((1 << 15) / max(step_count, 1)).clamp(1, 256) }

data LapStart { segment: Size, snapshot: Size }

// Where each of the laps that `run_on` times begins.
fn lap_starts(segments: [Segment], step_count: Size) -> List<LapStart> {
  var starts = List<LapStart>()
  for at, segment in segments {
    for snapshot in 0..segment.count by lap_size(step_count) {
      starts.push(LapStart { segment: at, snapshot })
    }
  }

  starts
}

// One snapshot of a lap, with room for all that's worked out from it.
data Slot { truths: List<Truth>, masks: List<Masks>, plain: List<Truth>, levels: List<Levels> }

fn Slot.new(truths: [Truth], step_count: Size, blank: Workspace) -> Slot {
  Slot {
    truths: copy truths,
    masks: blank.masks,
    plain: List.filled(step_count, Truth.unknown),
    levels: blank.levels,
  }
}

// Whether `findings` has just the steps that disagree in the first `count` of these snapshots.
spec fn are_found(
  findings: Findings,
  steps: [Tree],
  checker: Checker,
  snapshots: [List<Truth>],
  count: Int,
) -> Bool {
  count <= snapshots.size and every step: Size {
    findings.has(step)
      == (step < min(steps.size, checker.conditions().size) and any at in 0..count {
        level_of(steps[step], snapshots[at])
          != meaning(checker.conditions()[step], snapshots[at]).level()
      })
  }
}

spec fn Slot.has_plain_answers(self, steps: [Tree]) -> Bool {
  steps.size == @plain.size
    and every at, step in steps { @plain[at].level() == level_of(step, @truths) }
}

fn run_on(segment: Segment, steps: [Tree], checker: Checker) -> (List<Lap>, Findings) {
  claim are_found(result.1, steps, checker, segment.truths, segment.count)

  blank = checker.workspace()
  var carries = copy blank.carries, levels = copy blank.levels, truths = copy segment.start
  var compiled = checker.answers(levels), scratch = Changes.new()
  var slots =
    List.filled(min(lap_size(steps.size), segment.count), Slot.new(truths, steps.size, blank))

  proof steps_are_counted(checker)
  var changes = segment.change_reader(), laps = List<Lap>(), findings = Findings.new(), done = 0
  while done < segment.count {
    invariant 0 <= done <= segment.count
      and are_found(findings, steps, checker, segment.truths, done)

    edit lap = slots.first_items(segment.count - done)
    for at, edit slot in lap {
      invariant changes.snapshots == segment.truths
        and changes.done() == done + at
        and truths == changes.truths()
      invariant every i in 0..at { lap[i].truths == segment.truths[done + i] }

      changes.advance(edit truths)
      slot.truths.copy_from(truths)
    }

    laps.push(time_lap(edit lap, steps, checker, edit carries))
    for at, slot in lap {
      invariant are_found(findings, steps, checker, segment.truths, done + at)

      checker.update(levels, slot.levels, edit scratch, edit compiled)
      levels.copy_from(slot.levels)
      findings.compare(slot.plain, compiled, () => segment.label(done + at))
    }

    done += lap.size
  }

  (laps, findings)
}

// Times the lap that begins at the snapshot `start` once more.
fn retime(segment: Segment, start: Size, steps: [Tree], checker: Checker) -> Lap {
  var lap = lap_at(segment, start, steps.size, checker), blank = checker.workspace()
  time_lap(edit lap, steps, checker, edit blank.carries)
}

fn lap_at(segment: Segment, start: Size, step_count: Size, checker: Checker) -> List<Slot> {
  require start < segment.count
  claim result.size == min(lap_size(step_count), segment.count - start)
  claim every at, slot in result { slot.truths == segment.truths[start + at] }

  blank = checker.workspace()
  var changes = segment.change_reader(), truths = copy segment.start, lap = List<Slot>()
  for done in 0..min(start + lap_size(step_count), segment.count) {
    invariant changes.snapshots == segment.truths
      and changes.done() == done
      and truths == changes.truths()
    invariant lap.size == max(done - start, 0)
      and every at, slot in lap { slot.truths == segment.truths[start + at] }

    changes.advance(edit truths)
    if done >= start { lap.push(Slot.new(truths, step_count, blank)) }
  }

  lap
}

// Answers each slot's snapshot both ways.
fn time_lap(edit lap: [Slot], steps: [Tree], checker: Checker, edit carries: [Levels]) -> Lap {
  claim every at, slot in lap {
    slot.truths == (old lap)[at].truths
      and slot.has_plain_answers(steps)
      and checker.has_answers(slot.levels, slot.truths)
  }

  start = FineClock.nanos()
  for edit slot in lap { speed.answer_plainly(steps, slot.truths, edit slot.plain) }
  walked = FineClock.nanos()
  for edit slot in lap { checker.pack(slot.truths, edit slot.masks) }
  packed = FineClock.nanos()
  for edit slot in lap { checker.check(slot.masks, edit carries, edit slot.levels) }
  checked = FineClock.nanos()
  Lap {
    snapshots: lap.size,
    plain_ns: walked - start,
    packing_ns: packed - walked,
    checking_ns: checked - packed,
  }
}
