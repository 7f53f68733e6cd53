// Runs both evaluators on every snapshot, with the clock going, and compares their answers.
//
// The recording is gone over once, in laps, and any lap that may have been interrupted is timed
// again. The times are then the laps' averages, unless the recording is short enough to repeat.
import cores
import ./audit { Findings }
import ./averaging
import ./changes { Changes }
import ./checker { Checker, Workspace, steps_are_counted }
import ./circuit { GateBits }
import ./condition { meaning }
import ./interruptions
import ./lap { Lap }
import ./masks { Masks }
import ./plain { Tree, answer_plainly, level_of }
import ./recording { Recording }
import ./repeating
import ./runbook { Step }
import ./segment { ChangeReader, Segment }
import ./speed { Times }
import ./truth { Truth }

pub data Outcome { times: Times, findings: Findings }

// Whether a step's answer, as written, is ever not the one that `checker` gives it.
pub spec fn ever_disagrees(
  steps: [Step],
  checker: Checker,
  segments: [Segment],
  step: Int,
) -> Bool {
  0 <= step < min(steps.size, checker.conditions().size) and any segment in segments {
    any snapshot in segment.truths {
      meaning(steps[step].precondition, snapshot) != meaning(checker.conditions()[step], snapshot)
    }
  }
}

pub fn run(steps: [Step], checker: Checker, recorded: Recording) -> Outcome {
  require not steps.is_empty(), recorded.count() > 0
  claim every step: Size {
    result.findings.has(step) == ever_disagrees(steps, checker, recorded.segments, step)
  }

  trees = steps.map(step => Tree.of(step.precondition))
  segments = recorded.segments[..]
  positions = List<Size>.filled_by(segments.size, at => at)
  passes = cores.map(positions, at => run_on(segments, at, trees, checker))
  prove every at, segment in segments {
    are_found(passes[at].findings, trees, checker, segment.truths, segment.count)
  }

  prove every at, tree in trees {
    every snapshot: List<Truth> {
      level_of(tree, snapshot) == meaning(steps[at].precondition, snapshot).level()
    }
  }

  var whole = Pass {}
  for at, pass in passes {
    invariant every step: Size {
      whole.findings.has(step) == any done in 0..at { passes[done].findings.has(step) }
    }

    whole.laps.extend(pass.laps)
    whole.spans.extend(pass.spans)
    whole.findings.add(pass.findings)
  }

  interruptions.drop_interruptions(edit whole.laps, suspects => {
    cores.map(suspects, at => retime(segments, whole.spans[at], trees, checker))
  })

  times = if repeating.is_worth_repeating(whole.laps) {
    repeating.by_repeating(trees, checker, recorded.snapshots())
  } else {
    averaging.from_laps(whole.laps)
  }

  Outcome { times, findings: take whole.findings }
}

// What came of going over some snapshots once. `spans` says where each lap lay, so that it can be
// timed again.
data Pass { laps: List<Lap> = [], spans: List<Span> = [], findings: Findings = Findings.new() }

// `size` snapshots in a row, from the one at `start` in the segment at `segment`.
data Span { segment: Size, start: Size, size: Size }

// A lap is long enough that reading the clock doesn't count, and short enough to stay in the cache.
fn lap_size(step_count: Size) -> Size { ((1 << 15) / max(step_count, 1)).clamp(1, 256) }

// One snapshot of a lap, with room for all that's worked out from it.
data Slot { truths: List<Truth>, masks: List<Masks>, plain: List<Truth>, gate_bits: List<GateBits> }

fn Slot.new(truths: [Truth], step_count: Size, blank: Workspace) -> Slot {
  Slot {
    truths: copy truths,
    masks: blank.masks,
    plain: List.filled(step_count, Truth.unknown),
    gate_bits: blank.gate_bits,
  }
}

// Whether `findings` has just the steps that disagree in the first `count` of these snapshots.
spec fn are_found(
  findings: Findings,
  steps: [Tree],
  checker: Checker,
  snapshots: [List<Truth>],
  count: Int,
) -> Bool {
  count <= snapshots.size and every step: Size {
    findings.has(step)
      == (step < min(steps.size, checker.conditions().size) and any at in 0..count {
        level_of(steps[step], snapshots[at])
          != meaning(checker.conditions()[step], snapshots[at]).level()
      })
  }
}

spec fn Slot.has_plain_answers(self, steps: [Tree]) -> Bool {
  steps.size == @plain.size
    and every at, step in steps { @plain[at].level() == level_of(step, @truths) }
}

// Goes over the segment at `position`, a lap at a time. Only this decides where the laps lie.
fn run_on(segments: [Segment], position: Size, steps: [Tree], checker: Checker) -> Pass {
  require position < segments.size
  claim are_found(
    result.findings,
    steps,
    checker,
    segments[position].truths,
    segments[position].count,
  )

  segment = segments[position]
  blank = checker.workspace()
  var carries = copy blank.carries, gate_bits = copy blank.gate_bits, truths = copy segment.start
  var compiled = checker.answers(gate_bits), scratch = Changes.new()
  var slots =
    List.filled(min(lap_size(steps.size), segment.count), Slot.new(truths, steps.size, blank))

  proof steps_are_counted(checker)
  var changes = segment.change_reader(), pass = Pass {}, done = 0
  while done < segment.count {
    // The laps so far have covered the first `done` snapshots, and left none of them out.
    invariant 0 <= done <= segment.count
      and are_found(pass.findings, steps, checker, segment.truths, done)

    edit lap = slots.first_items(segment.count - done)
    for at, edit slot in lap {
      invariant changes.snapshots == segment.truths
        and changes.done() == done + at
        and truths == changes.truths()
      invariant every i in 0..at { lap[i].truths == segment.truths[done + i] }

      changes.advance(edit truths)
      slot.truths.copy_from(truths)
    }

    pass.laps.push(time_lap(edit lap, steps, checker, edit carries))
    pass.spans.push(Span { segment: position, start: done, size: lap.size })
    for at, slot in lap {
      invariant are_found(pass.findings, steps, checker, segment.truths, done + at)

      checker.update(gate_bits, slot.gate_bits, edit scratch, edit compiled)
      gate_bits.copy_from(slot.gate_bits)
      pass.findings.compare(slot.plain, compiled, () => segment.label(done + at))
    }

    done += lap.size
  }

  pass
}

fn retime(segments: [Segment], span: Span, steps: [Tree], checker: Checker) -> Lap {
  var blank = checker.workspace(), lap = slots_for(segments, span, steps.size, blank)
  time_lap(edit lap, steps, checker, edit blank.carries)
}

fn slots_for(segments: [Segment], span: Span, step_count: Size, blank: Workspace) -> List<Slot> {
  require span.segment < segments.size, span.start + span.size <= segments[span.segment].count
  claim result.size == span.size
  claim every at, slot in result {
    slot.truths == segments[span.segment].truths[span.start + at]
  }

  segment = segments[span.segment]
  var changes = segment.change_reader(), truths = copy segment.start, lap = List<Slot>()
  for done in 0..span.start + span.size {
    invariant changes.snapshots == segment.truths
      and changes.done() == done
      and truths == changes.truths()
    invariant lap.size == max(done - span.start, 0)
      and every at, slot in lap { slot.truths == segment.truths[span.start + at] }

    changes.advance(edit truths)
    if done >= span.start { lap.push(Slot.new(truths, step_count, blank)) }
  }

  lap
}

// Answers each slot's snapshot both ways.
fn time_lap(edit lap: [Slot], steps: [Tree], checker: Checker, edit carries: [GateBits]) -> Lap {
  claim every at, slot in lap {
    slot.truths == (old lap)[at].truths
      and slot.has_plain_answers(steps)
      and checker.has_answers(slot.gate_bits, slot.truths)
  }

  start = FineClock.nanos()
  for edit slot in lap { answer_plainly(steps, slot.truths, edit slot.plain) }
  walked = FineClock.nanos()
  for edit slot in lap { checker.pack(slot.truths, edit slot.masks) }
  packed = FineClock.nanos()
  for edit slot in lap { checker.check(slot.masks, edit carries, edit slot.gate_bits) }
  checked = FineClock.nanos()
  Lap {
    snapshots: lap.size,
    plain_ns: walked - start,
    packing_ns: packed - walked,
    checking_ns: checked - packed,
  }
}
