// Follows the answers through a segment. Only the circuits that name a changed fact are run again.
import ./changes { Changes }
import ./checker { Checker }
import ./circuit { Levels }
import ./masks { Bit }
import ./segment { Segment }

// How the answers change from each snapshot to the next. Those of snapshot i end at `ends[i]`, and
// before the first, every answer is true.
pub data History { changes: Changes, ends: List<u32> }

// Where a circuit's words and steps begin, among all of the checker's.
data Start { word: Size, step: Size }

// One of the bits that stand for a fact.
data Use { circuit: Size, bit: Bit }

pub type Tracker { checker: read Checker, starts: List<Start>, uses_by_fact: List<List<Use>> }

pub fn Tracker.new(checker: read Checker, fact_count: Size) -> Tracker {
  var starts = List<Start>(), next = Start { word: 0, step: 0 }
  var uses_by_fact = List.filled(fact_count, List<Use>())
  for at, circuit in checker.circuits {
    starts.push(next)
    next = Start { word: next.word + circuit.word_count(), step: next.step + circuit.answer_count }
    for bit, fact in circuit.layout { uses_by_fact[fact].push(Use { circuit: at, bit }) }
  }

  Tracker { checker, starts, uses_by_fact }
}

pub simd fn Tracker.history(self, segment: Segment) -> History {
  circuits = @checker.circuits
  var workspace = @checker.workspace(), levels_before = copy workspace.levels
  @checker.pack(segment.start, edit workspace.masks)

  var stale = List.filled_by(circuits.size, at => at), is_stale = List.filled(circuits.size, true)
  var facts = segment.change_reader(), changes = Changes.new(), ends = List<u32>()
  for _ in 0..segment.count {
    while facts.next() is some((fact, truth)) {
      for use in @uses_by_fact[fact] {
        workspace.masks[use.circuit].set(use.bit, truth)
        if not replace(edit is_stale[use.circuit], true) { stale.push(use.circuit) }
      }
    }

    for at in stale {
      is_stale[at] = false
      circuit = circuits[at]
      start = @starts[at]
      edit now = workspace.levels[start.word..start.word + circuit.word_count()]
      edit before = levels_before[start.word..start.word + circuit.word_count()]
      circuit.check(workspace.masks[at], edit workspace.carries, edit now)
      changes.make_room(circuit.answer_count)
      circuit.note_changes(before, now, start.step, edit changes)
      before.copy_from(now)
    }

    stale.clear()
    ends.push(u32(changes.count))
  }

  History { changes, ends }
}
