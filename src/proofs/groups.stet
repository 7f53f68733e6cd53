// How a checker's steps and words are shared out among its circuits.
part of checker

spec fn are_starts_of(starts: [Start], circuits: [Circuit]) -> Bool {
  starts.size == circuits.size + 1
    and starts[0] == Start { word: 0, step: 0 }
    and (every at, circuit in circuits {
      starts[at + 1].word == starts[at].word + circuit.word_count()
        and starts[at + 1].step == starts[at].step + circuit.answer_count
    })
    and every later in 0..starts.size {
      every earlier in 0..later {
        starts[earlier].word <= starts[later].word and starts[earlier].step <= starts[later].step
      }
    }
}

// Which of the first `count` circuits has `step`.
spec fn circuit_of(starts: [Start], count: Int, step: Int) -> Int {
  decreases count
  claim if 0 <= count < starts.size and starts[0].step <= step < starts[count].step {
    0 <= result < count and starts[result].step <= step < starts[result + 1].step
  }

  if not 0 < count < starts.size { return 0 }
  if starts[count - 1].step <= step { count - 1 } else { circuit_of(starts, count - 1, step) }
}

proof fn conditions_are_in_order(checker: Checker, count: Int) {
  require 0 <= count <= checker.circuits.size
  decreases count

  spec conditions = conditions_of(checker.circuits[..count])
  claim conditions.size == checker.starts[count].step
  claim every at in 0..count {
    every position, condition in checker.circuits[at].conditions {
      conditions[checker.starts[at].step + position] == condition
    }
  }

  if count > 0 { conditions_are_in_order(checker, count - 1) }
}

pub proof fn steps_are_counted(checker: Checker) {
  claim checker.conditions().size == checker.step_count()

  conditions_are_in_order(checker, checker.circuits.size)
}

// If each circuit has its own answers, every step has its answer.
pub proof fn circuits_answer_for_all(
  checker: Checker,
  gate_bits: [GateBits],
  masks: [Masks],
  snapshot: List<Truth>,
) {
  require checker.is_packing(masks, snapshot), snapshot.size <= 1 << 48
  require every at, circuit in checker.circuits {
    circuit.has_run(checker.part_of(gate_bits, at), masks[at])
  }

  claim checker.has_answers(gate_bits, snapshot)

  conditions_are_in_order(checker, checker.circuits.size)
}

// In a new workspace, every answer is true.
pub proof fn blank_workspace_is_true(checker: Checker, gate_bits: [GateBits]) {
  require every word in gate_bits { word == GateBits {} }

  claim every step in 0..checker.step_count() { checker.answer_in(gate_bits, step) == :yes }
}
