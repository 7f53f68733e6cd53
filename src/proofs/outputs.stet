// Why the changes that are read from a circuit's gate bits go to the right conditions.
part of circuit

spec fn Word.has_changed(self, was: GateBits, now: GateBits, lane: Int) -> Bool {
  has_bit(@outputs, lane)
    and (has_bit(was.not_true, lane) != has_bit(now.not_true, lane)
      or has_bit(was.is_false, lane) != has_bit(now.is_false, lane))
}

proof fn outputs_grow(gates: [Gate], fewer: Int, more: Int) {
  require 0 <= fewer <= more
  decreases more

  claim outputs_in(gates, fewer) <= outputs_in(gates, more) <= outputs_in(gates, gates.size)
  claim if fewer >= gates.size { outputs_in(gates, fewer) == outputs_in(gates, more) }
}

// Counting the outputs before a gate gives the position of the condition that it answers.
proof fn output_is_found(circuit: Circuit, gate_bits: [GateBits], at: Size, lane: Lane64) {
  require at < circuit.words.size, gate_bits.size == circuit.words.size
  require has_bit(circuit.words[at].outputs, lane)

  spec position = outputs_in(circuit.gates, 64 * at + lane)
  claim position == circuit.words[at].outputs_before + ones_below(circuit.words[at].outputs, lane)
  claim outputs_in(circuit.gates, 64 * at + lane + 1) == position + 1
  claim circuit.answer_in(gate_bits, position) == gate_bits[at].truth_at(lane)

  gates = circuit.gates
  ones_count_outputs(circuit.words[at], gates, 64 * at, lane)
  found = output_gate(gates, gates.size, position)
  if found < 64 * at + lane { outputs_grow(gates, found + 1, 64 * at + lane) }
  if found > 64 * at + lane { outputs_grow(gates, 64 * at + lane + 1, found) }
}

proof fn unchanged_gates_are_passed(
  circuit: Circuit,
  task: Noting,
  changes: Changes,
  at: Size,
  start: Int,
  end: Int,
) {
  spec (before, after) = (task.before, task.after)

  require at < circuit.words.size, before.size == circuit.words.size, after.size == before.size
  require 0 <= start <= end <= 64, task.first_step >= 0
  require every lane in start..end {
    not circuit.words[at].has_changed(before[at], after[at], lane)
  }

  require circuit.has_noted(task, changes, outputs_in(circuit.gates, 64 * at + start))
  decreases end

  claim circuit.has_noted(task, changes, outputs_in(circuit.gates, 64 * at + end))

  if start < end {
    unchanged_gates_are_passed(circuit, task, changes, at, start, end - 1)
    if has_bit(circuit.words[at].outputs, end - 1) {
      output_is_found(circuit, before, at, end - 1)
      output_is_found(circuit, after, at, end - 1)
    }
  }
}
