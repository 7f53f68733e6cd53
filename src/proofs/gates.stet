// What a list of gates means, for the proof that it computes its conditions.
part of circuit

// The level of the gate at `at`.
spec fn level_of(gates: [Gate], masks: Masks, at: Int) -> Int {
  require 0 <= at < gates.size

  min(gates[at].test.level(masks), inputs_level(gates, masks, at, gates[at].depth))
}

// The `and` of the opposite of each input that a gate of this depth would have, if it stood at
// `at`.
spec fn inputs_level(gates: [Gate], masks: Masks, at: Int, depth: Int) -> Int {
  decreases at
  claim -1 <= result <= 1

  if not 0 < at <= gates.size { return 1 }
  last = gates[at - 1]
  if last.depth <= depth { return 1 }
  earlier = inputs_level(gates, masks, at - 1, depth)
  if last.depth > depth + 1 { return earlier }
  min(earlier, -min(last.test.level(masks), inputs_level(gates, masks, at - 1, last.depth)))
}

// How many of the first `count` gates are outputs.
spec fn outputs_in(gates: [Gate], count: Int) -> Int {
  decreases count
  claim 0 <= result <= max(count, 0)

  if count <= 0 { return 0 }
  outputs_in(gates, count - 1) + Int(count <= gates.size and gates[count - 1].depth == 0)
}

// Whether depths only fall by one at a time, and end at `last_depth` or less.
spec fn are_nested(gates: [Gate], last_depth: Int) -> Bool {
  (every at in 1..gates.size { gates[at - 1].depth <= gates[at].depth + 1 })
    and (gates.size == 0 or gates[gates.size - 1].depth <= last_depth)
}

// Whether all that `after` adds to `before` feeds a gate of this depth.
spec fn adds_inputs(before: [Gate], after: [Gate], depth: Int) -> Bool {
  before.is_prefix_of(after)
    and are_nested(after, depth + 1)
    and every at in before.size..after.size { after[at].depth > depth }
}

// One run of a finished list of gates. It also follows the gates that there were at any earlier
// point, so what's proved of a gate still holds when more are added.
spec data Run { snapshot: List<Truth>, masks: Masks, gates: List<Gate> }

spec fn Run.follows(self, layout: Layout, gates: [Gate]) -> Bool {
  @masks.stand_for(@snapshot, layout) and gates.is_prefix_of(@gates)
}

spec fn Run.inputs(self, at: Int, depth: Int) -> Int { inputs_level(@gates, @masks, at, depth) }

// The level that `gate` would have if it stood at `at`.
spec fn Run.level_at(self, gate: Gate, at: Int) -> Int {
  min(gate.test.level(@masks), @inputs(at, gate.depth))
}

spec fn Run.level(self, at: Int) -> Int {
  require 0 <= at < @gates.size

  level_of(@gates, @masks, at)
}

// Whether the outputs among the first `count` gates have the conditions' answers, in order.
spec fn Run.answers(self, conditions: [Condition], count: Int) -> Bool {
  count <= @gates.size and every at in 0..count {
    if @gates[at].depth == 0 {
      position = outputs_in(@gates, at)
      position < conditions.size and @level(at) == meaning(conditions[position], @snapshot).level()
    }
  }
}

proof fn deeper_gates_are_passed(gates: [Gate], masks: Masks, start: Int, end: Int, depth: Int) {
  require 0 <= start <= end <= gates.size
  require every at in start..end { gates[at].depth > depth + 1 }
  decreases end

  claim inputs_level(gates, masks, end, depth) == inputs_level(gates, masks, start, depth)

  if start < end { deeper_gates_are_passed(gates, masks, start, end - 1, depth) }
}

proof fn one_more_output(earlier: [Gate], inputs: [Gate], gates: [Gate]) {
  require adds_inputs(earlier, inputs, 0), inputs.is_prefix_of(gates)

  claim outputs_in(gates, inputs.size) == outputs_in(earlier, earlier.size)
}
