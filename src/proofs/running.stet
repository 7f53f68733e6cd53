// Why running a circuit's words gives each gate its level.
part of circuit

spec fn GateBits.has(self, lane: Int, level: Int) -> Bool {
  has_bit(@not_true, lane) == (level != 1) and has_bit(@is_false, lane) == (level == -1)
}

spec fn GateBits.truth_at(self, lane: Int) -> Truth {
  match Int(has_bit(@not_true, lane)) + Int(has_bit(@is_false, lane)) {
    0 => :yes
    1 => :unknown
    else => :no
  }
}

// Whether these are the levels of the gates in the word that begins at `first`.
spec fn GateBits.are_for(self, gates: [Gate], masks: Masks, first: Int) -> Bool {
  first >= 0 and every lane in 0..64 {
    first + lane >= gates.size or @has(lane, level_of(gates, masks, first + lane))
  }
}

// A carry has just one level, in its lowest bits.
spec fn GateBits.carries(self, level: Int) -> Bool {
  @not_true == u64(level != 1) and @is_false == u64(level == -1)
}

// Where a word is in its circuit: it begins with the gate at `first`.
spec data Place { gates: List<Gate>, deepest: Int, first: Int }

spec fn Circuit.place_of(self, word: Int) -> Place {
  Place { gates: @gates, deepest: @depth, first: 64 * word }
}

spec fn Word.is_at(self, place: Place) -> Bool {
  @holds(place.gates, place.first)
    and are_nested(place.gates, 0)
    and every gate in place.gates { gate.depth <= place.deepest }
}

// Whether each depth's carry is the level of the inputs that come before `lane`.
spec fn Place.has_carries(self, carries: [GateBits], masks: Masks, lane: Int) -> Bool {
  @deepest <= carries.size and every depth in 0..@deepest {
    carries[depth].carries(inputs_level(@gates, masks, @first + lane, depth))
  }
}

// Whether the join at `depth` is still to run, once `done` joins have.
spec fn Word.is_yet_to_join(self, done: Size, depth: Int) -> Bool {
  any at in done..@joins.size { @joins[at].depth == depth }
}

// A carry is for the start of the word until its depth's join has run, and then for the end.
spec fn Word.has_carries_after(
  self,
  done: Size,
  place: Place,
  masks: Masks,
  carries: [GateBits],
) -> Bool {
  place.deepest <= carries.size and every depth in 0..place.deepest {
    at = if @is_yet_to_join(done, depth) { place.first } else { place.first + 64 }
    carries[depth].carries(inputs_level(place.gates, masks, at, depth))
  }
}

// A gate has just its test's level until its depth's join has run.
spec fn Word.has_levels_after(
  self,
  done: Size,
  place: Place,
  masks: Masks,
  gate_bits: GateBits,
) -> Bool {
  every lane in 0..64 {
    at = place.first + lane
    if 0 <= at < place.gates.size {
      gate = place.gates[at]
      is_waiting = @is_yet_to_join(done, gate.depth)
      gate_bits.has(
        lane,
        if is_waiting { gate.test.level(masks) } else { level_of(place.gates, masks, at) },
      )
    }
  }
}

// A depth that has no join has nothing to wait for.
proof fn joins_can_start(
  word: Word,
  place: Place,
  masks: Masks,
  carries: [GateBits],
  gate_bits: GateBits,
) {
  require word.is_at(place), place.has_carries(carries, masks, 0)
  require every lane: Lane64, test: MaskTest {
    if word.tests.has(lane, test) { gate_bits.has(lane, test.level(masks)) }
  }

  claim word.has_carries_after(0, place, masks, carries)
  claim word.has_levels_after(0, place, masks, gate_bits)

  (gates, first) = (place.gates, place.first)
  prove every depth: Size {
    if is_idle(gates, first, depth) {
      inputs_level(gates, masks, first + 64, depth) == inputs_level(gates, masks, first, depth)
    }
  } by {
    idle_word_keeps_inputs(gates, masks, first, depth)
  }

  prove every lane in 0..64 {
    if first + lane < gates.size and not word.is_yet_to_join(0, gates[first + lane].depth) {
      level_of(gates, masks, first + lane) == gates[first + lane].test.level(masks)
    }
  } by {
    prove is_idle(gates, first, gates[first + lane].depth)
  }
}

// Each depth is joined once, and after the depth of its inputs.
proof fn joins_go_upward(word: Word, place: Place, at: Size) {
  require word.is_at(place), at < word.joins.size

  spec joined = word.joins[at].depth
  claim word.is_yet_to_join(at, joined) and not word.is_yet_to_join(at, joined + 1)
  claim every depth: Size {
    word.is_yet_to_join(at + 1, depth) == (depth != joined and word.is_yet_to_join(at, depth))
  }
}

// Whether there's a marked input below `lane`, with none of the join's gates in between. `carry` is
// 1 if that's so at the start of the word.
spec fn Join.reaches(self, marked: u64, carry: u64, lane: Int) -> Bool {
  decreases lane

  if lane <= 0 { return carry == 1 }
  if has_bit(@gates, lane - 1) { return false }
  (has_bit(marked, lane - 1) and has_bit(@inputs, lane - 1)) or @reaches(marked, carry, lane - 1)
}

spec fn Join.sum(self, marked: u64, carry: u64) -> u64 { ~@gates +% ((marked & @inputs) | carry) }

// Whether working out `sum` carries a one into `lane`.
spec fn Join.carries_into(self, marked: u64, carry: u64, lane: Int) -> Bool {
  sum = @sum(marked, carry)
  if lane == 0 { return carry == 1 }
  if lane == 64 { sum < ~@gates } else { has_bit(sum ^ ~@gates ^ (marked & @inputs), lane) }
}

proof fn one_lane_of_the_sum(join: Join, marked: u64, carry: u64, lane: Int) {
  require join.gates & join.inputs == 0, carry <= 1, 0 <= lane < 64

  claim join.carries_into(marked, carry, lane + 1)
    == (not has_bit(join.gates, lane)
      and ((has_bit(marked, lane) and has_bit(join.inputs, lane))
        or join.carries_into(marked, carry, lane))) by bits
  claim has_bit(join.sum(marked, carry) & join.gates, lane)
    == (has_bit(join.gates, lane) and join.carries_into(marked, carry, lane)) by bits
}

proof fn sum_carries_inputs(join: Join, marked: u64, carry: u64) {
  require join.gates & join.inputs == 0, carry <= 1

  claim every lane in 0..64 {
    has_bit(join.sum(marked, carry) & join.gates, lane)
      == (has_bit(join.gates, lane) and join.reaches(marked, carry, lane))
  }

  claim (join.sum(marked, carry) < ~join.gates) == join.reaches(marked, carry, 64)

  prove every lane in 0..65 {
    join.carries_into(marked, carry, lane) == join.reaches(marked, carry, lane)
  } by {
    if lane > 0 { one_lane_of_the_sum(join, marked, carry, lane - 1) }
  }
}

// Once a join's inputs have their levels, what reaches each lane is the level of its inputs.
proof fn join_gives_inputs(
  join: Join,
  gates: [Gate],
  masks: Masks,
  first: Int,
  gate_bits: GateBits,
  carry: GateBits,
) {
  require 0 <= first < gates.size, are_nested(gates, 0), join.marks(gates, first)
  require carry.carries(inputs_level(gates, masks, first, join.depth))
  require every lane in 0..64 {
    if is_at_depth(gates, first + lane, join.depth + 1) {
      gate_bits.has(lane, level_of(gates, masks, first + lane))
    }
  }

  claim join.gates & join.inputs == 0
  claim every lane in 0..65 {
    level = inputs_level(gates, masks, first + lane, join.depth)
    join.reaches(~gate_bits.not_true, carry.is_false, lane) == (level == -1)
      and join.reaches(~gate_bits.is_false, carry.not_true, lane) == (level != 1)
  }
}

proof fn idle_word_keeps_inputs(gates: [Gate], masks: Masks, first: Int, depth: Size) {
  require first >= 0, are_nested(gates, 0), is_idle(gates, first, depth)

  claim inputs_level(gates, masks, first + 64, depth) == inputs_level(gates, masks, first, depth)

  prove every lane in 0..65 {
    inputs_level(gates, masks, first + lane, depth) == inputs_level(gates, masks, first, depth)
  }
}

// Where the output at `position` is, among the first `count` gates.
spec fn output_gate(gates: [Gate], count: Int, position: Int) -> Int {
  decreases count
  claim result >= 0
  claim if 0 <= position < outputs_in(gates, count) {
    result < count and is_at_depth(gates, result, 0) and outputs_in(gates, result) == position
  }

  if count <= 0 { return 0 }
  if outputs_in(gates, count - 1) <= position {
    count - 1
  } else {
    output_gate(gates, count - 1, position)
  }
}

proof fn output_has_answer(
  circuit: Circuit,
  gate_bits: [GateBits],
  masks: Masks,
  snapshot: List<Truth>,
  position: Size,
) {
  require gate_bits.size == circuit.words.size
  require every at in 0..gate_bits.size { gate_bits[at].are_for(circuit.gates, masks, 64 * at) }
  require masks.stand_for(snapshot, circuit.layout), position < circuit.answer_count

  claim circuit.answer_in(gate_bits, position) == meaning(circuit.conditions[position], snapshot)

  gate = output_gate(circuit.gates, circuit.gates.size, position)
  run = Run { snapshot, masks, gates: circuit.gates }
  prove run.follows(circuit.layout, circuit.gates)
  prove run.level(gate) == meaning(circuit.conditions[position], snapshot).level()
  prove gate_bits[gate / 64].are_for(circuit.gates, masks, 64 * (gate / 64))
  prove gate_bits[gate / 64].has(gate % 64, level_of(circuit.gates, masks, gate))
}
