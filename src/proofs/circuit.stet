// The terms and lemmas for proving that gates compute their conditions.
part of circuit

// Each gate reads only wires that come before its own.
spec fn are_in_order(gates: [Gate]) -> Bool {
  every at, gate in gates { gate.left <= at and gate.right <= at }
}

// Whether this gate could be added to the end of `gates`.
spec fn Gate.fits_after(self, gates: [Gate]) -> Bool {
  are_in_order(gates) and @left <= gates.size and @right <= gates.size
}

spec fn level_on(wires: [Level], wire: Int) -> Level { wires.get(wire) else 0 }

spec fn level_in(gate: Gate, masks: Masks, wires: [Level]) -> Int {
  min(gate.test.level(masks), min(level_on(wires, gate.left), level_on(wires, gate.right)))
}

// Whether each gate's wire has the level that the gate gives it.
spec fn are_settled(gates: [Gate], masks: Masks, wires: [Level]) -> Bool {
  level_on(wires, always_true) == 1 and every at, gate in gates {
    level_on(wires, at + 1) == gate.sign * level_in(gate, masks, wires)
  }
}

// One run of the finished circuit. It also follows the gates that there were at any earlier point,
// so what's proved of a gate still holds when more are added.
spec data Run { snapshot: List<Truth>, masks: Masks, wires: List<Level> }

spec fn Run.follows(self, layout: Layout, gates: [Gate]) -> Bool {
  @masks.stand_for(@snapshot, layout) and are_settled(gates, @masks, @wires)
}

spec fn Run.wire(self, wire: Int) -> Level { level_on(@wires, wire) }

spec fn Run.level(self, gate: Gate) -> Int { level_in(gate, @masks, @wires) }

// The level of "each of the first `count` parts is `wanted`".
spec fn weakest(parts: [Condition], count: Int, wanted: Bool, snapshot: [Truth]) -> Int {
  decreases count
  claim -1 <= result <= 1
  claim if 0 <= count <= parts.size {
    (result == 1) == every at in 0..count { signed(meaning(parts[at], snapshot), wanted) == 1 }
  }

  claim if 0 <= count <= parts.size {
    (result == -1) == any at in 0..count { signed(meaning(parts[at], snapshot), wanted) == -1 }
  }

  if not 0 < count <= parts.size { return 1 }
  min(
    weakest(parts, count - 1, wanted, snapshot),
    signed(meaning(parts[count - 1], snapshot), wanted),
  )
}

proof fn earlier_gates_are_settled(earlier: [Gate], gates: [Gate], masks: Masks, wires: [Level]) {
  about earlier.is_prefix_of(gates), are_settled(gates, masks, wires)

  require earlier.is_prefix_of(gates), are_settled(gates, masks, wires)

  claim are_settled(earlier, masks, wires)
}
