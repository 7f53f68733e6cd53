// Conditions on up to 64 facts, compiled to a flat list of gates.
//
// A gate is the `and` of a mask test and two earlier gates, and may negate that. An `or` is the
// negation of an `and` of opposites. So `a and not b and (c or d)` is two gates:
//
//     wire 1 = not (needs c false, d false)
//     wire 2 = (needs a true, b false) and wire 1
//
// Nothing is multiplied out, so the number of gates grows only in step with the text. Running them
// is one loop, with no branch that depends on the facts.
import ./condition { Condition, meaning, names }
import ./masks { Layout, MaskTest, Masks, signed }
import ./truth { Fact, Level, Truth }

part proofs/circuit

// The gate at position i drives wire i + 1.
type Wire = u32

// An input that isn't connected reads this wire.
const always_true: Wire = 0

data Gate {
  test: MaskTest = MaskTest {},
  left: Wire = always_true,
  right: Wire = always_true,
  sign: Level = 1,
}

pub type Circuit {
  pub readonly layout: Layout,
  pub readonly conditions: ProofOnly<List<Condition>>,
  gates: List<Gate>,
  outputs: List<Wire>,
}
  claim are_in_order(@gates)
  claim @outputs.size == @conditions.size and every output in @outputs { output <= @gates.size }

  // Whenever the gates have been run on a snapshot, each output has its condition's answer.
  claim every run: Run {
    if run.follows(@layout, @gates) {
      every at, output in @outputs {
        run.wire(output) == meaning(@conditions[at], run.snapshot).level()
      }
    }
  }

pub spec fn has_bits_for(layout: Layout, condition: Condition) -> Bool {
  every fact: Fact {
    if names(condition, fact) { layout.has(fact) }
  }
}

pub fn Circuit.compile(conditions: [Condition], take layout: Layout) -> Circuit {
  proved require every condition in conditions { has_bits_for(layout, condition) }
  claim result.conditions == conditions and result.layout == old layout

  var gates = List<Gate>(), outputs = List<Wire>()
  for condition in conditions {
    var gate = Gate {}
    gate.need(condition, true, layout, edit gates)

    // An `or` at the top leaves a gate that would only pass its input along.
    outputs.push(if gate == Gate { left: gate.left } { gate.left } else { add(edit gates, gate) })
  }

  Circuit { layout, conditions: proof_only(conditions), gates, outputs }
}

pub fn Circuit.wire_count(self) -> Int { @gates.size + 1 }

pub fn Circuit.answer_count(self) -> Size {
  claim result == @conditions.size

  @outputs.size
}

// Writes each condition's answer. `wires` is scratch space.
pub fn Circuit.check(self, masks: Masks, edit wires: [Level], edit answers: [Truth]) {
  require wires.size >= @wire_count(), answers.size == @answer_count()
  claim never allocates
  claim never frees
  claim never panics
  claim every snapshot: List<Truth> {
    if masks.stand_for(snapshot, @layout) {
      every at, condition in @conditions { answers[at] == meaning(condition, snapshot) }
    }
  }

  wires[always_true] = 1
  for at, gate in @gates {
    invariant are_settled(@gates[..at], masks, wires)

    wires[at + 1] = gate.sign * gate.level(masks, wires)
  }

  for at, output in @outputs { answers[at] = Truth.at_level(wires[output]) }

  // This call is one of the runs that Circuit's claim is about.
  prove every snapshot: List<Truth> {
    if masks.stand_for(snapshot, @layout) {
      Run { snapshot, masks, wires }.follows(@layout, @gates)
    }
  }
}

// The `and` of the gate's test and inputs, before its sign is applied.
inline fn Gate.level(self, masks: Masks, wires: [Level]) -> Level {
  min(@test.level(masks), min(wires[@left], wires[@right]))
}

// Makes this gate also need `condition` to be `wanted`, and adds any gates that have to feed it.
fn Gate.need(
  edit self,
  condition: Condition,
  wanted: Bool,
  layout: Layout,
  edit gates: List<Gate>,
) {
  proved require @fits_after(gates), has_bits_for(layout, condition)
  claim @fits_after(gates) and (old gates).is_prefix_of(gates) and @sign == old @sign
  claim every run: Run {
    if run.follows(layout, gates) {
      run.level(self) == min(run.level(old self), signed(meaning(condition, run.snapshot), wanted))
    }
  }

  match condition {
    :fact(fact) => {
      bit = layout.find(fact) else never
      @test = @test.needing(bit, wanted)
    }
    :negation(inner) => @need(inner, not wanted, layout, edit gates)
    :all(parts) if wanted => @need_each(parts, true, layout, edit gates)
    :any(parts) if not wanted => @need_each(parts, false, layout, edit gates)
    :all(parts) | :any(parts) => {
      // One part that's `wanted` is enough, so it's only wrong for all of them to be the opposite.
      var opposite = Gate { sign: -1 }
      opposite.need_each(parts, not wanted, layout, edit gates)
      @connect(add(edit gates, opposite), edit gates)
    }
  }
}

fn Gate.need_each(
  edit self,
  parts: [Condition],
  wanted: Bool,
  layout: Layout,
  edit gates: List<Gate>,
) {
  proved require @fits_after(gates), every part in parts { has_bits_for(layout, part) }
  claim @fits_after(gates) and (old gates).is_prefix_of(gates) and @sign == old @sign
  claim every run: Run {
    if run.follows(layout, gates) {
      run.level(self) == min(run.level(old self), weakest(parts, parts.size, wanted, run.snapshot))
    }
  }

  for part in parts {
    invariant @fits_after(gates) and (old gates).is_prefix_of(gates) and @sign == old @sign

    @need(part, wanted, layout, edit gates)
  }
}

// Makes this gate also need `wire`. If both inputs are taken, they move to a gate of their own.
fn Gate.connect(edit self, wire: Wire, edit gates: List<Gate>) {
  proved require wire <= gates.size
  proved require @fits_after(gates)
  claim @fits_after(gates) and (old gates).is_prefix_of(gates) and @sign == old @sign
  claim every run: Run {
    if are_settled(gates, run.masks, run.wires) {
      run.level(self) == min(run.level(old self), run.wire(wire))
    }
  }

  if @right != always_true {
    @right = add(edit gates, Gate { left: @left, right: @right })
  } else {
    @right = @left
  }

  @left = wire
}

// Returns the wire that the new gate drives.
fn add(edit gates: List<Gate>, gate: Gate) -> Wire {
  gates.push(gate)
  u32(gates.size)
}
