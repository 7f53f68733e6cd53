// Conditions on up to 64 facts, compiled to a flat list of gates.
//
// A gate is the `and` of a mask test and two earlier gates, and may negate that. An `or` is the
// negation of an `and` of opposites. So `a and not b and (c or d)` is two gates:
//
//     wire 1 = not (needs c false, d false)
//     wire 2 = (needs a true, b false) and wire 1
//
// Nothing is multiplied out, so the number of gates grows only in step with the text. Running them
// is one loop, with no branch that depends on the facts.
import ./condition { Condition }
import ./masks { Layout, MaskTest, Masks }
import ./truth { Level, Truth }

// The gate at position i drives wire i + 1.
type Wire = u32

// An input that isn't connected reads this wire.
const always_true: Wire = 0

data Gate {
  test: MaskTest = MaskTest {},
  left: Wire = always_true,
  right: Wire = always_true,
  sign: Level = 1,
}

pub type Circuit { pub readonly layout: Layout, gates: List<Gate>, outputs: List<Wire> }

// `layout` has to have every fact that the conditions name.
pub fn Circuit.compile(conditions: [Condition], take layout: Layout) -> Circuit {
  var gates = List<Gate>(), outputs = List<Wire>()
  for condition in conditions {
    var gate = Gate {}
    gate.need(condition, true, layout, edit gates)

    // An `or` at the top leaves a gate that would only pass its input along.
    outputs.push(if gate == Gate { left: gate.left } { gate.left } else { add(edit gates, gate) })
  }

  Circuit { layout, gates, outputs }
}

pub fn Circuit.wire_count(self) -> Int { @gates.size + 1 }

pub fn Circuit.answer_count(self) -> Size { @outputs.size }

// Writes each condition's answer. `wires` is scratch space.
pub fn Circuit.check(self, masks: Masks, edit wires: [Level], edit answers: [Truth]) {
  require wires.size >= @wire_count(), answers.size == @answer_count()
  claim never allocates
  claim never frees

  wires[always_true] = 1
  for at, gate in @gates { wires[at + 1] = gate.sign * gate.level(masks, wires) }
  for at, output in @outputs { answers[at] = Truth.at_level(wires[output]) }
}

// The `and` of the gate's test and inputs, before its sign is applied.
inline fn Gate.level(self, masks: Masks, wires: [Level]) -> Level {
  min(@test.level(masks), min(wires[@left], wires[@right]))
}

// Makes this gate also need `condition` to be `wanted`, and adds any gates that have to feed it.
fn Gate.need(
  edit self,
  condition: Condition,
  wanted: Bool,
  layout: Layout,
  edit gates: List<Gate>,
) {
  match condition {
    :fact(fact) => {
      bit = layout.find(fact) else panic("the layout has every fact of the condition")
      @test = @test.needing(bit, wanted)
    }
    :negation(inner) => @need(inner, not wanted, layout, edit gates)
    :all(parts) if wanted => @need_each(parts, true, layout, edit gates)
    :any(parts) if not wanted => @need_each(parts, false, layout, edit gates)
    :all(parts) | :any(parts) => {
      // One part that's `wanted` is enough, so it's only wrong for all of them to be the opposite.
      var opposite = Gate { sign: -1 }
      opposite.need_each(parts, not wanted, layout, edit gates)
      @connect(add(edit gates, opposite), edit gates)
    }
  }
}

fn Gate.need_each(
  edit self,
  parts: [Condition],
  wanted: Bool,
  layout: Layout,
  edit gates: List<Gate>,
) {
  for part in parts { @need(part, wanted, layout, edit gates) }
}

// Makes this gate also need `wire`. If both inputs are taken, they move to a gate of their own.
fn Gate.connect(edit self, wire: Wire, edit gates: List<Gate>) {
  if @right != always_true {
    @right = add(edit gates, Gate { left: @left, right: @right })
  } else {
    @right = @left
  }

  @left = wire
}

// Returns the wire that the new gate drives.
fn add(edit gates: List<Gate>, gate: Gate) -> Wire {
  gates.push(gate)
  u32(gates.size)
}
