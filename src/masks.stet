// Up to 64 facts as two bit masks, and a test of any number of them at once.
import ./truth { Fact, Level, Truth, recorded, truth_of }

pub const max_facts = 64

pub type Bit = Int where 0 <= it < max_facts

// The fact that each bit stands for.
pub type Layout = List<Fact> where it.size <= max_facts

// A bit of `values` means nothing unless it's also set in `known`.
pub data Masks { known: u64 = 0, values: u64 = 0 }

pub spec fn Masks.truth_at(self, bit: Bit) -> Truth {
  if not has_bit(@known, bit) { :unknown } else if has_bit(@values, bit) { :yes } else { :no }
}

pub spec fn Masks.stand_for(self, snapshot: [Truth], layout: Layout) -> Bool {
  every bit, fact in layout { @truth_at(bit) == recorded(fact, snapshot) }
}

pub fn pack(snapshot: [Truth], layout: Layout) -> Masks {
  claim result.stand_for(snapshot, layout)

  var masks = Masks {}
  for bit, fact in layout {
    truth = truth_of(fact, snapshot)
    masks.known |= u64(truth != :unknown) << bit
    masks.values |= u64(truth == :yes) << bit
  }

  masks
}

// The `and` of some facts and of the opposites of some others. One fact can be in both sets.
pub data MaskTest { needs_true: u64 = 0, needs_false: u64 = 0 }

pub inline fn MaskTest.level(self, masks: Masks) -> Level {
  true_facts = masks.known & masks.values
  false_facts = masks.known & ~masks.values
  unmet = (@needs_true & ~true_facts) | (@needs_false & ~false_facts)
  contradicted = (@needs_true & false_facts) | (@needs_false & true_facts)
  i8(Int(unmet == 0) - Int(contradicted != 0))
}

// Returns a test that also needs the fact at `bit` to be `wanted`.
pub fn MaskTest.needing(self, bit: Bit, wanted: Bool) -> MaskTest {
  claim every masks: Masks {
    result.level(masks) == min(@level(masks), signed(masks.truth_at(bit), wanted))
  }

  if wanted {
    MaskTest { ..self, needs_true: @needs_true | (u64(1) << bit) }
  } else {
    MaskTest { ..self, needs_false: @needs_false | (u64(1) << bit) }
  }
}

// The level of "`truth` is `wanted`".
pub spec fn signed(truth: Truth, wanted: Bool) -> Int {
  if wanted { truth.level() } else { -truth.level() }
}
