// Up to 64 facts as two bit masks, and a test of any number of them at once.
import masks as bit_masks { Lane64, bitmask_x64 }
import ./truth { Fact, Truth, recorded, truth_of }

pub const max_facts = 64

pub type Bit = Int where 0 <= it < max_facts

// The fact that each bit stands for.
pub type Layout = List<Fact> where it.size <= max_facts

// A bit of `values` means nothing unless it's also set in `known`.
pub data Masks { known: u64 = 0, values: u64 = 0 }

pub spec fn Masks.truth_at(self, bit: Bit) -> Truth {
  if not has_bit(@known, bit) { :unknown } else if has_bit(@values, bit) { :yes } else { :no }
}

pub spec fn Masks.stand_for(self, snapshot: [Truth], layout: Layout) -> Bool {
  every bit, fact in layout { @truth_at(bit) == recorded(fact, snapshot) }
}

pub fn pack(snapshot: [Truth], layout: Layout) -> Masks {
  claim result.stand_for(snapshot, layout)

  var masks = Masks {}
  for bit, fact in layout {
    truth = truth_of(fact, snapshot)
    masks.known |= u64(truth != :unknown) << bit
    masks.values |= u64(truth == :yes) << bit
  }

  masks
}

pub inline fn Masks.set(edit self, bit: Bit, truth: Truth) {
  claim every other: Bit {
    @truth_at(other) == if other == bit { truth } else { (old self).truth_at(other) }
  }

  others = ~(u64(1) << bit)
  @known = (@known & others) | (u64(truth != :unknown) << bit)
  @values = (@values & others) | (u64(truth == :yes) << bit)
}

// The `and` of some facts and of the opposites of some others. `wanted` has the value that each of
// `facts` must have.
pub data MaskTest { facts: u64 = 0, wanted: u64 = 0 }

// What the test comes to. `MaskTests.run` is proved to work this out for many at once.
pub fn MaskTest.level(self, masks: Masks) -> Int {
  if (masks.values ^ @wanted) & @facts & masks.known != 0 { return -1 }
  if @facts & ~masks.known != 0 { 0 } else { 1 }
}

pub fn MaskTest.needs(self, bit: Bit, wanted: Bool) -> Bool {
  (@facts >> bit) & 1 == 1 and (@wanted >> bit) & 1 == u64(wanted)
}

// Returns a test that also needs the fact at `bit` to be `wanted`.
pub fn MaskTest.needing(self, bit: Bit, wanted: Bool) -> MaskTest {
  require not @needs(bit, not wanted)
  claim every masks: Masks {
    result.level(masks) == min(@level(masks), signed(masks.truth_at(bit), wanted))
  }

  mask = u64(1) << bit
  MaskTest { facts: @facts | mask, wanted: if wanted { @wanted | mask } else { @wanted & ~mask } }
}

// The level of "`truth` is `wanted`".
pub spec fn signed(truth: Truth, wanted: Bool) -> Int {
  if wanted { truth.level() } else { -truth.level() }
}

pub const tests_at_once = 64

// Tests that run side by side. Each row has the same byte of every test's mask, so that one vector
// instruction works on all the tests, and their results need no narrowing.
pub type MaskTests { facts: [[u8; tests_at_once]; 8], wanted: [[u8; tests_at_once]; 8] }

pub spec fn MaskTests.has(self, lane: Lane64, test: MaskTest) -> Bool {
  every row in 0..8 {
    @facts[row][lane] == byte_of(test.facts, row)
      and @wanted[row][lane] == byte_of(test.wanted, row)
  }
}

// A test that hasn't been set is always true.
pub fn MaskTests.new() -> MaskTests {
  claim every lane: Lane64 { result.has(lane, MaskTest {}) }

  MaskTests { facts: [[0; tests_at_once]; 8], wanted: [[0; tests_at_once]; 8] }
}

pub fn MaskTests.set(edit self, lane: Lane64, test: MaskTest) {
  claim @has(lane, test)
  claim every other: Lane64, kept: MaskTest {
    if other != lane and (old self).has(other, kept) { @has(other, kept) }
  }

  for row in 0..8 {
    @facts[row][lane] = byte_of(test.facts, row)
    @wanted[row][lane] = byte_of(test.wanted, row)
  }
}

// Returns a bit for each test that's false, and then one for each that names an unknown fact.
pub inline fn MaskTests.run(self, masks: Masks) -> (u64, u64) {
  claim every lane: Lane64, test: MaskTest {
    if @has(lane, test) {
      has_bit(result.0, lane) == (test.level(masks) == -1)
        and (has_bit(result.0, lane) or has_bit(result.1, lane)) == (test.level(masks) != 1)
    }
  }

  var wrong = [u8(0); tests_at_once], unknown = [u8(0); tests_at_once]
  for row in 0..8 {
    invariant every lane in 0..tests_at_once {
      (wrong[lane] != 0) == any done in 0..row { @wrong_in(done, lane, masks) != 0 }
    }

    invariant every lane in 0..tests_at_once {
      (unknown[lane] != 0) == any done in 0..row { @unknown_in(done, lane, masks) != 0 }
    }

    (known, values) = (byte_of(masks.known, row), byte_of(masks.values, row))
    spec wrong_before = wrong
    for lane in 0..tests_at_once {
      // The lanes before this one have taken in the row, and the rest are as they were.
      invariant every k in 0..tests_at_once {
        wrong[k]
          == if k < lane { wrong_before[k] | @wrong_in(row, k, masks) } else { wrong_before[k] }
      }

      wrong[lane] |= (values ^ @wanted[row][lane]) & @facts[row][lane] & known
      unknown[lane] |= @facts[row][lane] & ~known
    }
  }

  prove every lane: Lane64, test: MaskTest {
    if @has(lane, test) {
      (wrong[lane] != 0) == (test.level(masks) == -1)
        and (wrong[lane] != 0 or unknown[lane] != 0) == (test.level(masks) != 1)
    }
  } by {
    rows_add_up(self, lane, test, masks)
  }

  (bitmask_x64(lane => wrong[lane] != 0), bitmask_x64(lane => unknown[lane] != 0))
}

inline fn byte_of(mask: u64, position: Int) -> u8 {
  require 0 <= position < 8

  u8.wrap(mask >> (8 * position))
}

// The facts of one row that are known to be the wrong way for the test in `lane`.
spec fn MaskTests.wrong_in(self, row: Int, lane: Int, masks: Masks) -> u8 {
  require 0 <= row < 8, 0 <= lane < tests_at_once

  (byte_of(masks.values, row) ^ @wanted[row][lane]) & @facts[row][lane] & byte_of(masks.known, row)
}

spec fn MaskTests.unknown_in(self, row: Int, lane: Int, masks: Masks) -> u8 {
  require 0 <= row < 8, 0 <= lane < tests_at_once

  @facts[row][lane] & ~byte_of(masks.known, row)
}

proof fn rows_add_up(tests: MaskTests, lane: Lane64, test: MaskTest, masks: Masks) {
  require tests.has(lane, test)

  claim (any row in 0..8 { tests.wrong_in(row, lane, masks) != 0 }) == (test.level(masks) == -1)
  claim (any row in 0..8 { tests.unknown_in(row, lane, masks) != 0 })
    == (test.facts & ~masks.known != 0)

  prove (any row in 0..8 {
    (byte_of(masks.values, row) ^ byte_of(test.wanted, row))
        & byte_of(test.facts, row)
        & byte_of(masks.known, row)
      != 0
  }) == (test.level(masks) == -1) by bits
}
