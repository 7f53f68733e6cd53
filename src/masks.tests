test "each fact goes to its bit in the layout" {
  expect pack([:yes, :unknown, :no], [2, 0, 1, 9]) == Masks { known: 0b0011, values: 0b0010 }
}

test "the last bit works like the first" {
  layout: List<Fact> = List.filled_by(64, bit => bit)
  bit = each(0, 31, 32, 63)
  truth = each(Truth.all)
  var snapshot = List.filled(64, each(Truth.all))
  snapshot[bit] = truth
  masks = pack(snapshot, layout)
  expect MaskTest {}.needing(bit, true).level(masks) == truth.level()
  expect MaskTest {}.needing(bit, false).level(masks) == -truth.level()
}

test "the value of a fact that isn't known is ignored" {
  expect MaskTest {}.needing(0, each(true, false)).level(Masks { known: 0, values: 1 }) == 0
}

test "a test gives the same answer beside others as it does alone" (
  test: MaskTest,
  neighbor: MaskTest,
  lane: Lane64,
  masks: Masks,
  bit: Bit,
) {
  // A test of many facts is nearly always false, so one of a single fact is tried too.
  tried = each(test, MaskTest { ..test, facts: u64(1) << bit })
  var tests = MaskTests.new()
  for other in 0..tests_at_once { tests.set(other, neighbor) }
  tests.set(lane, tried)
  (contradicted, undecided) = tests.run(masks)
  level = if (contradicted >> lane) & 1 == 1 { -1 } else { 1 - Int((undecided >> lane) & 1) }
  expect level == tried.level(masks)
}
