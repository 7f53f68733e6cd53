test "each fact goes to its bit in the layout" {
  expect pack([:yes, :unknown, :no], [2, 0, 1, 9]) == Masks { known: 0b0011, values: 0b0010 }
}

test "the last bit works like the first" {
  layout: List<Fact> = List.filled_by(64, bit => bit)
  bit = each(0, 31, 32, 63)
  truth = each(Truth.all)
  var snapshot = List.filled(64, each(Truth.all))
  snapshot[bit] = truth
  masks = pack(snapshot, layout)
  expect MaskTest {}.needing(bit, true).level(masks) == truth.level()
  expect MaskTest {}.needing(bit, false).level(masks) == -truth.level()
}

test "a fact and its opposite are false once the fact is known" {
  test = MaskTest {}.needing(0, true).needing(0, false)
  expect Truth.all.map(truth => test.level(pack([truth], [0]))) == [-1, 0, -1]
}

test "the value of a fact that isn't known is ignored" {
  expect MaskTest {}.needing(0, each(true, false)).level(Masks { known: 0, values: 1 }) == 0
}
