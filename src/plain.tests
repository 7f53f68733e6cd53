import ./helpers { with_few_facts }

test "a tree gives its condition's answer on every assignment" (generated: Condition) {
  condition = with_few_facts(generated, 4)
  tree = Tree.of(condition)
  for number in 0..81 {
    snapshot = [1, 3, 9, 27].map(place => Truth.all[number / place % 3])
    expect tree.evaluate(snapshot) == condition.evaluate(snapshot)
  }
}

test "a fact past the end of a snapshot is unknown" {
  expect Tree.of(:all([:fact(0), :negation(:fact(1))])).evaluate([:yes]) == :unknown
}
