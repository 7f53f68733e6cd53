import ./helpers { assignments_of_four_facts, with_few_facts }

test "a tree gives its condition's answer on every assignment" (generated: Condition) {
  condition = with_few_facts(generated, 4)
  tree = Tree.of(condition)
  for snapshot in assignments_of_four_facts() {
    expect tree.evaluate(snapshot) == condition.evaluate(snapshot)
  }
}

test "a fact past the end of a snapshot is unknown" {
  expect Tree.of(:all([:fact(0), :negation(:fact(1))])).evaluate([:yes]) == :unknown
}
