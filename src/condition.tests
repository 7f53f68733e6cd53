const both = Condition.all([:fact(0), :fact(1)])
const either = Condition.any([:fact(0), :fact(1)])

// The rows and the columns are in the order false, unknown, true.
fn truth_table(condition: Condition) -> List<Text> {
  Truth.all.map(a => Truth.all.map(b => condition.evaluate([a, b]).word).join(" "))
}

expect truth_table(both) == ["false false false", "false unknown unknown", "false unknown true"]
expect truth_table(either) == ["false unknown true", "unknown unknown true", "true true true"]
expect Truth.all.map(a => Condition.negation(:fact(0)).evaluate([a])) == [:yes, :unknown, :no]

test "all of nothing is true, and any of nothing is false" {
  expect Condition.all([]).evaluate([]) == :yes
  expect Condition.any([]).evaluate([]) == :no
}

test "a fact past the end of a snapshot is unknown" { expect both.evaluate([:yes]) == :unknown }

test "a fact or its opposite is unknown until the fact is known" {
  condition = Condition.any([:fact(0), :negation(:fact(0))])
  expect Truth.all.map(a => condition.evaluate([a])) == [:yes, :unknown, :yes]
}
