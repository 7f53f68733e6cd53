// What's known of an answer when only the first facts of its reason are.
part of reason

// Leaving facts out may lose a true or a false, but never gives another.
proof fn fewer_facts_never_reverse(facts: Set<Fact>, condition: Condition, snapshot: [Truth]) {
  claim every count: Size {
    meaning(condition, only_first(count, facts, snapshot)) == :unknown
      or meaning(condition, only_first(count, facts, snapshot)) == meaning(condition, snapshot)
  }
}

// If the facts given settle the answer while the others are unknown, it stays whatever those are.
proof fn first_facts_are_enough(
  given: Set<Fact>,
  count: Size,
  facts: Set<Fact>,
  condition: Condition,
  snapshot: [Truth],
) {
  require count <= facts.size
  require every fact in facts.keys()[..count] { given.has(fact) }
  require meaning(condition, only_first(count, facts, snapshot)) != :unknown

  claim every other: List<Truth> {
    if every fact in given { recorded(fact, other) == recorded(fact, snapshot) } {
      meaning(condition, other) == meaning(condition, only_first(count, facts, snapshot))
    }
  }
}
