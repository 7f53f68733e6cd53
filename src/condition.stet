// A precondition as it was written, and what it means.
import ./masks { signed }
import ./truth { Fact, Truth, negate, recorded, truth_of }

// `all` of nothing is true, and `any` of nothing is false.
pub type Condition = fact(Fact) | negation(Condition) | all(List<Condition>) | any(List<Condition>)

// Kleene's three-valued logic. Every evaluator has to compute this.
pub spec fn meaning(condition: Condition, snapshot: [Truth]) -> Truth {
  match condition {
    :fact(fact) => recorded(fact, snapshot)
    :negation(inner) => negate(meaning(inner, snapshot))
    :all(parts) => {
      if any part in parts { meaning(part, snapshot) == :no } { return :no }
      if every part in parts { meaning(part, snapshot) == :yes } { :yes } else { :unknown }
    }
    :any(parts) => {
      if any part in parts { meaning(part, snapshot) == :yes } { return :yes }
      if every part in parts { meaning(part, snapshot) == :no } { :no } else { :unknown }
    }
  }
}

// The level of "each of the first `count` parts is `wanted`".
pub spec fn weakest(parts: [Condition], count: Int, wanted: Bool, snapshot: [Truth]) -> Int {
  decreases count
  claim -1 <= result <= 1
  claim if 0 <= count <= parts.size {
    (result == 1) == every at in 0..count { signed(meaning(parts[at], snapshot), wanted) == 1 }
  }

  claim if 0 <= count <= parts.size {
    (result == -1) == any at in 0..count { signed(meaning(parts[at], snapshot), wanted) == -1 }
  }

  if not 0 < count <= parts.size { return 1 }
  min(
    weakest(parts, count - 1, wanted, snapshot),
    signed(meaning(parts[count - 1], snapshot), wanted),
  )
}

// The simplest evaluator, which the tests compare the compiled form and plain.Tree with.
pub fn Condition.evaluate(self, snapshot: [Truth]) -> Truth {
  claim result == meaning(self, snapshot)

  match self {
    :fact(fact) => truth_of(fact, snapshot)
    :negation(inner) => negate(inner.evaluate(snapshot))
    :all(parts) => {
      var answer = Truth.yes
      for at, part in parts {
        invariant answer != :no and every i in 0..at { meaning(parts[i], snapshot) != :no }
        invariant (answer == :yes) == every i in 0..at { meaning(parts[i], snapshot) == :yes }

        match part.evaluate(snapshot) {
          :no => return :no
          :unknown => answer = :unknown
          :yes => {}
        }
      }

      answer
    }
    :any(parts) => {
      var answer = Truth.no
      for at, part in parts {
        invariant answer != :yes and every i in 0..at { meaning(parts[i], snapshot) != :yes }
        invariant (answer == :no) == every i in 0..at { meaning(parts[i], snapshot) == :no }

        match part.evaluate(snapshot) {
          :yes => return :yes
          :unknown => answer = :unknown
          :no => {}
        }
      }

      answer
    }
  }
}

pub spec fn names(condition: Condition, fact: Fact) -> Bool {
  match condition {
    :fact(named) => named == fact
    :negation(inner) => names(inner, fact)
    :all(parts) | :any(parts) => any part in parts { names(part, fact) }
  }
}

// Each fact that the condition names, once.
pub fn Condition.facts(self) -> Set<Fact> {
  claim every fact: Fact { result.has(fact) == names(self, fact) }

  var facts = Set<Fact>()
  @add_facts(edit facts)
  facts
}

fn Condition.add_facts(self, edit facts: Set<Fact>) {
  claim every fact: Fact {
    facts.has(fact) == ((old facts).has(fact) or names(self, fact))
  }

  match self {
    :fact(fact) => facts.add(fact)
    :negation(inner) => inner.add_facts(edit facts)
    :all(parts) | :any(parts) => for part in parts { part.add_facts(edit facts) }
  }
}

// Whether `later` agrees with `earlier` on every fact that `earlier` knows.
pub spec fn fills_in(later: [Truth], earlier: [Truth]) -> Bool {
  every at, truth in earlier {
    truth == :unknown or (at < later.size and later[at] == truth)
  }
}

// True stays true and false stays false, whichever unknown facts are filled in, and either way.
pub proof fn definite_answers_last(condition: Condition, earlier: [Truth], later: [Truth]) {
  require fills_in(later, earlier)

  claim if meaning(condition, earlier) != :unknown {
    meaning(condition, later) == meaning(condition, earlier)
  }
}
