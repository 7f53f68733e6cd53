// Which facts a precondition's answer rests on.
import ./condition { Condition, meaning }
import ./truth { Fact, Truth, negate, truth_of }

// Whether `fact` counts toward the answer. That follows the precondition as it's written, so both
// facts count in an unknown `a or (a and b)`.
pub spec fn counts(fact: Fact, condition: Condition, snapshot: [Truth]) -> Bool {
  match condition {
    :fact(named) => named == fact
    :negation(inner) => counts(fact, inner, snapshot)
    :all(parts) | :any(parts) => any part in parts {
      meaning(part, snapshot) == meaning(condition, snapshot) and counts(fact, part, snapshot)
    }
  }
}

pub data Reason { answer: Truth, facts: Set<Fact> }

// The facts are in the order in which the precondition first names them, counted there or not.
pub fn Reason.of(condition: Condition, snapshot: [Truth]) -> Reason {
  claim result.answer == meaning(condition, snapshot)
  claim every fact: Fact { result.facts.has(fact) == counts(fact, condition, snapshot) }

  found = in_any_order(condition, snapshot)
  Reason { answer: found.answer, facts: condition.facts().filter(fact => found.facts.has(fact)) }
}

// This finds the answers on the way up, so that no part of a deep tree is evaluated twice.
fn in_any_order(condition: Condition, snapshot: [Truth]) -> Reason {
  claim result.answer == meaning(condition, snapshot)
  claim every fact: Fact { result.facts.has(fact) == counts(fact, condition, snapshot) }

  match condition {
    :fact(fact) => Reason { answer: truth_of(fact, snapshot), facts: Set.of([fact]) }
    :negation(inner) => {
      Reason { answer, facts } = in_any_order(inner, snapshot)
      Reason { answer: negate(answer), facts }
    }
    :all(parts) => of_parts(parts, :no, snapshot)
    :any(parts) => of_parts(parts, :yes, snapshot)
  }
}

// One part that's `decisive` settles the whole: false for an `and`, and true for an `or`.
fn of_parts(parts: [Condition], decisive: Truth, snapshot: [Truth]) -> Reason {
  var whole = Reason { answer: negate(decisive), facts: Set() }
  for part in parts {
    found = in_any_order(part, snapshot)
    if found.answer == whole.answer {
      whole.facts.add_all(found.facts)
    } else if found.answer == decisive or whole.answer == negate(decisive) {
      whole = found
    }
  }

  whole
}
