// Which facts a precondition's answer rests on.
import ./condition { Condition, definite_answers_last, fills_in, meaning, names }
import ./truth { Fact, Truth, negate, recorded, truth_of }

part proofs/brevity

// Whether `fact` counts toward the answer. That follows the precondition as it's written, so both
// facts count in an unknown `a or (a and b)`.
pub spec fn counts(fact: Fact, condition: Condition, snapshot: [Truth]) -> Bool {
  claim if result { names(condition, fact) }

  match condition {
    :fact(named) => named == fact
    :negation(inner) => counts(fact, inner, snapshot)
    :all(parts) | :any(parts) => any part in parts {
      meaning(part, snapshot) == meaning(condition, snapshot) and counts(fact, part, snapshot)
    }
  }
}

pub data Reason { answer: Truth, facts: Set<Fact> }

// The facts are in the order in which the precondition first names them, counted there or not.
pub fn Reason.of(condition: Condition, snapshot: [Truth]) -> Reason {
  claim result.answer == meaning(condition, snapshot)
  claim every fact: Fact { result.facts.has(fact) == counts(fact, condition, snapshot) }

  found = in_any_order(condition, snapshot)
  Reason { answer: found.answer, facts: condition.facts().filter(fact => found.facts.has(fact)) }
}

// This finds the answers on the way up, so that no part of a deep tree is evaluated twice.
fn in_any_order(condition: Condition, snapshot: [Truth]) -> Reason {
  claim result.answer == meaning(condition, snapshot)
  claim every fact: Fact { result.facts.has(fact) == counts(fact, condition, snapshot) }

  match condition {
    :fact(fact) => Reason { answer: truth_of(fact, snapshot), facts: Set.of([fact]) }
    :negation(inner) => {
      Reason { answer, facts } = in_any_order(inner, snapshot)
      Reason { answer: negate(answer), facts }
    }
    :all(parts) => of_parts(parts, :no, snapshot)
    :any(parts) => of_parts(parts, :yes, snapshot)
  }
}

// One part that's `decisive` settles the whole: false for an `and`, and true for an `or`.
fn of_parts(parts: [Condition], decisive: Truth, snapshot: [Truth]) -> Reason {
  proved require decisive != :unknown
  claim (result.answer == decisive) == any part in parts { meaning(part, snapshot) == decisive }
  claim (result.answer == negate(decisive))
    == every part in parts { meaning(part, snapshot) == negate(decisive) }
  claim every fact: Fact {
    result.facts.has(fact) == any part in parts {
      meaning(part, snapshot) == result.answer and counts(fact, part, snapshot)
    }
  }

  var whole = Reason { answer: negate(decisive), facts: Set() }
  for part in parts {
    found = in_any_order(part, snapshot)
    if found.answer == whole.answer {
      whole.facts.add_all(found.facts)
    } else if found.answer == decisive or whole.answer == negate(decisive) {
      whole = found
    }
  }

  whole
}

// The snapshot as it would be if only the first `count` of `facts` were known.
spec fn only_first(count: Int, facts: Set<Fact>, snapshot: [Truth]) -> [Truth] {
  claim every fact: Fact {
    recorded(fact, result)
      == if facts.position(fact) is some(at) and at < count {
        recorded(fact, snapshot)
      } else {
        :unknown
      }
  }

  range_list(0, snapshot.size).map(fact => {
    if facts.position(fact) is some(at) and at < count { snapshot[fact] } else { Truth.unknown }
  })
}

// The start of the reason for a true or a false. It stops after `limit` facts if those are enough
// to keep the answer, and otherwise as soon as it has enough.
pub fn Reason.brief(condition: Condition, snapshot: [Truth], limit: Size) -> Reason {
  spec whole = Reason.of(condition, snapshot).facts
  claim result.answer == meaning(condition, snapshot)
  claim min(limit, whole.size) <= result.facts.size <= whole.size
  claim result.facts.keys() == whole.keys()[..result.facts.size]
  claim if result.answer == :unknown { result.facts.size == whole.size }

  // It could have stopped no sooner.
  claim every count in limit..result.facts.size {
    meaning(condition, only_first(count, whole, snapshot)) == :unknown
  }

  // While the facts given keep their values, a true or a false stays, whatever the others are.
  claim every other: List<Truth> {
    if result.answer != :unknown
        and every fact in result.facts { recorded(fact, other) == recorded(fact, snapshot) } {
      meaning(condition, other) == result.answer
    }
  }

  full = Reason.of(condition, snapshot)
  proof fewer_facts_never_reverse(full.facts, condition, snapshot)
  if full.answer == :unknown { return full }

  proof reasons_are_enough(condition, snapshot, only_first(whole.size, whole, snapshot))
  needed = count_needed(full.facts, condition, full.answer, snapshot)
  count = max(needed, min(limit, full.facts.size))
  facts = Set.of(full.facts.keys()[..count])
  proof first_facts_are_enough(facts, count, full.facts, condition, snapshot)
  Reason { answer: full.answer, facts }
}

// How many of `facts`, from the first on, have to be known for the answer to be `wanted`. It's one
// more than there are if they don't make it so.
fn count_needed(facts: Set<Fact>, condition: Condition, wanted: Truth, snapshot: [Truth]) -> Int {
  proved require wanted != :unknown
  claim every count in 0..=facts.size {
    (result <= count) == (meaning(condition, only_first(count, facts, snapshot)) == wanted)
  }

  too_many = facts.size + 1
  match condition {
    :fact(fact) => {
      at = facts.position(fact) else return too_many
      if truth_of(fact, snapshot) == wanted { at + 1 } else { too_many }
    }
    :negation(inner) => count_needed(facts, inner, negate(wanted), snapshot)
    :all(parts) | :any(parts) => {
      needs_every_part = (condition is :all(_)) == (wanted == :yes)
      var whole = if needs_every_part { 0 } else { too_many }
      for at, part in parts {
        invariant every count in 0..=facts.size {
          (whole <= count)
            == if needs_every_part {
              every i in 0..at {
                meaning(parts[i], only_first(count, facts, snapshot)) == wanted
              }
            } else {
              any i in 0..at {
                meaning(parts[i], only_first(count, facts, snapshot)) == wanted
              }
            }
        }

        needed = count_needed(facts, part, wanted, snapshot)
        whole = if needs_every_part { max(whole, needed) } else { min(whole, needed) }
      }

      whole
    }
  }
}

// A true or a false rests only on known facts, and an unknown waits only on unknown ones.
pub proof fn reasons_are_known_and_waits_are_not(
  condition: Condition,
  snapshot: [Truth],
  fact: Fact,
) {
  require counts(fact, condition, snapshot)

  claim (recorded(fact, snapshot) == :unknown) == (meaning(condition, snapshot) == :unknown)

  match condition {
    :fact(_) => {}
    :negation(inner) => reasons_are_known_and_waits_are_not(inner, snapshot, fact)
    :all(parts) | :any(parts) => prove every part in parts {
      if counts(fact, part, snapshot) {
        (recorded(fact, snapshot) == :unknown) == (meaning(part, snapshot) == :unknown)
      }
    } by {
      reasons_are_known_and_waits_are_not(part, snapshot, fact)
    }
  }
}

// While the facts that count keep their values, a true or a false stays, whatever the others are.
pub proof fn reasons_are_enough(condition: Condition, snapshot: [Truth], other: [Truth]) {
  require meaning(condition, snapshot) != :unknown
  require every fact: Fact {
    if counts(fact, condition, snapshot) { recorded(fact, other) == recorded(fact, snapshot) }
  }

  claim meaning(condition, other) == meaning(condition, snapshot)
}

// Finding out all that a step waits on settles it, whichever way they turn out.
pub proof fn finding_all_settles(condition: Condition, earlier: [Truth], later: [Truth]) {
  require fills_in(later, earlier), meaning(condition, earlier) == :unknown
  require every fact: Fact {
    if counts(fact, condition, earlier) { recorded(fact, later) != :unknown }
  }

  claim meaning(condition, later) != :unknown

  match condition {
    :fact(fact) => prove counts(fact, condition, earlier)
    :negation(inner) => finding_all_settles(inner, earlier, later)
    :all(parts) | :any(parts) => prove every part in parts { meaning(part, later) != :unknown } by {
      definite_answers_last(part, earlier, later)
      if meaning(part, earlier) == :unknown { finding_all_settles(part, earlier, later) }
    }
  }
}

// Finding out only other facts never does.
pub proof fn finding_others_never_settles(condition: Condition, earlier: [Truth], later: [Truth]) {
  require fills_in(later, earlier), meaning(condition, earlier) == :unknown
  require every fact: Fact {
    if counts(fact, condition, earlier) { recorded(fact, later) == :unknown }
  }

  claim meaning(condition, later) == :unknown

  match condition {
    :fact(fact) => prove counts(fact, condition, earlier)
    :negation(inner) => finding_others_never_settles(inner, earlier, later)
    :all(parts) | :any(parts) => prove every part in parts {
      meaning(part, later) == meaning(part, earlier)
    } by {
      definite_answers_last(part, earlier, later)
      if meaning(part, earlier) == :unknown { finding_others_never_settles(part, earlier, later) }
    }
  }
}
