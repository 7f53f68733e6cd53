// The terms for proving that the tracker leaves no answer stale.
part of tracker

// Whether each use is of the fact that it's listed for.
spec fn has_only_uses(uses_by_fact: [List<Use>], checker: Checker) -> Bool {
  every fact, uses in uses_by_fact {
    every use in uses {
      use.circuit < checker.circuits.size
        and checker.circuits[use.circuit].layout.get(use.bit) == fact
    }
  }
}

// Whether each of these bits of a circuit is listed for its fact.
spec fn has_uses(uses_by_fact: [List<Use>], circuit: Int, layout: [Fact]) -> Bool {
  every bit, fact in layout {
    fact < uses_by_fact.size
      and any use in uses_by_fact[fact] { use.circuit == circuit and use.bit == bit }
  }
}

// A proof's lists have no limit, but a circuit's claim is about those that code can hold.
spec fn Progress.is_at(self, checker: Checker, truths: [Truth]) -> Bool {
  truths.size <= 1 << 48
    and checker.is_packing(@workspace.masks, truths)
    and @is_fresh_unless_stale(checker)
}

spec fn Progress.is_fresh_unless_stale(self, checker: Checker) -> Bool {
  @workspace.masks.size == checker.circuits.size
    and every at in 0..checker.circuits.size { @stale.has(at) or @is_fresh(checker, at) }
}

spec fn Progress.is_fresh(self, checker: Checker, at: Int) -> Bool {
  0 <= at < min(checker.circuits.size, @workspace.masks.size)
    and checker.circuits[at].has_run(checker.part_of(@noted, at), @workspace.masks[at])
}

// Whether the changes come to the answers in `noted`.
spec fn Progress.has_noted(self, checker: Checker, changes: Changes) -> Bool {
  @noted.size == checker.word_count() and every step in 0..checker.step_count() {
    (changes.latest(step) else :yes) == checker.answer_in(@noted, step)
  }
}

// Whether the changes come to each step's answer for this snapshot.
spec fn are_answers(changes: [Change], checker: Checker, snapshot: [Truth]) -> Bool {
  every step, condition in checker.conditions() {
    (last_answer(changes, step) else :yes) == meaning(condition, snapshot)
  }
}
