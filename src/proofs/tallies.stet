// The terms for proving that the leads count each step once.
part of leads

// Whether this is `before` with one more step counted.
spec fn Lead.adds(self, before: Lead, condition: Condition, snapshot: [Truth], fact: Fact) -> Bool {
  @name == before.name
    and @waiting == before.waiting + one_if(waits_on(condition, snapshot, fact))
    and @settles_if_true
      == before.settles_if_true + one_if(is_settled_by(condition, snapshot, fact, :yes))
    and @settles_if_false
      == before.settles_if_false + one_if(is_settled_by(condition, snapshot, fact, :no))
}

spec fn one_if(holds: Bool) -> Int {
  if holds { 1 } else { 0 }
}
