import ./helpers { with_few_facts }
import ./truth { negate }

fn facts_from(first: Size, count: Size) -> List<Condition> {
  List.filled_by(count, i => Condition.fact(first + i))
}

fn answers_of(conditions: [Condition], snapshot: [Truth]) -> List<Truth> {
  checker = Checker.compile(conditions)
  var workspace = checker.workspace()

  // What's left from another snapshot mustn't matter.
  checker.answer(snapshot.map(negate), edit workspace)
  checker.answer(snapshot, edit workspace)
  checker.answers(workspace.gate_bits)
}

expect answers_of([], []) == []

test "each of 64 facts counts" {
  var snapshot = List.filled(164, Truth.yes)
  truth = each(Truth.all)
  snapshot[each(100..164)] = truth
  expect answers_of([:all(facts_from(100, 64))], snapshot) == [truth]
}

test "a 65th fact is refused, even where it can't change the answer" {
  wide = Condition.all([:any([]), :negation(:any(facts_from(0, 65)))])
  expect Checker.compile([:fact(0), wide]) fails TooManyFacts { step: 1, fact_count: 65 }
}

test "a fact that's named twice counts once" {
  expect answers_of([:any(facts_from(0, 64) + facts_from(0, 64))], [:yes]) == [:yes]
}

test "steps share masks until their facts don't fit" {
  steps: List<Condition> = [:all(facts_from(0, 40)), :all(facts_from(24, 40)), :fact(64), :fact(0)]
  expect Checker.compile(steps).circuits.map(circuit => circuit.answer_count) == [2, 2]
}

type Width = Int where 0 <= it <= 56

// Each step gets up to 56 more facts, so that a few steps are enough to need several circuits.
fn widened(steps: [(Condition, u8, Width)]) -> List<Condition> {
  steps.map(((condition, first, width)) => {
    Condition.any([with_few_facts(condition, 8), :all([:fact(0)] + facts_from(first, width))])
  })
}

fn repeated(pattern: [Truth; 11]) -> List<Truth> { List.filled_by(300, i => pattern[i % 11]) }

test "a runbook with many facts agrees with Condition.evaluate" (
  steps: List<(Condition, u8, Width)>,
  pattern: [Truth; 11],
) {
  conditions = widened(steps)
  snapshot = repeated(pattern)
  expect answers_of(conditions, snapshot)
    == conditions.map(condition => condition.evaluate(snapshot))
}

test "filling in unknown facts never changes a definite answer" (
  steps: List<(Condition, u8, Width)>,
  pattern: [Truth; 11],
  news: [Truth; 11],
) {
  var filled = pattern
  for at, truth in pattern {
    if truth == :unknown { filled[at] = news[at] }
  }

  later = answers_of(widened(steps), repeated(filled))
  for step, answer in answers_of(widened(steps), repeated(pattern)) {
    expect answer == :unknown or later[step] == answer
  }
}
