import ./helpers { with_few_facts }
import ./masks { pack }
import ./runbook
import ./truth { Fact }

fn answers_of(circuit: Circuit, snapshot: [Truth]) -> List<Truth> {
  // Scratch space can hold anything.
  var wires = List<Level>.filled(circuit.wire_count(), -1)
  var answers = List.filled(circuit.answer_count(), Truth.no)
  circuit.check(pack(snapshot, circuit.layout), edit wires, edit answers)
  answers
}

fn gate_count(precondition: Str) -> Int {
  layout: List<Fact> = List.filled_by(64, bit => bit)
  Circuit.compile(runbook.parse("step: {precondition}").preconditions(), layout).gates.size
}

fn expect_agreement_on_four_facts(conditions: [Condition]) {
  circuit = Circuit.compile(conditions, [2, 0, 3, 1])
  for number in 0..81 {
    snapshot = [1, 3, 9, 27].map(place => Truth.all[number / place % 3])
    expect answers_of(circuit, snapshot)
      == conditions.map(condition => condition.evaluate(snapshot))
  }
}

test "generated conditions agree with the plain evaluator on every assignment" (
  generated: List<Condition>,
) {
  expect_agreement_on_four_facts(generated.map(condition => with_few_facts(condition, 4)))
}

test "awkward conditions agree with the plain evaluator on every assignment" {
  text = """
    always: true
    not at all: false
    excluded middle: a or not a
    contradiction: a and not a
    five inputs: (a or b) and (b or c) and (c or d) and (d or not a) and not (a and c)
    alternating: a or not (b and (c or not (d and (a or false))))
    """
  expect_agreement_on_four_facts(runbook.parse(text).preconditions())
}

expect gate_count("a and not b and not (c or not d)") == 1
expect gate_count("a or not b or not (c and d)") == 1
expect gate_count("a and not b and (c or d)") == 2

test "a condition whose normal form has billions of terms stays small" {
  expect gate_count(List.filled_by(32, i => "(a{i} or b{i})").join(" and ")) == 63
}
