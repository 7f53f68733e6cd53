import ./helpers { assignments_of_four_facts, runbook_of, with_few_facts }
import ./masks { pack }
import ./truth { Fact }

fn answers_of(circuit: Circuit, snapshot: [Truth]) -> List<Truth> {
  // Scratch space can hold anything.
  junk = GateBits { not_true: 0x5555, is_false: u64.max_value() }
  var carries = List.filled(circuit.depth, junk)
  var gate_bits = List.filled(circuit.word_count(), junk)
  circuit.check(pack(snapshot, circuit.layout), edit carries, edit gate_bits)

  var answers = List.filled(circuit.answer_count, Truth.yes), changes = Changes.new()
  changes.make_room(circuit.answer_count)
  circuit.note_changes(gate_bits.map(_ => GateBits {}), gate_bits, 0, edit changes)
  changes.apply(edit answers)
  answers
}

fn gate_count(precondition: Str) -> Int {
  layout: List<Fact> = List.filled_by(64, bit => bit)
  gates_for(runbook_of("step: {precondition}").preconditions(), layout).size
}

fn expect_agreement_on_four_facts(conditions: [Condition]) {
  circuit = Circuit.compile(conditions, [2, 0, 3, 1])
  for snapshot in assignments_of_four_facts() {
    expect answers_of(circuit, snapshot)
      == conditions.map(condition => condition.evaluate(snapshot))
  }
}

test "generated conditions agree with Condition.evaluate on every assignment" (
  generated: List<Condition>,
) {
  expect_agreement_on_four_facts(generated.map(condition => with_few_facts(condition, 4)))
}

test "awkward conditions agree with Condition.evaluate on every assignment" {
  text = """
    always: true
    not at all: false
    excluded middle: a or not a
    contradiction: a and not a
    five inputs: (a or b) and (b or c) and (c or d) and (d or not a) and not (a and c)
    alternating: a or not (b and (c or not (d and (a or false))))
    """
  expect_agreement_on_four_facts(runbook_of(text).preconditions())
}

test "a fact and its opposite are false once the fact is known" {
  circuit = Circuit.compile([:all([:fact(0), :negation(:fact(0))])], [0])
  expect Truth.all.flat_map(truth => answers_of(circuit, [truth])) == [:no, :unknown, :no]
}

// The padding moves the last condition's gates across the end of a word, a bit at a time.
test "a condition's gates may be in two words" (generated: Condition, padding: u8) {
  fillers = List.filled(48 + Int(padding) % 17, Condition.fact(0))
  expect_agreement_on_four_facts(fillers + [with_few_facts(generated, 4)])
}

test "a gate's inputs may be several words before it" {
  // The words in the middle have only deeper gates, which the outer carries have to pass over.
  long = List.filled(each(62, 63, 64, 140), "(a or b)").join(" and ")
  text = "wide: (c or d) and (not c and d or {long} or not a and c) and (b or d)\nnext: a or d"
  expect_agreement_on_four_facts(runbook_of(text).preconditions())
}

test "a condition may be deeper than a word is long" {
  text = "deep: {"a or b and (".repeat(40)}c or not d{")".repeat(40)}"
  expect_agreement_on_four_facts(runbook_of(text).preconditions())
}

expect gate_count("a and not b and not (c or not d)") == 1
expect gate_count("a or not b or not (c and d)") == 2
expect gate_count("a and not b and (c or d)") == 2

test "a condition whose normal form has billions of terms stays small" {
  expect gate_count(List.filled_by(32, i => "(a{i} or b{i})").join(" and ")) == 33
}
