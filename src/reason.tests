import ./helpers { with_few_facts }
import ./runbook

// The answer and the facts, where `yes` is true, `no` is false and the others are unknown.
fn reason_for(precondition: Str) -> Text {
  book = runbook.parse("step: {precondition}")
  snapshot = book.fact_names.map(name => Truth.from_name(name.trim_end_chars("2")) else :unknown)
  found = Reason.of(book.steps[0].precondition, snapshot)
  "{found.answer.word}: {found.facts.map(fact => book.fact_names.key_at(fact)).join(" ")}"
}

test reason_for {
  "no and yes and a and no2" => "false: no no2"
  "a and yes and b"          => "unknown: a b"
  "yes and not no"           => "true: yes no"
  "no or a or yes or yes2"   => "true: yes yes2"
  "not (yes and no) or a"    => "true: no"
  "no or no or not yes"      => "false: no yes"
  "true"                     => "true: "
  "a and false"              => "false: "
  "yes or true"              => "true: yes"
  "(c and no) or a"          => "unknown: a"
  "(b and no) or (a and b)"  => "unknown: b a"
  "a or not a"               => "unknown: a"
  "a or (a and b)"           => "unknown: a b"
}

test "the order is the precondition's own, and not the runbook's" {
  expect Reason.of(:all([:fact(2), :fact(0), :fact(1)]), []).facts.keys() == [2, 0, 1]
}

// Has the facts of the reason from `counted`, and the others from `rest`.
fn mixed(found: Reason, counted: [Truth; 4], rest: [Truth; 4]) -> List<Truth> {
  List.filled_by(4, fact => if found.facts.has(fact) { counted[fact] } else { rest[fact] })
}

test "a reason is enough, and a step waits on just what would settle it" (
  drawn: Condition,
  snapshot: [Truth; 4],
  other: [Truth; 4],
) {
  condition = with_few_facts(drawn, 4)
  found = Reason.of(condition, snapshot)
  expect found.answer == condition.evaluate(snapshot)
  expect found.facts.all(fact => (snapshot[fact] == :unknown) == (found.answer == :unknown))
  if found.answer != :unknown {
    expect condition.evaluate(mixed(found, snapshot, other)) == found.answer
    return
  }

  var later = snapshot
  for fact, edit truth in later {
    if truth == :unknown {
      truth = if other[fact] == :yes { :yes } else { :no }
    }
  }

  expect condition.evaluate(mixed(found, later, snapshot)) != :unknown
  expect condition.evaluate(mixed(found, snapshot, later)) == :unknown
}
