import ./helpers { runbook_of, with_few_facts }

// The answer and the facts, where `yes` is true, `no` is false and the others are unknown.
fn described(precondition: Str, find: fn(Condition, [Truth]) -> Reason) -> Text {
  book = runbook_of("step: {precondition}")
  snapshot =
    book.fact_names.map(name => { Truth.from_name(name.trim_end_chars(digits)) else :unknown })

  found = find(book.steps[0].precondition, snapshot)
  "{found.answer.word}: {found.facts.map(fact => book.fact_names.key_at(fact)).join(" ")}"
}

const digits = ascii_set("0123456789")

fn reason_for(precondition: Str) -> Text {
  described(precondition, (condition, snapshot) => Reason.of(condition, snapshot))
}

test reason_for {
  "no and yes and a and no2" => "false: no no2"
  "a and yes and b"          => "unknown: a b"
  "yes and not no"           => "true: yes no"
  "no or a or yes or yes2"   => "true: yes yes2"
  "not (yes and no) or a"    => "true: no"
  "no or no or not yes"      => "false: no yes"
  "true"                     => "true: "
  "a and false"              => "false: "
  "yes or true"              => "true: yes"
  "(c and no) or a"          => "unknown: a"
  "(b and no) or (a and b)"  => "unknown: b a"
  "a or not a"               => "unknown: a"
  "a or (a and b)"           => "unknown: a b"
}

test "the order is the precondition's own, and not the runbook's" {
  expect Reason.of(:all([:fact(2), :fact(0), :fact(1)]), []).facts.keys() == [2, 0, 1]
}

// Has the facts of the reason from `counted`, and the others from `rest`.
fn mixed(found: Reason, counted: [Truth; 4], rest: [Truth; 4]) -> List<Truth> {
  List.filled_by(4, fact => if found.facts.has(fact) { counted[fact] } else { rest[fact] })
}

test "a reason is enough, and a step waits on just what would settle it" (
  drawn: Condition,
  snapshot: [Truth; 4],
  other: [Truth; 4],
) {
  condition = with_few_facts(drawn, 4)
  found = Reason.of(condition, snapshot)
  expect found.answer == condition.evaluate(snapshot)
  expect found.facts.all(fact => (snapshot[fact] == :unknown) == (found.answer == :unknown))
  if found.answer != :unknown {
    expect condition.evaluate(mixed(found, snapshot, other)) == found.answer
    return
  }

  var later = snapshot
  for fact, edit truth in later {
    if truth == :unknown {
      truth = if other[fact] == :yes { :yes } else { :no }
    }
  }

  expect condition.evaluate(mixed(found, later, snapshot)) != :unknown
  expect condition.evaluate(mixed(found, snapshot, later)) == :unknown
}

fn brief_reason_for(precondition: Str) -> Text {
  described(precondition, (condition, snapshot) => Reason.brief(condition, snapshot, 3))
}

test brief_reason_for {
  "no and no2 and no3 and no4"                      => "false: no no2 no3"
  "no or yes or not no2 or yes2 or yes3"            => "true: yes no2 yes2"
  "yes and yes2 and yes3"                           => "true: yes yes2 yes3"
  "no and no2"                                      => "false: no no2"
  "(yes and yes2 and yes3) or yes4"                 => "true: yes yes2 yes3"
  "(yes and yes2 and yes3 and yes4) or yes2"        => "true: yes yes2 yes3"
  "(yes and yes2 and yes3 and yes4) or true"        => "true: yes yes2 yes3"
  "a and b and c and d"                             => "unknown: a b c d"
  // In the rest, the first three aren't enough.
  "yes and yes2 and yes3 and not no"                => "true: yes yes2 yes3 no"
  "no or no2 or no3 or no4 or no5"                  => "false: no no2 no3 no4 no5"
  "not (yes and yes2 and yes3 and yes4)"            => "false: yes yes2 yes3 yes4"
  "(no or no2 or no3 or no4) and no5 and no6"       => "false: no no2 no3 no4"
  "(yes or yes2 or yes3) and (yes4 or yes5)"        => "true: yes yes2 yes3 yes4"
  "(yes and a) or (yes2 and yes3 and yes4 and yes)" => "true: yes yes2 yes3 yes4"
}

test "a brief reason is enough, and has no fact past its limit that it could stop before" (
  drawn: Condition,
  snapshot: [Truth; 4],
  other: [Truth; 4],
) {
  limit = each(0..4)
  condition = with_few_facts(drawn, 4)
  full = Reason.of(condition, snapshot)
  brief = Reason.brief(condition, snapshot, limit)
  facts = brief.facts.keys()
  expect brief.answer == full.answer
  expect facts == full.facts.keys().first_items(max(limit, facts.size))
  if full.answer == :unknown {
    expect facts == full.facts.keys()
    return
  }

  expect condition.evaluate(mixed(brief, snapshot, other)) == full.answer
  if facts.size > limit {
    shorter = Reason { ..brief, facts: Set.of(facts[..facts.size - 1]) }
    expect condition.evaluate(mixed(shorter, snapshot, [Truth.unknown; 4])) == :unknown
  }
}
