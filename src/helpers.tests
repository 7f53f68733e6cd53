import ./condition { Condition }

// Renumbers the facts of a generated condition so that they're below `count`, and often repeat.
pub fn with_few_facts(condition: Condition, count: Int) -> Condition {
  match condition {
    :fact(fact) => :fact(fact % count)
    :negation(inner) => :negation(with_few_facts(inner, count))
    :all(parts) => :all(parts.map(part => with_few_facts(part, count)))
    :any(parts) => :any(parts.map(part => with_few_facts(part, count)))
  }
}

// Writes a condition as a runbook would, with the facts named f0, f1 and so on.
pub fn written(condition: Condition) -> Text {
  match condition {
    :fact(fact) => "f{fact}"
    :negation(inner) => "not {written(inner)}"
    :all([]) => "true"
    :any([]) => "false"
    :all(parts) => "({parts.map(part => written(part)).join(" and ")})"
    :any(parts) => "({parts.map(part => written(part)).join(" or ")})"
  }
}
