import sim
import ./condition { Condition }

// Renumbers the facts of a generated condition so that they're below `count`, and often repeat.
pub fn with_few_facts(condition: Condition, count: Int) -> Condition {
  match condition {
    :fact(fact) => :fact(fact % count)
    :negation(inner) => :negation(with_few_facts(inner, count))
    :all(parts) => :all(parts.map(part => with_few_facts(part, count)))
    :any(parts) => :any(parts.map(part => with_few_facts(part, count)))
  }
}

// Writes a condition as a runbook would, with the facts named f0, f1 and so on.
pub fn written(condition: Condition) -> Text {
  match condition {
    :fact(fact) => "f{fact}"
    :negation(inner) => "not {written(inner)}"
    :all([]) => "true"
    :any([]) => "false"
    :all(parts) => "({parts.map(part => written(part)).join(" and ")})"
    :any(parts) => "({parts.map(part => written(part)).join(" or ")})"
  }
}

pub const csv_facts = Set.of(List.filled_by(40, i => "f{i}"))

const usual_cells: List<Text> = ["true", "true", "false", "unknown", ""]
const odd_cells: List<Text> = [" true", "false\t", " ", "\"true\"", "\" unknown \"", "\"\""]

const free_texts: List<Text> = [
  "",
  "true",
  " 09:14 ",
  "é\u{202e}\u{7f}",
  "\"a,b\"",
  "\"say \"\"hi\"\", \r\"",
  "a text that's longer than any vector and so takes more than one pass of a loop to get past",
]

// A valid recording with each row on one line. Its columns hold some of `csv_facts`, in reverse,
// and free text. Each row has a few cells that differ from the last one's.
pub fn any_csv() -> Text {
  names = List.filled_by(sim.one_of([0, 1, 2, 5, 40]), at => {
    if Sim.below(8) == 0 { "note{at}" } else { "f{39 - at}" }
  })

  var text = "t{names.map(name => ",{name}").join("")}\n", cells = names.map(name => any_cell(name))
  for row in 0..Sim.below(12) {
    for _ in 0..min(sim.one_of([0, 1, 2, 20]), names.size) {
      at = Sim.below(names.size)
      cells[at] = any_cell(names[at])
    }

    label = if Sim.below(4) == 0 { sim.one_of(free_texts) } else { "09:{row}" }
    text.add("{label}{cells.map(cell => ",{cell}").join("")}")
    text.add(sim.one_of(["\n", "\n", "\n", "\r\n", "\n\n", "\r\n\r\n"]))
  }

  text
}

fn any_cell(column: Str) -> Text {
  if column.starts_with("note") { return sim.one_of(free_texts) }
  if Sim.below(8) == 0 { sim.one_of(odd_cells) } else { sim.one_of(usual_cells) }
}
