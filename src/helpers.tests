// Generators and builders that the tests of several modules share.
import sim
import ./condition { Condition }
import ./general_reader
import ./recording { Recording }
import ./runbook { Runbook }
import ./segment { Segment, Snapshot, Writer }
import ./truth { Truth }

// Renumbers the facts of a generated condition so that they're below `count`, and often repeat.
pub fn with_few_facts(condition: Condition, count: Int) -> Condition {
  match condition {
    :fact(fact) => :fact(fact % count)
    :negation(inner) => :negation(with_few_facts(inner, count))
    :all(parts) => :all(parts.map(part => with_few_facts(part, count)))
    :any(parts) => :any(parts.map(part => with_few_facts(part, count)))
  }
}

// Each of the 81 ways for four facts to be true, false or unknown.
pub fn assignments_of_four_facts() -> List<List<Truth>> {
  List.filled_by(81, number => [1, 3, 9, 27].map(place => Truth.all[number / place % 3]))
}

// It names up to five of the first `fact_count` facts.
pub fn any_precondition(fact_count: Size) -> Condition {
  facts = List.filled_by(5, _ => Condition.fact(Sim.below(fact_count)))
  :any([:all([facts[0], :negation(facts[1])]), :all([facts[2], :any([facts[3], facts[4]])])])
}

// Writes a condition as a runbook would, with the facts named f0, f1 and so on.
pub fn text_of(condition: Condition) -> Text {
  match condition {
    :fact(fact) => "f{fact}"
    :negation(inner) => "not {text_of(inner)}"
    :all([]) => "true"
    :any([]) => "false"
    :all(parts) => "({parts.map(part => text_of(part)).join(" and ")})"
    :any(parts) => "({parts.map(part => text_of(part)).join(" or ")})"
  }
}

// Fails with the text's first mistake, if it has one.
pub fn runbook_of(text: [u8]) -> Runbook {
  parsed = runbook.parse(text)
  if parsed.mistake is some(mistake) { fail mistake }
  parsed.book
}

// Gives the whole text to the general reader.
pub fn recording_of(text: [u8], fact_names: Set<Text>, capacity: Size) -> Recording {
  var left: List<u8>? = text.list()
  general_reader.read(fact_names, capacity, 0, () => left.take())
}

// A runbook's line with 65 facts, which is one more than the masks hold.
pub fn wide_step(operator: Str) -> Text {
  "wide: {List.filled_by(65, fact => "f{fact}").join(" {operator} ")}"
}

pub fn segments_of(snapshots: [Snapshot], fact_count: Size, capacity: Size) -> List<Segment> {
  var writer = Writer.new(fact_count, capacity)
  for snapshot in snapshots {
    for fact, truth in snapshot.truths { writer.set(fact, truth) }
    writer.end_snapshot(snapshot.label)
  }

  writer.finish()
}

// One of the ways that a cell may give this truth.
pub fn any_spelling_of(truth: Truth) -> Text {
  word = if truth == :unknown { sim.one_of(["unknown", ""]) } else { truth.word }
  sim.one_of(["{word}", "{word}", "{word}", " {word} ", "\"{word}\""])
}

pub const csv_facts = Set.of(List.filled_by(40, i => "f{i}"))

const usual_cells: List<Text> = ["true", "true", "false", "unknown", ""]
const odd_cells: List<Text> = [" true", "false\t", " ", "\"true\"", "\" unknown \"", "\"\""]

const free_texts: List<Text> = [
  "",
  "true",
  " 09:14 ",
  "é\u{202e}\u{7f}",
  "\"a,b\"",
  "\"say \"\"hi\"\", \r\"",
  "a text that's longer than any vector and so takes more than one pass of a loop to get past",
]

// A valid recording with each row on one line. Its columns hold some of `csv_facts`, in reverse,
// and free text. Each row has a few cells that differ from the last one's.
pub fn any_csv() -> Text {
  names = List.filled_by(sim.one_of([0, 1, 2, 5, 40]), at => {
    if Sim.below(8) == 0 { "note{at}" } else { "f{39 - at}" }
  })

  var text = "t{names.map(name => ",{name}").join("")}\n"
  var cells = names.map(name => any_cell_under(name))
  for row in 0..Sim.below(12) {
    for _ in 0..min(sim.one_of([0, 1, 2, 20]), names.size) {
      at = Sim.below(names.size)
      cells[at] = any_cell_under(names[at])
    }

    label = if Sim.below(4) == 0 { sim.one_of(free_texts) } else { "09:{row}" }
    text.add("{label}{cells.map(cell => ",{cell}").join("")}")
    text.add(sim.one_of(["\n", "\n", "\n", "\r\n", "\n\n", "\r\n\r\n"]))
  }

  text
}

fn any_cell_under(column: Str) -> Text {
  if column.starts_with("note") { return sim.one_of(free_texts) }
  if Sim.below(8) == 0 { sim.one_of(odd_cells) } else { sim.one_of(usual_cells) }
}
