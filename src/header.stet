// Which of a recording's columns holds which fact. Both readers go by this.
import ./segment { Writer }
import ./truth { Fact, Truth }

// The fact that each column holds, if it's one of the runbook's, and the column of each fact.
pub type Header { pub readonly facts_by_column: List<Fact?>, pub readonly columns: List<Size?> }
  claim every column, held in @facts_by_column {
    if held is some(fact) { fact < @columns.size and @columns[fact] == column }
  }

pub spec fn Header.has_column(self, fact: Int) -> Bool {
  0 <= fact < @columns.size and @columns[fact] is not none
}

pub spec fn Header.leaves_unknown(self, snapshot: [Truth]) -> Bool {
  snapshot.size == @columns.size
    and every fact, truth in snapshot { @has_column(fact) or truth == :unknown }
}

// Whether the facts with no column are unknown in all that's been written, and still are.
pub spec fn Header.leaves_rest_unknown(self, writer: Writer) -> Bool {
  @leaves_unknown(writer.truths)
    and every snapshot in writer.written() { @leaves_unknown(snapshot) }
}

pub fn Header.for_columns(names: [Text], fact_names: Set<Text>) -> Header {
  claim result.facts_by_column.size == names.size and result.columns.size == fact_names.size

  // A fact's column has its name, and isn't the labels'. It only has none if there's no such
  // column.
  claim every fact, found in result.columns {
    if found is some(column) {
      0 < column < names.size
        and names[column] == fact_names.key_at(fact)
        and result.facts_by_column[column] == fact
    } else {
      every column in 1..names.size { names[column] != fact_names.key_at(fact) }
    }
  }

  var facts_by_column = List<Fact?>.filled(names.size, none)
  var columns = List<Size?>.filled(fact_names.size, none)
  for column in 1..names.size {
    if fact_names.position(names[column]) is some(fact) and columns[fact] is none {
      facts_by_column[column] = fact
      columns[fact] = column
    }
  }

  Header { facts_by_column, columns }
}
