// Reads recorded snapshots from CSV. The first column has labels, and the others are facts:
//
//     time,primary_up,replica_up
//     09:14,false,unknown
import csv
import ./truth { Fact, Truth }

pub data Snapshot { label: Text, truths: List<Truth> }

// `missing_facts` names the facts that have no column, and so are unknown in every snapshot.
pub data Recording { snapshots: List<Snapshot>, missing_facts: List<Text> }

pub data InvalidRow { line: Int, message: Text }

// Each snapshot has a truth for each of `fact_names`, in that order. Other columns are ignored.
pub fn parse(text: Str, fact_names: Set<Text>) -> Recording {
  read_rows(text, fact_names) catch csv.ParseError(e) {
    fail InvalidRow { line: e.line, message: "{e.kind.message()}" }
  }
}

fn read_rows(text: Str, fact_names: Set<Text>) -> Recording {
  var reader = csv.named_reader(text, ',')
  reader.rename_columns(name => name.trim())
  columns = fact_columns(reader.names, fact_names)

  var snapshots = List<Snapshot>()
  while reader.next() {
    var truths = List.filled(fact_names.size, Truth.unknown)
    for fact, column in columns {
      cell = reader.row[column].trim()
      truths[fact] = parse_cell(cell) else fail InvalidRow {
        line: reader.line,
        message: "{reader.names[column]} is \"{cell}\", but must be true, false, unknown or empty",
      }
    }

    snapshots.push(Snapshot { label: reader.row[0].trim(), truths })
  }

  var missing_facts = List<Text>()
  for fact in 0..fact_names.size {
    if not columns.has(fact) { missing_facts.push(fact_names.key_at(fact)) }
  }

  Recording { snapshots, missing_facts }
}

fn fact_columns(header: [Text], fact_names: Set<Text>) -> Map<Fact, Size> {
  var columns = Map<Fact, Size>()
  for column in 1..header.size {
    if fact_names.position(header[column]) is some(fact) { columns[fact] = column }
  }

  columns
}

fn parse_cell(cell: Str) -> Truth? {
  claim (result == :yes) == (cell == "true")
  claim (result == :no) == (cell == "false")

  match cell {
    "true" => :yes
    "false" => :no
    "unknown" | "" => :unknown
    else => none
  }
}
