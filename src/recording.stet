// Reads recorded snapshots from CSV. The first column has labels, and the others are facts:
//
//     time,primary_up,replica_up
//     09:14,false,unknown
import csv
import printf { replace_control_chars }
import ./segment { Segment, Snapshot, Writer }
import ./truth { Fact, Truth }

// `missing_facts` names the facts that have no column, and so are unknown in every snapshot.
// The labels are safe to print.
pub data Recording { segments: List<Segment>, missing_facts: List<Text> }

pub fn Recording.count(self) -> Int { @segments.sum(segment => segment.count) }

pub fn Recording.snapshots(self) -> List<Snapshot> {
  @segments.flat_map(segment => segment.snapshots())
}

pub data InvalidRow { line: Int, message: Text }

// Each snapshot has a truth for each of `fact_names`, in that order. Other columns are ignored.
// A segment gets up to `capacity` snapshots.
pub fn parse(text: Str, fact_names: Set<Text>, capacity: Size) -> Recording {
  read_rows(text, fact_names, capacity) catch csv.ParseError(e) {
    fail InvalidRow { line: e.line, message: "{e.kind.message()}" }
  }
}

fn read_rows(text: Str, fact_names: Set<Text>, capacity: Size) -> Recording {
  var reader = reader_after_header(text)
  columns = fact_columns(reader.names, fact_names)

  var writer = Writer.new(fact_names.size, capacity)
  while reader.next() {
    for fact, column in columns {
      cell = reader.row[column].trim()
      truth = parse_cell(cell) else fail InvalidRow {
        line: reader.line,
        message: "{reader.names[column]} is \"{cell}\", but must be true, false, unknown or empty",
      }

      writer.set(fact, truth)
    }

    writer.end_snapshot(replace_control_chars(reader.row[0].trim()))
  }

  var missing_facts = List<Text>()
  for fact in 0..fact_names.size {
    if not columns.has(fact) { missing_facts.push(fact_names.key_at(fact)) }
  }

  Recording { segments: writer.finish(), missing_facts }
}

fn reader_after_header(text: Str) -> csv.Reader {
  var reader = csv.named_reader(text, ',')
  reader.rename_columns(name => name.trim())
  reader
}

// The fact that each column holds, if it's one of the runbook's.
pub data Header { fact_count: Size, facts_by_column: List<Fact?> }

// Returns none unless this line is a valid header, and all of it.
pub fn Header.of(line: [u8], fact_names: Set<Text>) -> Header? {
  text = try line.utf8()
  reader = reader_after_header(text) catch csv.ParseError(_) { return none }
  if reader.names.is_empty() { return none }

  var facts_by_column = List<Fact?>.filled(reader.names.size, none)
  for fact, column in fact_columns(reader.names, fact_names) { facts_by_column[column] = fact }
  Header { fact_count: fact_names.size, facts_by_column }
}

fn fact_columns(header: [Text], fact_names: Set<Text>) -> Map<Fact, Size> {
  var columns = Map<Fact, Size>()
  for column in 1..header.size {
    if fact_names.position(header[column]) is some(fact) { columns[fact] = column }
  }

  columns
}

pub fn parse_cell(cell: Str) -> Truth? {
  claim (result == :yes) == (cell == "true")
  claim (result == :no) == (cell == "false")

  match cell {
    "true" => :yes
    "false" => :no
    "unknown" | "" => :unknown
    else => none
  }
}
