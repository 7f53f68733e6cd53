// Reads recorded snapshots from CSV. The first column has labels, and the others are facts:
//
//     time,primary_up,replica_up
//     09:14,false,unknown
//
// This reader knows all of CSV, and words the refusals. scanner.stet is faster on the usual rows.
import csv
import streams
import system
import ./cell { label_for, parse_cell, spelled }
import ./header { Header }
import ./recording { Recording, RunOn }
import ./segment { Writer }

pub data InvalidRow { line: Int, message: Text }

// Each snapshot has a truth for each of `fact_names`, in that order. Other columns are ignored.
// A segment gets up to `capacity` snapshots. `source` gives the text a piece at a time, and then
// none. Only one row of it is kept.
pub fn read<E>(
  fact_names: Set<Text>,
  capacity: Size,
  source: fn() -> List<u8>? fails E,
) -> Recording fails E | InvalidRow {
  claim if succeeds { result.leaves_missing_unknown(fact_names) }

  var lines = streams.LineReader.new(system.no_limit), reader = csv_reader()
  var run_ons = List<RunOn>()
  has_header = next_row(edit reader, edit lines, edit run_ons, source)
  names = if has_header { names_in(reader) } else { [] }
  header = Header.for_columns(names, fact_names)

  var writer = Writer.new(fact_names.size, capacity)
  while next_row(edit reader, edit lines, edit run_ons, source) {
    if reader.row.size != names.size { fail invalid(reader.line, :wrong_cell_count) }
    take_row(reader, names, header, edit writer)
  }

  var missing_facts = List<Text>()
  for fact in 0..fact_names.size {
    invariant every other in 0..fact_names.size {
      missing_facts.has(fact_names.key_at(other)) == (other < fact and not header.has_column(other))
    }

    prove every other in 0..fact_names.size {
      other == fact or fact_names.key_at(other) != fact_names.key_at(fact)
    }

    if header.columns[fact] is none { missing_facts.push(fact_names.key_at(fact)) }
  }

  Recording { segments: writer.finish(), missing_facts, run_ons }
}

// Writes the row that `reader` is at. Each fact gets the truth in its own column's cell.
fn take_row(reader: csv.LineReader, names: [Text], header: Header, edit writer: Writer) {
  proved require header.leaves_rest_unknown(writer)
  claim header.leaves_rest_unknown(writer)
  claim if succeeds {
    writer.written() == (old writer).written() + [writer.truths]
      and every column, held in header.facts_by_column {
        if held is some(fact) {
          column < reader.row.size and spelled(reader.row[column].trim()) == writer.truths[fact]
        }
      }
  }

  for column, held in header.facts_by_column {
    fact = held else continue
    cell = reader.row[column].trim()
    truth = parse_cell(cell) else fail InvalidRow {
      line: reader.line,
      message: "{names[column]} is \"{cell}\", but must be true, false, unknown or empty",
    }

    writer.set(fact, truth)
  }

  writer.end_snapshot(label_for(reader.row[0]))
}

fn csv_reader() -> csv.LineReader {
  csv.line_reader_with(csv.Options { max_row_bytes: system.no_limit })
}

// Moves `reader` on to the next row, or returns false if there are no more. A row that spans
// lines is added to `run_ons`.
fn next_row<E>(
  edit reader: csv.LineReader,
  edit lines: streams.LineReader,
  edit run_ons: List<RunOn>,
  source: fn() -> List<u8>? fails E,
) -> Bool fails E | InvalidRow {
  loop {
    has_line = lines.next(source) catch streams.LineTooLong(_) { panic("lines have no limit") }
    match if has_line { reader.add_line(lines.line_with_ending()) } else { reader.end() } {
      :row => {
        if lines.number > reader.line {
          run_ons.push(RunOn { first_line: reader.line, last_line: lines.number })
        }

        return true
      }
      :invalid(kind) => fail invalid(reader.error_line(), kind)
      :need_input => if not has_line { return false }
    }
  }
}

// The names of the columns, from the row that `reader` is at. Only an empty one may repeat.
fn names_in(reader: csv.LineReader) -> List<Text> {
  names: List<Text> = reader.row.map(name => name.trim())
  given = names.filter(name => not name.is_empty())
  if Set.of(given).size < given.size { fail invalid(reader.line, :duplicate_column) }
  names
}

fn invalid(line: Int, kind: csv.ErrorKind) -> InvalidRow {
  message = if kind == :invalid_utf8 { "the text isn't UTF-8" } else { "{kind.message()}" }
  InvalidRow { line, message }
}

// Returns none unless this line is a valid header, and all of it.
pub fn header_in(line: [u8], fact_names: Set<Text>) -> Header? {
  var reader = csv_reader()
  if reader.add_line(line) is not :row { return none }
  names = names_in(reader) catch InvalidRow(_) { return none }
  Header.for_columns(names, fact_names)
}
