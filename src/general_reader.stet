// Reads recorded snapshots from CSV. The first column has labels, and the others are facts:
//
//     time,primary_up,replica_up
//     09:14,false,unknown
//
// This reader knows all of CSV, and words the refusals. scanner.stet is faster on the usual rows.
import csv
import streams
import system
import ./cell { label_for, parse_cell, spelled }
import ./header { Header }
import ./recording { Recording, RunOn }
import ./segment { Writer }

pub data InvalidRow { line: Int, message: Text }

// Each snapshot has a truth for each of `fact_names`, in that order. Other columns are ignored.
// A segment gets up to `capacity` snapshots. `source` gives the text a piece at a time, and then
// none. Only one row of it is kept. The text may leave out `skipped_lines` of the file, just after
// a valid header of one line, and the later rows then still get the file's line numbers.
pub fn read<E>(
  fact_names: Set<Text>,
  capacity: Size,
  skipped_lines: Size,
  source: fn() -> List<u8>? fails E,
) -> Recording fails E | InvalidRow {
  claim if succeeds { result.leaves_missing_unknown(fact_names) }

  var rows = Rows { skipped_lines }
  names = if rows.next(source) { names_in(rows.reader.row, rows.line) } else { [] }
  header = Header.for_columns(names, fact_names)

  var writer = Writer.new(fact_names.size, capacity)
  while rows.next(source) {
    if rows.reader.row.size != names.size { fail invalid(rows.line, :wrong_cell_count) }
    take_row(rows.reader.row, rows.line, names, header, edit writer)
  }

  var missing_facts = List<Text>()
  for fact in 0..fact_names.size {
    invariant every other in 0..fact_names.size {
      missing_facts.has(fact_names.key_at(other)) == (other < fact and not header.has_column(other))
    }

    prove every other in 0..fact_names.size {
      other == fact or fact_names.key_at(other) != fact_names.key_at(fact)
    }

    if header.columns[fact] is none { missing_facts.push(fact_names.key_at(fact)) }
  }

  Recording { segments: writer.finish(), missing_facts, run_ons: take rows.run_ons }
}

// Writes one snapshot. Each fact gets the truth in its own column's cell.
fn take_row(row: [Text], line: Int, names: [Text], header: Header, edit writer: Writer) {
  proved require header.leaves_rest_unknown(writer)
  claim header.leaves_rest_unknown(writer)
  claim if succeeds {
    writer.written() == (old writer).written() + [writer.truths]
      and every column, held in header.facts_by_column {
        if held is some(fact) {
          column < row.size and spelled(row[column].trim()) == writer.truths[fact]
        }
      }
  }

  for column, held in header.facts_by_column {
    fact = held else continue
    cell = row[column].trim()
    truth = parse_cell(cell) else fail InvalidRow {
      line,
      message: "{names[column]} is \"{cell}\", but must be true, false, unknown or empty",
    }

    writer.set(fact, truth)
  }

  writer.end_snapshot(label_for(row[0]))
}

fn csv_reader() -> csv.LineReader {
  csv.line_reader_with(csv.Options { max_row_bytes: system.no_limit })
}

// Splits the text into rows. `reader` has the cells of the latest, which begins on `line`.
type Rows {
  skipped_lines: Size,
  lines: streams.LineReader = streams.LineReader.new(system.no_limit),
  reader: csv.LineReader = csv_reader(),
  line: Int = 0,
  run_ons: List<RunOn> = [],
}

// Moves on to the next row, or returns false if there are no more.
fn Rows.next<E>(edit self, source: fn() -> List<u8>? fails E) -> Bool fails E | InvalidRow {
  loop {
    has_line = @lines.next(source) catch streams.LineTooLong(_) { panic("lines have no limit") }
    match if has_line { @reader.add_line(@lines.line_with_ending()) } else { @reader.end() } {
      :row => {
        @line = @in_file(@reader.line)
        last_line = @in_file(@lines.number)
        if last_line > @line { @run_ons.push(RunOn { first_line: @line, last_line }) }
        return true
      }
      :invalid(kind) => fail invalid(@in_file(@reader.error_line()), kind)
      :need_input => if not has_line { return false }
    }
  }
}

// The file's number for a line of the text.
fn Rows.in_file(self, line: Int) -> Int { line + @skipped_lines }

// The names of the columns, from the header's row. Only an empty one may repeat.
fn names_in(row: [Text], line: Int) -> List<Text> {
  names: List<Text> = row.map(name => name.trim())
  given = names.filter(name => not name.is_empty())
  if Set.of(given).size < given.size { fail invalid(line, :duplicate_column) }
  names
}

fn invalid(line: Int, kind: csv.ErrorKind) -> InvalidRow {
  message = if kind == :invalid_utf8 { "the text isn't UTF-8" } else { "{kind.message()}" }
  InvalidRow { line, message }
}

// Returns none unless this line is a valid header, and all of it.
pub fn header_in(line: [u8], fact_names: Set<Text>) -> Header? {
  var reader = csv_reader()
  if reader.add_line(line) is not :row { return none }
  names = names_in(reader.row, reader.line) catch InvalidRow(_) { return none }
  Header.for_columns(names, fact_names)
}
