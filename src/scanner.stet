// The fast way to read a recording's rows. It compares each line with the one before, 64 bytes at a
// time, and reads only the cells that differ.
//
// It takes only valid rows that are one whole line each, and stops at anything else. What's left
// goes to the general reader, which knows all of CSV and words the errors.
import masks as bit_masks { bitmask_x32, bitmask_x64, first_set_bit }
import ./cell { label_for, parse_cell, spelled }
import ./header { Header }
import ./segment { Segment, Writer, truths_in }
import ./truth { Fact, Truth }

part proofs/cells, proofs/comparing, proofs/rows

// The segments, and how many bytes and lines they came from. `unread` was read but not taken.
pub data Scanned { segments: List<Segment>, size: Size, line_count: Size, unread: List<u8> }

// The buffer has this much room after its text, so that a vector can be loaded from anywhere in it.
const margin = 64

type Scanner {
  header: read Header,
  writer: Writer,
  line_count: Size = 0,

  // Where the last row's label ends in the buffer, if a row can be compared with that one. It can't
  // if a later cell had a comma in it, since columns are found by counting commas.
  last_row: Size? = none,
  row: ProofOnly<Row> = proof_only(Row { ends: [] }),
}
  claim @header.leaves_rest_unknown(@writer)

// `read` fills the start of its argument and returns how many bytes it gave, or 0 at the end.
pub fn scan<E>(
  header: Header,
  capacity: Size,
  buffer_size: Size,
  read: fn(edit [u8]) -> Int fails E,
) -> Scanned {
  require buffer_size > 0
  claim if succeeds {
    every snapshot in truths_in(result.segments) { header.leaves_unknown(snapshot) }
  }

  var scanner = Scanner { header, writer: Writer.new(header.columns.size, capacity) }
  var buffer = List.filled(buffer_size + margin, u8(0)), at = 0, filled = 0, dropped = 0
  loop {
    invariant identical(scanner.header, header)
      and 0 <= at <= filled
      and scanner.can_compare_before(buffer, at)

    spec before_read = buffer
    count = read(edit buffer[filled..buffer.size - margin])
    if count == 0 { break }
    proof last_row_moves(scanner, before_read, buffer, at, 0)

    if buffer[filled..filled + count].find_last('\n') is some(offset) {
      lines_end = filled + offset + 1
      at = scanner.take_lines(buffer, at, lines_end)
      filled += count
      if at < lines_end { break }

      kept_from = scanner.last_row else at
      spec before_move = buffer
      buffer.copy_items(kept_from, 0, filled - kept_from)
      proof last_row_moves(scanner, before_move, buffer, at, kept_from)
      scanner.row = proof_only(scanner.row.moved_back(kept_from))
      scanner.last_row = scanner.last_row.map(_ => 0)
      (at, filled, dropped) = (at - kept_from, filled - kept_from, dropped + kept_from)
    } else {
      filled += count
    }

    spec before_growing = buffer
    buffer.grow_to(2 * filled + margin, 0)
    proof last_row_moves(scanner, before_growing, buffer, at, 0)
  }

  Scanned {
    size: dropped + at,
    line_count: scanner.line_count,
    unread: copy buffer[at..filled],
    segments: (take scanner.writer).finish(),
  }
}

// Takes as many of the lines from `start` to `end` as it can, and returns where it stopped.
simd fn Scanner.take_lines(edit self, text: [u8], start: Size, end: Size) -> Size {
  proved require 0 < end <= text.size and text[end - 1] == '\n' and start <= end
  proved require @can_compare_before(text, start)
  claim identical(@header, old @header) and start <= result <= end
  claim if result == end { @can_compare_before(text, end) }

  var at = start
  while at < end {
    invariant identical(@header, old @header)
      and start <= at <= end
      and @can_compare_before(text, at)

    at = after_line_ending(text, at) else @take_row(text, at) else break
    @line_count += 1
  }

  at
}

inline fn after_line_ending(text: [u8], at: Size) -> Size? {
  if text[at] == '\n' { return at + 1 }
  if text[at] == '\r' and text[at + 1] == '\n' { at + 2 } else { none }
}

// Returns where the next line starts.
inline fn Scanner.take_row(edit self, text: [u8], start: Size) -> Size? {
  proved require @can_compare(text)
  claim identical(@header, old @header)

  // A row that's taken becomes one snapshot, in which each fact has its own column's cell.
  claim if result is some(end) {
    @writer.written() == (old self).writer.written() + [@writer.truths]
      and @has_read(text, end)
      and start <= @row.ends[0] <= text.size
      and is_cell(text[start..@row.ends[0]])
      and @can_compare_before(text, end)
      and start < end
      and every at in start..end - 1 { text.get(at) != '\n' }
  } else {
    @writer.written() == (old self).writer.written()
  }

  label_end =
    find_byte(text, start, byte => (byte -% ' ' > '~' - ' ') | (byte == ',') | (byte == '"'))
  if text[label_end] == ',' and text[start] != ' ' and text[max(label_end - 1, start)] != ' ' {
    end = try @take_cells(text, label_end)
    proof row_is_one_line(text, @header.facts_by_column, @row, @writer.truths)
    @writer.end_snapshot(text[start..label_end])
    return end
  }

  cell = try cell_at(text, start)
  end = try @take_cells(text, cell.end)
  proof row_is_one_line(text, @header.facts_by_column, @row, @writer.truths)
  @writer.end_snapshot(label_in(cell))
  end
}

fn label_in(cell: Cell) -> Text { label_for(cell.text.replace("\"\"", "\"")) }

// Takes the cells after the label, and returns where the next line starts.
inline fn Scanner.take_cells(edit self, text: [u8], label_end: Size) -> Size? {
  proved require @can_compare(text)
  claim identical(@header, old @header) and @writer.written() == (old self).writer.written()
  claim if result is some(end) {
    @has_read(text, end) and @row.ends[0] == label_end and @can_compare(text)
  }

  facts = @header.facts_by_column[..]
  last_row = replace(edit @last_row, label_end)
  spec (last, last_truths) = (@row, @writer.truths)
  spec var row = Row { ends: [Int(label_end)] }

  // `at` is the end of the cell in `column`, and `earlier` is the end of that cell in the last row.
  var column = 0, at = label_end, earlier = last_row else 0
  while text[at] == ',' and column + 1 < facts.size {
    invariant 0 <= column
      and row.ends.size == column + 1
      and row.ends[0] == label_end
      and row.ends[column] == at
    invariant row.has_cells(text, facts, @writer.truths)
    invariant @last_row is none or (@last_row == label_end and row.is_plain(text))
    invariant are_same_from(column + 1, facts, @writer.truths, last_truths)
    invariant if last_row is not none and column + 1 < facts.size { earlier == last.ends[column] }

    var passed = Passed { columns: 1, size: 1 }
    if last_row is not none {
      prove last.has_cell(text, column + 1, facts, last_truths)
      match compare(text, at, earlier) {
        :same(size) => {
          proof rest_is_the_same(text, facts, row, @writer.truths, last, last_truths, size)
          @row = proof_only(row.copying(last, facts.size))
          return at + size
        }
        :different(same_cells) => {
          proof cells_are_the_same(text, facts, row, @writer.truths, last, last_truths, same_cells)
          spec row = row.copying(last, column + same_cells.columns)
          passed = same_cells
        }
      }
    }

    column += passed.columns
    at = try @take_cell(text, at + passed.size, facts[column])
    spec row = Row { ends: row.ends + [Int(at)] }
    if last_row is not none and column + 1 < facts.size {
      prove last.has_cell(text, column, facts, last_truths)
        and last.has_cell(text, column + 1, facts, last_truths)
      earlier = find_byte(text, earlier + passed.size, byte => byte == ',')
    }
  }

  @row = proof_only(row)
  if column + 1 == facts.size { after_line_ending(text, at) } else { none }
}

// How far it is from a comma to the start of a later cell.
data Passed { columns: Size, size: Size }

// Either the rest of the line is the same, and this is its size, or this leads to a changed cell.
type Comparison = same(Size) | different(Passed)

// Compares the line from the comma at `at` with an earlier line from the comma at `earlier`.
inline fn compare(text: [u8], at: Size, earlier: Size) -> Comparison {
  proved require at < text.size and earlier < text.size and text[at] == ',' and text[earlier] == ','
  claim match result {
    :same(size) => are_alike(text, at, earlier, size - 1)
      and at + size <= text.size
      and earlier + size <= text.size
      and text[at + size - 1] == '\n'
      and text[earlier + size - 1] == '\n'
    :different(passed) => are_alike(text, at, earlier, passed.size)
      and passed.size > 0
      and text[at + passed.size - 1] == ','
      and passed.columns == commas_in(text, at, passed.size)
  }

  var offset = 0, passed = Passed { columns: 0, size: 0 }
  loop {
    invariant are_alike(text, at, earlier, offset) and passed.is_last_comma(text, at, offset)

    now = text[at + offset..at + offset + 64]
    before = text[earlier + offset..earlier + offset + 64]
    stops = bitmask_x64(k => now[k] != before[k]) | bitmask_x64(k => now[k] == '\n')
    commas = bitmask_x64(k => now[k] == ',') & (stops -% 1) & ~stops
    spec length = first_set_bit(stops)
    proof bits_below_first(stops)
    prove every k in 0..64 {
      has_bit(stops, k)
        == (text[at + offset + k] != text[earlier + offset + k] or text[at + offset + k] == '\n')
    }

    prove every k in 0..64 {
      has_bit(commas, k) == (k < length and text[at + offset + k] == ',')
    }

    proof block_is_passed(text, at, earlier, offset, length, stops, commas, passed)
    passed.columns += commas.count_ones()
    if commas != 0 { passed.size = offset + commas.bit_width() }
    prove passed.is_last_comma(text, at, offset + length)
    if stops != 0 {
      stop = first_set_bit(stops)
      return if now[stop] == before[stop] { :same(offset + stop + 1) } else { :different(passed) }
    }

    offset += 64
  }
}

// A usual cell and the comma after it, as they're loaded from the text.
data Spelling { bytes: u64, mask: u64, size: u8, truth: Truth }

fn spelling(word: Str) -> Spelling {
  Spelling {
    bytes: "{word},".bytes.load_le64_padded(),
    mask: u64.max_value() >> (56 - 8 * word.size),
    size: u8(word.size),
    truth: parse_cell(word) else panic("this word is a truth"),
  }
}

// The only usual cell that starts with each byte, so that finding it takes no branch.
const spellings: List<Spelling> = List.filled_by(256, first => spelling(match u8(first) {
  't' => "true"
  'f' => "false"
  'u' => "unknown"
  else => ""
}))

// Returns where the cell ends.
inline fn Scanner.take_cell(edit self, text: [u8], start: Size, fact: Fact?) -> Size? {
  proved require if fact is some(named) { @header.has_column(named) }
  claim @has_taken_cell(old self, text, start, fact, result)

  bytes = text.load_le64(start)
  usual = spellings[u8.wrap(bytes)]
  if bytes & usual.mask != usual.bytes { return @take_unusual_cell(text, start, fact) }
  proof usual_cell_is_spelled(text, start, usual)
  if fact is some(named) { @writer.set(named, usual.truth) }
  start + usual.size
}

fn Scanner.take_unusual_cell(edit self, text: [u8], start: Size, fact: Fact?) -> Size? {
  proved require if fact is some(named) { @header.has_column(named) }
  claim @has_taken_cell(old self, text, start, fact, result)

  cell = try cell_at(text, start)
  if fact is some(named) { @writer.set(named, try parse_cell(cell.text.trim())) }
  if cell.text.has(',') { @last_row = none }
  cell.end
}

// `text` is without the quotes around it, but any inside it are still doubled.
data Cell { text: Str, end: Size }

const ends_unquoted = ascii_set(",\"\r\n")
const ends_quoted = ascii_set("\"\n")

// Returns none if the cell isn't UTF-8, or goes on to another line. It's for the caller to see that
// a comma or a line ending comes next.
fn cell_at(text: [u8], start: Size) -> Cell? {
  claim if result is some(cell) {
    start <= cell.end <= text.size
      and is_cell(text[start..cell.end])
      and cell.text.bytes == inside(text[start..cell.end])
  }

  if text[start] != '"' {
    end = start + text[start..].find_in_or_end(ends_unquoted)
    return Cell { text: try text[start..end].utf8(), end }
  }

  var at = start + 1
  loop {
    invariant start < at <= text.size and is_escaped(text[start + 1..at])

    spec run_start = at
    at += text[at..].find_in_or_end(ends_quoted)
    prove every end in run_start..at + 1 { is_escaped(text[start + 1..end]) }
    if text[at] != '"' { return none }
    if text[at + 1] != '"' {
      return Cell { text: try text[start + 1..at].utf8(), end: at + 1 }
    }

    at += 2
  }
}

// There has to be such a byte before the margin.
inline fn find_byte(text: [u8], start: Size, is_wanted: fn(u8) -> Bool) -> Size {
  claim start <= result < text.size and is_wanted(text[result])
  claim every at in start..result { not is_wanted(text[at]) }

  var at = start
  loop {
    block = text[at..at + 32]
    found = bitmask_x32(k => is_wanted(block[k]))
    if found != 0 { return at + found.trailing_zeros() }
    at += 32
  }
}
