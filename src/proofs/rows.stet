// Why skipping the cells that a row shares with the last one leaves each fact with its own cell.
part of scanner

// Where each of a row's cells ends, starting with its label.
spec data Row { ends: List<Int> }

// Whether a comma and then a cell for this column come after the cell before.
spec fn Row.has_cell(self, text: [u8], column: Int, facts: [Fact?], truths: [Truth]) -> Bool {
  0 < column < min(@ends.size, facts.size)
    and 0 <= @ends[column - 1] < @ends[column] <= text.size
    and text[@ends[column - 1]] == ','
    and is_cell_for(text[@ends[column - 1] + 1..@ends[column]], facts[column], truths)
}

spec fn Row.has_cells(self, text: [u8], facts: [Fact?], truths: [Truth]) -> Bool {
  every column in 1..@ends.size { @has_cell(text, column, facts, truths) }
}

// Whether it has a cell for every column, and then a line ending.
spec fn Row.is_whole(self, text: [u8], facts: [Fact?], truths: [Truth]) -> Bool {
  0 < @ends.size == facts.size and @has_cells(text, facts, truths) and {
    at = @ends[@ends.size - 1]
    text.get(at) == '\n' or (text.get(at) == '\r' and text.get(at + 1) == '\n')
  }
}

// Where the next line starts.
spec fn Row.end(self, text: [u8]) -> Int {
  at = @ends.last() else 0
  if text.get(at) == '\n' { at + 1 } else { at + 2 }
}

// Whether no cell after the label has a comma in it.
spec fn Row.is_plain(self, text: [u8]) -> Bool {
  every column in 1..@ends.size {
    every at in @ends[column - 1] + 1..@ends[column] { text.get(at) != ',' }
  }
}

// Whether the writer has the truths of the row that ends at `end`.
spec fn Scanner.has_read(self, text: [u8], end: Int) -> Bool {
  @row.is_whole(text, @header.facts_by_column, @writer.truths) and @row.end(text) == end
}

spec fn Scanner.can_compare(self, text: [u8]) -> Bool {
  if @last_row is some(label_end) {
    @has_read(text, @row.end(text)) and @row.ends[0] == label_end and @row.is_plain(text)
  }
}

spec fn Scanner.can_compare_before(self, text: [u8], limit: Int) -> Bool {
  @can_compare(text) and if @last_row is some(label_end) { label_end < @row.end(text) <= limit }
}

// Whether the facts of the columns from `first` on have the same truths in both.
spec fn are_same_from(first: Int, facts: [Fact?], truths: [Truth], others: [Truth]) -> Bool {
  every column, held in facts {
    if column >= first and held is some(fact) { truths.get(fact) == others.get(fact) }
  }
}

spec fn Row.moved_back(self, distance: Int) -> Row {
  Row { ends: @ends.map(end => end - distance) }
}

// This row, made up to `count` cells with ones as long as `last` has.
spec fn Row.copying(self, last: Row, count: Int) -> Row {
  opaque

  require 0 < @ends.size <= count <= last.ends.size
  claim result.ends.size == count and every column, end in result.ends {
    end
      == if column < @ends.size {
        @ends[column]
      } else {
        last.ends[column] + @ends[@ends.size - 1] - last.ends[@ends.size - 1]
      }
  }

  distance = @ends[@ends.size - 1] - last.ends[@ends.size - 1]
  Row { ends: @ends + last.ends[@ends.size..count].map(end => end + distance) }
}

proof fn cells_are_in_order(text: [u8], facts: [Fact?], row: Row, truths: [Truth]) {
  require row.has_cells(text, facts, truths)

  claim every later in 0..row.ends.size {
    every earlier in 0..later { row.ends[earlier] < row.ends[later] }
  }
}

proof fn row_is_one_line(text: [u8], facts: [Fact?], row: Row, truths: [Truth]) {
  require row.is_whole(text, facts, truths)

  claim row.ends[0] < row.end(text)
    and every at in row.ends[0]..row.end(text) - 1 { text.get(at) != '\n' }

  prove every column in 0..row.ends.size {
    every at in row.ends[0]..row.ends[column] { text.get(at) != '\n' }
  }
}

// In a plain row, counting the commas in `size` bytes tells which cell the last of them is in.
proof fn commas_count_cells(
  text: [u8],
  facts: [Fact?],
  row: Row,
  truths: [Truth],
  column: Int,
  size: Int,
) {
  require row.is_whole(text, facts, truths), row.is_plain(text)
  require 0 <= column < facts.size - 1, size > 0
  require every at in row.ends[column]..row.ends[column] + size { text.get(at) != '\n' }
  decreases size

  spec reached = column + commas_in(text, row.ends[column], size)
  spec at = row.ends[column] + size - 1
  claim column < reached < facts.size and row.ends[reached - 1] <= at
  claim at < row.ends[reached]
    or (reached + 1 == facts.size and at == row.ends[reached] and text.get(at) == '\r')

  if size > 1 {
    commas_count_cells(text, facts, row, truths, column, size - 1)
  }
}

// The next cells are those of `last`, up to `count` in all, if their bytes are.
proof fn cells_are_copied(
  text: [u8],
  facts: [Fact?],
  row: Row,
  truths: [Truth],
  last: Row,
  last_truths: [Truth],
  count: Int,
  size: Int,
) {
  require row.is_level_with(last, text, facts, truths, last_truths),
    row.ends.size <= count <= facts.size

  spec (at, earlier) = (row.ends[row.ends.size - 1], last.ends[row.ends.size - 1])

  require are_alike(text, at, earlier, size), last.ends[count - 1] <= earlier + size

  spec copied = row.copying(last, count)
  claim copied.has_cells(text, facts, truths) and if row.is_plain(text) { copied.is_plain(text) }

  cells_are_in_order(text, facts, last, last_truths)
}

// Whether this is part of a row that's being read, and can be compared with `last` from here on.
spec fn Row.is_level_with(
  self,
  last: Row,
  text: [u8],
  facts: [Fact?],
  truths: [Truth],
  last_truths: [Truth],
) -> Bool {
  0 < @ends.size < facts.size
    and @has_cells(text, facts, truths)
    and last.is_whole(text, facts, last_truths)
    and last.is_plain(text)
    and are_same_from(@ends.size, facts, truths, last_truths)
}

proof fn alike_bytes_have_same_commas(text: [u8], at: Int, earlier: Int, size: Int) {
  require are_alike(text, at, earlier, size)

  claim commas_in(text, at, size) == commas_in(text, earlier, size)
  claim every i in earlier..earlier + size { text[i] == text[i - earlier + at] and text[i] != '\n' }
}

proof fn cells_are_the_same(
  text: [u8],
  facts: [Fact?],
  row: Row,
  truths: [Truth],
  last: Row,
  last_truths: [Truth],
  passed: Passed,
) {
  require row.is_level_with(last, text, facts, truths, last_truths)

  spec (at, earlier) = (row.ends[row.ends.size - 1], last.ends[row.ends.size - 1])

  require are_alike(text, at, earlier, passed.size),
    passed.size > 0,
    text[at + passed.size - 1] == ','
  require passed.columns == commas_in(text, at, passed.size)

  spec count = row.ends.size - 1 + passed.columns
  claim row.ends.size <= count < facts.size and last.ends[count - 1] == earlier + passed.size - 1
  claim row.copying(last, count).has_cells(text, facts, truths)
  claim if row.is_plain(text) { row.copying(last, count).is_plain(text) }

  alike_bytes_have_same_commas(text, at, earlier, passed.size)
  commas_count_cells(text, facts, last, last_truths, row.ends.size - 1, passed.size)
  cells_are_copied(text, facts, row, truths, last, last_truths, count, passed.size)
}

proof fn rest_is_the_same(
  text: [u8],
  facts: [Fact?],
  row: Row,
  truths: [Truth],
  last: Row,
  last_truths: [Truth],
  size: Int,
) {
  require row.is_level_with(last, text, facts, truths, last_truths)

  spec (at, earlier) = (row.ends[row.ends.size - 1], last.ends[row.ends.size - 1])

  require are_alike(text, at, earlier, size - 1),
    text.get(at + size - 1) == '\n',
    text.get(earlier + size - 1) == '\n'

  spec whole = row.copying(last, facts.size)
  claim whole.is_whole(text, facts, truths) and whole.end(text) == at + size
  claim if row.is_plain(text) { whole.is_plain(text) }

  row_is_one_line(text, facts, last, last_truths)
  cells_are_in_order(text, facts, last, last_truths)
}

// The last row is still there to compare with, if its bytes have only moved back in the buffer.
proof fn last_row_moves(scanner: Scanner, before: [u8], after: [u8], limit: Int, distance: Int) {
  require scanner.can_compare_before(before, limit)
  require if scanner.last_row is some(label_end) {
    0 <= distance <= label_end
      and limit - distance <= after.size
      and every at in distance..min(limit, before.size) { after[at - distance] == before[at] }
  }

  spec (facts, truths, moved) =
    (scanner.header.facts_by_column, scanner.writer.truths, scanner.row.moved_back(distance))
  claim if scanner.last_row is not none {
    moved.is_whole(after, facts, truths)
      and moved.is_plain(after)
      and moved.end(after) == scanner.row.end(before) - distance
  }

  claim if distance == 0 { scanner.can_compare_before(after, limit) }

  if scanner.last_row is not none {
    row = scanner.row
    cells_are_in_order(before, facts, row, truths)
    prove every at in 0..min(limit, before.size) - distance { after[at] == before[at + distance] }
  }
}
