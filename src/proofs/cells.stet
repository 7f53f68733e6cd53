// What a cell on one line of CSV is, and the truth that it holds.
part of scanner

spec fn is_cell(cell: [u8]) -> Bool {
  opaque

  claim if result {
    every byte in cell { byte != '\n' }
  }

  if is_quoted(cell) { return is_escaped(inside(cell)) }
  every byte in cell { byte is not ',' | '"' | '\r' | '\n' }
}

spec fn is_quoted(cell: [u8]) -> Bool {
  cell.size >= 2 and cell[0] == '"' and cell[cell.size - 1] == '"'
}

spec fn inside(cell: [u8]) -> [u8] {
  if is_quoted(cell) { cell[1..cell.size - 1] } else { cell }
}

// Whether every quote is doubled, and there's no line feed.
spec fn is_escaped(text: [u8]) -> Bool {
  claim if result {
    every byte in text { byte != '\n' }
  }

  last = text.last() else return true
  if last != '"' { return last != '\n' and is_escaped(text[..text.size - 1]) }
  text.size >= 2 and text[text.size - 2] == '"' and is_escaped(text[..text.size - 2])
}

spec fn truth_in(cell: [u8]) -> Truth? {
  opaque

  spelled(inside(cell).trim())
}

// Whether this is a cell, and has the truth of its column's fact if there is one.
spec fn is_cell_for(cell: [u8], fact: Fact?, truths: [Truth]) -> Bool {
  is_cell(cell)
    and if fact is some(named) { named < truths.size and truth_in(cell) == truths[named] }
}

// Whether all that has happened since `before` is that `fact` got the cell from `start` to `end`.
spec fn Scanner.has_taken_cell(
  self,
  before: Scanner,
  text: [u8],
  start: Size,
  fact: Fact?,
  end: Size?,
) -> Bool {
  identical(@header, before.header)
    and @writer.written() == before.writer.written()
    and (every other, truth in before.writer.truths {
      other == fact or @writer.truths.get(other) == truth
    })
    and (@last_row is none or @last_row == before.last_row)
    and if end is some(at) {
      start <= at <= text.size
        and is_cell_for(text[start..at], fact, @writer.truths)
        and (@last_row is none or every i in start..at { text[i] != ',' })
    }
}

const are_spellings_usual: Bool = spellings.all(usual => {
  usual == Spelling { bytes: 0x2c_65_75_72_74, mask: 0xff_ffff_ffff, size: 4, truth: :yes }
    or usual == Spelling { bytes: 0x2c_65_73_6c_61_66, mask: 0xffff_ffff_ffff, size: 5, truth: :no }
    or usual == Spelling {
      bytes: 0x2c_6e_77_6f_6e_6b_6e_75,
      mask: u64.max_value(),
      size: 7,
      truth: :unknown,
    }
    or usual == Spelling { bytes: 0x2c, mask: 0xff, size: 0, truth: :unknown }
})

proof fn usual_cell_is_spelled(text: [u8], start: Size, usual: Spelling) {
  require start + 8 <= text.size,
    spellings.has(usual),
    text.load_le64(start) & usual.mask == usual.bytes

  claim usual.size < 8
  claim is_cell(text[start..start + usual.size])
    and truth_in(text[start..start + usual.size]) == usual.truth
  claim every at in start..start + usual.size { text[at] != ',' }

  prove are_spellings_usual

  cell = text[start..start + usual.size]
  if usual.size == 4 {
    prove cell == "true".bytes and usual.truth == :yes
  } else if usual.size == 5 {
    prove cell == "false".bytes and usual.truth == :no
  } else if usual.size == 7 {
    prove cell == "unknown".bytes and usual.truth == :unknown
  } else {
    prove usual.size == 0 and usual.truth == :unknown
  }
}
