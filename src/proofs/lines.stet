// Why correcting lines in place gives what writing them afresh would.
part of printer

spec fn size_of_lines(names: [Text], count: Int) -> Int {
  decreases count
  claim result >= 0

  if 0 < count <= names.size {
    size_of_lines(names, count - 1) + 12 + names[count - 1].size
  } else {
    0
  }
}

// The lines after the first `count` changes.
spec fn Form.filled(self, changes: [Change], count: Int) -> [u8] {
  lines_for(@names, changes[..count.clamp(0, changes.size)], @names.size)
}

spec fn Form.shows(self, buffer: [u8], printed: Printed, changes: [Change]) -> Bool {
  printed.start + @lines.size <= buffer.size
    and buffer[printed.start..printed.start + @lines.size] == @filled(changes, printed.change_count)
}

// Whether the buffer has the `fresh` lines in its first `size` bytes, and still has the older ones
// that begin after those.
spec fn Form.are_intact(
  self,
  printed: [Printed],
  fresh: Int,
  buffer: [u8],
  size: Int,
  changes: [Change],
) -> Bool {
  0 <= fresh <= printed.size and every at, lines in printed {
    if at < fresh {
      lines.start + @lines.size <= size and @shows(buffer, lines, changes)
    } else {
      lines.start < size or @shows(buffer, lines, changes)
    }
  }
}

proof fn one_answer_changes(names: [Text], changes: [Change], change: Change, count: Int) {
  require 0 <= count <= names.size
  decreases count

  spec before = lines_for(names, changes, count)
  spec after = lines_for(names, changes + [change], count)
  spec offset = size_of_lines(names, change.step) + 2
  claim if change.step < count {
    offset + 8 <= before.size
      and after == before[..offset] + padded(change.answer) + before[offset + 8..]
  } else {
    after == before
  }

  if count > 0 { one_answer_changes(names, changes, change, count - 1) }
}
