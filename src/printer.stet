// Writes what `check` prints: each snapshot's label, and then a line for each step.
//
// One snapshot's lines are nearly the same as the last one's. So the buffer isn't cleared after
// it's written out, and lines that land where earlier ones did just have their answers corrected.
import printf { replace_control_chars }
import ./changes { Change }
import ./runbook { Step }
import ./segment { Segment }
import ./tracker { History }
import ./truth { Truth }

// A line is an indent, the answer padded to eight bytes, a space and the step's name.
const indent = "  "
const padded_answers: List<u64> = Truth.all.map(answer => answer.word.pad_end(8).bytes.load_le64(0))

// Correcting one answer takes about as long as copying this many bytes.
const bytes_per_correction = 64

// Lines in the buffer, which show the answers after the first `change_count` changes.
data Printed { start: Size, change_count: Size }

pub type Printer {
  write_size: Size,
  lines: List<u8>,
  answer_offsets: List<Size>,  // in `lines`
  buffer: List<u8> = [],
}

// Output is written up to `write_size` bytes at a time, but never less than one snapshot.
pub fn Printer.new(steps: [Step], write_size: Size) -> Printer {
  var lines = List<u8>(), answer_offsets = List<Size>()
  for step in steps {
    answer_offsets.push(lines.size + indent.size)
    lines.extend("{indent}{" ".repeat(8)} {replace_control_chars(step.name)}\n")
  }

  Printer { write_size, lines, answer_offsets }
}

pub fn Printer.print<E>(edit self, segment: Segment, history: History, write: fn([u8]) fails E) {
  require history.ends.size == segment.count

  for offset in @answer_offsets { @lines.store_le64(offset, padded_answers[Int(Truth.yes)]) }

  // `printed` has the lines that are in the buffer. The first `fresh` are yet to be written out.
  var printed = List<Printed>(), fresh = 0, size = 0
  var changes_in_lines = 0, labels = segment.labels.reader()
  for at, end in history.ends {
    invariant labels.labels.all == segment.labels.all and labels.done == at

    labels.next()
    label = labels.label[..]
    block_size = label.size + 1 + @lines.size
    if size > 0 and size + block_size > @write_size {
      write(@buffer[..size])
      printed.truncate(fresh)
      (fresh, size) = (0, 0)
    }

    if @buffer.size < size + block_size { @buffer.grow_to(size + block_size, 0) }
    @buffer[size..size + label.size].copy_from(label)
    @buffer[size + label.size] = '\n'

    now = Printed { start: size + label.size + 1, change_count: end }
    edit target = @buffer[now.start..now.start + @lines.size]
    if printed.get(fresh) is some(was)
        and was.start == now.start
        and (now.change_count - was.change_count) * bytes_per_correction <= @lines.size {
      correct(edit target, @answer_offsets, history.changes.list()[was.change_count..end])
    } else {
      correct(edit @lines, @answer_offsets, history.changes.list()[changes_in_lines..end])
      changes_in_lines = end
      target.copy_from(@lines)
    }

    if fresh < printed.size { printed[fresh] = now } else { printed.push(now) }
    fresh += 1
    size += block_size
  }

  write(@buffer[..size])
}

fn correct(edit lines: [u8], answer_offsets: [Size], changes: [Change]) {
  for change in changes {
    lines.store_le64(answer_offsets[change.step], padded_answers[Int(change.answer)])
  }
}
