// Writes what `check` prints: each snapshot's label, and then a line for each step.
//
// One snapshot's lines are nearly the same as the last one's. So the buffer isn't cleared after
// it's written out, and lines that land where earlier ones did just have their answers corrected.
import printf { replace_control_chars }
import ./changes { Change, last_answer }
import ./runbook { Step }
import ./step_line { answer_columns, answer_offset, line_for }
import ./tracker { History }
import ./truth { Truth }

part proofs/lines

// Each answer's column as one number, so that correcting it takes one store.
const padded_answers: List<u64> = answer_columns.map(column => column.bytes.load_le64(0))

// Correcting one answer takes about as long as copying this many bytes.
const bytes_per_correction = 64

// Lines in the buffer, which show the answers after the first `change_count` changes.
data Printed { start: Size, change_count: Size }

// The line of each step, with every answer true.
type Form { lines: List<u8>, answer_offsets: List<Size>, names: ProofOnly<List<Text>> }
  claim @lines == lines_for(@names, [], @names.size) and @answer_offsets.size == @names.size
  claim every step, offset in @answer_offsets { offset == size_of_lines(@names, step) + 2 }

pub type Printer {
  write_size: Size,
  form: Form,
  buffer: List<u8> = [],
  pub readonly written: ProofOnly<List<u8>> = proof_only([]),
}

pub spec fn Printer.names(self) -> [Text] { @form.names }

// What's printed for the first `count` snapshots of a history.
pub spec fn output_for(names: [Text], history: History, count: Int) -> [u8] {
  decreases count

  if not 0 < count <= min(history.ends.size, history.labels.all.size) { return [] }
  output_for(names, history, count - 1)
    + history.labels.all[count - 1]
    + "\n".bytes
    + lines_for(names, history.changes_to(count - 1), names.size)
}

// The lines of the first `count` steps, each with the answer that these changes leave it.
spec fn lines_for(names: [Text], changes: [Change], count: Int) -> [u8] {
  decreases count
  claim result.size == size_of_lines(names, count)

  if not 0 < count <= names.size { return [] }
  answer = last_answer(changes, count - 1) else :yes
  lines_for(names, changes, count - 1)
    + "  ".bytes
    + padded(answer)
    + " ".bytes
    + names[count - 1].bytes
    + "\n".bytes
}

spec fn padded(answer: Truth) -> [u8] {
  claim result.size == 8

  match answer {
    :no => "false   ".bytes
    :unknown => "unknown ".bytes
    :yes => "true    ".bytes
  }
}

// Output is written up to `write_size` bytes at a time, but never less than one snapshot.
pub fn Printer.new(steps: [Step], write_size: Size) -> Printer {
  claim result.written.size == 0 and result.names().size == steps.size
  claim every at, step in steps { result.names()[at] == replace_control_chars(step.name) }

  Printer { write_size, form: Form.of(steps.map(step => step.printed_name)) }
}

fn Form.of(names: [Text]) -> Form {
  claim result.names == names

  var lines = List<u8>(), answer_offsets = List<Size>()
  for at, name in names {
    // This is where step_line's layout is held to the one that `lines_for` spells out.
    invariant lines == lines_for(names, [], at) and answer_offsets.size == at

    answer_offsets.push(lines.size + answer_offset)
    lines.extend(line_for(:yes, name))
  }

  Form { lines, answer_offsets, names: proof_only(names) }
}

pub fn Printer.print<E>(edit self, history: History, write: fn([u8]) fails E) {
  claim @names() == (old self).names()
  claim if succeeds {
    @written == old @written + output_for(@names(), history, history.ends.size)
  }

  changes = history.changes.list()
  var lines = copy @form.lines, changes_in_lines = 0, labels = history.labels.reader()

  // `printed` has the lines that are in the buffer. The first `fresh` are yet to be written out.
  var printed = List<Printed>(), fresh = 0, size = 0
  for at, end in history.ends {
    invariant labels.labels.all == history.labels.all
      and labels.done == at
      and identical(@form, old @form)

    // `lines` is only corrected when it's needed, so it may be some changes behind.
    invariant 0 <= changes_in_lines <= changes.size
      and lines == @form.filled(changes, changes_in_lines)
    invariant 0 <= size <= @buffer.size
      and @written + @buffer[..size] == old @written + output_for(@names(), history, at)
    invariant @form.are_intact(printed, fresh, @buffer, size, changes)

    labels.next()
    label = labels.label[..]
    block_size = label.size + 1 + lines.size
    if size > 0 and size + block_size > @write_size {
      @write_out(size, write)
      printed.truncate(fresh)
      (fresh, size) = (0, 0)
    }

    if @buffer.size < size + block_size { @buffer.grow_to(size + block_size, 0) }
    @buffer[size..size + label.size].copy_from(label)
    @buffer[size + label.size] = '\n'

    now = Printed { start: size + label.size + 1, change_count: end }
    edit target = @buffer[now.start..now.start + lines.size]
    if printed.get(fresh) is some(was)
        and was.start == now.start
        and (now.change_count - was.change_count) * bytes_per_correction <= lines.size {
      @form.correct(edit target, changes, was.change_count, end)
    } else {
      @form.correct(edit lines, changes, changes_in_lines, end)
      changes_in_lines = end
      target.copy_from(lines)
    }

    if fresh < printed.size { printed[fresh] = now } else { printed.push(now) }
    fresh += 1
    size += block_size
  }

  @write_out(size, write)
}

// All output goes through here, so that `written` is what `write` was given.
fn Printer.write_out<E>(edit self, size: Size, write: fn([u8]) fails E) {
  write(@buffer[..size])
  @written = proof_only(@written + @buffer[..size])
}

// Brings a copy of the lines from the first `start` changes to the first `end`.
fn Form.correct(self, edit lines: [u8], changes: [Change], start: Size, end: Size) {
  require start <= end <= changes.size
  proved require lines == @filled(changes, start)
  claim lines == @filled(changes, end)

  for done, change in changes[start..end] {
    invariant lines == @filled(changes, start + done)

    offset = @answer_offsets[change.step]
    lines.store_le64(offset, padded_answers[Int(change.answer)])
    proof one_answer_changes(@names, changes[..start + done], change, @names.size)
  }
}
