// The line on which `check` and `explain` print a step. It has an indent, the answer in a column of
// fixed width, a space and the step's name:
//
//       unknown  promote a replica
import ./truth { Truth }

const indent = "  "

// The printer replaces an answer by storing one u64 over it.
const answer_width = 8

// Where the answer begins in the line.
pub const answer_offset = indent.size

// The column for each of Truth.all.
pub const answer_columns: List<Text> = Truth.all.map(answer => answer.word.pad_end(answer_width))

const name_indent = " ".repeat(answer_offset + answer_width + 1)

pub fn line_for(answer: Truth, name: Str) -> Text {
  "{indent}{answer_columns[Int(answer)]} {name}\n"
}

// A line whose text begins under the step's name.
pub fn line_below(text: Str) -> Text { "{name_indent}{text}\n" }
