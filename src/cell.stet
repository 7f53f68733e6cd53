// What the text of a recording's cell stands for. Both readers go by this.
import printf { replace_control_chars }
import unicode
import ./truth { Truth }

// The truth that a cell's text stands for.
pub spec fn spelled(text: [u8]) -> Truth? {
  if text == "true".bytes { return :yes }
  if text == "false".bytes { return :no }
  if text == "unknown".bytes or text.size == 0 { :unknown } else { none }
}

pub fn parse_cell(cell: Str) -> Truth? {
  claim result == spelled(cell)

  match cell {
    "true" => :yes
    "false" => :no
    "unknown" | "" => :unknown
    else => none
  }
}

// A label is never indented or more than one line, so it can't pass for a step's answer.
pub fn label_for(cell: Str) -> Text { replace_control_chars(unicode.trim(cell)) }
