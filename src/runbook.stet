// Reads a runbook, which has a line for each step, as in
//
//     promote the replica: not primary_up and (replica_up or standby_up)
import printf { replace_control_chars }
import scan
import unicode
import ./condition { Condition }
import ./truth { Fact }

// `name` is as it's written, which tells steps apart and is what a refusal quotes. `printed_name`
// is safe to print, and is what the output shows and `--step` matches.
pub type Step {
  pub readonly name: Text,
  pub readonly printed_name: Text,
  pub readonly line: Int,
  pub readonly precondition: Condition,
}
  claim @printed_name == replace_control_chars(@name)

pub fn Step.new(name: Str, line: Int, take precondition: Condition) -> Step {
  Step { name, printed_name: replace_control_chars(name), line, precondition }
}

// A Fact in a precondition is a position in `fact_names`.
pub data Runbook { steps: List<Step>, fact_names: Set<Text> }

// A line that isn't UTF-8 has no column.
pub data InvalidLine { line: Int, column: Int?, message: Text }

// Parsing stops at the first mistake, and `book` then has just the steps above it.
pub data Parsed { book: Runbook, mistake: InvalidLine? }

const name_characters =
  ascii_set_where(c => c is 'a'..='z' | 'A'..='Z' | '0'..='9' | '_' | '-' | '.')

pub fn parse(bytes: [u8]) -> Parsed {
  var book = Runbook { steps: [], fact_names: Set() }
  add_steps(bytes, edit book) catch InvalidLine(mistake) { return Parsed { book, mistake } }
  Parsed { book, mistake: none }
}

fn add_steps(bytes: [u8], edit book: Runbook) {
  text = utf8_lines(bytes)
  var step_names = Set<Str>()
  for index, line_text in text.lines() {
    line = index + 1
    found = parse_line(line_text, edit book.fact_names) catch scan.ParseError(e) {
      fail InvalidLine { line, column: e.column, message: e.message }
    }

    (name, precondition) = take found else continue
    if not step_names.add(name) {
      fail InvalidLine { line, column: 1, message: "there's already a step \"{name}\"" }
    }

    book.steps.push(Step.new(name, line, precondition))
  }

  if text.size < bytes.size {
    line = text.count("\n") + 1
    fail InvalidLine { line, column: none, message: "the text isn't UTF-8" }
  }
}

// The lines before the first that isn't UTF-8.
fn utf8_lines(bytes: [u8]) -> Str {
  end = if bytes.find_invalid_utf8() is some(offset) {
    bytes[..offset].find_last('\n').map(at => at + 1) else 0
  } else {
    bytes.size
  }

  bytes[..end].utf8() else panic("every byte before the end is UTF-8")
}

pub fn Runbook.preconditions(self) -> List<Condition> { @steps.map(step => step.precondition) }

// Returns a step's name and its precondition, or none for a comment or a blank line.
fn parse_line(text: Str, edit fact_names: Set<Text>) -> (Str, Condition)? {
  refuse_line_breaks(text)
  var input = scan.new(text, scan.Comments { line: "#" })

  // Joining two files can leave a byte-order mark before any line.
  _ = input.eat_chars_while(c => c.is_space() or c == '\u{feff}')
  if input.skip_to_token() is none { return none }
  parse_step(edit input, edit fact_names)
}

// Some editors start a new line at these characters and some don't, so there's no telling whether
// what follows one was meant as a step or as more of a comment.
fn refuse_line_breaks(line_text: Str) {
  var input = scan.new(line_text.trim_end())
  _ = input.skip_to_token()
  _ = input.eat_chars_while(
    c => c is not '\r' | '\u{b}' | '\u{c}' | '\u{85}' | '\u{2028}' | '\u{2029}'
  )
  if not input.is_at_end() { fail input.error("this line break isn't LF or CR LF") }
}

fn parse_step(edit input: scan.Scanner, edit fact_names: Set<Text>) -> (Str, Condition) {
  start = input.offset()
  name = unicode.trim(input.eat_until(':'))
  if name.is_empty() { fail input.error("expected the step's name") }
  if not input.eat(":") { fail input.error("expected \":\" and a precondition") }
  if is_wrapped_line(name) {
    fail input.error_at(start, "a precondition must be on one line")
  }

  refuse_unspaced_comment(input)

  precondition = parse_or(edit input, edit fact_names) catch TooDeep {} {
    fail input.error("the precondition is nested too deeply")
  }

  if input.skip_to_token() is not none {
    fail input.error("expected \"and\", \"or\" or the end of the line")
  }

  (name, precondition)
}

// If a precondition is broken across lines, its first line is only valid when the second begins
// with `and` or `or`. The second then passes for a step if its comment has a colon.
fn is_wrapped_line(before_colon: Str) -> Bool {
  first_word = before_colon[..before_colon.skip(0, name_characters)]
  first_word is "and" | "or" and before_colon.has('#')
}

// The scanner takes any `#` for a comment, which would make `disk#2 and fenced` just `disk`.
fn refuse_unspaced_comment(input: scan.Scanner) {
  (before, some(after)) = input.rest.trim_end_chars("\r").cut('#') else return
  is_spaced = before.bytes.last() is some(' ' | '\t') and after.get(0) is none | some(' ' | '\t')
  if not is_spaced {
    at = input.offset() + before.size
    fail input.error_at(at, "a comment needs a space on each side of its \"#\"")
  }
}

fn parse_or(edit input: scan.Scanner, edit fact_names: Set<Text>) -> Condition {
  var parts: List<Condition> = [parse_and(edit input, edit fact_names)]
  while input.eat_keyword("or", name_characters) {
    parts.push(parse_and(edit input, edit fact_names))
  }

  if parts.size == 1 { parts.remove(0) } else { :any(parts) }
}

fn parse_and(edit input: scan.Scanner, edit fact_names: Set<Text>) -> Condition {
  var parts: List<Condition> = [parse_operand(edit input, edit fact_names)]
  while input.eat_keyword("and", name_characters) {
    parts.push(parse_operand(edit input, edit fact_names))
  }

  if parts.size == 1 { parts.remove(0) } else { :all(parts) }
}

fn parse_operand(edit input: scan.Scanner, edit fact_names: Set<Text>) -> Condition {
  // A fact may be inside 1,000 levels of parentheses and `not`. This keeps every later walk of
  // the tree within the stack, too.
  max_depth 1001

  if input.eat_token("(") {
    inner = parse_or(edit input, edit fact_names)
    if not input.eat_token(")") { fail input.error("expected \"and\", \"or\" or \")\"") }
    return inner
  }

  start = input.offset()
  match input.eat_word(name_characters) {
    "not" => :negation(parse_operand(edit input, edit fact_names))
    "true" => :all([])
    "false" => :any([])
    "" | "and" | "or" | "unknown" => fail input.error_at(start, "expected a fact")
    name => :fact(fact_named(name, edit fact_names))
  }
}

fn fact_named(name: Str, edit fact_names: Set<Text>) -> Fact {
  fact_names.add(name)
  fact_names.position(name) else panic("the name was just added")
}
