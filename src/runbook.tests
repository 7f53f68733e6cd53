import sim
import ./helpers { runbook_of, text_of, with_few_facts }
import ./truth { Truth }

fn reading_of(precondition: Str) -> Text {
  text_of(runbook_of("step: {precondition}").steps[0].precondition)
}

fn problem_in(text: Str) -> Text {
  _ = runbook_of(text) catch InvalidLine(e) {
    return "{e.line}:{e.column else panic("the text is UTF-8")}: {e.message}"
  }

  "none"
}

test "not binds tighter than and, which binds tighter than or" {
  expect reading_of("a or not b and c or d") == "(f0 or (not f1 and f2) or f3)"
  expect reading_of("not(a or b)and c") == "(not (f0 or f1) and f2)"
  expect reading_of("true and not false") == "(true and not false)"
}

test "a fact's name may begin with a keyword" {
  runbook = runbook_of("step: notified and order.db-1 or android or true_north")
  expect runbook.fact_names.keys() == ["notified", "order.db-1", "android", "true_north"]
}

test "steps share facts, and comments and blank lines are skipped" {
  runbook = runbook_of("\u{feff}# Failover\r\n\r\n  page #ops : a # why\r\nwait: b or a\r\n")
  expect runbook.steps
    == [Step.new("page #ops", 3, :fact(0)), Step.new("wait", 4, :any([:fact(1), :fact(0)]))]
}

expect runbook_of("").steps == []
expect problem_in("a: x\nb") == "2:2: expected \":\" and a precondition"
expect problem_in(": x") == "1:1: expected the step's name"
expect problem_in("a:") == "1:3: expected a fact"
expect problem_in("a: x and or y") == "1:10: expected a fact"
expect problem_in("a: unknown") == "1:4: expected a fact"
expect problem_in("a: (x or y") == "1:11: expected \"and\", \"or\" or \")\""
expect problem_in("a: x && y") == "1:6: expected \"and\", \"or\" or the end of the line"
expect problem_in("a: x\na: y") == "2:1: there's already a step \"a\""

test "a mistake comes with the steps above it, and no others" {
  parsed =
    parse(concat(["a: x\nb: y\n", each(concat(["c: or"]), concat(["a: z"]), [0xff]), "\nd: x"]))
  expect parsed.book.steps.map(step => step.name) == ["a", "b"] and parsed.mistake?.line == 3
}

test "a name with a # is refused only if its first word is and or or" {
  for name in ["and #1", "or#1", "or(x) #1", "and\u{a0}x #1", "and/or #1"] {
    expect problem_in("{name}: x") == "1:1: a precondition must be on one line"
  }

  for name in ["and", "or x", "and_x #1", "or.x #1", "or2 #1", "And #1", "not #1", "x and #1"] {
    expect runbook_of("{name}: x # why: y").steps[0].name == name
  }
}

test "only and and or in lower case mark a wrapped line, and only # a comment" {
  name = each("AND fenced  # owner", "and fenced  // owner")
  steps = runbook_of("promote: caught_up\n  {name}: dba\n").steps
  expect steps.map(step => step.name) == ["promote", name] and steps[0].precondition == :fact(0)
}

test "a line that doesn't end in LF is refused, so that a comment can't hide the next step" {
  line_break = each("\r", "\u{2028}")
  expect problem_in("page: a\nwait: b # why{line_break}stop: c\n")
    == "2:14: this line break isn't LF or CR LF"
  expect problem_in("# Failover{line_break}page: a{line_break}")
    == "1:11: this line break isn't LF or CR LF"
}

test "a byte-order mark or a no-break space doesn't make a comment a step, or a name new" {
  unseen = each("\u{feff}", "\u{a0}", "\u{c}\u{feff}")
  expect runbook_of("page: a\n{unseen}# off: b\n").steps.map(step => step.name) == ["page"]
  expect problem_in("page: a\n{unseen}page: b\n") == "2:1: there's already a step \"page\""
}

test "nesting stops at 1,000 levels" {
  expect problem_in("a: {"(".repeat(1000)}x{")".repeat(1000)}") == "none"
  expect problem_in("a: {"not ".repeat(1000)}x") == "none"
  expect problem_in("a: {each("(", "not ").repeat(1001)}x").ends_with("is nested too deeply")
}

test "a condition that's written out means the same when it's read" (
  generated: Condition,
  snapshot: [Truth; 4],
) {
  condition = with_few_facts(generated, 4)

  // The first step numbers the facts in order.
  runbook = runbook_of("first: f0 and f1 and f2 and f3\nsecond: {text_of(condition)}")
  expect runbook.steps[1].precondition.evaluate(snapshot) == condition.evaluate(snapshot)
}

const spaces: List<Text> = ["", "  ", "\t", "\u{a0}", " \u{3000} "]
const usual_endings: List<Text> = ["\n", "\r\n", "\r\r\n", "\n\u{c}"]

// The rest of what Unicode counts as the end of a line.
const odd_endings: List<Text> = ["\r", "\u{b}", "\u{c}", "\u{85}", "\u{2028}", "\u{2029}"]

test "a runbook has just the steps that its author sees, whole, or is refused" (_seed: u8) {
  var text = "", seen = List<(Text, Text)>(), is_usual = true, has_unspaced_comment = false
  for at in 0..Sim.below(6) {
    text.add(sim.one_of(["", "", "\u{feff}"]) + sim.one_of(spaces))
    has_step = Sim.below(2) == 0
    if has_step {
      facts = List.filled_by(1 + Sim.below(3), fact => "f{fact}").join(" and ")
      text.add("step {at}{sim.one_of(spaces)}: {facts}")
      seen.push(("step {at}", if facts == "f0" { facts } else { "({facts})" }))
    }

    comment = sim.one_of(["", "", " # why", " # off: f0", "# off: f0"])
    text.add(comment)
    if has_step and comment.starts_with("#") { has_unspaced_comment = true }

    is_odd = Sim.below(6) == 0
    text.add(sim.one_of(if is_odd { odd_endings } else { usual_endings }))
    if is_odd { is_usual = false }
  }

  trace(text)
  runbook = runbook_of(text) catch InvalidLine(_) {
    expect not is_usual or has_unspaced_comment
    return
  }

  expect not has_unspaced_comment
  expect runbook.steps.map(step => (step.name, text_of(step.precondition))) == seen
}

// How `text_of` shows these parts once they've been read.
fn grouped(parts: [Text], operator: Str) -> Text {
  if parts.size == 1 { parts[0] } else { "({parts.join(" {operator} ")})" }
}

// The masks' limit is the compiler's to enforce, which it can't do for a fact that it never gets.
test "every fact of a long precondition is read, in its place" (_seed: u8) {
  var fact = -1
  groups: List<List<Text>> = List.filled_by(sim.one_of([1, 2, 65]), _ => {
    List.filled_by(sim.one_of([1, 1, 2, 3, 65, 130]), _ => {
      fact += 1
      "{sim.one_of(["", "not "])}f{fact}"
    })
  })

  expect reading_of(groups.map(parts => parts.join(" and ")).join(" or "))
    == grouped(groups.map(parts => grouped(parts, "and")), "or")
}

// The words of a valid precondition, which names each fact once.
fn any_words() -> List<Text> {
  var words = List<Text>(), open_count = 0
  for fact in 0..1 + Sim.below(4) {
    if fact > 0 { words.push(sim.one_of(["and", "or"])) }
    while Sim.below(4) == 0 {
      words.push(sim.one_of(["not", "("]))
      if words.last() == "(" { open_count += 1 }
    }

    words.push("f{fact}")
    while open_count > 0 and Sim.below(2) == 0 {
      words.push(")")
      open_count -= 1
    }
  }

  words.grow_by(open_count, ")")
  words
}

// Puts a mark or two anywhere in the text, even inside a word. Most of them are a `#`.
fn with_marks(take text: Text) -> Text {
  var places = List.filled_by(1 + Sim.below(2), _ => Sim.below(text.size + 1))
  places.sort()
  for at in places.reversed() {
    mark = sim.one_of(["#", "#", "#", "#", "##", "#2", ";", "//", ":"])
    text.insert(at, "{sim.one_of(spaces)}{mark}{sim.one_of(spaces)}")
  }

  text
}

// Returns a step's line, and what's between its colon and any `#` that has space around it.
fn any_marked_step() -> (Text, Text) {
  rest = with_marks(" {any_words().join(" ")}")
  padded = "{rest.replace("\t", " ")} "
  name = sim.one_of(["up", "page #ops", "page # 2"])
  ("{name}:{rest}{sim.one_of(usual_endings)}", padded.cut_text(" # ").0)
}

test "every fact after the colon is read, unless a # with space around it comes first" (_seed: u8) {
  for _ in 0..50 {
    (line, meant) = any_marked_step()
    runbook = runbook_of(line) catch InvalidLine(_) { continue }
    facts = runbook.steps[0].precondition.facts().keys()
    words = meant.split_in(ascii_set(" ()")).map(word => copy word)
    expect facts.map(fact => runbook.fact_names.keys()[fact])
      == words.filter(word => word is not "" | "and" | "or" | "not")
  }
}

test "a # with space around it ends the precondition, and any other is refused" (_seed: u8) {
  for _ in 0..50 {
    (line, meant) = any_marked_step()
    if meant.has('#') {
      expect problem_in(line).ends_with("a comment needs a space on each side of its \"#\"")
    } else if problem_in("up:{meant}") == "none" {
      expect text_of(runbook_of(line).steps[0].precondition) == reading_of(meant)
    } else {
      expect runbook_of(line) fails InvalidLine { line: 1, .. }
    }
  }
}

// A parenthesis needs no space beside it.
fn any_spacing_of(words: [Text]) -> Text {
  var text = ""
  for word in words {
    may_touch = text.is_empty() or word is "(" | ")" or text.bytes.last() is some('(' | ')')
    text.add(if may_touch and Sim.below(2) == 0 { word } else { sim.one_of([" ", "\t"]) + word })
  }

  text
}

fn any_comment() -> Text {
  if Sim.below(4) == 0 { return "" }
  body = sim.one_of(["", "why", "owner: dba", ": f0", "see #12: f0 or f1", "owner: dba # 2"])
  "{sim.one_of(spaces)}#{sim.one_of(spaces)}{body}"
}

test "a precondition that's broken between any two words is refused" (_seed: u8) {
  words = any_words()
  expect problem_in("up:{any_spacing_of(words)}") == "none"
  for at in 0..words.size {
    var text = "up:{any_spacing_of(words[..at])}{any_comment()}{sim.one_of(usual_endings)}"
    if Sim.below(4) == 0 { text.add("{any_comment()}\n") }
    text.add(sim.one_of(["", "", "\u{feff}"]) + sim.one_of(spaces))
    text.add("{any_spacing_of(words[at..])}{any_comment()}{sim.one_of(["", "\n", "\r\n"])}")
    trace(text)
    expect runbook_of(text) fails InvalidLine { .. }
  }
}

test "a damaged runbook is read or refused, with no panic" (position: u8, new_byte: u8?) {
  var bytes = copy "# é\nstep: not (a or true) and b # why\nnext: a\n".bytes
  at = Int(position) % bytes.size
  if new_byte is some(byte) { bytes[at] = byte } else { bytes.truncate(at) }
  _ = problem_in(bytes.utf8_lossy())
}
