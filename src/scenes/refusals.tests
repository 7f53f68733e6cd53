// Which files are refused, and with what message. Every command reads them in the same way.
import sim
import server/scenarios { CommandResult, run_command, start_command, write_file }
import ../helpers { wide_step }
import ../main { incident, refusal, with_files, with_tool }

test "bad input gets a message and no answers" with scenarios {
  with_tool(() => {
    write_file("typo", "page: up\nwait: up or")
    write_file("binary", [u8(0xff)])
    write_file("latin", concat([incident, "\ncaf", [u8(0xe9)], ",true,,\n"]))
    expect run_command("check typo facts") == refusal("typo:2:12: expected a fact")
    expect run_command("check binary facts") == refusal("binary:1: the text isn't UTF-8")
    expect run_command("check book latin") == refusal("latin:4: the text isn't UTF-8")
    expect run_command("check book absent") == refusal("absent: no such file or folder")
    expect run_command("check book -", input: "{incident}\n09:20,1,,\n")
      == refusal("-:4: primary_up is \"1\", but must be true, false, unknown or empty")
    expect run_command("check book").exit_code == 2
  })
}

const disk_not_fenced = "time,disk,fenced\n09:00,true,false\n"

test "a # with no space on one side is refused, and doesn't cut a step short" with scenarios {
  (book, place) = each(
    ("up: disk#2 and fenced\n", "1:9"),
    ("fine: disk\n\nup: disk #2 and fenced\n", "3:10"),
    ("fine: disk\nup: (disk or fenced)# note\n", "2:21"),
  )

  with_tool(() => {
    write_file("book", book)
    expect run_command("{each("check", "bench")} book -", input: disk_not_fenced)
      == refusal("book:{place}: a comment needs a space on each side of its \"#\"")
  })
}

test "a # with space around it begins a comment, as does one that begins a line" with scenarios {
  book = "#off: fenced\none: disk # see #12: and fenced\ntwo: disk and fenced\t#\tnote\n"
    + "three: not fenced #\r\nfour: disk # 2 and fenced\n"

  with_tool(() => {
    write_file("book", book)
    expect run_command("check book -", input: disk_not_fenced) == CommandResult {
      stdout: "09:00\n  true     one\n  false    two\n  true     three\n  true     four\n",
    }
  })
}

test "a wrapped precondition is refused, even if a comment gives it a colon" with scenarios {
  (book, place) = each(
    ("promote: caught_up\n  and fenced  # owner: dba\n", "2:3"),
    ("wait: fenced  # first\r\n# between\r\nor(caught_up)#owner: dba\r\n", "3:1"),
  )

  with_tool(() => {
    write_file("book", book)
    write_file("facts", "time,caught_up,fenced,dba\n09:00,true,false,true\n")
    expect run_command("{each("check", "bench")} book facts")
      == refusal("book:{place}: a precondition must be on one line")
  })
}

test "a step's name may have a #, or begin with and or or" with scenarios {
  book = "page #ops: disk\nand then restart: fenced # owner: dba\n"
    + "order disk #2: not fenced\nor-else #3: disk and fenced\n"

  answers = "09:00\n  true     page #ops\n  false    and then restart\n"
    + "  true     order disk #2\n  false    or-else #3\n"

  with_tool(() => {
    write_file("book", book)
    expect run_command("check book -", input: disk_not_fenced) == CommandResult { stdout: answers }
  })
}

test "a precondition with 65 facts is refused, and no step is answered" with scenarios {
  with_tool(() => {
    write_file("wide", "fine: up\n\n{wide_step("or")}")
    expect run_command("{each("check", "bench", "explain")} wide facts")
      == refusal("wide:3: \"wide\" names 65 facts, but the masks hold 64")
  })
}

test "a runbook's refusal gives its first mistake, whatever kind comes later" with scenarios {
  too_wide = "\"wide\" names 65 facts, but the masks hold 64"
  (book, message) = each(
    (concat(["{wide_step("and")}\nbad: a and\n"]), "book:1: {too_wide}"),
    (concat(["bad: a and\n# caf", [u8(0xe9)], "\n"]), "book:1:11: expected a fact"),
    (concat(["go: up\n# next\n{wide_step("and")}\ngo: not up\n"]), "book:3: {too_wide}"),
    (concat(["go: up\nbad: a and\n{wide_step("and")}\n"]), "book:2:11: expected a fact"),
  )

  with_tool(() => {
    write_file("book", book)
    write_file("facts", "time,up\n09:00,maybe\n")
    expect run_command("{each("check", "bench", "explain --step go")} book facts")
      == refusal(message)
  })
}

test "on one line, a name that's taken comes before too many facts" with scenarios {
  with_files("wide: up\n{wide_step("or")}\n", "t,up\n1,true\n", () => {
    expect run_command("check book facts") == refusal("book:2:1: there's already a step \"wide\"")
  })
}

// Two names that print alike are different steps, so a refusal has to tell them apart.
test "a refusal gives a name as it's written, with its control characters escaped" with scenarios {
  (book, message) = each(
    ("a\u{1b}b: up\na\tb: up\na\u{1b}b: up\n", "book:3:1: there's already a step \"a\\x1bb\""),
    ("a\u{1b}{wide_step("or")}", "book:1: \"a\\x1bwide\" names 65 facts, but the masks hold 64"),
  )

  with_files(book, "t,up\n1,true\n", () => {
    expect run_command("check book facts") == refusal(message)
  })
}

// Has `mistake` on line `line`, among good lines. Some of those are blank.
fn with_mistake(good: fn(Int) -> Text, mistake: [u8], line: Int) -> List<u8> {
  var bytes = List<u8>()
  for at in 1..=line + Sim.below(3) {
    if at == line {
      bytes.extend(mistake)
    } else if at == 1 or Sim.below(4) > 0 {
      bytes.extend(good(at))
    }

    bytes.extend(sim.one_of(["\n", "\r\n"]))
  }

  bytes
}

const runbook_mistakes: List<Text> = [
  "a", ": a", "a: b or", "a: (b", "a: b c", "step 1: a", "# a\rb: c", "# caf?", "caf?: a",
]

const row_mistakes: List<Text> = [
  "x", "x,,,", "x,yes,", "x,,a\"b", "x,,\"a\"b", "x,,\"a", "x,,a\rb", "caf?,,", "x,,caf?",
]

// A question mark stands for a byte that isn't UTF-8.
fn one_mistake_of(mistakes: [Text]) -> List<u8> {
  sim.one_of(mistakes).bytes.map(byte => if byte == '?' { u8(0xe9) } else { byte })
}

test "any mistake in either file is reported with its line" (_seed: u8) with scenarios {
  line = 2 + Sim.below(9)
  book = with_mistake(at => "step {at}: up", one_mistake_of(runbook_mistakes), line)
  facts = with_mistake(
    at => if at == 1 { "t,primary_up,note" } else { "{at},true,é" },
    one_mistake_of(row_mistakes),
    line,
  )

  with_tool(() => {
    write_file("bad", book)
    of_book = run_command("check bad facts")
    write_file("bad", facts)
    for outcome in [of_book, run_command("check book bad")] {
      expect outcome.stderr.starts_with("preconditions: bad:{line}:")
      expect outcome.stdout == "" and outcome.exit_code == 2
    }
  })
}

// One line may have mistakes of several kinds, too.
test "nothing after a runbook's first mistake changes the message" (_seed: u8) with scenarios {
  wide = wide_step("and")
  mistakes = runbook_mistakes + [wide, wide, wide, "{wide} and", "{wide} # caf?"]
  line = 2 + Sim.below(4)
  var book = with_mistake(at => "step {at}: up", one_mistake_of(mistakes), line)
  start = concat([book.split('\n').list()[..line].join("\n"), "\n"])
  for _ in 0..1 + Sim.below(3) {
    book.extend(one_mistake_of(mistakes))
    book.extend(sim.one_of(["\n", "\r\n", ""]))
  }

  trace(book.utf8_lossy())
  with_tool(() => {
    write_file("bad", start)
    alone = run_command("check bad facts")
    expect alone.stderr.starts_with("preconditions: bad:{line}:") and alone.exit_code == 2

    write_file("bad", book)
    expect run_command("check bad facts") == alone
  })
}

test "a recording with a mistake gets just its refusal" with scenarios {
  with_tool(() => {
    write_file("book", "go: up and full\n")
    write_file("facts", "time,up,note\n09:00,true,\"paged\nno reply\"\n09:01,maybe,\n")
    expect run_command("{each("check", "bench", "explain")} book facts")
      == refusal("facts:4: up is \"maybe\", but must be true, false, unknown or empty")
  })
}

test "a mistake is reported without reading the rest of the recording" with scenarios {
  with_tool(() => {
    process = start_command("check book -")
    process.type_text("{incident}\n09:20,TRUE,,\n")
    expect process.wait_for_exit(1m) == 2
    expect process.stderr()
      == refusal("-:4: primary_up is \"TRUE\", but must be true, false, unknown or empty").stderr
  })
}

// A reader that keeps the text until the input ends can't pass this, whichever rows lead to it.
test "every row is read as it arrives" (_seed: u8) with scenarios {
  var start: Text = sim.one_of(["", "\n", "\u{feff}\r\n"])
  start.add("t,primary_up,{sim.one_of(["note", "\"a\nnote\""])}\n")
  for _ in 0..Sim.below(4) { start.add(sim.one_of(["1,true,\n", "\n", "2,,\"a\nb\"\n"])) }

  // Only the end of the input can show that a quote is never closed.
  mistake = one_mistake_of(row_mistakes.filter(row => row != "x,,\"a"))
  with_tool(() => {
    process = start_command("check book -")
    process.type_bytes(concat([start, mistake, "\n"]))
    expect process.wait_for_exit(1m) == 2
    expect process.stderr().starts_with("preconditions: -:{start.count("\n") + 1}: ")
  })
}
