// The warnings for facts with no column, and for rows that span lines.
import sim
import server/scenarios { CommandResult, run_command, write_file }
import ../main { bench_table, refusal, run_on_warning, with_files, with_tool }

test "a fact with no column is unknown, and gets a warning" with scenarios {
  with_tool(() => {
    expect run_command("check book -", input: "t,primary_up,replica_up\nnow,false,false\n")
      == CommandResult {
        stdout: "now\n  true     page\n  unknown  promote\n",
        stderr: "preconditions: - has no column for standby_up, so it's always unknown\n",
      }
  })
}

const ditto_marks = "time,note,up\n09:00,\",false\n09:01,,false\n09:02,\",true\n"

test "every command warns of rows that run together, and still answers" with scenarios {
  stderr = "preconditions: facts:2: this row runs on to line 4, so check its quotes\n"
  with_tool(() => {
    write_file("book", "go: up\n")
    write_file("facts", ditto_marks)
    expect run_command("check book facts")
      == CommandResult { stdout: "09:00\n  true     go\n", stderr }
    expect run_command("explain book facts")
      == CommandResult { stdout: "09:00\n  true     go\n           because up is true\n", stderr }
    expect run_command("bench book facts") == CommandResult {
      stdout: "1 step, 1 fact, 1 snapshot\n\n{bench_table}\n\nNo step's answers disagree.\n",
      stderr,
    }
  })
}

test "rows that run together get a warning from standard input too" with scenarios {
  facts = "time,up,note\n09:00,false,\n09:01,true,\"disk looks ok\n09:02,false,\n"
    + "09:03,false,swapped the 3.5\"\n"

  with_tool(() => {
    write_file("book", "go: up\n")
    expect run_command("explain book -", input: facts) == CommandResult {
      stdout: "09:01\n  true     go\n           because up is true\n",
      stderr: run_on_warning("-", 3, 5),
    }
  })
}

test "a header that spans lines gets a warning" with scenarios {
  with_tool(() => {
    write_file("book", "go: up\n")
    write_file("facts", "time,up,\"note\n09:00,true,x\"\n09:01,false,\n")
    expect run_command("check book facts")
      == CommandResult { stdout: "09:01\n  false    go\n", stderr: run_on_warning("facts", 1, 2) }
  })
}

test "the warnings come in order, after those for columns, whatever is chosen" with scenarios {
  facts = "time,up,note\r\n09:00,true,\"paged\r\n\r\nno reply\"\r\n\r\n09:01,false,\"a\rb\"\r\n"
    + "09:02,true,\"fenced\r\nby hand\"\r\n"

  warnings = "preconditions: facts has no column for full, so it's always unknown\n"
    + run_on_warning("facts", 2, 4)
    + run_on_warning("facts", 7, 8)

  with_tool(() => {
    write_file("book", "go: up\ntrim: full\n")
    write_file("facts", facts)
    expect run_command("explain book facts --at 09:01 --step go") == CommandResult {
      stdout: "09:01\n  false    go\n           because up is false\n",
      stderr: warnings,
    }

    expect run_command("explain book facts --at 9") == CommandResult {
      exit_code: 2,
      stderr: warnings + refusal("there's no snapshot \"9\"").stderr,
    }
  })
}

test "a warning's lines count the rows and blank lines before it" with scenarios {
  facts = "time,note,up\n08:59,,true\n\n09:00,\",false\n09:01,,false\n09:02,\",true\n"
  with_files("go: up\n", facts, () => {
    expect run_command("explain book facts --at 09:02") == CommandResult {
      exit_code: 2,
      stderr: run_on_warning("facts", 4, 6) + refusal("there's no snapshot \"09:02\"").stderr,
    }
  })
}

// Each line's label is its number, and any of them may open or close a quoted note.
test "every line is blank, a row of its own, or within a warning" (_seed: u8) with scenarios {
  var lines = List<Text>(), labels = List<Text>(), warnings = ""
  var has_header = false, opened_at: Int? = none
  line_count = 1 + Sim.below(12)
  while lines.size < line_count or not has_header or opened_at is not none {
    line = lines.size + 1
    if Sim.below(5) == 0 {
      lines.push("")
    } else if opened_at is some(first_line) {
      note = sim.one_of(["", "a\rb", "\"\"", "\"", "3.5\""])
      lines.push("{line},false,{note}")
      if note.count("\"") == 1 {
        warnings.add(run_on_warning("facts", first_line, line))
        opened_at = none
      }
    } else {
      note = sim.one_of(["", "", "ok", "\"a,b\"", "\"a\rb\"", "\"\"", "\"", "\"ok"])
      lines.push("{line},{if has_header { "true" } else { "up" }},{note}")
      if has_header { labels.push("{line}") }
      if note.count("\"") == 1 { opened_at = line }
      has_header = true
    }
  }

  ending = sim.one_of(["\n", "\r\n"])
  facts = "{sim.one_of(["", "\u{feff}"])}{lines.join(ending)}{sim.one_of(["", ending])}"
  trace(facts)
  with_files("go: up", facts, () => {
    expect run_command("check book facts") == CommandResult {
      stdout: labels.map(label => "{label}\n  true     go\n").join(""),
      stderr: warnings,
    }
  })
}
