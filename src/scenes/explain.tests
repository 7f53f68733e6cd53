// What `explain` prints, and how its options choose a snapshot and steps.
import server/scenarios { CommandResult, run_command, write_file }
import ../helpers { wide_step }
import ../main { explained, incident, refusal, with_tool }

const readme_book = """
  # What to do when the primary database stops answering.
  page the on-call: not primary_reachable or not disk_under_90
  trim the logs: primary_reachable and not disk_under_90
  fence the primary: not primary_reachable and not primary_fenced
  promote a replica: primary_fenced and (east_caught_up or west_caught_up)
  """

const readme_facts = """
  time,primary_reachable,disk_under_90,primary_fenced,east_caught_up,west_caught_up
  09:14,false,,false,,
  09:20,false,,true,false,unknown
  09:23,false,,true,false,true
  """

test "explain gives the reasons for the last snapshot's answers" with scenarios {
  book = """
    restart: drained and backed_up and approved and not frozen
    page: not (up and quiet) or frozen or approved
    resume: up and (drained or quiet) and not backed_up
    log it: true
    never: approved and false
    either: up or true
    """

  facts = """
    time,up,quiet,drained,backed_up,approved,frozen
    10:00,,,,,,
    10:05,true,false,true,false,,true
    """

  expected = """
    10:05
      false    restart
               because backed_up is false, frozen is true
      true     page
               because quiet is false, frozen is true
      true     resume
               because up is true, drained is true, backed_up is false
      true     log it
               whatever the facts are
      false    never
               whatever the facts are
      true     either
               because up is true

    """

  with_tool(() => {
    write_file("book", book)
    expect run_command("explain book -", input: facts) == CommandResult { stdout: expected }
  })
}

test "a step waits on the facts that count as it's written" with scenarios {
  book = """
    masked: (c and off) or a
    order: (b and off) or (a and b)
    both ways: a or not a
    as written: a or (a and b)
    """

  facts = "time,a,b,c,off\nt,,unknown,,false"
  expected = """
    t
      unknown  masked
               waits on a
      unknown  order
               waits on b, a
      unknown  both ways
               waits on a
      unknown  as written
               waits on a, b

    find out
      a: 4 waiting, settles 3 if true, 4 if false
      b: 2 waiting, settles 0 if true, 1 if false

    """

  with_tool(() => {
    expect explained(book, facts, []) == CommandResult { stdout: expected }
  })
}

test "with no steps, explain gives just the label" with scenarios {
  with_tool(() => {
    expect explained("", incident, []) == CommandResult { stdout: "09:14\n" }
  })
}

test "explain says what to find out" with scenarios {
  expected = """
    09:20
      true     page the on-call
               because primary_reachable is false
      false    trim the logs
               because primary_reachable is false
      false    fence the primary
               because primary_fenced is true
      unknown  promote a replica
               waits on west_caught_up

    find out
      west_caught_up: 1 waiting, settles 1 if true, 1 if false

    """

  with_tool(() => {
    expect explained(readme_book, readme_facts, ["--at", "09:20"])
      == CommandResult { stdout: expected }
  })
}

test "facts are ranked by what they settle, by what waits on them, and by name" with scenarios {
  book = """
    promote: fenced and (west or east)
    reroute: fenced and (west or east) and dns
    wake: not consensus
    rebuild: disk9 and disk10 and Spare
    stop: up and dns
    """

  facts = "time,up,fenced,west,east,dns,disk9,disk10,Spare\nt,false,,,,,,,"
  expected = """
    t
      unknown  promote
               waits on fenced, west, east
      unknown  reroute
               waits on fenced, west, east, dns
      unknown  wake
               waits on consensus
      unknown  rebuild
               waits on disk9, disk10, Spare
      false    stop
               because up is false

    find out
      fenced: 2 waiting, settles 0 if true, 2 if false
      consensus: 1 waiting, settles 1 if true, 1 if false
      Spare: 1 waiting, settles 0 if true, 1 if false
      disk10: 1 waiting, settles 0 if true, 1 if false
      disk9: 1 waiting, settles 0 if true, 1 if false
      dns: 1 waiting, settles 0 if true, 1 if false
      east: 2 waiting, settles 0 if true, 0 if false
      west: 2 waiting, settles 0 if true, 0 if false

    """

  with_tool(() => {
    expect explained(book, facts, []) == CommandResult {
      stdout: expected,
      stderr: "preconditions: facts has no column for consensus, so it's always unknown\n",
    }
  })
}

test "explain matches a label as check prints it" with scenarios {
  (cell, label) = each(
    (" 09:20\u{a0}", "09:20"),
    ("\"a, \"\"b\"\"\"", "a, \"b\""),
    ("a\tb", "a\u{fffd}b"),
    ("-T", "-T"),
    ("", ""),
  )

  with_tool(() => {
    expect explained("a: up", "t,up\n{cell},false\n{cell},true\nlater,false", ["--at", label])
      == CommandResult { stdout: "{label}\n  true     a\n           because up is true\n" }
  })
}

test "explain refuses a label that isn't there, and a recording with no snapshots" with scenarios {
  with_tool(() => {
    for label in ["09:2", " 09:20", "time", ""] {
      expect explained(readme_book, readme_facts, ["--at", label])
        == refusal("there's no snapshot \"{label}\"")
    }

    expect explained("a: up", "t,up", []) == refusal("there are no snapshots to explain")
    expect explained("a: up", "t,up", ["--at", "now"]) == refusal("there's no snapshot \"now\"")
  })
}

test "--step shows just the steps named, once each and in order" with scenarios {
  book = """
    fence: not up and approved
    go: approved and dns
    go live: (up or warm) and approved
    """

  facts = "time,up,warm,approved,dns\n09:20,true,true,true,true\n 09:20 ,false,,,\n09:20:30,false,true,false,true"
  expected = """
    09:20
      unknown  fence
               waits on approved
      unknown  go live
               waits on warm, approved

    find out
      approved: 2 waiting, settles 1 if true, 2 if false
      warm: 1 waiting, settles 0 if true, 1 if false

    """

  with_tool(() => {
    expect explained(book, facts, [
      "--step", "go live", "--at", "09:20", "--step", "fence", "--step", "go live",
    ]) == CommandResult { stdout: expected }
  })
}

test "explain refuses a step that isn't there" with scenarios {
  name = each("promote", "Promote a replica", "")
  with_tool(() => {
    expect explained(readme_book, readme_facts, ["--step", "trim the logs", "--step", name])
      == refusal("there's no step \"{name}\"")
  })
}

test "explain matches a step's name as check prints it" with scenarios {
  book = "a\tb: true\nother: up\n-x: false\na\u{1b}b: false"
  expected = """
    now
      true     a\u{fffd}b
               whatever the facts are
      false    -x
               whatever the facts are
      false    a\u{fffd}b
               whatever the facts are

    """

  with_tool(() => {
    expect explained(book, "t,up\nnow,", ["--step", "-x", "--step", "a\u{fffd}b"])
      == CommandResult { stdout: expected }
  })
}

test "a control character is asked for as U+FFFD, in a name and a label at once" with scenarios {
  book = "a\tb: up\nother: up\na\u{1b}b: not up"
  expected = """
    x\u{fffd}y
      true     a\u{fffd}b
               because up is true
      false    a\u{fffd}b
               because up is true

    """

  options: List<Text> = ["--step", "a\u{fffd}b", "--at", "x\u{fffd}y"]
  with_tool(() => {
    expect explained(book, "t,up\nx\ty,true\nlater,false", options)
      == CommandResult { stdout: expected }
  })
}

test "explain reads both files whole, whatever is chosen" with scenarios {
  options: List<Text> = ["--at", "09:00", "--step", "page"]
  book = "page: not up\ntrim: full"
  facts = "time,up\n09:00,false"
  with_tool(() => {
    expect explained(book, "time,up,full\n09:00,false,true\n09:05,false,maybe", options)
      == refusal("facts:3: full is \"maybe\", but must be true, false, unknown or empty")
    expect explained("{book} or", facts, options) == refusal("book:2:14: expected a fact")
    expect explained("{book}\n{wide_step("or")}", facts, options)
      == refusal("book:3: \"wide\" names 65 facts, but the masks hold 64")
    expect explained(book, facts, options) == CommandResult {
      stdout: "09:00\n  true     page\n           because up is false\n",
      stderr: "preconditions: facts has no column for full, so it's always unknown\n",
    }
  })
}
