// What `explain --brief` shortens, and what it leaves alone.
import server/scenarios { CommandResult, run_command, write_file }
import ../main { explained, refusal, with_tool }

const reopen = "reopen traffic: db_up and cache_up and queue_up and dns_ok and not frozen"
const outage = "time,db_up,cache_up,queue_up,dns_ok,frozen\n09:14,false,false,false,false,true"

test "--brief stops a reason after three facts" with scenarios {
  start = "09:14\n  false    reopen traffic\n           because "
  first_three = "db_up is false, cache_up is false, queue_up is false"
  with_tool(() => {
    expect explained(reopen, outage, ["--brief"])
      == CommandResult { stdout: "{start}{first_three}\n" }
    expect explained(reopen, outage, [])
      == CommandResult { stdout: "{start}{first_three}, dns_ok is false, frozen is true\n" }
  })
}

test "--brief goes on past three facts until a reason is enough" with scenarios {
  book = """
    go: a and b and c and d
    stop: (not a or not b or not c or not d) and not e
    """

  expected = """
    1
      true     go
               because a is true, b is true, c is true, d is true
      false    stop
               because a is true, b is true, c is true, d is true

    """

  with_tool(() => {
    expect explained(book, "t,a,b,c,d,e\n1,true,true,true,true,true", ["--brief"])
      == CommandResult { stdout: expected }
  })
}

test "--brief may stand anywhere after explain, and takes no value" with scenarios {
  book = "page the on-call: not db_up or dns_ok or disk_full or not cache_up or lagging\n"
  facts = "time,lagging,cache_up,disk_full,dns_ok,db_up\n09:14,true,false,true,false,false\n"
  expected = """
    09:14
      true     page the on-call
               because db_up is false, disk_full is true, cache_up is false

    """

  with_tool(() => {
    write_file("book", book)
    for words in ["--brief book -", "book --brief -", "book - --brief"] {
      expect run_command("explain {words}", input: facts) == CommandResult { stdout: expected }
    }

    expect run_command("explain book - --brief=true", input: facts)
      == refusal("--brief doesn't take a value (see --help)")
  })
}

test "--brief leaves a short reason as it is" with scenarios {
  book = "three: a and b and c\ntwo: not a or not b\none: a or d\nnone: true"
  expected = """
    1
      true     three
               because a is true, b is true, c is true
      false    two
               because a is true, b is true
      true     one
               because a is true
      true     none
               whatever the facts are

    """

  with_tool(() => {
    expect explained(book, "t,a,b,c,d\n1,true,true,true,", ["--brief"])
      == CommandResult { stdout: expected }
  })
}

test "--brief leaves what's waited on, what to find out and the warnings" with scenarios {
  book = "reopen: p and q and r and s and t\nblocked: p and a and b and c and d"
  facts = "time,a,b,c,d,p,q,r,s\n1,false,false,false,false,,,unknown,"
  expected = """
    1
      unknown  reopen
               waits on p, q, r, s, t
      false    blocked
               because a is false, b is false, c is false

    find out
      p: 1 waiting, settles 0 if true, 1 if false
      q: 1 waiting, settles 0 if true, 1 if false
      r: 1 waiting, settles 0 if true, 1 if false
      s: 1 waiting, settles 0 if true, 1 if false
      t: 1 waiting, settles 0 if true, 1 if false

    """

  with_tool(() => {
    expect explained(book, facts, ["--brief"]) == CommandResult {
      stdout: expected,
      stderr: "preconditions: facts has no column for t, so it's always unknown\n",
    }
  })
}

test "--brief works with --at and --step, and keeps their refusals" with scenarios {
  book = "wait: up\npromote: (west or up) and fenced and (east or north) and west and quorum"
  facts = """
    time,up,west,fenced,east,north,quorum
    09:14,true,false,false,false,false,false
    09:20,true,true,true,true,true,true
    """

  expected = """
    09:14
      false    promote
               because west is false, fenced is false, east is false

    """

  with_tool(() => {
    expect explained(book, facts, ["--at", "09:14", "--brief", "--step", "promote"])
      == CommandResult { stdout: expected }
    expect explained(book, facts, ["--brief", "--at", "9"]) == refusal("there's no snapshot \"9\"")
    expect explained(book, facts, ["--brief", "--step", "go"]) == refusal("there's no step \"go\"")
  })
}

test "--brief shortens the reasons of a runbook with over 64 facts" with scenarios {
  hosts = List.filled_by(80, at => "h{at + 1}")
  terms = hosts.map(host => if host == "h70" { "not frozen" } else { host })
  book = "rack one: {terms[..40].join(" and ")}\nrack two: {terms[40..].join(" and ")}"
  down = [23, 31, 38, 40, 66, 72, 79, 80]
  cells = List.filled_by(80, at => "{not down.has(at + 1)}")
  facts = "time,frozen,{hosts.join(",")}\n09:14,true,{cells.join(",")}"
  expected = """
    09:14
      false    rack one
               because h23 is false, h31 is false, h38 is false
      false    rack two
               because h66 is false, frozen is true, h72 is false

    """

  with_tool(() => {
    expect explained(book, facts, ["--brief"]) == CommandResult { stdout: expected }
  })
}

test "only explain has --brief, and its help gives it" with scenarios {
  with_tool(() => {
    expect run_command("{each("check", "bench")} book facts --brief")
      == refusal("unknown option --brief (see --help)")
    expect run_command("explain --help").stdout.contains("\n  --brief ")
  })
}
