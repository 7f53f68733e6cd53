# preconditions

This command is for an operations team that works from runbooks. Each step of a runbook has a
precondition, such as "the primary is fenced and a replica has caught up", but during an incident
some of those facts are still unknown. Given what was known at each moment, the command says whether
each step's precondition is true, false or unknown. It can also explain its answers, and say which
fact to find out next.

## An example
The command reads two files. The first is a **runbook**, which has a line for each step, with its
name and its precondition. This is examples/failover.runbook:

    # What to do when the primary database stops answering.
    page the on-call: not primary_reachable or not disk_under_90
    trim the logs: primary_reachable and not disk_under_90
    fence the primary: not primary_reachable and not primary_fenced
    promote a replica: primary_fenced and (east_caught_up or west_caught_up)

The second is a **recording**, in CSV. Each row is a **snapshot** of the facts at one moment, and
begins with a label. An empty cell is unknown. This is examples/incident.csv:

    time,primary_reachable,disk_under_90,primary_fenced,east_caught_up,west_caught_up
    09:14,false,,false,,
    09:20,false,,true,false,unknown
    09:23,false,,true,false,true

Build the command from the top of this project, with `stet build -o tmp/preconditions`. Then `check`
answers every step for every snapshot:

    $ tmp/preconditions check examples/failover.runbook examples/incident.csv
    09:14
      true     page the on-call
      false    trim the logs
      true     fence the primary
      false    promote a replica
    09:20
      true     page the on-call
      false    trim the logs
      false    fence the primary
      unknown  promote a replica
    09:23
      true     page the on-call
      false    trim the logs
      false    fence the primary
      true     promote a replica

Nobody knows how full the disk is, but the primary is down, so paging is right either way. At 09:20,
though, it's too soon to say whether a replica can be promoted. `explain` says why:

    $ tmp/preconditions explain examples/failover.runbook examples/incident.csv --at 09:20
    09:20
      true     page the on-call
               because primary_reachable is false
      false    trim the logs
               because primary_reachable is false
      false    fence the primary
               because primary_fenced is true
      unknown  promote a replica
               waits on west_caught_up

    find out
      west_caught_up: 1 waiting, settles 1 if true, 1 if false

To answer quickly, `check` compiles the preconditions into tests on bits. The third command,
`bench`, times that compiled form against a plain evaluator, which walks each precondition as a
tree, and lists any step on which the two disagree. Your times will differ from these:

    $ tmp/preconditions bench examples/failover.runbook examples/incident.csv
    4 steps, 5 facts, 3 snapshots

    evaluator               ns per snapshot  speedup
    plain                              18.3
    compiled                           19.0  0.96x, within the noise
    compiled, with packing             25.7  0.71x

    No step's answers disagree.

The example gains nothing, since the compiled form runs 64 tests at a time and it has only a few. On
a generated runbook of 200 steps and 60 facts, the compiled form was about 15 times as fast, or 9
times with packing.

## How far to trust it
Once a runbook has been parsed, it's proved that every compiled answer is the plain evaluator's, and
that a true or a false never changes when an unknown fact is found out. It's proved that a
precondition with too many facts is refused and never cut short, that checking a step never
allocates memory, and that the reason for a true or a false is enough to settle it.

Parsing the runbook is only tested. So are parts of reading the recording, joining the proved stages
together, the wording of the output and the timing. [What's proved](#whats-proved) and
[What's only tested](#whats-only-tested) have the full lists.

## Writing a runbook
A step's line has its name, a colon and its precondition. The name ends at the first colon.

A precondition is made of facts, `true`, `false`, `not`, `and`, `or` and parentheses. `not` binds
tightest, and then `and`. A fact's name has ASCII letters, digits, `_`, `-` and `.`. One
precondition may name 64 different facts, and a runbook any number.

A line that begins with `#` is a comment, whatever follows. After a step's colon, the first `#`
begins a comment only if it has a space or a tab before it, and a space, a tab or the end of the
line after it. Otherwise the runbook is refused, as it is for `up: disk#2 and fenced` and
`up: disk #2 and fenced`. Later `#`s in a comment don't matter. That can't catch every slip:
`up: disk # 2 and fenced` is `up: disk` with a comment.

A precondition must be on one line. So a line is refused if its first word is `and` or `or` and it
has a `#` before its first colon, as `and fenced  # owner: dba` does, whether or not it's indented.
A word ends where a fact's name would, so `or(x)` begins with `or`, and `order` and `or-else` don't.
Other names are legal, such as `page #ops` and `and then restart`. That can't catch every slip
either, since only `and` and `or` in lower case mark a wrapped line, and only `#` a comment. So
`AND fenced  # owner: dba` and `and fenced  // owner: dba` are steps of their own, and the step
above is read without `fenced`.

The logic is Kleene's: `false and unknown` is false, `true or unknown` is true, and any other `and`,
`or` or `not` of an unknown is unknown. So `a or not a` is unknown while `a` is.

## Writing a recording
A recording is read from a file or, with `-`, from standard input. Its first row is a header that
names the columns. The first column has the labels, and the others are facts, each `true`, `false`
or `unknown`. An empty cell is unknown too.

A fact with no column is always unknown, and gets a warning on standard error. A column that no
precondition names is ignored, but still has to be valid CSV.

The last row may have no line ending. So a file that's cut off just after that row's last comma
gives an unknown for the last column, with no warning.

A row may be of any length, and a quoted cell may span lines. So two stray quotes, as in a column of
notes, can make one cell of the rows between them, and those rows get no answers of their own.
The answers of the row that's left may come from a later line's facts. That's valid CSV, so the exit
code is the same, but all three commands warn on standard error of each row that spans lines, the
header included:

    preconditions: facts.csv:2: this row runs on to line 4, so check its quotes

Those are the row's first and last lines, and a lone CR ends no line. The warnings come in the
file's order, after any about missing columns and before the answers. A recording with a mistake
gets just its refusal.

## Mistakes and exit codes
One mistake in either file, or one precondition with too many facts, stops the run before any answer
is printed. The message gives the line of the first.

The exit code is 1 if `bench` finds answers that disagree, 2 for bad input, 3 if output was lost and
141 if its reader went away, as with `| head`. Otherwise it's 0, whatever the answers are.

## Explaining answers
    explain RUNBOOK SNAPSHOTS [--at LABEL] [--step NAME]... [--brief]

`explain` takes the last snapshot, or with `--at` the last that has that label. `--step` shows only
the steps named, once each and in the runbook's order. Labels and names are matched whole, as
`check` prints them. One that isn't there is refused, and so is a recording with no snapshots.
Whatever the options, both files are read whole, with `check`'s refusals and warnings.

Under each step is its reason, which has the facts that count toward its answer. They come once
each, in the order in which the precondition first names them.

The whole precondition counts. So does what a counted `not` negates, and each part of a counted
`and` or `or` that has the same answer as it. So a false `a and b and c` gives all its false facts,
and an unknown one all its unknown facts. If no fact counts, the line is `whatever the facts are`.
Reasons follow the precondition as written, so `a or (a and b)` waits on both facts, though `b`
can't matter.

With `--brief`, a `because` line stops after its first three facts, and nothing marks those left
out. No other line changes. For `db_up and cache_up and queue_up and dns_ok`, with all four false:

      false    reopen traffic
               because db_up is false, cache_up is false, queue_up is false

A brief reason is still enough for its answer. So if the first three facts don't settle it while the
others are unknown, the line goes on to the first fact that does. With those four facts all true, it
gives all four. It never skips a fact, even one that it could do without.

`find out` lists each fact that a step shown waits on. `waiting` is how many of those steps wait on
it, and `settles` is how many would stop being unknown if that fact alone were found true, or false.
The largest sum of those two comes first, then the most waiting, and then by name, in ASCII order.

## How `bench` times a recording
The compiled form tests two 64-bit masks, one for the facts that are known and one for their values.
The `compiled` row starts from masks that are ready. `with packing` also counts filling them in,
which costs more in a runbook with over 64 facts, as that needs several pairs. Neither counts
reading the files, compiling, or turning the compiled answers from bits into a list. Both evaluators
answer every step of every snapshot afresh.

Each time is an average over the whole recording, in which every snapshot counts alike. `bench` goes
over the recording once, on all the cores, in laps of up to 256 snapshots, and adds up the laps. A
lap that takes over twice as long for each snapshot as one beside it is timed again, up to three
times. If it then takes under half as long, it was interrupted, and the new time stands. Otherwise
it's a costly stretch, and keeps its first time. A recording's only lap is timed again too, unless
it took over a quarter of a second.

If that pass had under 100 laps, and was so quick that repeating it takes under a second, `bench`
goes over the whole recording again, on one core, in each of up to 25 rounds. Each time is then the
median of the rounds' averages. So trimming a recording adds at most about a second.

A speedup is the ratio of the two times that are printed. It's `within the noise` if they are within
5% of each other, or are closer than the rounds, or laps side by side, tend to be. It's
`too quick to measure` if reading the clock could account for half of a time.

## Speed
These times were measured on four cores, with recordings in which a few cells change from each row
to the next.

| Runbook and recording | `check` to /dev/null | `check` to a file | `bench` | Memory |
|-|-|-|-|-|
| 1,000 steps, 400 facts, 86,400 snapshots (179 MB) | 0.06 s | 0.9 s, for 2.9 GB | 0.4 s | 8 MB |
| 200 steps, 60 facts, 604,800 snapshots (199 MB) | 0.2 s | 1.7 s, for 4 GB | 0.6 s | 11 MB |

Only the cells that changed are read and kept, and `check` runs only the groups of steps that name
them. From a quoted cell with a line break in it, the rest of the file is read on one core, about
six times more slowly. So is a whole file that begins with a blank line. A row is held in memory
while it's read, so a quote that's never closed holds all that follows it.

For 1,000 steps of 64 facts each, and 86,400 snapshots of 400 facts (220 MB), `explain` takes
0.15 s. If every cell is drawn afresh in each row, it takes 0.3 s, or 0.8 s from a pipe. It evaluates
an unknown step twice for each fact that it waits on, so 1,000 unknown steps of 512 terms each take
about a second. `--brief` adds one pass over each true or false step, which is too quick to notice.

All three commands use every core, unless `STET_CORES` gives fewer. Busy cores slow each other, so
set it to 1 for the steadiest times from `bench`.

## What's proved
These hold for every runbook, once it's been parsed, and for every call that returns. The lemmas are
in src/proofs/.

**Answers**
- Every step's compiled answer is the plain evaluator's, whichever facts are true, false or unknown
  (`compiled_answers_are_plain`). That's proved of the code that runs, from the gates and their
  words down to the 64 tests at a time (`Checker.pack`, `Checker.check`, `Checker.update`).
- Both follow Kleene's logic, as `meaning` defines it. So does the simpler evaluator that the tests
  use (`Tree.of`, `Tree.evaluate`, `Condition.evaluate`).
- A compiled true or false stays the same when any unknown facts are filled in, either way
  (`compiled_answers_last`).
- Compiling refuses a runbook exactly when one of its preconditions names more than 64 different
  facts, and says which step does. Otherwise every fact gets a bit (`Checker.compile`).
- Packing a snapshot and checking the steps never allocate or free memory, in `bench`
  (`Checker.pack`, `Checker.check`, `Checker.answer`) or in `check` (`Tracker.check_next`). Making
  room for a snapshot's changed answers beforehand does allocate, and so does printing.
- Packing and running the circuits never panic, given a workspace of the right size (`Checker.pack`,
  `Checker.check`, `Circuit.check`).

**Explanations**
- The answer that comes with a reason is Kleene's, as `check`'s is, and its facts are just those
  that count (`Reason.of`).
- A true or a false rests only on known facts, and a step waits only on unknown ones
  (`reasons_are_known_and_waits_are_not`).
- While the facts of a reason keep their values, its true or false stays, whatever the others are
  (`reasons_are_enough`).
- A brief reason is the start of the full one, has the same answer, and is enough to keep that
  answer too. It goes past its limit only as far as it must to be enough. What a step waits on is
  never shortened (`Reason.brief`). That the limit is three, and that `--brief` changes no other
  line, is only tested.
- Finding out all that a step waits on always settles it, and finding out only others never does
  (`finding_all_settles`, `finding_others_never_settles`).
- Each fact's counts of the steps that wait on it, and that it would settle, are exact
  (`for_each_fact`). Listing and ranking those facts is only tested.
- The facts that are explained come from the last snapshot with the label that's asked for, or with
  no label from the last of all. If there's such a snapshot, it's found (`Recording.last`).

**From the recording to the output**

A fast reader takes the rows that are one line each, and a general reader takes over at any other.
The snapshots are kept in batches, called segments. Each stage below is proved by itself. Passing its
result to the next is only tested. So is splitting the header, and the general reader's rows, into
cells.
- A fact's column is one that has its name, and is never the labels' (`Header.for_columns`).
- Each row that either reader takes becomes one snapshot, in which each fact has the truth in its own
  column's cell. That includes the cells that the fast reader skips as unchanged (`take_row` in
  general_reader.stet, `Scanner.take_row`).
- In both readers an empty cell is unknown, and so is a fact with no column, in every snapshot.
- Keeping snapshots in segments loses nothing: their facts and labels come back as they were, and in
  order (`Writer`, `ChangeReader.next`, `LabelReader.next`).
- `check` leaves no answer stale. After each snapshot of a segment, every step has Kleene's answer
  for that snapshot (`Tracker.history`).
- For each of those snapshots, the printer writes the label, and then each step's answer beside its
  name, in order (`Printer.print`). That those bytes reach the output, and no others do, is only
  tested.
- `bench` compares every step on every snapshot, finds just the steps that disagree, and exits with
  0 only if there are none (`trial.run`, `bench`).

## What's only tested
- Parsing a runbook: that no step or fact is lost, its precedence, and which name is which fact. That
  includes refusing a `#` without its spaces, and a precondition that's broken across lines.
- That a runbook's refusal is for its earliest line with a mistake, of whatever kind.
- The rest of reading a recording: that every row is taken once and in order, however the file is
  shared among the cores and the two readers; the text of the labels; which rows get a warning; and
  which files are refused, at which line. The fast reader is compared with the general one, on
  generated and damaged files.
- That `check` joins the stages up, and prints the segments in order. Its whole output is compared
  with answers that are worked out with no reader, on generated files and on large ones.
- The rest of `explain`: choosing the steps, joining its parts up, the order of a reason's facts, and
  the text that's printed, including each fact's name and value. Its whole output is compared with a
  slow model's, with and without `--brief`, and its answers with `check`'s, on generated files.
- The wording of messages, including the names of a refused step and of those that disagree. The
  latter is tried with a checker that's wrong on purpose.
- The timing: that every snapshot counts alike, that a long interruption doesn't count, and how long
  `bench` takes.
- That nothing else panics or runs out of stack, and that every loop ends.

## What's checked as it runs
The size of a workspace, the room for changed answers, and the indexes that aren't proved. A failure
there would be a bug, and ends the program with 101.

## Working on it
`stet test` runs the tests. Before a change lands, `stet prove --thorough` and
`stet test --thorough --scripts` have to pass. Run the scripts only with `--thorough`, since some of
them time the program and need its optimized build. NOTES.md has the rules that a change must keep.

| To find | Look in src/ at |
|-|-|
| The commands and their messages | main |
| Parsing a runbook, and what it means | runbook, condition, truth |
| The two evaluators | plain, and checker, circuit, masks |
| Reading a recording | loading, scanner, general_reader, header, cell |
| Keeping its snapshots | recording, segment, labels |
| `check` | tracker, printer, step_line |
| `explain` | explanation, reason, leads |
| `bench` | trial, audit, lap, interruptions, averaging, repeating, speed |

A module's tests are beside it, and the helpers that they share are in src/helpers.tests.
src/scenes/ tests the whole program on a simulated machine, with a file for each subject. The
scripts in test/ run the built program on large inputs and the real clock.
