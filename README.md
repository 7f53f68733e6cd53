# preconditions

Answers true, false or unknown for every step of a runbook, while some of the facts are still
unknown. It compiles each step's precondition into tests on two 64-bit masks, one for the facts that
are known and one for their values, and can time that against a plain tree-walking evaluator.

    stet build -o tmp/preconditions
    tmp/preconditions check examples/failover.runbook examples/incident.csv
    tmp/preconditions bench examples/failover.runbook examples/incident.csv

`check` prints each snapshot's label, and then the answers:

    09:20
      true     page the on-call
      false    trim the logs
      false    fence the primary
      unknown  promote a replica

`bench` prints the times and the speedup, and lists any step whose two answers disagree. This is
from a generated runbook. The example gains far less, since the processor learns the plain
evaluator's branches when there are only a few snapshots.

    200 steps, 64 facts, 2,000 snapshots

    evaluator               ns per snapshot  speedup
    plain                          17,324.8
    compiled                        1,674.1  10.35x
    compiled, with packing          1,771.7  9.78x

    No step's answers disagree.

`compiled` starts from masks that are ready. `with packing` also counts filling them in, which costs
more in a runbook with over 64 facts, as that needs several pairs. Neither counts reading the files
or compiling.

The exit code is 1 if answers disagree, 2 for bad input and 3 if output was lost. Otherwise it's 0,
whatever the answers are.

## Input
A **runbook** has a line for each step: its name, a colon and its precondition.

    # This is a comment.
    promote a replica: primary_fenced and (east_caught_up or west_caught_up)

A precondition is made of facts, `true`, `false`, `not`, `and`, `or` and parentheses. `not` binds
tightest, and then `and`. A fact's name has ASCII letters, digits, `_`, `-` and `.`. One precondition
may name 64 different facts, and a runbook any number.

The logic is Kleene's: `false and unknown` is false, `true or unknown` is true, and any other `and`,
`or` or `not` of an unknown is unknown.

**Snapshots** are CSV, from a file or, with `-`, from standard input. The first column is a label,
and the others are facts, each `true`, `false` or `unknown`. An empty cell is unknown too.

    time,primary_fenced,east_caught_up,west_caught_up
    09:20,true,false,

## What's proved
These hold for every runbook and snapshot, once they've been read.
- Each step's compiled answer is the plain evaluator's, and both follow Kleene's logic
  (`Checker.answer`, `Condition.evaluate`).
- An answer of true or false stays the same when any unknown facts are filled in, either way
  (`definite_answers_last`).
- Compiling refuses a runbook exactly when one of its preconditions names more than 64 different
  facts. Otherwise every fact gets a bit, and none is dropped (`Checker.compile`).
- Packing a snapshot and checking the steps never allocate or free memory (`Checker.answer`). They
  use a workspace that's made once, beforehand.

## What's only tested
- Reading the two files, including that a fact which wasn't recorded is unknown.
- Printing each answer beside its step, and naming the step that's refused.
- The timing, and the list of disagreements with its exit code, which is tried with a checker that's
  wrong on purpose.
- That nothing panics or runs out of stack. Most indexes are checked at run time.
