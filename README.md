# preconditions

Answers true, false or unknown for every step of a runbook, while some of the facts are still
unknown. It compiles each step's precondition into tests on two 64-bit masks, one for the facts that
are known and one for their values, and can time that against a plain tree-walking evaluator.

    stet build -o tmp/preconditions
    tmp/preconditions check examples/failover.runbook examples/incident.csv
    tmp/preconditions bench examples/failover.runbook examples/incident.csv

`check` prints each snapshot's label, and then the answers:

    09:20
      true     page the on-call
      false    trim the logs
      false    fence the primary
      unknown  promote a replica

`bench` prints the times and the speedup, and lists any step whose two answers disagree. This is
from a generated runbook. The example gains next to nothing, since the compiled form runs 64 tests
at a time and it has only a few.

    200 steps, 60 facts, 604,800 snapshots

    evaluator               ns per snapshot  speedup
    plain                           2,645.2
    compiled                          177.9  14.87x
    compiled, with packing            300.2  8.81x

    No step's answers disagree.

`compiled` starts from masks that are ready. `with packing` also counts filling them in, which costs
more in a runbook with over 64 facts, as that needs several pairs. Neither counts reading the files
or compiling. Both evaluators answer every step of every snapshot afresh.

The exit code is 1 if answers disagree, 2 for bad input and 3 if output was lost. Otherwise it's 0,
whatever the answers are.

## Input
A **runbook** has a line for each step: its name, a colon and its precondition.

    # This is a comment.
    promote a replica: primary_fenced and (east_caught_up or west_caught_up)

A precondition is made of facts, `true`, `false`, `not`, `and`, `or` and parentheses. `not` binds
tightest, and then `and`. A fact's name has ASCII letters, digits, `_`, `-` and `.`. One precondition
may name 64 different facts, and a runbook any number.

The logic is Kleene's: `false and unknown` is false, `true or unknown` is true, and any other `and`,
`or` or `not` of an unknown is unknown.

**Snapshots** are CSV, from a file or, with `-`, from standard input. The first column is a label,
and the others are facts, each `true`, `false` or `unknown`. An empty cell is unknown too.

    time,primary_fenced,east_caught_up,west_caught_up
    09:20,true,false,

## Speed
These are from four cores, on recordings in which a few cells change from each row to the next.

| Runbook and recording | `check` to /dev/null | `check` to a file | `bench` | Memory |
|-|-|-|-|-|
| 1,000 steps, 400 facts, 86,400 snapshots (179 MB) | 0.06 s | 0.9 s, for 2.9 GB | 0.4 s | 8 MB |
| 200 steps, 60 facts, 604,800 snapshots (199 MB) | 0.2 s | 1.7 s, for 4 GB | 0.6 s | 11 MB |

Only the cells that changed are read and kept, and `check` runs only the groups of steps that name
them. From a quoted cell with a line break in it, the rest of the file is held in memory and read
several times more slowly. So is a whole file that begins with a blank line.

Both commands use every core, unless `STET_CORES` gives fewer. Busy cores slow each other, so set it
to 1 for the steadiest times from `bench`.

## What's proved
These hold for every runbook and snapshot, once they've been read.
- The plain evaluator follows Kleene's logic (`Tree.of`, `Tree.evaluate`), and so does the simpler
  one that the tests use (`Condition.evaluate`).
- In that logic, an answer of true or false stays the same when any unknown facts are filled in,
  either way (`definite_answers_last`).
- Compiling refuses a runbook exactly when one of its preconditions names more than 64 different
  facts. Otherwise every fact gets a bit, and none is dropped (`Checker.compile`).
- Packing a snapshot gives each fact's bits its truth, and changing one fact's bits leaves the others
  alone (`Checker.pack`, `Masks.set`).
- Packing a snapshot and checking the steps never allocate or free memory (`Checker.answer`,
  `Circuit.check`). They use a workspace that's made beforehand. Collecting the answers to print does
  allocate.

## What's only tested
- That each step's compiled answer is the plain evaluator's, and so that a compiled true or false
  survives filling in. It's tested on generated conditions, and `bench` compares the two on every
  snapshot that it's given.
- Reading the two files, including that a fact which wasn't recorded is unknown. The fast reader is
  compared with the general one, on generated and damaged files.
- That `check` reruns every step whose facts changed, and prints each answer beside its step. Its
  output is compared with a plain version's.
- Naming the step that's refused.
- The timing, and the list of disagreements with its exit code, which is tried with a checker that's
  wrong on purpose.
- That nothing panics or runs out of stack. Most indexes are checked at run time.
