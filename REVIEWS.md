# Reviews

## 2027-01-07, at fe76272 (a second look at the same code)
**One small bug was found, in which line a refusal gives.** No step got a wrong answer.

### Bug: a runbook's refusal can give a later mistake, and not the first
NOTES.md says of mistakes and refused preconditions that "the message gives the line of the first".
Each of these runbooks has one on line 1 and another on line 2:

    { echo "wide: $(seq -f f%g -s ' and ' 65)"; echo 'bad: a and'; } > one.runbook
    printf 'bad: a and\n# caf\351\n' > two.runbook

So the right message is about line 1, as it is when line 2 is taken out. But `check`, `explain` and
`bench` all say `one.runbook:2:11: expected a fact`, and `two.runbook:2: the text isn't UTF-8`. The
harm is slight: both are still refused with 2, and the line that's given does have a mistake.

### What was tried
- 20,000 generated runbooks, most of them damaged, against a parser that was written apart from the
  program. The answers or the refused line matched, except that the program allows a form feed or
  the like at the start or end of a line, which loses nothing.
- Every character that a step's name may have, and most in a label, printed by `check` and then
  given back to `--step` or `--at`. Repeated options, and arguments that aren't UTF-8.
- Standard input that's partly read already, a FIFO, non-blocking pipes, a stalled reader, a closed
  or full standard error, a folder, and output appended to the recording.
- Recordings with tabs, lone CRs or NULs, in UTF-16, with only labels, and with the same content twice.
- Runbooks of 63 to 500,000 facts, with shuffled columns, and 1,000 levels of `or` and `and` together.
- A day of snapshots for 1,000 steps with every cell quoted or padded, or with commas in a note.
  `explain` took at most 0.3 s from a file, and 0.9 s from a pipe.
- `bench` on each side of the line between a short recording and a long one.

### For the owner to decide
Both follow from how NOTES.md says that `bench` times a recording, so they aren't counted as bugs.
The five in the review below still stand.

1. **`bench` can leave an incident out of a long recording's times.** Take 200 steps that are each
   `alert and (f0 or f1) and … and (f14 or f15)`, and 20,000 rows with every `f` true and `alert` true
   in 1,600. With those 1,600 spread evenly, `plain` is about 800 ns and the speedup 4.8x. With them
   together, from row 5,000, it's 470 ns and 2.8x, with no warning. That's close to the 410 ns and
   2.5x of no incident at all. A recording half as long, with half the incident, gives 4.8x again.
   Each held over five runs on one core. Should a brief, costly stretch count toward the times?
2. **`bench` can take 25 times as long on a slightly shorter recording.** For 128 steps of 512 terms,
   26,000 rows took 0.6 s and 25,000 took 15 s, with nothing printed meanwhile. With 64 terms it was
   0.1 s and 2.2 s. The times that it printed were much the same.

## 2027-01-07, at 2aaa1e4 (after `--brief`)
**No bug found.**

### What was tried
- `check` and `explain`, with and without `--brief`, `--at` and `--step`, against a model that was
  written apart from the program. That was 660 generated pairs of files, with up to 300 facts and
  60,000 rows, read from a file, a pipe and a redirect, on one to four cores. They had quoted, padded
  and many-line cells, odd labels, CR LF and byte-order marks. Every output matched.
- Those recordings with a byte or two damaged. The fast and the general reader always gave the same
  answers, or the same refusal at the same line.
- Options in odd places, 64 and 65 facts, 1,000 levels of nesting and more, the two files swapped,
  the program piped into itself, a terminal as input, and a full or closed output.
- A recording that's cut short, reached through a link, or truncated, replaced or added to in use.
- A day of snapshots for 1,000 steps, 100,000 steps, a step of 600,000 terms and a row of 100 MB.
  None took over 7 s. `bench` gave much the same times whether the costly rows came first or last.

### For the owner to decide
README.md or NOTES.md names each of these, so they aren't counted as bugs. Each was seen, and could
hurt a user. The worst is first.

1. **Some wrapped lines still give a wrong `true`.** With `a` true and `b` false, this says that `s`
   is true, and exits with 0:

       s: a
         AND b # owner: dba

   So do `&& b # owner: dba`, `and b // owner: dba`, and `and b # owner: dba` after a zero-width
   space. The only signs are an extra step, which `--step s` hides, and a warning if `dba` has no
   column. `s: a # 2 and b` is true with no sign at all. Should more of these be refused?
2. **Two stray quotes can put a later row's facts under an earlier label.** Here they're ditto marks:

       time,note,up
       09:00,",false
       09:01,,false
       09:02,",true

   For `go: up`, `check` and `explain` give just one snapshot, 09:00, and say that `go` is true,
   with no warning. README.md says that rows lose their answers, but not that the answer that's left
   can be another row's. It's valid CSV. Should a cell that spans lines get a warning?
3. **`--brief` can still print a dozen facts,** though its ticket says three. This is NOTES.md's open
   question. With all twelve facts false, `h1 or … or h12` gives all twelve. It isn't only where they
   are all needed: `(h1 or … or h11) and h12` gives eleven, and leaves out `h12`, which is enough by
   itself. That step is blocked in an outage, which is the case that the ticket is about.
4. **A recording that's cut off just after its last comma is accepted.** For `t,a`, `1,true` and then
   `2,` with no line ending, `explain` says that `a` is unknown and has to be found out, with no
   warning. It takes the last row by default, so it can meet this while a recording is being written.
5. **One cell with a line break can use up `explain`'s second.** With one in the second row of a day
   of 400 facts, 1,000 steps took 0.5 s, and 1.0 to 1.2 s if every cell is drawn afresh in each row.
   Without it they took 0.07 s and 0.2 s.
