# Reviews

## 2027-01-07, at 2aaa1e4 (after `--brief`)
**No bug found.**

### What was tried
- `check` and `explain`, with and without `--brief`, `--at` and `--step`, against a model that was
  written apart from the program. That was 660 generated pairs of files, with up to 300 facts and
  60,000 rows, read from a file, a pipe and a redirect, on one to four cores. They had quoted, padded
  and many-line cells, odd labels, CR LF and byte-order marks. Every output matched.
- Those recordings with a byte or two damaged. The fast and the general reader always gave the same
  answers, or the same refusal at the same line.
- Options in odd places, 64 and 65 facts, 1,000 levels of nesting and more, the two files swapped,
  the program piped into itself, a terminal as input, and a full or closed output.
- A recording that's cut short, reached through a link, or truncated, replaced or added to in use.
- A day of snapshots for 1,000 steps, 100,000 steps, a step of 600,000 terms and a row of 100 MB.
  None took over 7 s. `bench` gave much the same times whether the costly rows came first or last.

### For the owner to decide
README.md or NOTES.md names each of these, so they aren't counted as bugs. Each was seen, and could
hurt a user. The worst is first.

1. **Some wrapped lines still give a wrong `true`.** With `a` true and `b` false, this says that `s`
   is true, and exits with 0:

       s: a
         AND b # owner: dba

   So do `&& b # owner: dba`, `and b // owner: dba`, and `and b # owner: dba` after a zero-width
   space. The only signs are an extra step, which `--step s` hides, and a warning if `dba` has no
   column. `s: a # 2 and b` is true with no sign at all. Should more of these be refused?
2. **Two stray quotes can put a later row's facts under an earlier label.** Here they're ditto marks:

       time,note,up
       09:00,",false
       09:01,,false
       09:02,",true

   For `go: up`, `check` and `explain` give just one snapshot, 09:00, and say that `go` is true,
   with no warning. README.md says that rows lose their answers, but not that the answer that's left
   can be another row's. It's valid CSV. Should a cell that spans lines get a warning?
3. **`--brief` can still print a dozen facts,** though its ticket says three. This is NOTES.md's open
   question. With all twelve facts false, `h1 or … or h12` gives all twelve. It isn't only where they
   are all needed: `(h1 or … or h11) and h12` gives eleven, and leaves out `h12`, which is enough by
   itself. That step is blocked in an outage, which is the case that the ticket is about.
4. **A recording that's cut off just after its last comma is accepted.** For `t,a`, `1,true` and then
   `2,` with no line ending, `explain` says that `a` is unknown and has to be found out, with no
   warning. It takes the last row by default, so it can meet this while a recording is being written.
5. **One cell with a line break can use up `explain`'s second.** With one in the second row of a day
   of 400 facts, 1,000 steps took 0.5 s, and 1.0 to 1.2 s if every cell is drawn afresh in each row.
   Without it they took 0.07 s and 0.2 s.
