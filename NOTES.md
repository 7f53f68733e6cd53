# Notes

## Open questions
None.

## Rules that must always hold
1. The compiled check gives every step the answer that the plain evaluator does, whichever facts are true, false or unknown.
2. Once I'm told true or false, learning a fact that was unknown never changes that answer.
3. A precondition with more facts than the masks hold is refused. No fact is ever dropped to make it fit, and one that fits is never refused.
4. Checking compiled steps never touches the heap.
5. A fact only ever gets its truth from its own column. One that nobody recorded is unknown, and is never taken for true or false.
6. `check` prints each snapshot's own answers under its label, each beside its step, and `explain` gives the same answers for that snapshot.
7. `bench` compares every step on every snapshot, and every snapshot counts alike toward its times. If the two evaluators ever disagree, it names the step and doesn't exit with 0.
8. A precondition is never read as a shorter one. In a runbook that's accepted, every fact after a step's colon is part of it, unless a `#` with space around it comes first. One that's broken across two lines, between its words, is always refused, whatever comments either line has.
9. Nothing on the lines after a runbook's first mistake changes the message.
10. In a recording that's accepted, every line that isn't blank is a row of its own, or lies within the lines that a warning gives.
11. The reason for a true or a false is true, and is enough: while the facts given keep their values, the answer stays, whatever the others are.
12. A step waits only on unknown facts. Finding them all out always settles it, and finding out only others never does.
13. `--brief` changes no answer, and no line but a `because` line. Every fact in a brief reason is in the full reason too, with the same value and in the same order.

## Other rules
These are the ones that neither SPEC.md nor README.md gives.

- Both files are UTF-8. Blank lines, a byte-order mark and spaces around a name or a cell are ignored. Around a step's name or a label, that includes Unicode's other spaces, and a runbook may have a mark at the start of any line.
- Lines end in LF or CR LF, and in a runbook any further CRs before that count as the line's end. A runbook with another kind of line break inside a line, such as a lone CR or U+2028, is refused, even if that's in a comment.
- In a recording, a line with only spaces is a row, and spaces outside a cell's quotes are refused.
- Names are case-sensitive. No two steps may have the same name, and no two columns, unless it's empty. Labels may repeat.
- `and`, `or`, `not`, `true`, `false` and `unknown` can't name a fact.
- A fact may be inside at most 1,000 levels of parentheses and `not`. Deeper nesting is refused, so that it can't overflow the stack.
- Control characters in a name or a label are printed as U+FFFD, and that's how `--step` and `--at` ask for them. Steps whose names print alike are shown together.
- What follows `--at` or `--step` may be empty or begin with a dash.
- A runbook's mistakes come before the recording's. If one line of a runbook has several, text that isn't UTF-8 comes first, then its syntax, then a name that's taken, and then too many facts.
- The warnings come before a refusal that isn't for a mistake in either file. `explain` gives the first step's name that isn't there, or else the label.
- `bench` refuses a runbook with no steps, or a recording with no snapshots. `check` accepts both, and for a runbook with no steps `explain` gives just the label.
