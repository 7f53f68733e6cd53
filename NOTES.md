# Notes

## Open questions
None.

## Rules that must always hold
1. The compiled check gives every step the answer that the plain evaluator does, whichever facts are true, false or unknown.
2. Once I'm told true or false, learning a fact that was unknown never changes that answer.
3. A precondition with more facts than the masks hold is refused. No fact is ever dropped to make it fit, and one that fits is never refused.
4. Checking compiled steps never touches the heap.
5. A fact that nobody recorded is unknown, and is never taken for true or false.
6. If the two evaluators ever disagree, the benchmark names the step and doesn't exit with 0.
7. `check` prints each snapshot's own answers under its label, each beside its step. A fact only ever gets its truth from its own column.
8. In a runbook that's accepted, every fact after a step's colon is part of its precondition, unless a `#` with space around it comes first.
9. A precondition that's broken across two lines, between its words, is always refused, whatever comments either line has. It's never read as a shorter one.
10. `explain` gives each step the answer that `check` gives it for that snapshot.
11. The reason for a true or a false is true, and is enough: while the facts given keep their values, the answer stays, whatever the others are.
12. A step waits only on unknown facts. Finding them all out always settles it, and finding out only others never does.
13. `--brief` changes no answer, and no line but a `because` line.
14. Every fact in a brief reason is in the full reason too, with the same value and in the same order.
15. In a recording that's accepted, every line that isn't blank is a row of its own, or lies within the lines that a warning gives.
16. Nothing on the lines after a runbook's first mistake changes the message.
17. `bench` compares every step on every snapshot, and every snapshot counts alike toward its times.

## Other rules
- One mistake in either file, or one refused precondition, stops the run before any answer is printed. The message gives the line of the first, and the runbook's come before the recording's.
- If one line of a runbook has several mistakes, text that isn't UTF-8 comes first, then its syntax, then a name that's taken, and then too many facts.
- The limit of 64 different facts is for a precondition. A runbook may name any number.
- `a or not a` is unknown while `a` is, as in Kleene's logic and SQL.
- A fact may be inside at most 1,000 levels of parentheses and `not`. Deeper nesting is refused, so that it can't overflow the stack.
- Names are case-sensitive. No two steps may have the same name, and no two columns, unless it's empty. Labels may repeat.
- A step's name ends at the first colon, and may have a `#` anywhere but at its start, unless its first word is `and` or `or`. Then it's refused as a wrapped precondition. A word ends where a fact's name would.
- Only `and` and `or` in lower case mark a wrapped line, and only `#` a comment.
- After a step's colon, the first `#` begins a comment if it has a space or a tab before it, and a space, a tab or the end of the line after it. Otherwise it's refused. No other kind of space will do, and any CRs that end the line count as its end.
- Lines end in LF or CR LF. A runbook with another kind of line break inside a line, such as a lone CR or U+2028, is refused, even if that's in a comment.
- `and`, `or`, `not`, `true`, `false` and `unknown` can't name a fact.
- A fact with no column is always unknown, and gets a warning on standard error. A column that no precondition names is ignored, but still has to be valid CSV.
- Both files are UTF-8. Blank lines, a byte-order mark and spaces around a name or a cell are ignored. Around a step's name or a label, that includes Unicode's other spaces, and a runbook may have a mark at the start of any line.
- In a recording, a line with only spaces is a row, and spaces outside a cell's quotes are refused.
- A recording's last row may have no line ending.
- A row's length isn't limited, and a quoted cell may span lines. The warnings for such rows aren't limited either. They also come before a refusal that isn't for a mistake in the recording, such as of a label that isn't there.
- Control characters in a name or a label are printed as U+FFFD.
- `bench` refuses a runbook with no steps, or a file with no snapshots. `check` accepts both.
- A speedup is the ratio of the two times that are printed. `bench` says when it's within the noise, and gives none if a time is too short to measure.
- `explain` takes the last snapshot, or the last with the label that `--at` gives. It shows every step, or those that `--step` names, once each and in the runbook's order.
- `explain` matches a label or a name whole, as `check` prints it. So a control character is asked for as U+FFFD, and steps whose names print alike are shown together. What follows `--at` or `--step` may be empty or begin with a dash.
- `explain` reads both files whole, with `check`'s refusals and warnings, even for steps that it doesn't show. Only then does it refuse a name or a label that isn't there, or a recording with no snapshots. The message gives the first missing name, or else the label. A runbook with no steps gets just the label.
- A reason has the facts that count, once each, in the order in which the precondition first names them. The whole precondition counts, as does what a counted `not` negates, and each part of a counted `and` or `or` that has the same answer as it.
- With `--brief`, a `because` line stops after its first three facts. If those aren't enough for rule 11, it stops at the first fact with which it is. It never skips a fact, and nothing marks those left out.
- `find out` counts only the steps shown. Its facts are in order of the most steps settled if true and if false together, then the most waiting, then their names in ASCII order.
