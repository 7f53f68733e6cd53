# Notes

## Open questions
- **Is the limit on facts for a precondition or for a runbook?** SPEC.md says a precondition, so one may name 64 different facts, and a runbook may name any number.
- **Is `a or not a` true while `a` is unknown?** Here it's unknown, as in Kleene's logic and SQL. SPEC.md asks that a definite answer survives filling in, and not that every answer which would survive is definite.

## Rules that must always hold
1. The compiled check gives every step the answer that the plain evaluator does, whichever facts are true, false or unknown.
2. Once I'm told true or false, learning a fact that was unknown never changes that answer.
3. A precondition with more facts than the masks hold is refused. No fact is ever dropped to make it fit, and one that fits is never refused.
4. Checking compiled steps never touches the heap.
5. A fact that nobody recorded is unknown, and is never taken for true or false.
6. If the two evaluators ever disagree, the benchmark names the step and doesn't exit with 0.
