// Compares the compiled answers with the plain evaluator's.
import printf { replace_control_chars }
import ./checker { Checker }
import ./segment { Snapshot }
import ./runbook { Step }
import ./truth { Truth }

// How often the two differ on one step, and where they first do.
pub data Disagreement { step: Text, count: Int, first_label: Text, plain: Truth, compiled: Truth }

// Returns them in the order of the steps.
pub fn disagreements(steps: [Step], checker: Checker, snapshots: [Snapshot]) -> List<Disagreement> {
  var by_step = List<Disagreement?>.filled(steps.size, none)
  var workspace = checker.workspace()
  for snapshot in snapshots {
    checker.answer(snapshot.truths, edit workspace)
    for at, step in steps {
      plain = step.precondition.evaluate(snapshot.truths)
      compiled = workspace.answers[at]
      if plain == compiled { continue }

      if edit by_step[at] is some(earlier) {
        earlier.count += 1
      } else {
        by_step[at] = Disagreement {
          step: step.name,
          count: 1,
          first_label: snapshot.label,
          plain,
          compiled,
        }
      }
    }
  }

  by_step.filter_map(found => found)
}

pub fn report(found: [Disagreement]) -> Text {
  if found.is_empty() { return "No step's answers disagree.\n" }

  var text = "The answers disagree for {found.size.with_noun("step", "steps")}:\n"
  for one in found {
    where_found = "in {one.count.with_noun("snapshot", "snapshots")}, first at {one.first_label}"
    answers = "plain {one.plain.word}, compiled {one.compiled.word}"
    text.add("  {replace_control_chars("{one.step}: {where_found} ({answers})")}\n")
  }

  text
}
