// Writes what `explain` prints.
import ./leads
import ./reason { Reason }
import ./runbook { Runbook }
import ./segment { Snapshot }
import ./step_line { line_below, line_for }
import ./truth { Truth }

const brief_fact_count = 3

// The label and each step's line are as `check` prints them, with the reason under the step's name.
pub fn report(book: Runbook, snapshot: Snapshot, is_brief: Bool) -> Text {
  var text = "{snapshot.label}\n"
  for step in book.steps {
    found = if is_brief {
      Reason.brief(step.precondition, snapshot.truths, brief_fact_count)
    } else {
      Reason.of(step.precondition, snapshot.truths)
    }

    text.add(line_for(found.answer, step.printed_name))
    text.add(line_below(in_words(found, book.fact_names, snapshot.truths)))
  }

  ranked = leads.ranked(book, snapshot.truths)
  if not ranked.is_empty() { text.add("\nfind out\n") }
  for lead in ranked {
    settles = "{lead.settles_if_true} if true, {lead.settles_if_false} if false"
    text.add("  {lead.name}: {lead.waiting} waiting, settles {settles}\n")
  }

  text
}

fn in_words(found: Reason, fact_names: Set<Text>, truths: [Truth]) -> Text {
  if found.facts.is_empty() { return "whatever the facts are" }
  if found.answer == :unknown {
    return "waits on {found.facts.map(fact => fact_names.key_at(fact)).join(", ")}"
  }

  values = found.facts.map(fact => "{fact_names.key_at(fact)} is {truths[fact].word}")
  "because {values.join(", ")}"
}
