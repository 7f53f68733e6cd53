// Compares `explain` with a slow model, which is written from the rules in README.md and shares no
// code with it.
import sim
import server/scenarios { CommandResult, run_command }
import ../condition { Condition }
import ../explanation
import ../helpers { any_spelling_of, text_of }
import ../main { explained, with_tool }
import ../runbook { Runbook, Step }
import ../segment { Snapshot }
import ../truth { Truth }

// The facts of a condition as they're written, with repeats, and whether each counts in that place.
fn mentions(condition: Condition, truths: [Truth], is_counted: Bool) -> List<(Size, Bool)> {
  match condition {
    :fact(fact) => [(fact, is_counted)]
    :negation(inner) => mentions(inner, truths, is_counted)
    :all(parts) | :any(parts) => parts.flat_map(part => {
      mentions(part, truths, is_counted and part.evaluate(truths) == condition.evaluate(truths))
    })
  }
}

fn counted_facts(condition: Condition, truths: [Truth]) -> List<Size> {
  all = mentions(condition, truths, true)
  var facts = List<Size>()
  for (fact, _) in all {
    if all.has((fact, true)) { facts.push_unique(fact) }
  }

  facts
}

// The first three facts, and one more for as long as the answer would be lost without the others.
fn brief_facts(condition: Condition, truths: [Truth]) -> List<Size> {
  facts = counted_facts(condition, truths)
  for count in 3..facts.size {
    given = facts[..count]
    known = List.filled_by(truths.size, at => if given.has(at) { truths[at] } else { :unknown })
    if condition.evaluate(known) != :unknown { return given }
  }

  facts
}

fn modeled_reason(condition: Condition, truths: [Truth], is_brief: Bool) -> Text {
  facts = if is_brief { brief_facts(condition, truths) } else { counted_facts(condition, truths) }
  if facts.is_empty() { return "whatever the facts are" }
  match condition.evaluate(truths) {
    :unknown => "waits on {facts.map(fact => "f{fact}").join(", ")}"
    else => "because {facts.map(fact => "f{fact} is {truths[fact].word}").join(", ")}"
  }
}

fn modeled_leads(conditions: [Condition], truths: [Truth]) -> Text {
  unknown = conditions.filter(condition => condition.evaluate(truths) == :unknown)
  if unknown.is_empty() { return "" }

  var lines = List<(Int, Int, Text, Text)>()
  for fact in 0..truths.size {
    waiting = unknown.filter(condition => counted_facts(condition, truths).has(fact))
    settled = [Truth.yes, :no].map(truth => {
      supposed = List.filled_by(truths.size, at => if at == fact { truth } else { truths[at] })
      waiting.count(condition => condition.evaluate(supposed) != :unknown)
    })

    line = "{waiting.size} waiting, settles {settled[0]} if true, {settled[1]} if false"
    if waiting.size > 0 { lines.push((-settled.sum(), -waiting.size, "f{fact}", line)) }
  }

  "\nfind out\n{lines.sorted().map(((_, _, name, line)) => "  {name}: {line}\n").join("")}"
}

// There are enough facts for f10 to come before f2, and the last has no column.
const few_facts = 12

fn any_tree(depth: Int) -> Condition {
  if depth == 0 { return :fact(Sim.below(few_facts)) }

  parts = List.filled_by(sim.one_of([2, 2, 3, 2, 3, 1, 0]), _ => any_tree(Sim.below(depth)))
  tree: Condition = if Sim.below(2) == 0 { :all(parts) } else { :any(parts) }
  if Sim.below(4) == 0 { :negation(tree) } else { tree }
}

test "explain agrees with a slow model, and with check" (_seed: u8) with scenarios {
  steps = List.filled_by(1 + Sim.below(8), _ => any_tree(Sim.below(5)))
  book = List.filled_by(steps.size, at => "step {at}: {text_of(steps[at])}").join("\n")
  rows = List.filled_by(1 + Sim.below(5), _ => {
    ("t{Sim.below(3)}", List.filled_by(few_facts - 1, _ => sim.one_of(Truth.all)))
  })

  var facts = "t{List.filled_by(few_facts - 1, fact => ",f{fact}").join("")}"
  for (label, cells) in rows {
    facts.add("\n{label},{cells.map(any_spelling_of).join(",")}")
  }

  named = List.filled_by(sim.one_of([0, 0, 1, 4]), _ => Sim.below(steps.size))
  var options = List<Text>(), row = rows.size - 1
  for at in named { options.extend(["--step", "step {at}"]) }
  if Sim.below(2) == 0 {
    label = sim.one_of(rows).0
    options.extend(["--at", label])
    while rows[row].0 != label { row -= 1 }
  }

  truths = rows[row].1 + [Truth.unknown]
  shown = List.filled_by(steps.size, at => at).filter(at => named.is_empty() or named.has(at))
  with_tool(() => {
    for is_brief in [false, true] {
      outcome = explained(book, facts, if is_brief { options + ["--brief"] } else { options })
      checked = run_command("check book facts")
      lines = checked.stdout.lines()[row * (steps.size + 1)..]
      expected = "{lines[0]}\n"
        + shown
          .map(at => "{lines[1 + at]}\n           {modeled_reason(steps[at], truths, is_brief)}\n")
          .join("")
        + modeled_leads(shown.map(at => steps[at]), truths)

      expect outcome == CommandResult { stdout: expected, stderr: checked.stderr }
    }
  })
}

// Here the facts are mostly true, so that reasons are long, and often need more than three.
test "brief reasons agree with the slow model" (_seed: u8) {
  truths = List.filled_by(few_facts, _ => sim.one_of([Truth.yes, :yes, :yes, :yes, :no, :unknown]))
  steps = List.filled_by(20, _ => any_tree(3 + Sim.below(3)))
  book = Runbook {
    steps: steps.map(precondition => Step.new("step", 1, precondition)),
    fact_names: Set.of(List.filled_by(few_facts, fact => "f{fact}")),
  }

  lines = explanation.report(book, Snapshot { label: "now", truths }, true).lines()
  for at, step in steps {
    expect lines[2 + 2 * at].trim() == modeled_reason(step, truths, true)
  }
}
