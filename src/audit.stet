// Compares the compiled answers with the plain evaluator's.
import ./runbook { Step }
import ./truth { Truth }

// How often the two differ on one step, and where they first do.
data Disagreement { count: Int, first_label: Text, plain: Truth, compiled: Truth }

pub type Findings { by_step: Map<Size, Disagreement> }

pub spec fn Findings.has(self, step: Size) -> Bool { @by_step.has(step) }

pub fn Findings.new() -> Findings { Findings { by_step: Map() } }

pub fn Findings.is_empty(self) -> Bool {
  claim result == not any step: Size { @has(step) }

  @by_step.is_empty()
}

// Takes in one snapshot's answers, which have to come after those of the snapshots before it.
pub fn Findings.compare(edit self, plain: [Truth], compiled: [Truth], label: fn() -> Text) {
  require plain.size == compiled.size
  claim every step: Size {
    @has(step) == ((old self).has(step) or (step < plain.size and plain[step] != compiled[step]))
  }

  if plain == compiled { return }
  for step, answer in plain {
    if answer == compiled[step] { continue }
    edit found = @by_step.get_or_insert_by(step, () => Disagreement {
      count: 0,
      first_label: label(),
      plain: answer,
      compiled: compiled[step],
    })

    found.count += 1
  }
}

// Takes in what was found in a later part of the recording.
pub fn Findings.add(edit self, later: Findings) {
  claim every step: Size { @has(step) == ((old self).has(step) or later.has(step)) }

  for step, found in later.by_step {
    @by_step.get_or_insert(step, Disagreement { ..found, count: 0 }).count += found.count
  }
}

// Lists them in the order of the steps.
pub fn Findings.report(self, steps: [Step]) -> Text {
  if @is_empty() { return "No step's answers disagree.\n" }

  var text = "The answers disagree for {@by_step.size.with_noun("step", "steps")}:\n"
  for at, step in steps {
    one = @by_step.get(at) else continue
    where_found = "in {one.count.with_noun("snapshot", "snapshots")}, first at {one.first_label}"
    answers = "plain {one.plain.word}, compiled {one.compiled.word}"
    text.add("  {step.printed_name}: {where_found} ({answers})\n")
  }

  text
}
