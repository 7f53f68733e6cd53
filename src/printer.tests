import sim
import ./checker { Checker }
import ./helpers { any_precondition, segments_of }
import ./segment { Snapshot }
import ./tracker { Tracker }

// The plain version, which works out and writes every line afresh.
fn plain_output(steps: [Step], snapshots: [Snapshot]) -> Text {
  var text = ""
  for snapshot in snapshots {
    text.add("{snapshot.label}\n")
    for step in steps {
      text.add("  {step.precondition.evaluate(snapshot.truths).word.pad_end(7)}  {step.name}\n")
    }
  }

  text
}

const fact_count = 100

fn writes_for(
  steps: [Step],
  snapshots: [Snapshot],
  capacity: Size,
  write_size: Size,
) -> List<Text> {
  checker = Checker.compile(steps.map(step => step.precondition))
  tracker = Tracker.new(checker, fact_count)
  var printer = Printer.new(steps, write_size), writes = List<Text>()
  for segment in segments_of(snapshots, fact_count, capacity) {
    printer.print(tracker.history(segment), bytes => writes.push(bytes.utf8_lossy()))
  }

  writes
}

// Twenty of these name enough facts to need two circuits, with some facts in both.
fn any_steps(count: Size) -> List<Step> {
  List.filled_by(count, line => {
    Step.new("step {line} {"é".repeat(Sim.below(30))}", line, any_precondition(fact_count))
  })
}

// Labels mostly keep their size, and most snapshots change little, but now and then both jump.
fn any_snapshots(count: Size) -> List<Snapshot> {
  var truths = List.filled(fact_count, Truth.unknown), padding = 0
  List.filled_by(count, at => {
    for _ in 0..sim.one_of([0, 1, 2, 5, 200]) {
      truths[Sim.below(fact_count)] = sim.one_of(Truth.all)
    }

    if Sim.below(6) == 0 { padding = sim.one_of([0, 1, 20, 700]) }
    Snapshot { label: "{at}{".".repeat(padding)}", truths }
  })
}

test "the output is the plain version's" (_seed: u8) {
  steps = any_steps(sim.one_of([0, 1, 5, 30]))
  snapshots = any_snapshots(Sim.below(30))
  writes = writes_for(steps, snapshots, sim.one_of([1, 7, 100]), sim.one_of([0, 100, 1000, 5000]))
  expect writes.join("") == plain_output(steps, snapshots)
}

test "lines that a long label wrote over aren't reused" {
  steps = [Step.new("a step with a name that's long enough", 1, :fact(0))]
  snapshots = ["a", "b", "c".repeat(60), "d", "e"].map(label => Snapshot { label, truths: [:yes] })
  writes = writes_for(steps, snapshots, 10, 120)
  expect writes.map(text => text.lines().size) == [4, 2, 4]
  expect writes.join("") == plain_output(steps, snapshots)
}
