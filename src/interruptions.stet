// Keeps the time that other programs took out of the laps, and leaves in that of costly snapshots.
import ./lap { Lap, max_jitter }

// On a busy machine, a lap may be interrupted again when it's retimed.
const max_retimings = 3
const retiming_budget_ns = 250_000_000

// An interruption and a brief, costly stretch both make a lap stand out from its neighbors. But
// only the stretch is still there when the lap is timed again, which `retime` does for the laps at
// the positions that it's given.
pub fn drop_interruptions(edit laps: [Lap], retime: fn([Size]) -> List<Lap>) {
  var spent_ns = 0
  for _ in 0..max_retimings {
    suspects = List<Size>.filled_by(laps.size, at => at).filter(at => stands_out(laps, at))
    if suspects.is_empty() or spent_ns > retiming_budget_ns { return }

    for at, again in retime(suspects) {
      edit lap = laps[suspects[at]]
      lap.plain_ns = uninterrupted(lap.plain_ns, again.plain_ns)
      lap.packing_ns = uninterrupted(lap.packing_ns, again.packing_ns)
      lap.checking_ns = uninterrupted(lap.checking_ns, again.checking_ns)
      spent_ns += again.total_ns()
    }
  }
}

fn stands_out(laps: [Lap], at: Size) -> Bool {
  // With no neighbor to go by, a lap is retimed if there's time for that.
  if laps.size == 1 { return laps[at].total_ns() <= retiming_budget_ns }

  laps[max(at - 1, 0)..min(at + 2, laps.size)].any(other => {
    is_far_slower(laps[at], other, lap => lap.plain_ns)
      or is_far_slower(laps[at], other, lap => lap.checking_ns)
      or is_far_slower(laps[at], other, lap => lap.with_packing_ns())
  })
}

fn is_far_slower(lap: Lap, other: Lap, time_of: fn(Lap) -> Int) -> Bool {
  lap.pace(time_of) > max_jitter * other.pace(time_of)
}

// Always taking the quicker time would favor the laps that are retimed, which are the costly ones.
fn uninterrupted(first_ns: Int, again_ns: Int) -> Int {
  if F64(first_ns) > max_jitter * F64(again_ns) { again_ns } else { first_ns }
}
