// Works out the times from one pass over a recording. repeating.stet has the other way.
import extra/timing
import ./lap { Lap, lap_overhead_ns, max_jitter }
import ./speed { Times, compiled_name, plain_name, rounds, with_packing_name }

// Each time is the laps' total, divided by the number of their snapshots.
pub fn from_laps(laps: [Lap]) -> Times {
  require not laps.is_empty()

  Times {
    plain: case_of(plain_name, laps, lap => lap.plain_ns),
    compiled: case_of(compiled_name, laps, lap => lap.checking_ns),
    with_packing: case_of(with_packing_name, laps, lap => lap.packing_ns + lap.checking_ns),
  }
}

// A Case's time is the median of its rounds, and its noise is their spread. Here there's only one
// pass, so the rounds lie in pairs on either side of its average, each pair as far from it as some
// lap is from the next.
fn case_of(name: Str, laps: [Lap], time_of: fn(Lap) -> Int) -> timing.Case {
  snapshots = F64(laps.sum(lap => lap.snapshots))
  average = F64(laps.sum(time_of)) / snapshots
  var samples_ns: List<F64> = [average]
  for pair in 0..rounds / 2 {
    at = pair * laps.size / (rounds / 2)
    change = laps[min(at + 1, laps.size - 1)].pace(time_of) / laps[at].pace(time_of)
    jitter = if 1.0 / max_jitter <= change <= max_jitter { change } else { 1.0 }
    samples_ns.extend([average * jitter, average / jitter])
  }

  timing.Case { name, samples_ns, overhead_ns: lap_overhead_ns * F64(laps.size) / snapshots }
}
