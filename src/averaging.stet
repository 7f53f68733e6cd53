// Works out the times from one pass over a recording. repeating.stet has the other way.
import ./lap { Lap, lap_overhead_ns, max_jitter }
import ./speed { Time, Times, Verdict }

// Two times must be further apart than this to differ, as they must for extra/timing.
const min_gap = 1.05

// The noise is sampled at this many places, spread evenly over the laps.
const sample_count = 12

// Each time is the laps' total, divided by the number of their snapshots.
pub fn from_laps(laps: [Lap]) -> Times {
  require not laps.is_empty()

  Times {
    plain_ns: average(laps, plain_ns),
    compiled: against_plain(laps, lap => lap.checking_ns),
    with_packing: against_plain(laps, lap => lap.with_packing_ns()),
  }
}

fn plain_ns(lap: Lap) -> Int { lap.plain_ns }

fn against_plain(laps: [Lap], time_of: fn(Lap) -> Int) -> Time {
  Time { ns: average(laps, time_of), verdict: verdict_on(laps, time_of) }
}

fn average(laps: [Lap], time_of: fn(Lap) -> Int) -> F64 {
  F64(laps.sum(time_of)) / F64(laps.sum(lap => lap.snapshots))
}

// One pass has no rounds to compare, so the noise is how much the speedup swings from a lap to the
// next. A speedup is within the noise if most of those swings are at least as large as it is.
fn verdict_on(laps: [Lap], time_of: fn(Lap) -> Int) -> Verdict {
  if is_too_quick(laps, plain_ns) or is_too_quick(laps, time_of) { return :too_quick }

  speedup = average(laps, plain_ns) / average(laps, time_of)
  swings = List.filled_by(sample_count, sample => {
    at = sample * laps.size / sample_count
    jitter_after(at, laps, plain_ns) / jitter_after(at, laps, time_of)
  })

  is_noisy = swings.count(swing => is_within(swing, speedup)) > sample_count / 2
  if is_noisy or is_within(min_gap, speedup) { :within_noise } else { :clear }
}

// Whether reading the clock could account for half of the time.
fn is_too_quick(laps: [Lap], time_of: fn(Lap) -> Int) -> Bool {
  F64(laps.sum(time_of)) <= 2.0 * lap_overhead_ns * F64(laps.size)
}

// The next lap's pace over this one's. A large change comes from their work, and so isn't noise.
fn jitter_after(at: Size, laps: [Lap], time_of: fn(Lap) -> Int) -> F64 {
  change = laps[min(at + 1, laps.size - 1)].pace(time_of) / laps[at].pace(time_of)
  if is_within(max_jitter, change) { change } else { 1.0 }
}

// Whether `ratio` is no further from 1 than `factor` is, in either direction.
fn is_within(factor: F64, ratio: F64) -> Bool {
  min(factor, 1.0 / factor) <= ratio <= max(factor, 1.0 / factor)
}
