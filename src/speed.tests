import sim

fn steady(name: Str, nanoseconds: F64) -> timing.Case {
  timing.Case { name, samples_ns: List.filled(rounds, nanoseconds), overhead_ns: 1.0 }
}

test "the speedup is the plain time over the compiled time" {
  times = Times {
    plain: steady("plain", 1200.0),
    compiled: steady("compiled", 100.0),
    with_packing: steady("packing", 2400.0),
  }

  expect times.report().lines() == [
    "evaluator  ns per snapshot  speedup",
    "plain              1,200.0",
    "compiled             100.0  12.00x",
    "packing            2,400.0  0.50x",
  ]
}

expect speedup(steady("compiled", 100.0), steady("plain", 101.0)) == "1.01x, within the noise"
expect speedup(steady("compiled", 1.5), steady("plain", 100.0)) == "too quick to measure"

fn steady_laps(count: Size) -> List<Lap> {
  List.filled(count, Lap { snapshots: 10, plain_ns: 12_000, packing_ns: 500, checking_ns: 1000 })
}

expect from_laps(steady_laps(99)) is none

test "laps give the time for one snapshot, and one that's interrupted doesn't count" {
  var laps = steady_laps(each(100, 113))
  laps[7].checking_ns = 5_000_000
  laps.push(Lap { snapshots: 1, plain_ns: 1200, packing_ns: 50, checking_ns: 100 })
  expect from_laps(laps)?.report().lines() == [
    "evaluator               ns per snapshot  speedup",
    "plain                           1,200.0",
    "compiled                          100.0  12.00x",
    "compiled, with packing            150.0  8.00x",
  ]
}

test "every round has laps from all through the recording" {
  var laps = steady_laps(100)
  for edit lap in laps[..25] { lap.plain_ns = 52_000 }
  expect from_laps(laps)?.plain.median() == 2200.0
}

// Of these snapshots, 8% cost the plain evaluator twelve times as much.
test "an incident counts toward the times, though it's all in one stretch" {
  var laps = steady_laps(125)
  for edit lap in laps[31..41] { lap.plain_ns = 144_000 }
  expect from_laps(laps)?.report().lines() == [
    "evaluator               ns per snapshot  speedup",
    "plain                           2,256.0",
    "compiled                          100.0  22.56x",
    "compiled, with packing            150.0  15.04x",
  ]
}

// Laps of any sizes, with a few stretches of any length and place in which the costs are different.
fn any_laps() -> List<Lap> {
  var costs = List.filled(100 + Sim.below(200), (1200, 50, 100))
  for _ in 0..1 + Sim.below(3) {
    start = Sim.below(costs.size)
    cost = (sim.one_of([300, 1500, 90_000]), sim.one_of([50, 700]), sim.one_of([100, 130, 4000]))
    for edit one in costs[start..].first_items(sim.one_of([1, 2, 12, 60])) { one = cost }
  }

  costs.map(((plain, packing, checking)) => {
    snapshots = sim.one_of([256, 256, 256, 40, 1])
    Lap {
      snapshots,
      plain_ns: snapshots * plain,
      packing_ns: snapshots * packing,
      checking_ns: snapshots * checking,
    }
  })
}

test "each time is the average over all the snapshots, wherever the cost lies" (_seed: u8) {
  laps = any_laps()
  times = from_laps(laps) else panic("there are enough laps")
  count = F64(laps.sum(lap => lap.snapshots))
  expect times.plain.median() == F64(laps.sum(lap => lap.plain_ns)) / count
  expect times.compiled.median() == F64(laps.sum(lap => lap.checking_ns)) / count
  expect times.with_packing.median()
    == F64(laps.sum(lap => lap.packing_ns + lap.checking_ns)) / count
}
