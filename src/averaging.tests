import sim
import ./interruptions { drop_interruptions }
import ./lap { steady_laps }

test "laps give the time for one snapshot, and one that's interrupted doesn't count" {
  var laps = steady_laps(each(100, 113))
  laps.push(Lap { snapshots: 1, plain_ns: 1200, packing_ns: 50, checking_ns: 100 })
  undisturbed = laps
  laps[7].checking_ns = 5_000_000
  drop_interruptions(edit laps, suspects => suspects.map(at => undisturbed[at]))
  expect from_laps(laps).report().lines() == [
    "evaluator               ns per snapshot  speedup",
    "plain                           1,200.0",
    "compiled                          100.0  12.00x",
    "compiled, with packing            150.0  8.00x",
  ]
}

test "a stretch at the start of the recording counts for its share" {
  var laps = steady_laps(100)
  for edit lap in laps[..25] { lap.plain_ns = 52_000 }
  expect from_laps(laps).plain_ns == 2200.0
}

// Of these snapshots, 8% cost the plain evaluator twelve times as much.
test "an incident counts toward the times, though it's all in one stretch" {
  var laps = steady_laps(125)
  for edit lap in laps[31..41] { lap.plain_ns = 144_000 }
  undisturbed = laps
  drop_interruptions(edit laps, suspects => suspects.map(at => undisturbed[at]))
  expect from_laps(laps).report().lines() == [
    "evaluator               ns per snapshot  speedup",
    "plain                           2,256.0",
    "compiled                          100.0  22.56x",
    "compiled, with packing            150.0  15.04x",
  ]
}

// Laps of any sizes, with a few stretches of any length and place in which the costs are different.
fn any_laps() -> List<Lap> {
  var costs = List.filled(1 + Sim.below(sim.one_of([5, 300])), (1200, 50, 100))
  for _ in 0..1 + Sim.below(3) {
    start = Sim.below(costs.size)
    cost = (sim.one_of([300, 1500, 90_000]), sim.one_of([50, 700]), sim.one_of([100, 130, 4000]))
    for edit one in costs[start..].first_items(sim.one_of([1, 2, 12, 60])) { one = cost }
  }

  costs.map(((plain, packing, checking)) => {
    snapshots = sim.one_of([256, 256, 256, 40, 1])
    Lap {
      snapshots,
      plain_ns: snapshots * plain,
      packing_ns: snapshots * packing,
      checking_ns: snapshots * checking,
    }
  })
}

test "each time is the average over all the snapshots, wherever the cost lies" (_seed: u8) {
  laps = any_laps()

  // A lap that's retimed may be a little quicker, as the other cores are idle by then.
  var kept = copy laps
  drop_interruptions(edit kept, suspects => suspects.map(at => {
    Lap { ..laps[at], plain_ns: laps[at].plain_ns * 3 / 4 }
  }))

  times = from_laps(kept)
  count = F64(laps.sum(lap => lap.snapshots))
  expect times.plain_ns == F64(laps.sum(lap => lap.plain_ns)) / count
  expect times.compiled.ns == F64(laps.sum(lap => lap.checking_ns)) / count
  expect times.with_packing.ns == F64(laps.sum(lap => lap.packing_ns + lap.checking_ns)) / count
}

// The compiled form takes 1,000 ns in every lap.
fn speedup_for(plain_ns_at: fn(Int) -> Int) -> Text {
  laps = List.filled_by(120, at => {
    Lap { snapshots: 10, plain_ns: plain_ns_at(at), packing_ns: 0, checking_ns: 1000 }
  })

  times = from_laps(laps)
  times.compiled.speedup(times.plain_ns)
}

test "a speedup is within the noise if it's slight, or the laps vary by more" {
  expect speedup_for(_ => 1040) == "1.04x, within the noise"
  expect speedup_for(_ => 1200) == "1.20x"
  expect speedup_for(at => if at % 2 == 0 { 1000 } else { 1400 }) == "1.20x, within the noise"
  expect speedup_for(at => if at % 2 == 0 { 2500 } else { 3500 }) == "3.00x"
  expect speedup_for(_ => 150) == "too quick to measure"
}

test "an incident isn't taken for noise, and counts toward whether a speedup is" {
  expect speedup_for(at => if at == 10 { 121_000 } else { 1000 }) == "2.00x"
  expect speedup_for(at => if at % 2 == 0 { 500 } else { 3500 }) == "2.00x"
  expect speedup_for(at => if at == 10 { 60_500 } else { 500 }) == "1.00x, within the noise"
}

// The noise is sampled at every tenth lap, and the first `count` of those are slower than the next.
fn speedup_with_swings(count: Int) -> Text {
  speedup_for(at => if at % 10 == 0 and at < 10 * count { 1800 } else { 1200 })
}

test "a speedup is within the noise only if most of the swings are as large" {
  expect speedup_with_swings(6) == "1.23x"
  expect speedup_with_swings(7) == "1.24x, within the noise"
}
