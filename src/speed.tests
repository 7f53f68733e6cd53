import sim

fn steady(name: Str, nanoseconds: F64) -> timing.Case {
  timing.Case { name, samples_ns: List.filled(rounds, nanoseconds), overhead_ns: 1.0 }
}

test "the speedup is the plain time over the compiled time" {
  times = Times {
    plain: steady("plain", 1200.0),
    compiled: steady("compiled", 100.0),
    with_packing: steady("packing", 2400.0),
  }

  expect times.report().lines() == [
    "evaluator  ns per snapshot  speedup",
    "plain              1,200.0",
    "compiled             100.0  12.00x",
    "packing            2,400.0  0.50x",
  ]
}

expect speedup(steady("compiled", 100.0), steady("plain", 101.0)) == "1.01x, within the noise"
expect speedup(steady("compiled", 1.5), steady("plain", 100.0)) == "too quick to measure"

fn steady_laps(count: Size) -> List<Lap> {
  List.filled(count, Lap { snapshots: 10, plain_ns: 12_000, packing_ns: 500, checking_ns: 1000 })
}

expect is_worth_repeating(steady_laps(99)) and not is_worth_repeating(steady_laps(100))

test "a few slow laps aren't repeated, and give the times themselves" {
  slow = Lap { snapshots: 200, plain_ns: 80_000_000, packing_ns: 0, checking_ns: 4_000_000 }
  laps = List.filled(each(1, 2, 5, 99), slow)
  expect not is_worth_repeating(laps)
  expect from_laps(laps).report().lines()[1..3] == [
    "plain                         400,000.0",
    "compiled                       20,000.0  20.00x",
  ]
}

test "an interruption doesn't stop a short recording from being repeated" {
  undisturbed = steady_laps(each(1, 2, 99))
  var laps = copy undisturbed
  laps[0].checking_ns = 100_000_000
  drop_interruptions(edit laps, suspects => suspects.map(at => undisturbed[at]))
  expect is_worth_repeating(laps)
}

test "laps give the time for one snapshot, and one that's interrupted doesn't count" {
  var laps = steady_laps(each(100, 113))
  laps.push(Lap { snapshots: 1, plain_ns: 1200, packing_ns: 50, checking_ns: 100 })
  undisturbed = laps
  laps[7].checking_ns = 5_000_000
  drop_interruptions(edit laps, suspects => suspects.map(at => undisturbed[at]))
  expect from_laps(laps).report().lines() == [
    "evaluator               ns per snapshot  speedup",
    "plain                           1,200.0",
    "compiled                          100.0  12.00x",
    "compiled, with packing            150.0  8.00x",
  ]
}

test "a stretch at the start of the recording counts for its share" {
  var laps = steady_laps(100)
  for edit lap in laps[..25] { lap.plain_ns = 52_000 }
  expect from_laps(laps).plain.median() == 2200.0
}

// Of these snapshots, 8% cost the plain evaluator twelve times as much.
test "an incident counts toward the times, though it's all in one stretch" {
  var laps = steady_laps(125)
  for edit lap in laps[31..41] { lap.plain_ns = 144_000 }
  undisturbed = laps
  drop_interruptions(edit laps, suspects => suspects.map(at => undisturbed[at]))
  expect from_laps(laps).report().lines() == [
    "evaluator               ns per snapshot  speedup",
    "plain                           2,256.0",
    "compiled                          100.0  22.56x",
    "compiled, with packing            150.0  15.04x",
  ]
}

// Laps of any sizes, with a few stretches of any length and place in which the costs are different.
fn any_laps() -> List<Lap> {
  var costs = List.filled(1 + Sim.below(sim.one_of([5, 300])), (1200, 50, 100))
  for _ in 0..1 + Sim.below(3) {
    start = Sim.below(costs.size)
    cost = (sim.one_of([300, 1500, 90_000]), sim.one_of([50, 700]), sim.one_of([100, 130, 4000]))
    for edit one in costs[start..].first_items(sim.one_of([1, 2, 12, 60])) { one = cost }
  }

  costs.map(((plain, packing, checking)) => {
    snapshots = sim.one_of([256, 256, 256, 40, 1])
    Lap {
      snapshots,
      plain_ns: snapshots * plain,
      packing_ns: snapshots * packing,
      checking_ns: snapshots * checking,
    }
  })
}

test "each time is the average over all the snapshots, wherever the cost lies" (_seed: u8) {
  laps = any_laps()

  // A lap that's retimed may be a little quicker, as the other cores are idle by then.
  var kept = copy laps
  drop_interruptions(edit kept, suspects => suspects.map(at => {
    Lap { ..laps[at], plain_ns: laps[at].plain_ns * 3 / 4 }
  }))

  times = from_laps(kept)
  count = F64(laps.sum(lap => lap.snapshots))
  expect times.plain.median() == F64(laps.sum(lap => lap.plain_ns)) / count
  expect times.compiled.median() == F64(laps.sum(lap => lap.checking_ns)) / count
  expect times.with_packing.median()
    == F64(laps.sum(lap => lap.packing_ns + lap.checking_ns)) / count
}

fn interrupted(lap: Lap) -> Lap {
  match Sim.below(3) {
    0 => Lap { ..lap, plain_ns: 3 * lap.plain_ns + 4_000_000 }
    1 => Lap { ..lap, packing_ns: 3 * (lap.packing_ns + lap.checking_ns) + 4_000_000 }
    else => Lap { ..lap, checking_ns: 3 * lap.checking_ns + 4_000_000 }
  }
}

test "interruptions are dropped, even if they're together or come again" (_seed: u8) {
  undisturbed = steady_laps(4 + Sim.below(100))
  var laps = copy undisturbed, is_busy = Sim.below(2) == 0
  for edit lap in laps[Sim.below(laps.size)..].first_items(1 + Sim.below(2)) {
    lap = interrupted(lap)
  }

  drop_interruptions(edit laps, suspects => {
    was_busy = replace(edit is_busy, false)
    suspects.map(at => if was_busy { interrupted(undisturbed[at]) } else { undisturbed[at] })
  })

  expect laps == undisturbed
}

test "a steady recording isn't retimed, and a slow one that isn't steady only once" {
  var laps = steady_laps(100), retimed = List<Size>()
  for is_steady in [true, false] {
    if not is_steady { laps[40].plain_ns = 1_000_000_000 }
    same = laps
    drop_interruptions(edit laps, suspects => {
      retimed.extend(suspects)
      suspects.map(at => same[at])
    })
  }

  expect retimed == [40]
}

// The compiled form takes 1,000 ns in every lap.
fn speedup_for(plain_ns: fn(Int) -> Int) -> Text {
  laps = List.filled_by(120, at => {
    Lap { snapshots: 10, plain_ns: plain_ns(at), packing_ns: 0, checking_ns: 1000 }
  })

  times = from_laps(laps)
  speedup(times.compiled, times.plain)
}

test "a speedup is within the noise if it's slight, or the laps vary by more" {
  expect speedup_for(_ => 1040) == "1.04x, within the noise"
  expect speedup_for(_ => 1200) == "1.20x"
  expect speedup_for(at => if at % 2 == 0 { 1000 } else { 1400 }) == "1.20x, within the noise"
  expect speedup_for(at => if at % 2 == 0 { 2500 } else { 3500 }) == "3.00x"
  expect speedup_for(_ => 150) == "too quick to measure"
}

test "an incident isn't taken for noise, and counts toward whether a speedup is" {
  expect speedup_for(at => if at == 10 { 121_000 } else { 1000 }) == "2.00x"
  expect speedup_for(at => if at % 2 == 0 { 500 } else { 3500 }) == "2.00x"
  expect speedup_for(at => if at == 10 { 60_500 } else { 500 }) == "1.00x, within the noise"
}
