import ./averaging { from_laps }
import ./interruptions { drop_interruptions }
import ./lap { steady_laps }

expect is_worth_repeating(steady_laps(99)) and not is_worth_repeating(steady_laps(100))

test "a round's time has the checking twice" {
  lap = Lap { snapshots: 10, plain_ns: 30_000_000, packing_ns: 5_000_000, checking_ns: 20_000_000 }
  expect is_worth_repeating([lap])
  expect not is_worth_repeating([Lap { ..lap, checking_ns: 20_000_001 }])
}

test "a few slow laps aren't repeated, and give the times themselves" {
  slow = Lap { snapshots: 200, plain_ns: 80_000_000, packing_ns: 0, checking_ns: 4_000_000 }
  laps = List.filled(each(1, 2, 5, 99), slow)
  expect not is_worth_repeating(laps)
  expect from_laps(laps).report().lines()[1..3] == [
    "plain                         400,000.0",
    "compiled                       20,000.0  20.00x",
  ]
}

test "an interruption doesn't stop a short recording from being repeated" {
  undisturbed = steady_laps(each(1, 2, 99))
  var laps = copy undisturbed
  laps[0].checking_ns = 100_000_000
  drop_interruptions(edit laps, suspects => suspects.map(at => undisturbed[at]))
  expect is_worth_repeating(laps)
}

fn steady(nanoseconds: F64) -> timing.Case {
  timing.Case { name: "steady", samples_ns: List.filled(rounds, nanoseconds), overhead_ns: 1.0 }
}

test "the speedup is the plain time over the compiled time" {
  expect from_rounds(steady(1200.0), steady(100.0), steady(2400.0)).report().lines() == [
    "evaluator               ns per snapshot  speedup",
    "plain                           1,200.0",
    "compiled                          100.0  12.00x",
    "compiled, with packing          2,400.0  0.50x",
  ]
}

expect against(steady(101.0), steady(100.0)).speedup(101.0) == "1.01x, within the noise"
expect against(steady(100.0), steady(1.5)).speedup(100.0) == "too quick to measure"
