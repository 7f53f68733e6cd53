import ./averaging { from_laps }
import ./interruptions { drop_interruptions }
import ./lap { steady_laps }

expect is_worth_repeating(steady_laps(99)) and not is_worth_repeating(steady_laps(100))

test "a few slow laps aren't repeated, and give the times themselves" {
  slow = Lap { snapshots: 200, plain_ns: 80_000_000, packing_ns: 0, checking_ns: 4_000_000 }
  laps = List.filled(each(1, 2, 5, 99), slow)
  expect not is_worth_repeating(laps)
  expect from_laps(laps).report().lines()[1..3] == [
    "plain                         400,000.0",
    "compiled                       20,000.0  20.00x",
  ]
}

test "an interruption doesn't stop a short recording from being repeated" {
  undisturbed = steady_laps(each(1, 2, 99))
  var laps = copy undisturbed
  laps[0].checking_ns = 100_000_000
  drop_interruptions(edit laps, suspects => suspects.map(at => undisturbed[at]))
  expect is_worth_repeating(laps)
}
