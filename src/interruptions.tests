import sim
import ./lap { steady_laps }

fn interrupted(lap: Lap) -> Lap {
  match Sim.below(3) {
    0 => Lap { ..lap, plain_ns: 3 * lap.plain_ns + 4_000_000 }
    1 => Lap { ..lap, packing_ns: 3 * (lap.packing_ns + lap.checking_ns) + 4_000_000 }
    else => Lap { ..lap, checking_ns: 3 * lap.checking_ns + 4_000_000 }
  }
}

test "interruptions are dropped, even if they're together or come again" (_seed: u8) {
  undisturbed = steady_laps(4 + Sim.below(100))
  var laps = copy undisturbed, is_busy = Sim.below(2) == 0
  for edit lap in laps[Sim.below(laps.size)..].first_items(1 + Sim.below(2)) {
    lap = interrupted(lap)
  }

  drop_interruptions(edit laps, suspects => {
    was_busy = replace(edit is_busy, false)
    suspects.map(at => if was_busy { interrupted(undisturbed[at]) } else { undisturbed[at] })
  })

  expect laps == undisturbed
}

test "a steady recording isn't retimed, and a slow one that isn't steady only once" {
  var laps = steady_laps(100), retimed = List<Size>()
  for is_steady in [true, false] {
    if not is_steady { laps[40].plain_ns = 1_000_000_000 }
    same = laps
    drop_interruptions(edit laps, suspects => {
      retimed.extend(suspects)
      suspects.map(at => same[at])
    })
  }

  expect retimed == [40]
}
