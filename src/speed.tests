fn steady(name: Str, nanoseconds: F64) -> timing.Case {
  timing.Case { name, samples_ns: List.filled(rounds, nanoseconds), overhead_ns: 1.0 }
}

test "the speedup is the plain time over the compiled time" {
  times = Times {
    plain: steady("plain", 1200.0),
    compiled: steady("compiled", 100.0),
    with_packing: steady("packing", 2400.0),
  }

  expect times.report().lines() == [
    "evaluator  ns per snapshot  speedup",
    "plain              1,200.0",
    "compiled             100.0  12.00x",
    "packing            2,400.0  0.50x",
  ]
}

expect speedup(steady("compiled", 100.0), steady("plain", 101.0)) == "1.01x, within the noise"
expect speedup(steady("compiled", 1.5), steady("plain", 100.0)) == "too quick to measure"
