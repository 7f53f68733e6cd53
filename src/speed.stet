// The times that `bench` finds, and the table in which it prints them.
import unicode

// Each is the time to answer every step for one snapshot. `compiled` starts from the masks, and
// `with_packing` from the same list of truths as the plain evaluator.
pub data Times { plain_ns: F64, compiled: Time, with_packing: Time }

// A time, and how far to trust its difference from the plain evaluator's.
pub data Time { ns: F64, verdict: Verdict }

pub type Verdict = clear | within_noise | too_quick

pub fn Times.report(self) -> Text {
  rows: List<List<Text>> = [
    ["evaluator", "ns per snapshot", "speedup"],
    ["plain", nanoseconds(@plain_ns)],
    ["compiled", nanoseconds(@compiled.ns), @compiled.speedup(@plain_ns)],
    ["compiled, with packing", nanoseconds(@with_packing.ns), @with_packing.speedup(@plain_ns)],
  ]

  unicode.format_table(rows, [:left, :right, :left])
}

fn nanoseconds(ns: F64) -> Text { ns.to_fixed(1).with_commas() }

// This is the ratio of the two times that are printed, so it's below 1 if this one is slower.
pub fn Time.speedup(self, plain_ns: F64) -> Text {
  ratio = (plain_ns / @ns).to_fixed(2)
  match @verdict {
    :clear => "{ratio}x"
    :within_noise => "{ratio}x, within the noise"
    :too_quick => "too quick to measure"
  }
}
