// The times that `bench` finds, and the table in which it prints them.
import unicode
import extra/timing

// Each is the time to answer every step for one snapshot. `compiled` starts from the masks, and
// `with_packing` from the same list of truths as `plain`.
pub data Times { plain: timing.Case, compiled: timing.Case, with_packing: timing.Case }

pub const plain_name = "plain"
pub const compiled_name = "compiled"
pub const with_packing_name = "compiled, with packing"

pub const rounds = 25

pub fn Times.report(self) -> Text {
  rows: List<List<Text>> = [
    ["evaluator", "ns per snapshot", "speedup"],
    [@plain.name, nanoseconds(@plain)],
    [@compiled.name, nanoseconds(@compiled), speedup(@compiled, @plain)],
    [@with_packing.name, nanoseconds(@with_packing), speedup(@with_packing, @plain)],
  ]

  unicode.format_table(rows, [:left, :right, :left])
}

fn nanoseconds(case: timing.Case) -> Text { case.median().to_fixed(1).with_commas() }

// This is the ratio of the two times that are printed, so it's below 1 if `case` is slower.
pub fn speedup(case: timing.Case, plain: timing.Case) -> Text {
  ratio = (plain.median() / case.median()).to_fixed(2)
  match case.compare(plain) {
    :faster(_) | :slower(_) => "{ratio}x"
    :inconclusive(_) => "{ratio}x, within the noise"
    :too_short => "too quick to measure"
  }
}
