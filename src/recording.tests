import ./helpers { recording_of }
import ./truth { Truth }

type Label = empty | short | longer

// One label is the start of another, and all of them repeat.
table label_text(label: Label) -> Str {
  :empty  => ""
  :short  => "09:20"
  :longer => "09:20:30"
}

test "the last snapshot with a label is found, wherever the segments are cut" (
  rows: List<(Label, truth.Truth, truth.Truth)>,
  wanted: Label?,
  capacity: u8,
) {
  lines = rows.map(((label, a, b)) => "{label_text(label)},{a.word},{b.word}\n")
  recording =
    recording_of("t,a,b\n{lines.join("")}", Set<Text>.of(["a", "b"]), 1 + Int(capacity) % 5)
  expected = rows
    .filter(row => wanted is none or wanted == row.0)
    .map(((label, a, b)) => Snapshot { label: label_text(label), truths: [a, b] })

  expect recording.last(wanted.map(label => label_text(label).bytes)) == expected.last()
}
