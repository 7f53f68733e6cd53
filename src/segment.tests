import ./helpers { segments_of }

fn expect_round_trip(snapshots: [Snapshot], fact_count: Size, capacity: Size) {
  segments = segments_of(snapshots, fact_count, capacity)
  expect segments.flat_map(segment => segment.snapshots()) == snapshots
  expect segments.size == snapshots.size.ceil_div(capacity)
}

test "snapshots read back, wherever the segments are cut" (
  rows: List<(Text, [Truth; 3])>,
  capacity: u8,
) {
  snapshots = rows.map(((label, truths)) => Snapshot { label, truths: truths.list() })
  expect_round_trip(snapshots, 3, 1 + Int(capacity) % 5)
}

test "the last fact reads back, on each side of a longer code" {
  count = each(1, 64, 65, 16_384, 16_385)
  snapshots = Truth.all.map(truth => Snapshot {
    label: "",
    truths: List.filled(count - 1, Truth.unknown) + [truth],
  })

  expect_round_trip(snapshots, count, 10)
}

test "labels read back, on each side of a long edit" {
  labels: List<Text> = [
    "é{"a".repeat(each(0, 14, 15, 16, 200))}",
    "é{"b".repeat(each(0, 15, 16))}",
    "è",
  ]
  expect_round_trip(labels.map(label => Snapshot { label, truths: [] }), 0, 10)
}

test "a snapshot that's much like the last takes a few bytes" {
  snapshots = List.filled_by(10, i => Snapshot {
    label: "2027-01-07T09:14:0{i}",
    truths: List.filled(60, Truth.unknown),
  })

  segment = segments_of(snapshots, 60, 10)[0]
  expect segment.changes.size + segment.labels.edits.size < 60
}

test "a snapshot that wasn't ended is left out" {
  var writer = Writer.new(1, each(1, 2))
  writer.end_snapshot("whole")
  writer.set(0, :yes)
  expect writer.finish().flat_map(segment => segment.snapshots())
    == [Snapshot { label: "whole", truths: [:unknown] }]
}
