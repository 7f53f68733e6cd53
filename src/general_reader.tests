import ./helpers { recording_of }
import ./segment { Snapshot }
import ./truth { Truth }

fn read_a_and_b(text: Str) -> Recording { recording_of(text, Set<Text>.of(["a", "b"]), 2) }

fn problem_in(text: Str) -> Text {
  _ = read_a_and_b(text) catch InvalidRow(e) { return "{e.line}: {e.message}" }
  "none"
}

test "columns are matched by name, and the others are ignored" {
  recording = read_a_and_b("time, b ,load,a\r\n\"9, or so\", true ,0.7,false\r\n")
  expect recording.snapshots() == [Snapshot { label: "9, or so", truths: [:no, :yes] }]
  expect recording.missing_facts == []
}

test "a fact that wasn't recorded is unknown" {
  recording = read_a_and_b("time,b\n1,\n2,unknown\n3,true\n")
  expect recording.missing_facts == ["a"]
  expect recording.snapshots().map(snapshot => snapshot.truths)
    == [[:unknown, :unknown], [:unknown, :unknown], [:unknown, :yes]]
}

test "the labels are never read as a fact" {
  recording = read_a_and_b("a,b\ntrue,true\n")
  expect recording.missing_facts == ["a"] and recording.snapshots()[0].truths == [:unknown, :yes]
}

test "two stray quotes make one cell of the rows between them" {
  recording = read_a_and_b("t,a,note,b\n1,true,\"x,true\n2,false,,true\n3,false,5\",false\n")
  expect recording.snapshots() == [Snapshot { label: "1", truths: [:yes, :no] }]
}

expect read_a_and_b("").snapshots() == []

expect problem_in("t,a\n1,true\n2,yes")
  == "3: a is \"yes\", but must be true, false, unknown or empty"

expect problem_in("t,a,b\n1,true") == "2: a row has a different number of cells than the header"
expect problem_in("t,a, a\n1,true,false") == "1: two columns have the same name"

test "snapshots that are written out read back" (rows: List<(truth.Truth, truth.Truth)>) {
  text = "time,b,a\n" + rows.map(((a, b)) => "now,{b.word},{a.word}\n").join("")
  expect read_a_and_b(text).snapshots().map(snapshot => (snapshot.truths[0], snapshot.truths[1]))
    == rows
}

test "a damaged recording is read or refused, with no panic" (position: u8, new_byte: u8?) {
  var bytes = copy "t,a,b\n\"é\",true,\n2,unknown,false\n".bytes
  at = Int(position) % bytes.size
  if new_byte is some(byte) { bytes[at] = byte } else { bytes.truncate(at) }
  _ = problem_in(bytes.utf8_lossy())
}
