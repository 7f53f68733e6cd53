import sim
import system { FakeDisk }
import ./general_reader { InvalidRow }
import ./helpers { any_csv, csv_facts, recording_of }
import ./recording { RunOn }
import ./segment { Snapshot }

with Fs, Disk, FileInfo, FileControl = FakeDisk.new()

type Outcome = loaded(List<Snapshot>, List<Text>, List<RunOn>) | invalid(InvalidRow)

// The plain version, which gives the whole text to the CSV reader.
fn plain_outcome(bytes: [u8]) -> Outcome {
  recorded = recording_of(bytes, csv_facts, 3) catch InvalidRow(e) { return :invalid(e) }
  :loaded(recorded.snapshots(), recorded.missing_facts, recorded.run_ons)
}

fn outcome(bytes: [u8], part_size: Size) -> Outcome {
  Fs.files["facts"] = bytes.list()
  recorded = load("facts", csv_facts, 3, part_size) catch failure {
    return match failure {
      InvalidRow(e) => :invalid(e)
      io.Error(e) => panic("the fake disk failed: {e}")
    }
  }

  :loaded(recorded.snapshots(), recorded.missing_facts, recorded.run_ons)
}

test "odd files load as they parse" {
  text = each(
    "",
    "\n",
    "t",
    "t,f0",
    "t,f0\n",
    "\r\n\nt,f0\n1,true\n2,no\n",
    "\u{feff}t,f0\n\u{feff}1,true\n\u{feff}2,true",
    "\u{feff}\nt,f0\n1,true\n",
    "\"t\nu\",f0\n1,true\n2,no\n",
    "t,f0\n1,true\n\"2\n3,false\n4,false\n5\",true\n6,true\n",
    "t,f0,f0\n1,true,true\n",
    "t\n1\n\n\"\"\n \n2\r",
    "t,f0\n1,true\n\n\"2\n3\",false\n4,true\n5,no\n",
    "t,f0\n\n1,true\r\n\r\n\"2\n\n3\",false\n\n4,true\n\"5\n\",",
  )

  expect outcome(text, each(1, 9, 1000)) == plain_outcome(text)
}

test "the first mistake is the one that's reported" {
  (misspelled, not_utf8) = (concat(["2,no\n"]), concat([[u8(0xff)], ",true\n"]))
  part_size = each(1, 1000)
  expect outcome(concat(["t,f0\n1,true\n", misspelled, "3,true\n", not_utf8]), part_size)
    == :invalid(InvalidRow {
      line: 3,
      message: "f0 is \"no\", but must be true, false, unknown or empty",
    })

  expect outcome(concat(["t,f0\n1,true\n", not_utf8, "3,true\n", misspelled]), part_size)
    == :invalid(InvalidRow { line: 3, message: "the text isn't UTF-8" })
}

test "a row may be longer than any buffer, for either reader" {
  label = "x".repeat(3 << 19)
  :loaded(snapshots, _, _) =
    outcome("{each("", "\n")}t,f0\n{label},true\n", 1 << 20) else panic("it's valid")
  expect snapshots.map(snapshot => (snapshot.label == label, snapshot.truths[0])) == [(true, :yes)]
}

test "a damaged file loads as it parses" (_seed: u8) {
  var bytes = any_csv().into_bytes()
  for _ in 0..Sim.below(3) {
    at = Sim.below(bytes.size)
    byte = sim.one_of([u8(','), '"', '\n', '\r', ' ', 't', 0, 0xc3])
    match Sim.below(4) {
      0 => bytes[at] = byte
      1 => bytes.insert(at, byte)
      2 if at > 0 => bytes.remove(at)
      else => bytes.truncate(at + 1)
    }
  }

  trace(bytes.utf8_lossy())
  expect outcome(bytes, sim.one_of([1, 100, 100_000])) == plain_outcome(bytes)
}
