import sim
import ./general_reader { header_in }
import ./helpers { any_csv, csv_facts, recording_of }
import ./segment { Snapshot }

// Scans the lines after the header, which arrive up to `read_size` bytes at a time.
fn scanned_from(text: [u8], read_size: Size = 1000) -> Scanned {
  (first_line, rest) = text.cut('\n')
  header = header_in(first_line.trim_end(), csv_facts) else panic("the header is valid")
  var left = rest else []
  scan(header, 3, 16, (edit space) => {
    count = min(read_size, min(space.size, left.size))
    space[..count].copy_from(left[..count])
    left = left[count..]
    count
  })
}

fn snapshots_in(scanned: Scanned) -> List<Snapshot> {
  scanned.segments.flat_map(segment => segment.snapshots())
}

test "every valid row of one line is taken, and read as the CSV reader reads it" (_seed: u8) {
  text = any_csv()
  trace(text)
  scanned = scanned_from(text, sim.one_of([1, 7, 1000]))
  expect snapshots_in(scanned) == recording_of(text, csv_facts, 3).snapshots()
  expect scanned.unread == [] and scanned.size == text.size - text.bytes.find_or_end('\n') - 1
  expect scanned.line_count == text.count("\n") - 1
}

test "it stops at a line that isn't a whole valid row" {
  odd = each(
    "2,true,false\n",
    "2,true,false,x,\n",
    "2,true,fals,x\n",
    "2,truer,false,x\n",
    "2,true,false,x\ry\n",
    "2,true,false,x\"\n",
    "2,true,false,\"x\"y\n",
    "2,true,false,\"x\ny\"\n",
    " \n",
    "2,true,false,x",
  )

  scanned = scanned_from("t,f0,f1,note\n1,true,false,x\n{odd}")
  expect snapshots_in(scanned).map(snapshot => snapshot.label) == ["1"]
  expect scanned.size == 15 and scanned.line_count == 1
}

test "a comma in quotes isn't counted as the end of a cell" {
  scanned =
    scanned_from("t,note,f0,f1\n1,\"a,b\",true,true\n2,\"a,b\",false,true\n3,\"a,b\",false\n")
  expect snapshots_in(scanned).map(snapshot => snapshot.truths[..2].list())
    == [[:yes, :yes], [:no, :yes]]
}
