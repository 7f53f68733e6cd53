// Reads a recording from a file or standard input, without keeping its text.
import io
import ./recording { Header, InvalidRow, Recording }
import ./scanner

pub data NotUtf8 {}

// Small enough to stay in the cache between being read and being scanned.
const buffer_size = 64 * 1024

// Reads standard input if there's no path. The result is what `recording.parse` gives for the text.
pub fn load(path: Path?, fact_names: Set<Text>, capacity: Size) -> Recording {
  var input = io.reader_or_stdin(path)
  first_line = read_first_line(edit input)
  header = Header.of(first_line, fact_names)
    else return parse_rest(first_line, input, fact_names, capacity)

  var scanned = scanner.scan(header, capacity, buffer_size, (edit space) => {
    count = min(input.fill(1), space.size)
    space[..count].copy_from(input.buffered()[..count])
    input.skip(count)
    count
  })

  rest = parse_rest(first_line + scanned.unread, input, fact_names, capacity) catch InvalidRow(e) {
    fail InvalidRow { ..e, line: e.line + scanned.line_count }
  }

  scanned.segments.append(take rest.segments)
  Recording { segments: take scanned.segments, missing_facts: take rest.missing_facts }
}

// The line comes with its line ending, if it has one.
fn read_first_line(edit input: io.Reader) -> List<u8> {
  var line = List<u8>()
  while not line.ends_with("\n") and input.fill(1) > 0 {
    count = min(input.buffered().find_or_end('\n') + 1, input.buffered().size)
    line.extend(input.buffered()[..count])
    input.skip(count)
  }

  line
}

// Parses `start` followed by the rest of the input, all in memory. Usually that's just the header.
fn parse_rest(
  take start: List<u8>,
  take input: io.Reader,
  fact_names: Set<Text>,
  capacity: Size,
) -> Recording {
  if input.size() is some(size) { start.reserve_exact(size - input.position()) }
  while input.next() is some(chunk) { start.extend(chunk) }
  recording.parse(start.utf8() else fail NotUtf8 {}, fact_names, capacity)
}
