// Reads a recording from a file or standard input, without keeping its text.
import cores
import io
import ./general_reader
import ./header { Header }
import ./recording { Recording }
import ./scanner { Scanned }

// Small enough to stay in the cache between being read and being scanned.
const buffer_size = 64 * 1024

// Reads standard input if there's no path. The result is what the general reader would give.
// A file is cut into parts of about `part_size` bytes, which are scanned on all the cores.
pub fn load(path: Path?, fact_names: Set<Text>, capacity: Size, part_size: Size) -> Recording {
  require part_size > 0

  file = if path is some(named) { io.open(named) } else { io.open_stdin() }
  var input = if file is some(opened) { opened.reader() } else { io.stdin() }
  first_line = read_first_line(edit input)
  header = general_reader.header_in(first_line, fact_names)
    else return parse_rest(first_line, input, fact_names, capacity, skipped_lines: 0)

  var scanned = if file is some(opened) and input.size() is some(size) and size > part_size {
    bounds = part_bounds(opened, input.position(), size, part_size)
    joined = scan_parts(opened, bounds, header, capacity)
    if not input.seek(input.position() + joined.size) { fail opened.error(:busy) }
    joined
  } else {
    scan_in_order(edit input, header, capacity)
  }

  start = first_line + scanned.unread
  rest = parse_rest(start, input, fact_names, capacity, skipped_lines: scanned.line_count)
  scanned.segments.append(take rest.segments)
  Recording {
    segments: take scanned.segments,
    missing_facts: take rest.missing_facts,
    run_ons: take rest.run_ons,
  }
}

fn scan_in_order(edit input: io.Reader, header: Header, capacity: Size) -> Scanned {
  scanner.scan(header, capacity, buffer_size, (edit space) => {
    count = min(input.fill(1), space.size)
    space[..count].copy_from(input.buffered()[..count])
    input.skip(count)
    count
  })
}

// Returns the start and end of each part. All but the last end just after a line feed.
fn part_bounds(file: io.File, start: Int, end: Int, part_size: Size) -> List<(Int, Int)> {
  var bounds = List<(Int, Int)>(), part_start = start, at = start + part_size, block = [u8(0); 4096]
  while at < end {
    count = file.read_at(at, edit block.first_items(end - at))
    if count == 0 { break }  // The file has shrunk, which its reader will report.

    if block[..count].find('\n') is some(offset) {
      bounds.push((part_start, at + offset + 1))
      part_start = at + offset + 1
      at = part_start + part_size
    } else {
      at += count
    }
  }

  bounds.push((part_start, end))
  bounds
}

// A part may begin inside a quoted cell, but then an earlier one stops short, at that cell's row.
// So the parts after one that stops short are dropped.
fn scan_parts(file: io.File, bounds: [(Int, Int)], header: Header, capacity: Size) -> Scanned {
  parts = cores.map(bounds, ((start, end)) => {
    var at = start
    scanner.scan(header, capacity, buffer_size, (edit space) => {
      if at >= end { return 0 }
      count = file.read_at(at, edit space.first_items(end - at))
      at += count
      count
    })
  })

  var joined = Scanned { segments: [], size: 0, line_count: 0, unread: [] }
  for at, part in take parts {
    joined.size += part.size
    joined.line_count += part.line_count
    is_whole = part.size == bounds[at].1 - bounds[at].0
    joined.segments.append(take part.segments)
    if not is_whole { break }
  }

  joined
}

// The line comes with its line ending, if it has one.
fn read_first_line(edit input: io.Reader) -> List<u8> {
  var line = List<u8>()
  while not line.ends_with("\n") and input.fill(1) > 0 {
    count = min(input.buffered().find_or_end('\n') + 1, input.buffered().size)
    line.extend(input.buffered()[..count])
    input.skip(count)
  }

  line
}

// Parses `start` followed by the rest of the input. Usually that's just the header.
fn parse_rest(
  take start: List<u8>,
  take input: io.Reader,
  fact_names: Set<Text>,
  capacity: Size,
  skipped_lines: Size,
) -> Recording {
  var unread: List<u8>? = start
  general_reader.read(fact_names, capacity, skipped_lines, () => unread.take() else input.next())
}
