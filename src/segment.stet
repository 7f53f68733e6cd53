// A run of snapshots, each kept as what changed since the one before. A recording is cut into
// segments that stand alone, so that each can go to a core of its own.
import leb128
import ./truth { Fact, Truth }

pub data Snapshot { label: Text, truths: List<Truth> }

pub type Segment {
  // The truths that the first snapshot's changes apply to.
  pub readonly start: List<Truth>,
  pub readonly count: Size = 0,

  // For each snapshot, a code for each fact that changed and then `end_of_snapshot`.
  changes: List<u8> = [],

  // For each snapshot, how many bytes to drop from the end of the last label, how many to add, and
  // those bytes. The two counts share one byte if they're small, and otherwise follow `long_edit`.
  labels: List<u8> = [],
}

// A change's code is four times its fact, plus 1, 2 or 3 for its truth.
const end_of_snapshot = 0

const long_edit: u8 = 0xff

// Codes take as few bytes as the number of facts allows, and all the same, so that reading one
// takes no branch.
type CodeSize = Int where 1 <= it <= 8

fn code_size(fact_count: Size) -> CodeSize { max(4 * fact_count - 1, 1).bit_width().ceil_div(8) }

pub type Writer {
  capacity: Size,
  code_size: CodeSize,
  truths: List<Truth>,
  label: List<u8> = [],
  open: Segment,
  closed: List<Segment> = [],
}

// Each segment gets up to `capacity` snapshots. A fact is unknown until it's set.
pub fn Writer.new(fact_count: Size, capacity: Size) -> Writer {
  truths = List.filled(fact_count, Truth.unknown)
  Writer { capacity, code_size: code_size(fact_count), truths, open: Segment { start: truths } }
}

// Gives a fact its truth in the snapshot that's being written, and in later ones.
pub inline fn Writer.set(edit self, fact: Fact, truth: Truth) {
  if @truths[fact] == truth { return }
  @truths[fact] = truth
  @put_code(4 * fact + Int(truth) + 1)
}

inline fn Writer.put_code(edit self, code: Int) {
  size = @open.changes.size
  @open.changes.put_le64(u64(code))
  @open.changes.truncate(size + @code_size)
}

pub inline fn Writer.end_snapshot(edit self, label: [u8]) {
  @put_code(end_of_snapshot)

  kept = label.common_prefix(@label).size
  (dropped, added) = (@label.size - kept, label.size - kept)
  if dropped < 15 and added < 16 {
    @open.labels.push(u8(16 * dropped + added))
  } else {
    @open.labels.push(long_edit)
    leb128.put(edit @open.labels, u64(dropped))
    leb128.put(edit @open.labels, u64(added))
  }

  @open.labels.extend(label[kept..])
  @label.truncate(kept)
  @label.extend(label[kept..])

  @open.count += 1
  if @open.count >= @capacity { @close_segment() }
}

// The closed segment gets lists of just the right size, and the next one reuses the roomy ones.
fn Writer.close_segment(edit self) {
  @open.changes.put_le64(0)  // A code is read as eight bytes, so the last needs room after it.
  @closed.push(Segment {
    start: replace(edit @open.start, @truths),
    count: replace(edit @open.count, 0),
    changes: copy @open.changes[..],
    labels: copy @open.labels[..],
  })

  @open.changes.clear()
  @open.labels.clear()
  @label.clear()
}

// Facts that were set since the last `end_snapshot` are left out.
pub fn Writer.finish(take self) -> List<Segment> {
  if @open.count > 0 { @close_segment() }
  take @closed
}

pub type ChangeReader { codes: [u8], code_size: CodeSize, at: Size = 0 }

pub fn Segment.change_reader(self) -> ChangeReader {
  ChangeReader { codes: @changes, code_size: code_size(@start.size) }
}

// Moves to the next snapshot, and calls `change` for each fact that's different in it.
pub inline fn ChangeReader.next(edit self, change: fn(Fact, Truth)) {
  mask = u64.max_value() >> (64 - 8 * @code_size)
  loop {
    code = Int(@codes.load_le64(@at) & mask)
    @at += @code_size
    if code == end_of_snapshot { return }
    change(code / 4, Truth.all[code % 4 - 1])
  }
}

pub type LabelReader { edits: [u8], at: Int = 0, pub readonly label: List<u8> = [] }

pub fn Segment.label_reader(self) -> LabelReader { LabelReader { edits: @labels } }

// Moves `label` on to the next snapshot's.
pub inline fn LabelReader.next(edit self) {
  counts = @edits[@at]
  @at += 1
  var dropped = Int(counts) / 16, added = Int(counts) % 16
  if counts == long_edit {
    dropped = @long_count()
    added = @long_count()
  }

  @label.truncate(@label.size - dropped)
  @label.extend(@edits[@at..@at + added])
  @at += added
}

fn LabelReader.long_count(edit self) -> Int {
  Int(leb128.read(@edits, edit @at) else panic("a Writer wrote this"))
}

// The label of the snapshot at `position`, which takes reading all the earlier ones.
pub fn Segment.label(self, position: Size) -> Text {
  var labels = @label_reader()
  for _ in 0..=position { labels.next() }
  labels.label.utf8_lossy()
}

// Writes every snapshot out in full.
pub fn Segment.snapshots(self) -> List<Snapshot> {
  var changes = @change_reader(), labels = @label_reader(), truths = copy @start
  List.filled_by(@count, _ => {
    changes.next((fact, truth) => { truths[fact] = truth })
    labels.next()
    Snapshot { label: labels.label.utf8_lossy(), truths }
  })
}
