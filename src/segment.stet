// A run of snapshots, each kept as what changed since the one before. A recording is cut into
// segments that stand alone, so that each can go to a core of its own.
import ./labels { Labels }
import ./truth { Fact, Truth }

part proofs/codes

pub data Snapshot { label: Text, truths: List<Truth> }

pub type Segment {
  // The truths that the first snapshot's changes apply to.
  pub readonly start: List<Truth>,
  pub readonly count: Size = 0,
  pub readonly labels: Labels = Labels.new(),

  // For each snapshot, a code for each fact that changed and then `end_of_snapshot`.
  changes: List<u8> = [],

  // Each snapshot's truths, as they were when it was written.
  pub readonly truths: ProofOnly<List<List<Truth>>> = proof_only([]),
  trail: ProofOnly<List<Mark>>,
}
  claim @truths.size == @count and @labels.all.size == @count
  claim every snapshot in @truths { snapshot.size == @start.size }
  claim is_trail(@trail, @start, @truths) and spells(@changes, @trail, code_size(@start.size))

// The truths of each snapshot in these segments.
pub spec fn truths_in(segments: [Segment]) -> [List<Truth>] {
  segments.flat_map(segment => segment.truths)
}

pub spec fn labels_in(segments: [Segment]) -> [List<u8>] {
  segments.flat_map(segment => segment.labels.all)
}

// A change's code is four times its fact, plus 1, 2 or 3 for its truth.
const end_of_snapshot = 0

// Codes take as few bytes as the number of facts allows, and all the same, so that reading one
// takes no branch.
type CodeSize = Int where 1 <= it <= 8

fn code_size(fact_count: Size) -> CodeSize {
  claim 4 * fact_count <= code_limit(result)

  max(4 * fact_count - 1, 1).bit_width().ceil_div(8)
}

pub type Writer {
  capacity: Size,
  code_size: CodeSize,
  pub readonly truths: List<Truth>,
  label: List<u8> = [],
  open: Segment,
  closed: List<Segment> = [],
}
  claim @code_size == code_size(@truths.size) and @open.start.size == @truths.size
  claim @open.trail[@open.trail.size - 1].at == @open.changes.size
  claim @open.trail[@open.trail.size - 1].truths == @truths
  claim @label == @open.labels.last_of(@open.count)

// The truths of each snapshot that has been ended.
pub spec fn Writer.written(self) -> [List<Truth>] { truths_in(@closed) + @open.truths }

pub spec fn Writer.written_labels(self) -> [List<u8>] { labels_in(@closed) + @open.labels.all }

// Each segment gets up to `capacity` snapshots. A fact is unknown until it's set.
pub fn Writer.new(fact_count: Size, capacity: Size) -> Writer {
  claim result.written().size == 0 and result.written_labels().size == 0
  claim result.truths.size == fact_count and every truth in result.truths { truth == :unknown }

  truths = List.filled(fact_count, Truth.unknown)
  open = Segment { start: truths, trail: proof_only(new_trail(truths)) }
  Writer { capacity, code_size: code_size(fact_count), truths, open }
}

// Gives a fact its truth in the snapshot that's being written, and in later ones.
pub inline fn Writer.set(edit self, fact: Fact, truth: Truth) {
  claim fact < @truths.size and @truths == (old @truths).with_item_at(fact, truth)
  claim @written() == (old self).written() and @written_labels() == (old self).written_labels()

  if @truths[fact] == truth { return }
  @truths[fact] = truth
  code = 4 * fact + Int(truth) + 1
  put_code(edit @open.changes, code, @code_size)
  @open.trail = proof_only(
    @open.trail + [Mark { at: @open.changes.size, code, done: @open.count, truths: @truths }]
  )
}

inline fn put_code(edit codes: List<u8>, code: Int, code_size: CodeSize) {
  claim (old codes).is_prefix_of(codes) and codes.size == old codes.size + code_size
  claim if code < code_limit(code_size) { has_code(codes, old codes.size, code, code_size) }

  size = codes.size
  codes.put_le64(u64(code))
  codes.truncate(size + code_size)
}

pub inline fn Writer.end_snapshot(edit self, label: [u8]) {
  claim @written() == (old self).written() + [@truths] and @truths == old @truths
  claim @written_labels() == (old self).written_labels() + [label]

  put_code(edit @open.changes, end_of_snapshot, @code_size)
  @open.labels.add(label, edit @label)
  @open.count += 1
  @open.truths = proof_only(@open.truths + [@truths])
  @open.trail = proof_only(
    @open.trail
      + [Mark { at: @open.changes.size, code: end_of_snapshot, done: @open.count, truths: @truths }]
  )
  if @open.count >= @capacity { @close_segment() }
}

// The closed segment gets lists of just the right size, and the next one reuses the roomy ones.
fn Writer.close_segment(edit self) {
  claim @written() == (old self).written() and @truths == old @truths and @open.count == 0
  claim @written_labels() == (old self).written_labels()

  @open.changes.put_le64(0)  // A code is read as eight bytes, so the last needs room after it.
  @closed.push(Segment {
    start: replace(edit @open.start, @truths),
    count: replace(edit @open.count, 0),
    changes: copy @open.changes[..],
    labels: @open.labels.take_all(),
    truths: @open.truths,
    trail: @open.trail,
  })

  @open.truths = proof_only([])
  @open.trail = proof_only(new_trail(@truths))
  @open.changes.clear()
  @label.clear()
}

// Facts that were set since the last `end_snapshot` are left out.
pub fn Writer.finish(take self) -> List<Segment> {
  claim truths_in(result) == (old self).written()
  claim labels_in(result) == (old self).written_labels()

  if @open.count > 0 { @close_segment() }
  take @closed
}

pub type ChangeReader {
  codes: [u8],
  code_size: CodeSize,
  at: Size = 0,
  pub readonly snapshots: ProofOnly<List<List<Truth>>>,
  trail: ProofOnly<List<Mark>>,
  passed: ProofOnly<Int> = proof_only(0),
}
  claim 0 <= @passed < @trail.size and @passed <= @at and @at == @trail[@passed].at
  claim is_trail(@trail, @trail[0].truths, @snapshots) and spells(@codes, @trail, @code_size)

// How many snapshots have been read.
pub spec fn ChangeReader.done(self) -> Int {
  opaque

  @trail[@passed].done
}

// What the changes so far have made of the segment's `start`.
pub spec fn ChangeReader.truths(self) -> List<Truth> {
  opaque

  @trail[@passed].truths
}

pub fn Segment.change_reader(self) -> ChangeReader {
  claim result.snapshots == @truths and result.done() == 0 and result.truths() == @start

  ChangeReader {
    codes: @changes,
    code_size: code_size(@start.size),
    snapshots: @truths,
    trail: @trail,
  }
}

// Returns a fact that's different in the next snapshot, or none once that one is complete.
pub inline fn ChangeReader.next(edit self) -> (Fact, Truth)? {
  proved require 0 <= @done() < @snapshots.size
  claim @snapshots == old @snapshots
  claim if result is some((fact, truth)) {
    fact < (old self).truths().size
      and @truths() == (old self).truths().with_item_at(fact, truth)
      and @done() == (old self).done()
  } else {
    @truths() == (old self).truths()
      and @truths() == @snapshots[(old self).done()]
      and @done() == (old self).done() + 1
  }

  mask = u64.max_value() >> (64 - 8 * @code_size)
  code = Int(@codes.load_le64(@at) & mask)
  proof code_reads_back(@codes, @at, @trail[@passed + 1].code, @code_size)
  @at += @code_size
  @passed = proof_only(@passed + 1)
  if code == end_of_snapshot { none } else { (code / 4, Truth.all[code % 4 - 1]) }
}

// Brings `truths` on to the next snapshot.
pub inline fn ChangeReader.advance(edit self, edit truths: [Truth]) {
  proved require 0 <= @done() < @snapshots.size and truths == @truths()
  claim @snapshots == old @snapshots and @done() == (old self).done() + 1
  claim truths == @truths() and truths == @snapshots[(old self).done()]

  while @next() is some((fact, truth)) { truths[fact] = truth }
}

// The label of the snapshot at `position`, which takes reading all the earlier ones.
pub fn Segment.label(self, position: Size) -> Text {
  require position < @count

  var labels = @labels.reader()
  while labels.done <= position { labels.next() }

  labels.label.utf8_lossy()
}

// Whether a snapshot from `first` on has this label. With no label, any snapshot will do.
pub spec fn Segment.has_match(self, label: [u8]?, first: Int) -> Bool {
  any at, own in @labels.all {
    at >= first and if label is some(wanted) { own == wanted } else { true }
  }
}

// The position of the last snapshot that has this label.
pub fn Segment.find_last(self, label: [u8]) -> Size? {
  claim if result is some(found) { found < @count and @labels.all[found] == label }
  claim every at in (result else -1) + 1..@count { @labels.all[at] != label }

  var labels = @labels.reader(), found: Size? = none
  for at in 0..@count {
    labels.next()
    if labels.label == label { found = at }
  }

  found
}

// The snapshot at `position`, which takes reading the changes of all the earlier ones.
pub fn Segment.snapshot(self, position: Size) -> Snapshot {
  require position < @count
  claim result.truths == @truths[position]

  var changes = @change_reader(), truths = copy @start
  for done in 0..position + 1 {
    invariant changes.snapshots == @truths and changes.done() == done and truths == changes.truths()
    invariant done == 0 or truths == @truths[done - 1]

    changes.advance(edit truths)
  }

  Snapshot { label: @label(position), truths }
}

// Writes every snapshot out in full.
pub fn Segment.snapshots(self) -> List<Snapshot> {
  claim result.size == @count and every at, snapshot in result { snapshot.truths == @truths[at] }

  var changes = @change_reader(), labels = @labels.reader(), truths = copy @start
  var snapshots = List<Snapshot>()
  for done in 0..@count {
    invariant changes.snapshots == @truths and changes.done() == done and truths == changes.truths()

    changes.advance(edit truths)
    labels.next()
    snapshots.push(Snapshot { label: labels.label.utf8_lossy(), truths })
  }

  snapshots
}
