// A list of labels, each kept as an edit to the end of the one before.
import leb128

// For each label, `edits` has how many bytes to drop from the end of the last one, how many to add,
// and those bytes. The two counts share one byte if they're small, and otherwise follow
// `long_edit`.
pub type Labels {
  pub readonly edits: List<u8> = [],
  pub readonly all: ProofOnly<List<List<u8>>> = proof_only([]),
  places: ProofOnly<List<Place>> = proof_only([]),
}
  claim @places.size == @all.size and every at in 0..@all.size { @has_edit(at) }
  claim @end_of(@all.size) == @edits.size

const long_edit: u8 = 0xff

// Where a label's edit ends, and how much of the last label it keeps.
spec data Place { end: Int, kept: Int }

spec fn Labels.end_of(self, count: Int) -> Int {
  if 0 < count <= @places.size { @places[count - 1].end } else { 0 }
}

pub spec fn Labels.last_of(self, count: Int) -> List<u8> {
  if 0 < count <= @all.size { @all[count - 1] } else { [] }
}

spec fn Labels.has_edit(self, at: Int) -> Bool {
  require 0 <= at < min(@all.size, @places.size)

  is_edit(@edits, @end_of(at), @places[at], @last_of(at), @all[at])
}

spec fn is_edit(edits: [u8], start: Int, place: Place, last: [u8], label: [u8]) -> Bool {
  0 <= start <= place.end <= edits.size
    and 0 <= place.kept <= min(last.size, label.size)
    and max(last.size, label.size) <= 1 << 48
    and last[..place.kept] == label[..place.kept]
    and edits[start..place.end]
      == counts(last.size - place.kept, label.size - place.kept) + label[place.kept..]
}

spec fn counts(dropped: Int, added: Int) -> [u8] {
  require dropped >= 0, added >= 0

  if dropped < 15 and added < 16 { return [u8(16 * dropped + added)] }
  [long_edit] + leb128.encoding(dropped) + leb128.encoding(added)
}

pub fn Labels.new() -> Labels {
  claim result.all.size == 0

  Labels {}
}

// The writer keeps a copy of the last label, which this brings up to date.
pub inline fn Labels.add(edit self, label: [u8], edit last: List<u8>) {
  proved require last == @last_of(@all.size)
  claim @all == old @all + [label] and last == label

  kept = label.common_prefix(last).size
  (dropped, added) = (last.size - kept, label.size - kept)
  if dropped < 15 and added < 16 {
    @edits.push(u8(16 * dropped + added))
  } else {
    @edits.push(long_edit)
    leb128.put(edit @edits, u64(dropped))
    leb128.put(edit @edits, u64(added))
  }

  @edits.extend(label[kept..])
  last.truncate(kept)
  last.extend(label[kept..])

  spec place = Place { end: @edits.size, kept }
  @all = proof_only(@all + [label])
  @places = proof_only(@places + [place])
}

// Returns the labels so far, in a list of just the right size, and keeps its own room for more.
pub fn Labels.take_all(edit self) -> Labels {
  claim result.all == old @all and @all.size == 0

  taken = Labels { edits: copy @edits[..], all: @all, places: @places }
  @edits.clear()
  @all = proof_only([])
  @places = proof_only([])
  taken
}

pub type LabelReader {
  pub readonly labels: read Labels,
  pub readonly label: List<u8> = [],
  pub readonly done: Size = 0,
  at: Int = 0,
}
  claim @at == @labels.end_of(@done) and @label == @labels.last_of(@done)

pub fn Labels.reader(self) -> LabelReader {
  claim result.labels.all == @all and result.done == 0

  LabelReader { labels: self }
}

// Moves `label` on to the next one.
pub inline fn LabelReader.next(edit self) {
  proved require @done < @labels.all.size
  claim @labels.all == old @labels.all
    and @done == old @done + 1
    and @label == @labels.all[old @done]

  spec (place, wanted) = (@labels.places[@done], @labels.all[@done])
  edits = @labels.edits[..]
  (dropped, added) = read_counts(
    edits,
    edit @at,
    proof_only(@label.size - place.kept),
    proof_only(wanted.size - place.kept),
  )
  @label.truncate(@label.size - dropped)
  @label.extend(edits[@at..@at + added])
  @at += added
  @done += 1
}

inline fn read_counts(
  edits: [u8],
  edit at: Int,
  dropped: ProofOnly<Size>,
  added: ProofOnly<Size>,
) -> (Int, Int) {
  proved require 0 <= at <= edits.size and counts(dropped, added).is_prefix_of(edits[at..])
  claim result.0 == dropped and result.1 == added and at == old at + counts(dropped, added).size

  both = edits[at]
  at += 1
  if both != long_edit { return (Int(both) / 16, Int(both) % 16) }

  first = long_count(edits, edit at)
  (first, long_count(edits, edit at))
}

fn long_count(edits: [u8], edit at: Int) -> Int {
  Int(leb128.read(edits, edit at) else panic("Labels.add wrote this"))
}
