// Why a segment's codes read back as the truths that were written.
part of segment

// Where things stand just after `code`, which ends at the byte `at`, with `done` snapshots ended.
spec data Mark { at: Int, code: Int, done: Int, truths: List<Truth> }

spec fn new_trail(start: List<Truth>) -> List<Mark> {
  [Mark { at: 0, code: end_of_snapshot, done: 0, truths: start }]
}

// Whether the marks lead from `start` through all of `snapshots`, a code at a time.
spec fn is_trail(trail: [Mark], start: List<Truth>, snapshots: [List<Truth>]) -> Bool {
  trail.size > 0
    and trail[0].at == 0
    and trail[0].done == 0
    and trail[0].truths == start
    and trail[trail.size - 1].done == snapshots.size
    and every at in 1..trail.size { trail[at].follows(trail[at - 1], snapshots) }
}

spec fn Mark.follows(self, last: Mark, snapshots: [List<Truth>]) -> Bool {
  if @code == end_of_snapshot {
    @done == last.done + 1
      and 0 <= last.done < snapshots.size
      and @truths == last.truths
      and @truths == snapshots[last.done]
  } else {
    @done == last.done
      and 0 < @code < 4 * last.truths.size
      and @code % 4 != 0
      and @truths == last.truths.with_item_at(@code / 4, Truth.all[@code % 4 - 1])
  }
}

spec fn spells(codes: [u8], trail: [Mark], size: CodeSize) -> Bool {
  every at in 1..trail.size {
    trail[at].at == trail[at - 1].at + size
      and has_code(codes, trail[at - 1].at, trail[at].code, size)
  }
}

spec fn code_limit(size: CodeSize) -> Int { 1 << (8 * size) }

spec fn has_code(codes: [u8], at: Int, code: Int, size: CodeSize) -> Bool {
  0 <= at <= codes.size - size and 0 <= code < code_limit(size) and every byte in 0..8 {
    byte >= size or codes[at + byte] == u8.wrap(u64(code) >> (8 * byte))
  }
}

proof fn code_reads_back(codes: [u8], at: Int, code: Int, size: CodeSize) {
  require has_code(codes, at, code, size), at + 8 <= codes.size

  claim codes.load_le64(at) & (u64.max_value() >> (64 - 8 * size)) == code by { cases size }
}
