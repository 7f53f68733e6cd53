// A recording that has been read, and the search for a snapshot in it.
import ./segment { Segment, Snapshot, truths_in }

// `missing_facts` names the facts that have no column, and so are unknown in every snapshot.
// `run_ons` has the rows that span lines, in order. The labels are safe to print.
pub data Recording { segments: List<Segment>, missing_facts: List<Text>, run_ons: List<RunOn> }

pub data RunOn { first_line: Int, last_line: Int }

pub fn Recording.count(self) -> Int { @segments.sum(segment => segment.count) }

pub fn Recording.snapshots(self) -> List<Snapshot> {
  @segments.flat_map(segment => segment.snapshots())
}

// The last snapshot or, given a label, the last that has it.
pub fn Recording.last(self, label: [u8]?) -> Snapshot? {
  claim (result is none) == not any segment in @segments { segment.has_match(label, 0) }
  claim if result is some(snapshot) {
    any at, segment in @segments {
      any position, truths in segment.truths {
        snapshot.truths == truths
          and segment.has_match(label, position)
          and not segment.has_match(label, position + 1)
          and every later in at + 1..@segments.size { not @segments[later].has_match(label, 0) }
      }
    }
  }

  for segment in reverse @segments {
    found = if label is some(wanted) {
      segment.find_last(wanted)
    } else {
      Size.of(segment.count - 1)
    }

    if found is some(position) { return segment.snapshot(position) }
  }

  none
}

pub spec fn Recording.leaves_missing_unknown(self, fact_names: Set<Text>) -> Bool {
  every snapshot in truths_in(@segments) {
    snapshot.size == fact_names.size and every fact, truth in snapshot {
      if @missing_facts.has(fact_names.key_at(fact)) { truth == :unknown }
    }
  }
}
