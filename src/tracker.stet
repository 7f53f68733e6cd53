// Follows the answers through a segment. Only the circuits that name a changed fact are run again.
import ./changes { Change, Changes, last_answer }
import ./checker {
  Checker, Workspace, blank_workspace_is_true, circuits_answer_for_all, steps_are_counted,
}
import ./circuit { GateBits }
import ./condition { meaning }
import ./labels { Labels }
import ./masks { Bit }
import ./segment { ChangeReader, Segment }
import ./truth { Fact, Truth }
import ./worklist { Worklist }

part proofs/tracking

// How the answers change from each snapshot to the next. Those of snapshot i end at `ends[i]`, and
// before the first, every answer is true.
pub type History {
  pub readonly labels: Labels,
  pub readonly changes: Changes,
  pub readonly ends: List<u32>,
}
  claim @labels.all.size == @ends.size

// All the changes up to this snapshot, and its own.
pub spec fn History.changes_to(self, snapshot: Int) -> [Change] {
  require 0 <= snapshot < @ends.size

  @changes.list()[..min(@ends[snapshot], @changes.count)]
}

// One of the bits that stand for a fact.
data Use { circuit: Size, bit: Bit }

pub type Tracker { pub readonly checker: read Checker, uses_by_fact: List<List<Use>> }
  claim has_only_uses(@uses_by_fact, @checker)
  claim every at, circuit in @checker.circuits { has_uses(@uses_by_fact, at, circuit.layout) }

// The `stale` circuits haven't run since their masks changed. The workspace's gate bits are
// scratch space, and `noted` has those that the changes so far were read from.
data Progress { workspace: Workspace, noted: List<GateBits>, stale: Worklist }

pub fn Tracker.new(checker: read Checker, fact_count: Size) -> Tracker {
  claim identical(result.checker, checker)

  var uses_by_fact = List.filled(fact_count, List<Use>())
  for at, circuit in checker.circuits {
    invariant has_only_uses(uses_by_fact, checker)

    for bit, fact in circuit.layout { uses_by_fact[fact].push(Use { circuit: at, bit }) }
  }

  Tracker { checker, uses_by_fact }
}

pub simd fn Tracker.history(self, segment: Segment) -> History {
  claim result.labels.all == segment.labels.all

  // No answer is ever left stale.
  claim result.ends.size == segment.count and every at, snapshot in segment.truths {
    every step, condition in @checker.conditions() {
      (last_answer(result.changes_to(at), step) else :yes) == meaning(condition, snapshot)
    }
  }

  workspace = @checker.workspace()
  var progress = Progress {
    workspace,
    noted: workspace.gate_bits,
    stale: Worklist.full(@checker.circuits.size),
  }

  @checker.pack(segment.start, edit progress.workspace.masks)
  proof blank_workspace_is_true(@checker, progress.noted)

  var facts = segment.change_reader(), changes = Changes.new(), ends = List<u32>()
  for done in 0..segment.count {
    invariant facts.snapshots == segment.truths and facts.done() == done and ends.size == done
    invariant every at, end in ends {
      end <= changes.count and are_answers(changes.list()[..end], @checker, segment.truths[at])
    }

    changes.make_room(@checker.step_count())
    @check_next(edit facts, edit progress, edit changes)
    ends.push(u32(changes.count))
  }

  History { labels: segment.labels, changes, ends }
}

// Checks the next snapshot, and adds each answer that's changed. There has to be room for them.
inline fn Tracker.check_next(
  self,
  edit facts: ChangeReader,
  edit progress: Progress,
  edit changes: Changes,
) {
  proved require 0 <= facts.done() < facts.snapshots.size
  proved require progress.is_at(@checker, facts.truths()) and progress.has_noted(@checker, changes)
  claim facts.snapshots == old facts.snapshots and facts.done() == (old facts).done() + 1
  claim progress.is_at(@checker, facts.truths()) and progress.has_noted(@checker, changes)
  claim (old changes).list().is_prefix_of(changes.list())
  claim are_answers(changes.list(), @checker, facts.snapshots[(old facts).done()])
  claim never allocates
  claim never frees

  spec var truths = facts.truths()
  while facts.next() is some((fact, truth)) {
    invariant truths == facts.truths() and progress.is_at(@checker, truths)

    @set(fact, truth, proof_only(truths), edit progress)
    spec truths = facts.truths()
  }

  while progress.stale.pop() is some(at) {
    invariant progress.is_at(@checker, truths) and progress.has_noted(@checker, changes)

    @rerun(at, edit progress, edit changes)
  }

  proof steps_are_counted(@checker)
  proof circuits_answer_for_all(@checker, progress.noted, progress.workspace.masks, truths)
}

// Changes one of `truths` in every pair of masks that has it.
inline fn Tracker.set(
  self,
  fact: Fact,
  truth: Truth,
  truths: ProofOnly<List<Truth>>,
  edit progress: Progress,
) {
  proved require fact < truths.size and progress.is_at(@checker, truths)
  claim progress.is_at(@checker, truths.with_item_at(fact, truth))
  claim progress.noted == old progress.noted

  uses = @uses_by_fact[fact][..]
  for done, use in uses {
    invariant progress.noted == old progress.noted and progress.is_fresh_unless_stale(@checker)
    invariant every at, masks in progress.workspace.masks {
      every bit: Bit {
        masks.truth_at(bit)
          == if uses[..done].has(Use { circuit: at, bit }) {
            truth
          } else {
            (old progress).workspace.masks[at].truth_at(bit)
          }
      }
    }

    progress.workspace.masks[use.circuit].set(use.bit, truth)
    progress.stale.add(use.circuit)
  }
}

inline fn Tracker.rerun(self, at: Size, edit progress: Progress, edit changes: Changes) {
  proved require progress.has_noted(@checker, changes)
  claim progress.has_noted(@checker, changes) and (old changes).list().is_prefix_of(changes.list())
  claim progress.workspace.masks == old progress.workspace.masks
    and identical(progress.stale, old progress.stale)
  claim at < @checker.circuits.size and progress.is_fresh(@checker, at)
  claim every other in 0..@checker.circuits.size {
    other == at
      or @checker.part_of(progress.noted, other) == @checker.part_of(old progress.noted, other)
  }

  circuit = @checker.circuits[at]
  (start, end) = (@checker.starts[at], @checker.starts[at + 1])
  edit now = progress.workspace.gate_bits[start.word..end.word]
  edit before = progress.noted[start.word..end.word]
  circuit.check(progress.workspace.masks[at], edit progress.workspace.carries, edit now)
  circuit.note_changes(before, now, start.step, edit changes)
  before.copy_from(now)

  prove @checker.part_of(progress.noted, at) == progress.workspace.gate_bits[start.word..end.word]
  prove every other in 0..@checker.circuits.size {
    other == at
      or @checker.part_of(progress.noted, other) == @checker.part_of(old progress.noted, other)
  }
}
