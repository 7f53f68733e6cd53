// A whole runbook, compiled. It may name any number of facts, so its steps are split into groups
// that name at most 64 between them, and each group gets a circuit and a pair of masks of its own.
import ./changes { Changes }
import ./circuit { Circuit, Levels }
import ./condition { Condition, names }
import ./masks { Masks, max_facts, pack }
import ./truth { Fact, Truth }

pub type Checker { pub readonly circuits: List<Circuit> }

// The precondition of each step that this was compiled from.
pub spec fn Checker.conditions(self) -> [Condition] { conditions_of(@circuits) }

spec fn conditions_of(circuits: [Circuit]) -> [Condition] {
  circuits.flat_map(circuit => circuit.conditions)
}

pub spec fn Checker.is_packing(self, masks: [Masks], snapshot: [Truth]) -> Bool {
  masks.size == @circuits.size
    and every at, circuit in @circuits { masks[at].stand_for(snapshot, circuit.layout) }
}

// All the memory that checking needs. Make it once, and use it for every snapshot.
pub data Workspace { masks: List<Masks>, carries: List<Levels>, levels: List<Levels> }

pub data TooManyFacts { step: Size, fact_count: Size }

// `conditions` has the precondition of each step.
pub fn Checker.compile(conditions: [Condition]) -> Checker {
  claim fails == any condition in conditions { condition.facts().size > 64 }
  claim if succeeds { result.conditions() == conditions }

  var circuits = List<Circuit>(), group_facts = Set<Fact>(), group_start = 0
  for step, condition in conditions {
    invariant 0 <= group_start <= step and conditions_of(circuits) == conditions[..group_start]
    invariant every i in 0..step { conditions[i].facts().size <= max_facts }
    invariant every i in group_start..step {
      every fact: Fact {
        if names(conditions[i], fact) { group_facts.has(fact) }
      }
    }

    facts = condition.facts()
    if facts.size > max_facts { fail TooManyFacts { step, fact_count: facts.size } }

    group_facts_with_step = group_facts.union(facts)
    if group_facts_with_step.size <= max_facts {
      group_facts = group_facts_with_step
    } else {
      circuits.push(Circuit.compile(conditions[group_start..step], group_facts.keys()))
      group_facts = facts
      group_start = step
    }
  }

  circuits.push(Circuit.compile(conditions[group_start..], group_facts.keys()))
  Checker { circuits }
}

pub fn Checker.workspace(self) -> Workspace {
  Workspace {
    masks: List.filled(@circuits.size, Masks {}),
    carries: List.filled(@circuits.map(circuit => circuit.depth).max() else 0, Levels {}),
    levels: List.filled(@circuits.sum(circuit => circuit.word_count()), Levels {}),
  }
}

// Leaves every step's answer in `workspace.levels`, for `answers` or `update` to read.
pub fn Checker.answer(self, snapshot: [Truth], edit workspace: Workspace) {
  claim never allocates
  claim never frees

  @pack(snapshot, edit workspace.masks)
  @check(workspace.masks, edit workspace.carries, edit workspace.levels)
}

tested claim every conditions: List<Condition>, snapshot: List<Truth> {
  if every condition in conditions { condition.facts().size <= 64 } {
    compiled_answers(conditions, snapshot) == conditions.map(one => one.evaluate(snapshot))
  }
}

spec fn compiled_answers(conditions: [Condition], snapshot: [Truth]) -> List<Truth> {
  checker = Checker.compile(conditions) catch _ { return [] }
  var workspace = checker.workspace()
  checker.answer(snapshot, edit workspace)
  checker.answers(workspace.levels)
}

// The first half of `answer`.
pub fn Checker.pack(self, snapshot: [Truth], edit masks: [Masks]) {
  require masks.size == @circuits.size
  claim @is_packing(masks, snapshot)

  for at, circuit in @circuits { masks[at] = pack(snapshot, circuit.layout) }
}

// The second half of `answer`.
pub fn Checker.check(self, masks: [Masks], edit carries: [Levels], edit levels: [Levels]) {
  require masks.size == @circuits.size

  var start = 0
  for at, circuit in @circuits {
    end = start + circuit.word_count()
    circuit.check(masks[at], edit carries, edit levels[start..end])
    start = end
  }
}

// Brings `answers` from those in `before` to those in `after`. `scratch` is left empty.
pub fn Checker.update(
  self,
  before: [Levels],
  after: [Levels],
  edit scratch: Changes,
  edit answers: [Truth],
) {
  scratch.make_room(answers.size)
  var start = 0, first_step = 0
  for circuit in @circuits {
    end = start + circuit.word_count()
    circuit.note_changes(before[start..end], after[start..end], first_step, edit scratch)
    start = end
    first_step += circuit.answer_count
  }

  scratch.apply(edit answers)
}

pub fn Checker.answers(self, levels: [Levels]) -> List<Truth> {
  var answers = List.filled(@circuits.sum(circuit => circuit.answer_count), Truth.yes)
  var scratch = Changes.new()
  @update(List.filled(levels.size, Levels {}), levels, edit scratch, edit answers)
  answers
}
