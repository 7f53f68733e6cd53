// A whole runbook, compiled. It may name any number of facts, so its steps are split into groups
// that name at most 64 between them, and each group gets a circuit and a pair of masks of its own.
import ./circuit { Circuit }
import ./condition { Condition, meaning, names }
import ./masks { Masks, max_facts, pack }
import ./truth { Fact, Level, Truth }

pub type Checker { circuits: List<Circuit> }

// The precondition of each step that this was compiled from.
pub spec fn Checker.conditions(self) -> [Condition] { conditions_of(@circuits) }

spec fn conditions_of(circuits: [Circuit]) -> [Condition] {
  circuits.flat_map(circuit => circuit.conditions)
}

pub spec fn Checker.is_packing(self, masks: [Masks], snapshot: [Truth]) -> Bool {
  masks.size == @circuits.size
    and every at, circuit in @circuits { masks[at].stand_for(snapshot, circuit.layout) }
}

// All the memory that checking needs. Make it once, and use it for every snapshot.
pub data Workspace { masks: List<Masks>, wires: List<Level>, answers: List<Truth> }

pub data TooManyFacts { step: Size, fact_count: Size }

// `conditions` has the precondition of each step.
pub fn Checker.compile(conditions: [Condition]) -> Checker {
  claim fails == any condition in conditions { condition.facts().size > 64 }
  claim if succeeds { result.conditions() == conditions }

  var circuits = List<Circuit>(), group_facts = Set<Fact>(), group_start = 0
  for step, condition in conditions {
    invariant 0 <= group_start <= step and conditions_of(circuits) == conditions[..group_start]
    invariant every i in 0..step { conditions[i].facts().size <= max_facts }
    invariant group_facts.size <= max_facts
    invariant every i in group_start..step {
      every fact: Fact {
        if names(conditions[i], fact) { group_facts.has(fact) }
      }
    }

    facts = condition.facts()
    if facts.size > max_facts { fail TooManyFacts { step, fact_count: facts.size } }

    group_facts_with_step = group_facts.union(facts)
    if group_facts_with_step.size <= max_facts {
      group_facts = group_facts_with_step
    } else {
      circuits.push(Circuit.compile(conditions[group_start..step], group_facts.keys()))
      group_facts = facts
      group_start = step
    }
  }

  circuits.push(Circuit.compile(conditions[group_start..], group_facts.keys()))
  Checker { circuits }
}

pub fn Checker.workspace(self) -> Workspace {
  Workspace {
    masks: List.filled(@circuits.size, Masks {}),
    wires: List.filled(@circuits.map(circuit => circuit.wire_count()).max() else 0, 0),
    answers: List.filled(@circuits.sum(circuit => circuit.answer_count()), :unknown),
  }
}

// Leaves every step's answer in `workspace.answers`.
pub fn Checker.answer(self, snapshot: [Truth], edit workspace: Workspace) {
  claim every step, condition in @conditions() {
    step < workspace.answers.size and workspace.answers[step] == condition.evaluate(snapshot)
  }

  claim never allocates
  claim never frees

  @pack(snapshot, edit workspace.masks)
  @check(workspace.masks, edit workspace.wires, edit workspace.answers)
}

// The first half of `answer`.
pub fn Checker.pack(self, snapshot: [Truth], edit masks: [Masks]) {
  require masks.size == @circuits.size
  claim @is_packing(masks, snapshot)

  for at, circuit in @circuits { masks[at] = pack(snapshot, circuit.layout) }
}

// The second half of `answer`.
pub fn Checker.check(self, masks: [Masks], edit wires: [Level], edit answers: [Truth]) {
  require masks.size == @circuits.size
  claim @conditions().size <= answers.size
  claim every snapshot: List<Truth> {
    if @is_packing(masks, snapshot) {
      every step, condition in @conditions() { answers[step] == meaning(condition, snapshot) }
    }
  }

  var start = 0
  for at, circuit in @circuits {
    invariant start == conditions_of(@circuits[..at]).size and start <= answers.size
    invariant every snapshot: List<Truth> {
      if @is_packing(masks, snapshot) {
        every step, condition in conditions_of(@circuits[..at]) {
          answers[step] == meaning(condition, snapshot)
        }
      }
    }

    end = start + circuit.answer_count()
    circuit.check(masks[at], edit wires, edit answers[start..end])
    start = end
  }
}
