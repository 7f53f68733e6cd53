// A whole runbook, compiled. It may name any number of facts, so its steps are split into groups
// that name at most 64 between them, and each group gets a circuit and a pair of masks of its own.
import ./changes { Changes }
import ./circuit { Circuit, GateBits }
import ./condition { Condition, definite_answers_last, fills_in, meaning, names }
import ./masks { Masks, max_facts, pack }
import ./plain { Tree }
import ./truth { Fact, Truth }

part proofs/groups

// Where a circuit's words and steps begin, among all of the checker's.
pub data Start { word: Size, step: Size }

pub type Checker {
  pub readonly circuits: List<Circuit>,
  pub readonly starts: List<Start>,  // for each circuit, and then for the end
  pub readonly depth: Size,
}
  claim are_starts_of(@starts, @circuits)
  claim every circuit in @circuits { circuit.depth <= @depth }

// The precondition of each step that this was compiled from.
pub spec fn Checker.conditions(self) -> [Condition] { conditions_of(@circuits) }

spec fn conditions_of(circuits: [Circuit]) -> [Condition] {
  circuits.flat_map(circuit => circuit.conditions)
}

pub fn Checker.step_count(self) -> Size { @starts[@circuits.size].step }

pub fn Checker.word_count(self) -> Size { @starts[@circuits.size].word }

// The part of `gate_bits` that belongs to the circuit at `at`.
pub spec fn Checker.part_of(self, gate_bits: [GateBits], at: Int) -> [GateBits] {
  if 0 <= at < @circuits.size and gate_bits.size == @word_count() {
    gate_bits[@starts[at].word..@starts[at + 1].word]
  } else {
    []
  }
}

// The answer that `gate_bits` has for `step`.
pub spec fn Checker.answer_in(self, gate_bits: [GateBits], step: Int) -> Truth {
  if not 0 <= step < @step_count() { return :unknown }
  at = circuit_of(@starts, @circuits.size, step)
  @circuits[at].answer_in(@part_of(gate_bits, at), step - @starts[at].step)
}

// Whether `gate_bits` has the answer of Kleene's logic for every step.
pub spec fn Checker.has_answers(self, gate_bits: [GateBits], snapshot: [Truth]) -> Bool {
  every step, condition in @conditions() {
    @answer_in(gate_bits, step) == meaning(condition, snapshot)
  }
}

pub spec fn Checker.is_packing(self, masks: [Masks], snapshot: [Truth]) -> Bool {
  masks.size == @circuits.size
    and every at, circuit in @circuits { masks[at].stand_for(snapshot, circuit.layout) }
}

// All the memory that checking needs. Make it once, and use it for every snapshot.
pub data Workspace { masks: List<Masks>, carries: List<GateBits>, gate_bits: List<GateBits> }

pub data TooManyFacts { step: Size, fact_count: Size }

// `conditions` has the precondition of each step.
pub fn Checker.compile(conditions: [Condition]) -> Checker {
  claim fails == any condition in conditions { condition.facts().size > 64 }
  claim if succeeds { result.conditions() == conditions }
  claim if fails TooManyFacts(e) {
    e.step < conditions.size
      and e.fact_count == conditions[e.step].facts().size
      and e.fact_count > 64
  }

  var circuits = List<Circuit>(), group_facts = Set<Fact>(), group_start = 0
  for step, condition in conditions {
    invariant 0 <= group_start <= step and conditions_of(circuits) == conditions[..group_start]
    invariant every i in 0..step { conditions[i].facts().size <= max_facts }
    invariant every i in group_start..step {
      every fact: Fact {
        if names(conditions[i], fact) { group_facts.has(fact) }
      }
    }

    facts = condition.facts()
    if facts.size > max_facts { fail TooManyFacts { step, fact_count: facts.size } }

    group_facts_with_step = group_facts.union(facts)
    if group_facts_with_step.size <= max_facts {
      group_facts = group_facts_with_step
    } else {
      circuits.push(Circuit.compile(conditions[group_start..step], group_facts.keys()))
      group_facts = facts
      group_start = step
    }
  }

  circuits.push(Circuit.compile(conditions[group_start..], group_facts.keys()))
  Checker.of(circuits)
}

fn Checker.of(take circuits: List<Circuit>) -> Checker {
  claim result.circuits == old circuits

  var starts: List<Start> = [Start { word: 0, step: 0 }], depth: Size = 0
  for at, circuit in circuits {
    Start { word, step } = starts[at]
    starts.push(Start { word: word + circuit.word_count(), step: step + circuit.answer_count })
    depth = max(depth, circuit.depth)
  }

  Checker { circuits, starts, depth }
}

pub fn Checker.workspace(self) -> Workspace {
  Workspace {
    masks: List.filled(@circuits.size, Masks {}),
    carries: List.filled(@depth, GateBits {}),
    gate_bits: List.filled(@word_count(), GateBits {}),
  }
}

// Leaves every step's answer in `workspace.gate_bits`, for `answers` or `update` to read.
pub fn Checker.answer(self, snapshot: [Truth], edit workspace: Workspace) {
  claim @has_answers(workspace.gate_bits, snapshot)
  claim never allocates
  claim never frees

  @pack(snapshot, edit workspace.masks)
  @check(workspace.masks, edit workspace.carries, edit workspace.gate_bits)
}

// The first half of `answer`.
pub fn Checker.pack(self, snapshot: [Truth], edit masks: [Masks]) {
  require masks.size == @circuits.size
  claim @is_packing(masks, snapshot)
  claim never allocates
  claim never frees
  claim never panics

  for at, circuit in @circuits { masks[at] = pack(snapshot, circuit.layout) }
}

// The second half of `answer`.
pub fn Checker.check(self, masks: [Masks], edit carries: [GateBits], edit gate_bits: [GateBits]) {
  require masks.size == @circuits.size, carries.size >= @depth, gate_bits.size == @word_count()
  claim every snapshot: List<Truth> {
    if @is_packing(masks, snapshot) { @has_answers(gate_bits, snapshot) }
  }

  claim never allocates
  claim never frees
  claim never panics

  for at, circuit in @circuits {
    invariant every done in 0..at {
      @circuits[done].has_run(@part_of(gate_bits, done), masks[done])
    }

    circuit.check(masks[at], edit carries, edit gate_bits[@starts[at].word..@starts[at + 1].word])
  }

  prove every snapshot: List<Truth> {
    if @is_packing(masks, snapshot) { @has_answers(gate_bits, snapshot) }
  } by {
    circuits_answer_for_all(self, gate_bits, masks, snapshot)
  }
}

// Brings `answers` from those in `before` to those in `after`.
pub fn Checker.update(
  self,
  before: [GateBits],
  after: [GateBits],
  edit scratch: Changes,
  edit answers: [Truth],
) {
  require before.size == @word_count(), after.size == @word_count(), answers.size == @step_count()
  require scratch.count == 0
  proved require every step, answer in answers { answer == @answer_in(before, step) }
  claim every step, answer in answers { answer == @answer_in(after, step) }
  claim scratch.count == 0

  scratch.make_room(answers.size)
  for at, circuit in @circuits {
    invariant every step in 0..@starts[at].step {
      (scratch.latest(step) else @answer_in(before, step)) == @answer_in(after, step)
    }

    invariant every step in @starts[at].step..@step_count() { scratch.latest(step) is none }

    (start, end) = (@starts[at], @starts[at + 1])
    circuit.note_changes(
      before[start.word..end.word],
      after[start.word..end.word],
      start.step,
      edit scratch,
    )
  }

  scratch.apply(edit answers)
}

// Lists the answer that `gate_bits` has for each step.
pub fn Checker.answers(self, gate_bits: [GateBits]) -> List<Truth> {
  claim result.size == @conditions().size
  claim every step, answer in result { answer == @answer_in(gate_bits, step) }

  // `update` only reads the answers that differ between two sets of gates, so it needs a set whose
  // answers are known. A gate with no bit set is true, so blank ones give true for every step.
  var answers = List.filled(@step_count(), Truth.yes), scratch = Changes.new()
  blank = List.filled(gate_bits.size, GateBits {})
  proof steps_are_counted(self)
  @update(blank, gate_bits, edit scratch, edit answers)
  answers
}

// The compiled form from start to finish, for the two claims below.
fn compiled_answers(conditions: [Condition], snapshot: List<Truth>) -> List<Truth> {
  claim if succeeds {
    result == conditions.map(condition => meaning(condition, snapshot))
  }

  checker = Checker.compile(conditions)
  var workspace = checker.workspace()
  checker.answer(snapshot, edit workspace)
  checker.answers(workspace.gate_bits)
}

// Every step's compiled answer is the plain evaluator's.
pub proof fn compiled_answers_are_plain(
  conditions: [Condition],
  snapshot: List<Truth>,
  step: Size,
) {
  require step < conditions.size

  claim if compiled_answers(conditions, snapshot) returns answers {
    if Tree.of(conditions[step]) returns tree { answers[step] == tree.evaluate(snapshot) }
  }
}

// A compiled true or false stays the same, whichever unknown facts are filled in, and either way.
pub proof fn compiled_answers_last(
  conditions: [Condition],
  earlier: List<Truth>,
  later: List<Truth>,
  step: Size,
) {
  require step < conditions.size, fills_in(later, earlier)

  claim if compiled_answers(conditions, earlier) returns first and first[step] != :unknown {
    if compiled_answers(conditions, later) returns second { second[step] == first[step] }
  }

  definite_answers_last(conditions[step], earlier, later)
}
