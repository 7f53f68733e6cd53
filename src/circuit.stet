// Conditions on up to 64 facts, compiled to a flat list of gates.
//
// A gate is the `and` of a mask test and the opposite of each of its inputs, which are other gates.
// An `or` is the opposite of an `and` of opposites. So `a and not b and (c or d)` is two gates:
//
//     gate 0, depth 1 = needs c false, d false
//     gate 1, depth 0 = (needs a true, b false) and not gate 0
//
// Nothing is multiplied out, so the number of gates grows only in step with the text. They run 64
// at a time, with a bit for each in a word, and with no branch that depends on the facts.
import masks as bit_masks { Lane64, clear_first_set_bit, first_set_bit }
import ./changes { Changes }
import ./condition { Condition, meaning, names, weakest }
import ./masks { Layout, MaskTest, MaskTests, Masks, signed, tests_at_once }
import ./truth { Fact, Truth }

part proofs/gates, proofs/words, proofs/running, proofs/outputs

// A gate comes just after its inputs and all that feeds them, and its depth is one less than
// theirs. The gates of depth 0 are the conditions' answers.
data Gate { test: MaskTest, depth: Size }

// Up to 64 gates in a row. `outputs` marks those of depth 0, and `outputs_before` counts the ones
// in earlier words.
data Word {
  tests: MaskTests = MaskTests.new(),
  joins: List<Join> = [],  // from the deepest up
  outputs: u64 = 0,
  outputs_before: Size,
}

// Marks a word's gates of one depth that have inputs, and its gates that are one deeper.
data Join { depth: Size, gates: u64 = 0, inputs: u64 = 0 }

// What a word's gates came to. A gate with neither bit is true, and a false one has both.
pub data GateBits { not_true: u64 = 0, is_false: u64 = 0 }

pub type Circuit {
  pub readonly layout: Layout,
  pub readonly conditions: ProofOnly<List<Condition>>,
  pub readonly answer_count: Size,
  pub readonly depth: Size,
  words: List<Word>,
  gates: ProofOnly<List<Gate>>,
}
  claim are_words_for(@words, @gates) and are_nested(@gates, 0)
  claim every gate in @gates { gate.depth <= @depth }
  claim @answer_count == @conditions.size and @answer_count == outputs_in(@gates, @gates.size)
  claim every run: Run {
    if run.follows(@layout, @gates) { run.answers(@conditions, @gates.size) }
  }

// The answer that `gate_bits` has for the condition at `position`.
pub spec fn Circuit.answer_in(self, gate_bits: [GateBits], position: Int) -> Truth {
  opaque

  gate = output_gate(@gates, @gates.size, position)
  (gate_bits.get(gate / 64) else GateBits {}).truth_at(gate % 64)
}

pub spec fn Circuit.has_answers(self, gate_bits: [GateBits], snapshot: [Truth]) -> Bool {
  every position, condition in @conditions {
    @answer_in(gate_bits, position) == meaning(condition, snapshot)
  }
}

// Whether `gate_bits` has the answers for any snapshot that the masks stand for.
pub spec fn Circuit.has_run(self, gate_bits: [GateBits], masks: Masks) -> Bool {
  every snapshot: List<Truth> {
    if masks.stand_for(snapshot, @layout) { @has_answers(gate_bits, snapshot) }
  }
}

pub spec fn has_bits_for(layout: Layout, condition: Condition) -> Bool {
  every fact: Fact {
    if names(condition, fact) { layout.has(fact) }
  }
}

pub fn Circuit.compile(conditions: [Condition], take layout: Layout) -> Circuit {
  proved require every condition in conditions { has_bits_for(layout, condition) }
  claim result.conditions == conditions and result.layout == old layout

  gates = gates_for(conditions, layout)
  Circuit {
    layout,
    conditions: proof_only(conditions),
    answer_count: conditions.size,
    depth: gates.map(gate => gate.depth).max() else 0,
    words: words_for(gates),
    gates: proof_only(gates),
  }
}

pub fn Circuit.word_count(self) -> Size { @words.size }

// Runs every gate. `carries` is scratch space.
pub simd fn Circuit.check(
  self,
  masks: Masks,
  edit carries: [GateBits],
  edit gate_bits: [GateBits],
) {
  require carries.size >= @depth, gate_bits.size == @word_count()
  claim @has_run(gate_bits, masks)
  claim never allocates
  claim never frees
  claim never panics

  carries[..@depth].fill(GateBits {})
  for at, word in @words {
    // Between words, each depth's carry is the level of the inputs that still await their gate.
    invariant @place_of(at).has_carries(carries, masks, 0)

    gate_bits[at] = word.run(masks, edit carries, proof_only(@place_of(at)))
  }

  prove every snapshot: List<Truth>, position: Size {
    if masks.stand_for(snapshot, @layout) and position < @answer_count {
      @answer_in(gate_bits, position) == meaning(@conditions[position], snapshot)
    }
  } by {
    output_has_answer(self, gate_bits, masks, snapshot, position)
  }
}

inline fn Word.run(
  self,
  masks: Masks,
  edit carries: [GateBits],
  place: ProofOnly<Place>,
) -> GateBits {
  proved require @is_at(place) and place.has_carries(carries, masks, 0)
  claim place.has_carries(carries, masks, 64) and result.are_for(place.gates, masks, place.first)

  (contradicted, undecided) = @tests.run(masks)
  var gate_bits = GateBits { not_true: contradicted | undecided, is_false: contradicted }
  proof joins_can_start(self, place, masks, carries, gate_bits)
  for at, join in @joins {
    invariant @has_carries_after(at, place, masks, carries)
      and @has_levels_after(at, place, masks, gate_bits)

    proof joins_go_upward(self, place, at)
    edit carry = carries[join.depth]
    proof join_gives_inputs(join, place.gates, masks, place.first, gate_bits, carry)
    has_true_input = join.any_input(~gate_bits.not_true, edit carry.is_false)
    has_input_not_false = join.any_input(~gate_bits.is_false, edit carry.not_true)
    gate_bits.is_false |= has_true_input
    gate_bits.not_true |= has_input_not_false
  }

  gate_bits
}

// Marks each of the join's gates that has an input in `marked`.
//
// `between` has a run of ones up to each gate, and a gate's inputs all lie in its run. Adding any
// bits to a run carries a one out of its top, onto the gate's bit. `carry` takes a run that crosses
// the end of a word into the next word that has a join at this depth.
inline fn Join.any_input(self, marked: u64, edit carry: u64) -> u64 {
  proved require @gates & @inputs == 0, carry <= 1
  claim every lane in 0..64 {
    has_bit(result, lane) == (has_bit(@gates, lane) and @reaches(marked, old carry, lane))
  }

  claim carry == u64(@reaches(marked, old carry, 64))

  proof sum_carries_inputs(self, marked, carry)
  between = ~@gates
  sum = between +% ((marked & @inputs) | carry)
  carry = u64(sum < between)
  sum & @gates
}

// Adds the new answer of each condition whose answer has changed. The first is step `first_step`.
pub inline fn Circuit.note_changes(
  self,
  before: [GateBits],
  after: [GateBits],
  first_step: Size,
  edit changes: Changes,
) {
  require before.size == @word_count(), after.size == @word_count()
  spec task = Noting { before, after, first_step, earlier: old changes }
  claim @has_noted(task, changes, @answer_count)

  for at, word in @words {
    invariant @has_noted(task, changes, outputs_in(@gates, 64 * at))

    (was, now) = (before[at], after[at])
    var changed = ((was.not_true ^ now.not_true) | (was.is_false ^ now.is_false)) & word.outputs
    spec var lane = 0
    while changed != 0 {
      invariant 0 <= lane <= 64 and every k in 0..64 {
        has_bit(changed, k) == (k >= lane and word.has_changed(was, now, k))
      }

      invariant @has_noted(task, changes, outputs_in(@gates, 64 * at + lane))

      gate = first_set_bit(changed)
      proof unchanged_gates_are_passed(self, task, changes, at, lane, gate)
      position = word.outputs_before + (word.outputs & ((u64(1) << gate) - 1)).count_ones()
      steps_down = Int((now.not_true >> gate) & 1) + Int((now.is_false >> gate) & 1)
      proof output_is_found(self, after, at, gate)
      prove position == outputs_in(@gates, 64 * at + gate)
      changes.add(first_step + position, Truth.all[Int(Truth.yes) - steps_down])
      changed = clear_first_set_bit(changed)
      spec lane = gate + 1
    }

    proof unchanged_gates_are_passed(self, task, changes, at, lane, 64)
  }
}

// What `note_changes` was given.
spec data Noting {
  before: List<GateBits>,
  after: List<GateBits>,
  first_step: Int,
  earlier: Changes,
}

// Whether `changes` adds to `earlier` the new answer of each of the first `count` conditions,
// unless that's the same as before, and adds nothing about any other step.
spec fn Circuit.has_noted(self, task: Noting, changes: Changes, count: Int) -> Bool {
  Noting { before, after, first_step, earlier } = task
  earlier.list().is_prefix_of(changes.list()) and every step: Size {
    position = step - first_step
    is_kept = changes.latest(step) == earlier.latest(step)
    if 0 <= position < count {
      answer = @answer_in(after, position)
      changes.latest(step) == answer or (is_kept and @answer_in(before, position) == answer)
    } else {
      is_kept
    }
  }
}

fn gates_for(conditions: [Condition], layout: Layout) -> List<Gate> {
  proved require every condition in conditions { has_bits_for(layout, condition) }
  claim are_nested(result, 0) and outputs_in(result, result.size) == conditions.size
  claim every run: Run {
    if run.follows(layout, result) { run.answers(conditions, result.size) }
  }

  var gates = List<Gate>()
  for at, condition in conditions {
    invariant are_nested(gates, 0) and outputs_in(gates, gates.size) == at

    spec earlier = gates
    var gate = Gate { test: MaskTest {}, depth: 0 }
    gate.need(condition, true, layout, edit gates)
    spec inputs = gates
    gates.push(gate)
    proof one_more_output(earlier, inputs, gates)
    prove every run: Run {
      if run.follows(layout, gates) { run.answers(conditions, gates.size) }
    } by {
      prove run.inputs(earlier.size, 0) == 1
      one_more_output(earlier, inputs, run.gates)
    }
  }

  gates
}

// Makes this gate also need `condition` to be `wanted`, and adds any gates that have to feed it.
fn Gate.need(
  edit self,
  condition: Condition,
  wanted: Bool,
  layout: Layout,
  edit gates: List<Gate>,
) {
  proved require has_bits_for(layout, condition), are_nested(gates, @depth + 1)
  claim @depth == old @depth and adds_inputs(old gates, gates, @depth)
  claim every run: Run {
    if run.follows(layout, gates) {
      run.level_at(self, gates.size) == min(
        run.level_at(old self, old gates.size),
        signed(meaning(condition, run.snapshot), wanted),
      )
    }
  }

  match condition {
    :fact(fact) => {
      bit = layout.find(fact) else never
      if @test.needs(bit, not wanted) {
        // A test can't need a fact both ways, as `a and not a` does.
        gates.push(Gate { test: MaskTest {}.needing(bit, not wanted), depth: @depth + 1 })
        prove every run: Run {
          if run.follows(layout, gates) {
            run.inputs(gates.size, @depth) == min(
              run.inputs(old gates.size, @depth),
              signed(meaning(condition, run.snapshot), wanted),
            )
          }
        } by {
          prove run.level(old gates.size) == signed(run.masks.truth_at(bit), not wanted)
        }
      } else {
        @test = @test.needing(bit, wanted)
      }
    }
    :negation(inner) => @need(inner, not wanted, layout, edit gates)
    :all(parts) if wanted => @need_each(parts, true, layout, edit gates)
    :any(parts) if not wanted => @need_each(parts, false, layout, edit gates)
    :all(parts) | :any(parts) => {
      // One part that's `wanted` is enough, so it's only wrong for all of them to be the opposite.
      var opposite = Gate { test: MaskTest {}, depth: @depth + 1 }
      opposite.need_each(parts, not wanted, layout, edit gates)
      spec inputs = gates
      gates.push(opposite)
      prove every run: Run {
        if run.follows(layout, gates) {
          run.inputs(gates.size, @depth) == min(
            run.inputs(old gates.size, @depth),
            -weakest(parts, parts.size, not wanted, run.snapshot),
          )
        }
      } by {
        deeper_gates_are_passed(run.gates, run.masks, old gates.size, inputs.size, @depth)
      }
    }
  }
}

fn Gate.need_each(
  edit self,
  parts: [Condition],
  wanted: Bool,
  layout: Layout,
  edit gates: List<Gate>,
) {
  proved require every part in parts { has_bits_for(layout, part) }
  proved require are_nested(gates, @depth + 1)
  claim @depth == old @depth and adds_inputs(old gates, gates, @depth)
  claim every run: Run {
    if run.follows(layout, gates) {
      run.level_at(self, gates.size) == min(
        run.level_at(old self, old gates.size),
        weakest(parts, parts.size, wanted, run.snapshot),
      )
    }
  }

  for at, part in parts {
    invariant every run: Run {
      if run.follows(layout, gates) {
        run.level_at(self, gates.size)
          == min(run.level_at(old self, old gates.size), weakest(parts, at, wanted, run.snapshot))
      }
    }

    @need(part, wanted, layout, edit gates)
  }
}

fn words_for(gates: [Gate]) -> List<Word> {
  claim are_words_for(result, gates)

  var words = List<Word>(), outputs_before = 0
  for at in 0..gates.size.ceil_div(tests_at_once) {
    word = word_for(gates, at * tests_at_once, outputs_before)
    proof ones_count_outputs(word, gates, 64 * at, 64)
    outputs_before += word.outputs.count_ones()
    words.push(word)
  }

  words
}

// The word that begins with the gate at `first`.
fn word_for(gates: [Gate], first: Size, outputs_before: Size) -> Word {
  require first < gates.size
  proved require outputs_before == outputs_in(gates, first)
  claim result.holds(gates, first)

  var word = Word { outputs_before }
  for lane in 0..min(gates.size - first, tests_at_once) {
    invariant every k in 0..lane { word.tests.has(k, gates[first + k].test) }
    invariant every k in 0..64 {
      has_bit(word.outputs, k) == (k < lane and is_at_depth(gates, first + k, 0))
    }

    invariant every depth: Size, k: Lane64 {
      has_bit(join_at(word.joins, depth).inputs, k)
        == (k < lane and is_at_depth(gates, first + k, depth + 1))
    }

    invariant every depth: Size, k: Lane64 {
      has_bit(join_at(word.joins, depth).gates, k)
        == (k < lane and is_joined(gates, first + k, depth))
    }

    invariant every join in word.joins {
      any gate in gates { join.depth < gate.depth }
    }

    (gate, bit) = (gates[first + lane], u64(1) << lane)
    word.tests.set(lane, gate.test)
    if gate.depth == 0 { word.outputs |= bit } else { word.add(gate.depth - 1, inputs: bit) }
    if first + lane > 0 and gates[first + lane - 1].depth > gate.depth {
      word.add(gate.depth, gates: bit)
    }
  }

  prove every join in word.joins { join.marks(gates, first) }
  prove every depth: Size {
    is_idle(gates, first, depth) or any join in word.joins { join.depth == depth }
  }

  word.joins.sort_by(join => -join.depth)
  word
}

// Marks more bits in the join at `depth`.
fn Word.add(edit self, depth: Size, gates: u64 = 0, inputs: u64 = 0) {
  proved require have_own_depths(@joins)
  claim have_own_depths(@joins)
  claim every join in @joins {
    join.depth == depth or any had in old @joins { had.depth == join.depth }
  }

  claim every other: Size {
    was = join_at(old @joins, other)
    join_at(@joins, other)
      == if other == depth {
        Join { depth, gates: was.gates | gates, inputs: was.inputs | inputs }
      } else {
        was
      }
  }

  if edit @joins.first_where(join => join.depth == depth) is some(join) {
    join.gates |= gates
    join.inputs |= inputs
  } else {
    @joins.push(Join { depth, gates, inputs })
  }
}
