// What it means for words to hold a list of gates.
part of circuit

spec fn are_words_for(words: [Word], gates: [Gate]) -> Bool {
  words.size == (gates.size + 63) / 64 and every at, word in words { word.holds(gates, 64 * at) }
}

// Whether this is the word that begins with the gate at `first`.
spec fn Word.holds(self, gates: [Gate], first: Int) -> Bool {
  0 <= first < gates.size
    and (every lane in 0..64 {
      first + lane >= gates.size or @tests.has(lane, gates[first + lane].test)
    })
    and (every lane in 0..64 {
      has_bit(@outputs, lane) == is_at_depth(gates, first + lane, 0)
    })
    and @outputs_before == outputs_in(gates, first)
    and (every join in @joins {
      join.marks(gates, first) and any gate in gates { join.depth < gate.depth }
    })
    and (every later in 0..@joins.size {
      every earlier in 0..later { @joins[earlier].depth > @joins[later].depth }
    })
    and every depth: Size {
      is_idle(gates, first, depth) or any join in @joins { join.depth == depth }
    }
}

spec fn Join.marks(self, gates: [Gate], first: Int) -> Bool {
  (every lane in 0..64 {
    has_bit(@gates, lane) == is_joined(gates, first + lane, @depth)
  })
    and every lane in 0..64 {
      has_bit(@inputs, lane) == is_at_depth(gates, first + lane, @depth + 1)
    }
}

// Whether the word that begins at `first` needs no join at this depth.
spec fn is_idle(gates: [Gate], first: Int, depth: Int) -> Bool {
  every lane in 0..64 {
    not is_joined(gates, first + lane, depth) and not is_at_depth(gates, first + lane, depth + 1)
  }
}

spec fn is_at_depth(gates: [Gate], at: Int, depth: Int) -> Bool {
  0 <= at < gates.size and gates[at].depth == depth
}

// Whether the gate at `at` has this depth, and has inputs.
spec fn is_joined(gates: [Gate], at: Int, depth: Int) -> Bool {
  is_at_depth(gates, at, depth) and at > 0 and gates[at - 1].depth > depth
}

spec fn have_own_depths(joins: [Join]) -> Bool {
  every later in 0..joins.size {
    every earlier in 0..later { joins[earlier].depth != joins[later].depth }
  }
}

// The join at `depth`, or else one that marks nothing.
spec fn join_at(joins: [Join], depth: Size) -> Join {
  if joins.find_where(join => join.depth == depth) is some(at) { joins[at] } else { Join { depth } }
}

// How many of a word's lowest `count` bits are set.
spec fn ones_below(bits: u64, count: Int) -> Int {
  require 0 <= count <= 64

  if count == 64 { bits.count_ones() } else { (bits & ((u64(1) << count) - 1)).count_ones() }
}

proof fn one_more_bit(bits: u64, count: Int) {
  require 0 <= count < 64

  claim ones_below(bits, count + 1) == ones_below(bits, count) + Int(has_bit(bits, count)) by bits
}

proof fn ones_count_outputs(word: Word, gates: [Gate], first: Int, count: Int) {
  require word.holds(gates, first), 0 <= count <= 64
  decreases count

  claim word.outputs_before + ones_below(word.outputs, count) == outputs_in(gates, first + count)

  if count > 0 {
    ones_count_outputs(word, gates, first, count - 1)
    one_more_bit(word.outputs, count - 1)
  }
}
