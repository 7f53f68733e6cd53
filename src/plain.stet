// The plain evaluator, which the compiled form is measured against. It walks a tree with a node for
// each `and` and `or`, and looks up one fact at a time.
import ./condition { Condition, meaning, weakest }
import ./masks { signed }
import ./truth { Fact, Level, Truth, recorded, truth_of }

// -1 takes the opposite of a level, and 1 leaves it alone.
type Sign = i8 where -1 <= it <= 1 and it != 0

data Leaf { fact: Fact, sign: Sign }

// The `and` of the leaves and of the opposite of each branch. That's enough for an `or`, which is
// the opposite of an `and` of opposites.
pub type Tree { leaves: List<Leaf> = [], branches: List<Tree> = [] }

pub spec fn level_of(tree: Tree, snapshot: [Truth]) -> Int {
  claim -1 <= result <= 1

  if any leaf in tree.leaves { leaf_level(leaf, snapshot) == -1 } { return -1 }
  if any branch in tree.branches { level_of(branch, snapshot) == 1 } { return -1 }
  if any leaf in tree.leaves { leaf_level(leaf, snapshot) == 0 } { return 0 }
  if any branch in tree.branches { level_of(branch, snapshot) == 0 } { 0 } else { 1 }
}

spec fn leaf_level(leaf: Leaf, snapshot: [Truth]) -> Int {
  signed(recorded(leaf.fact, snapshot), leaf.sign == 1)
}

pub fn Tree.of(condition: Condition) -> Tree {
  claim every snapshot: List<Truth> {
    level_of(result, snapshot) == meaning(condition, snapshot).level()
  }

  var tree = Tree {}
  tree.add(condition, 1)
  tree
}

// Adds `condition`, with `sign` applied to it, to this node's `and`.
fn Tree.add(edit self, condition: Condition, sign: Sign) {
  claim every snapshot: List<Truth> {
    level_of(self, snapshot)
      == min(level_of(old self, snapshot), signed(meaning(condition, snapshot), sign == 1))
  }

  match condition {
    :fact(fact) => @leaves.push(Leaf { fact, sign })
    :negation(inner) => @add(inner, -sign)
    :all(parts) if sign == 1 => @add_each(parts, sign)
    :any(parts) if sign == -1 => @add_each(parts, sign)
    :all(parts) | :any(parts) => {
      var branch = Tree {}
      branch.add_each(parts, -sign)
      @branches.push(branch)
    }
  }
}

fn Tree.add_each(edit self, parts: [Condition], sign: Sign) {
  claim every snapshot: List<Truth> {
    level_of(self, snapshot)
      == min(level_of(old self, snapshot), weakest(parts, parts.size, sign == 1, snapshot))
  }

  for part in parts { @add(part, sign) }
}

pub inline fn Tree.evaluate(self, snapshot: [Truth]) -> Truth {
  claim result.level() == level_of(self, snapshot)

  Truth.at_level(@level(snapshot))
}

pub fn answer_plainly(steps: [Tree], truths: [Truth], edit answers: [Truth]) {
  require answers.size == steps.size
  claim every at, step in steps { answers[at].level() == level_of(step, truths) }

  for at, step in steps { answers[at] = step.evaluate(truths) }
}

// The leaves come first, as they're cheap and often settle the answer. Once it's settled, the rest
// of the branches are skipped.
inline fn Tree.level(self, snapshot: [Truth]) -> Level {
  claim result == level_of(self, snapshot)

  var level: Level = 1
  for at, leaf in @leaves {
    invariant (level == -1) == any i in 0..at { leaf_level(@leaves[i], snapshot) == -1 }
    invariant (level == 1) == every i in 0..at { leaf_level(@leaves[i], snapshot) == 1 }

    level = min(level, leaf.sign * truth_of(leaf.fact, snapshot).level())
  }

  for branch in @branches {
    if level == -1 { break }
    level = min(level, -level_of_branch(branch, snapshot))
  }

  level
}

// Only the branches cost a call.
fn level_of_branch(branch: Tree, snapshot: [Truth]) -> Level {
  claim result == level_of(branch, snapshot)

  branch.level(snapshot)
}
