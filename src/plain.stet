// The plain evaluator, which the compiled form is measured against. It walks a tree with a node for
// each `and` and `or`, and looks up one fact at a time.
import ./condition { Condition }
import ./truth { Fact, Level, Truth, truth_of }

// -1 takes the opposite of a level, and 1 leaves it alone.
type Sign = Level

data Leaf { fact: Fact, sign: Sign }

// The `and` of the leaves and of the opposite of each branch. That's enough for an `or`, which is
// the opposite of an `and` of opposites.
pub type Tree { leaves: List<Leaf> = [], branches: List<Tree> = [] }

pub fn Tree.of(condition: Condition) -> Tree {
  var tree = Tree {}
  tree.add(condition, 1)
  tree
}

// Adds `condition`, with `sign` applied to it, to this node's `and`.
fn Tree.add(edit self, condition: Condition, sign: Sign) {
  match condition {
    :fact(fact) => @leaves.push(Leaf { fact, sign })
    :negation(inner) => @add(inner, -sign)
    :all(parts) if sign == 1 => for part in parts { @add(part, sign) }
    :any(parts) if sign == -1 => for part in parts { @add(part, sign) }
    :all(parts) | :any(parts) => {
      var branch = Tree {}
      for part in parts { branch.add(part, -sign) }
      @branches.push(branch)
    }
  }
}

pub inline fn Tree.evaluate(self, snapshot: [Truth]) -> Truth { Truth.at_level(@level(snapshot)) }

// The leaves come first, as they're cheap and often settle the answer. Once it's settled, the rest
// of the branches are skipped.
inline fn Tree.level(self, snapshot: [Truth]) -> Level {
  var level: Level = 1
  for leaf in @leaves {
    level = min(level, leaf.sign * truth_of(leaf.fact, snapshot).level())
  }

  for branch in @branches {
    if level == -1 { break }
    level = min(level, -level_of_branch(branch, snapshot))
  }

  level
}

// Only the branches cost a call.
fn level_of_branch(branch: Tree, snapshot: [Truth]) -> Level { branch.level(snapshot) }
