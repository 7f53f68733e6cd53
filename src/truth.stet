// What's known of a fact, or of a precondition.
pub table Truth | word: Str {
  no            | "false"
  unknown       | "unknown"
  yes           | "true"
}

pub table negate(truth: Truth) -> Truth {
  :no      => :yes
  :unknown => :unknown
  :yes     => :no
}

// A fact's position in a snapshot.
pub type Fact = Size

// A snapshot has the truth of each fact at one moment. It says nothing of a fact past its end.
pub spec fn recorded(fact: Fact, snapshot: [Truth]) -> Truth {
  if fact < snapshot.size { snapshot[fact] } else { :unknown }
}

pub fn truth_of(fact: Fact, snapshot: [Truth]) -> Truth {
  claim result == recorded(fact, snapshot)

  snapshot.get(fact) else :unknown
}

// A truth as a number, so that `and` is `min`, `not` is a change of sign, and neither branches.
pub type Level = i8 where -1 <= it <= 1

pub fn Truth.level(self) -> Level {
  claim result == match self {
    :no => -1
    :unknown => 0
    :yes => 1
  }

  i8(Int(self) - 1)
}

pub fn Truth.at_level(level: Level) -> Truth {
  claim result.level() == level

  Truth.all[Int(level) + 1]
}
