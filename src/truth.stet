// What's known of a fact, or of a precondition.
pub table Truth | word: Str {
  no            | "false"
  unknown       | "unknown"
  yes           | "true"
}

pub table negate(truth: Truth) -> Truth {
  :no      => :yes
  :unknown => :unknown
  :yes     => :no
}

// A fact's position in a snapshot.
pub type Fact = Size

// A snapshot has the truth of each fact at one moment. It says nothing of a fact past its end.
pub fn truth_of(fact: Fact, snapshot: [Truth]) -> Truth {
  claim if fact < snapshot.size { result == snapshot[fact] } else { result == :unknown }

  snapshot.get(fact) else :unknown
}
