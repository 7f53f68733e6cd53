// A list of changes to the steps' answers. Its room is made beforehand, so that checking can add to
// it without touching the heap.
import ./truth { Truth }

pub data Change { step: u32, answer: Truth }

pub type Changes { room: List<Change> = [], pub readonly count: Size = 0 }
  claim @count <= @room.size

// The answer that the last of these changes to `step` gives it.
pub spec fn last_answer(changes: [Change], step: Int) -> Truth? {
  last = changes.last() else return none
  if last.step == step { last.answer } else { last_answer(changes[..changes.size - 1], step) }
}

pub spec fn Changes.latest(self, step: Int) -> Truth? { last_answer(@list(), step) }

pub fn Changes.new() -> Changes {
  claim result.count == 0

  Changes {}
}

pub inline fn Changes.list(self) -> [Change] { @room[..@count] }

pub inline fn Changes.make_room(edit self, more: Size) {
  claim @list() == (old self).list()

  @room.grow_to(@count + more, Change { step: 0, answer: :unknown })
}

// There has to be room for it.
pub inline fn Changes.add(edit self, step: Size, answer: Truth) {
  claim (old self).list().is_prefix_of(@list())
  claim every other: Size {
    if other == step {
      @latest(other) == answer
    } else {
      @latest(other) == (old self).latest(other)
    }
  }

  @room[@count] = Change { step: u32(step), answer }
  @count += 1
}

// Makes the changes to `answers`, and forgets them.
pub fn Changes.apply(edit self, edit answers: [Truth]) {
  claim @count == 0
  claim every step, answer in answers {
    answer == ((old self).latest(step) else (old answers)[step])
  }

  for change in @list() { answers[change.step] = change.answer }

  @count = 0
}
