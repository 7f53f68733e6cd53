// A set of small numbers, which never allocates once it's made.
pub type Worklist { is_listed: List<Bool>, items: List<Size>, count: Size }
  claim @count <= @items.size
  claim every item, is_listed in @is_listed {
    if is_listed { @items[..@count].has(item) }
  }

pub spec fn Worklist.has(self, item: Int) -> Bool { @is_listed.get(item) == true }

// It starts with every number below `size`, and can only ever hold those.
pub fn Worklist.full(size: Size) -> Worklist {
  claim every item in 0..size { result.has(item) }

  Worklist {
    is_listed: List.filled(size, true),
    items: List.filled_by(size, item => item),
    count: size,
  }
}

pub inline fn Worklist.add(edit self, item: Size) {
  claim every other: Size { @has(other) == (other == item or (old self).has(other)) }

  if replace(edit @is_listed[item], true) { return }
  @items[@count] = item
  @count += 1
}

pub inline fn Worklist.pop(edit self) -> Size? {
  claim every other: Size {
    if result is some(item) {
      @has(other) == (other != item and (old self).has(other))
    } else {
      not @has(other) and not (old self).has(other)
    }
  }

  if @count == 0 { return none }
  @count -= 1
  item = @items[@count]
  @is_listed[item] = false
  item
}
