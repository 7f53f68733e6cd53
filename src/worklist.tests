test "each item comes out once, however often it went in" (added: List<u8>) {
  var list = Worklist.full(4)
  expect drained(edit list) == [0, 1, 2, 3]

  items: List<Size> = added.map(item => Int(item) % 4)
  for item in items { list.add(item) }
  expect drained(edit list) == Set.of(items).keys().sorted()
}

fn drained(edit list: Worklist) -> List<Size> {
  var items = List<Size>()
  while list.pop() is some(item) { items.push(item) }
  items.sorted()
}
