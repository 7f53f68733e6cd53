test "the last change to a step wins, and the others are left alone" {
  var changes = Changes.new(), answers = List.filled(3, Truth.unknown)
  changes.make_room(3)
  changes.add(2, :yes)
  changes.add(0, :yes)
  changes.add(2, :no)
  changes.apply(edit answers)
  expect answers == [:yes, :unknown, :no] and changes.list() == []
}
