import ./shelf { Held }

fn by_tens(a: Int, b: Int) -> Bool { a / 10 < b / 10 }

fn add(edit shelf: Shelf<Text, Int>, key: Str, seconds: Int, value: Int) -> Id {
  shelf.add(Held { item: Item { key, time: Moment.from_seconds(seconds), value } })
}

test "items that tie go in the caller's order, and then in order of arrival" {
  var shelf = Shelf<Text, Int>.new(), tied = TieQueues<Text, Int>.new(by_tens)
  for value in [25, 17, 21, 12] { _ = add(edit shelf, "a", 5, value) }
  last = add(edit shelf, "a", 5, 30)
  _ = add(edit shelf, "a", 4, 0)
  _ = add(edit shelf, "b", 5, 0)
  for value in [17, 12, 25, 21, 30] {
    expect shelf.remove(tied.take_first(shelf, last)).item.value == value
  }

  expect tied.queues.is_empty()
}

test "items that leave out of turn leave nothing behind" {
  var shelf = Shelf<Text, Int>.new(), tied = TieQueues<Text, Int>.new(by_tens)
  ids = [20, 10].map(value => add(edit shelf, "a", 5, value))
  expect shelf.remove(tied.take_first(shelf, ids[0])).item.value == 10
  expect tied.queues.size == 1
  tied.forget(shelf, ids[0])
  expect tied.queues.is_empty()
}
