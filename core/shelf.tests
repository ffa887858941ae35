import /tests/helpers { at }

fn entry(key: Str, micros: Int, deadline: Micros? = none) -> Held<Text, ()> {
  Held { item: Item { key, time: at(micros * 1us), value: () }, deadline }
}

test "a search finds one key's items in order of time, with both ends of the span" {
  var shelf = Shelf<Text, ()>.new()
  ids = [("b", 7), ("b", 3), ("a", 5), ("b", 8), ("b", 3), ("c", 5), ("b", 2)].map(
    ((key, time)) => shelf.add(entry(key, time))
  )

  expect shelf.all_in("b", Span { first: 3, last: 7 }) == [ids[1], ids[4], ids[0]]
  expect shelf.all_in("b", Span { first: 7, last: 3 }).is_empty()
}

test "an item is due only once the promise is beyond its deadline" {
  var shelf = Shelf<Text, ()>.new()
  _ = shelf.add(entry("a", 0, deadline: 9))
  sooner = shelf.add(entry("b", 1, deadline: 4))
  expect shelf.next_due(:nothing_before(at(4us))) is none
  expect shelf.next_due(:nothing_before(at(5us))) == sooner
}

test "the first and last in a span don't stray into other keys" {
  var shelf = Shelf<Text, ()>.new()
  ids = [("b", 7), ("b", 3), ("a", 5), ("c", 5)].map(((key, time)) => shelf.add(entry(key, time)))
  expect shelf.first_in("b", Span { first: 0, last: 9 }) == ids[1]
  expect shelf.last_in("b", Span { first: 0, last: 9 }) == ids[0]
  expect shelf.first_in("b", Span { first: 8, last: 9 }) is none
  expect shelf.last_in("b", Span { first: 0, last: 2 }) is none
}

test "a new deadline replaces the old one" {
  var shelf = Shelf<Text, ()>.new()
  id = shelf.add(entry("a", 0, deadline: 4))
  shelf.set_deadline(id, 9)
  expect shelf.next_due(:nothing_before(at(9us))) is none and shelf.next_due(:ended) == id
  shelf.set_deadline(id, none)
  expect shelf.next_due(:ended) is none
}

test "an item with no deadline is never due" {
  var shelf = Shelf<Text, ()>.new()
  _ = shelf.add(entry("a", 0))
  expect shelf.next_due(:ended) is none
}

test "a removed item leaves nothing behind" {
  var shelf = Shelf<Text, ()>.new()
  id = shelf.add(entry("a", 0, deadline: 9))
  expect shelf.mark_matched(id).key == "a"
  expect shelf.remove(id).is_matched
  expect shelf.held.is_empty() and shelf.by_key.is_empty() and shelf.by_deadline.is_empty()
}
