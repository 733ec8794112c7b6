fn tried(place: Place, shove: Int, order: Int) -> Try {
  Try { place, setup: Setup { ..setup.opening, shove }, order }
}

fn saved(tries: [Try]) -> Map<Text, Try> { Map.of(tries, it => (key_for(it.place, it.setup), it)) }

test "a street's tries come oldest first, in whatever order they're read" {
  tries = [
    tried(:lather, 20, 10), tried(:steam, 9, 1), tried(:lather, 19, 10), tried(:lather, 30, 9),
  ]
  for read in [saved(tries), saved(tries.reversed())] {
    expect on(:lather, read).map(it => Int(it.setup.shove)) == [30, 19, 20]
  }
}

test "a try whose street or dials have been damaged is left out" {
  var damaged = Map<Text, Try>()
  damaged["lather-180-120-12"] = tried(:lather, 13, 1)
  damaged["lather-180-120-14"] = tried(:steam, 14, 2)
  damaged["forgotten-lather-180-120-15"] = tried(:lather, 16, 3)
  expect Place.all.all(place => (on(place, damaged) + forgotten_on(place, damaged)).is_empty())
}

test "forgotten tries are read apart from the others" {
  var both = saved([tried(:lather, 12, 2)])
  both["forgotten-lather-180-120-18"] = tried(:lather, 18, 1)
  expect on(:lather, both) == [tried(:lather, 12, 2)]
  expect forgotten_on(:lather, both) == [tried(:lather, 18, 1)]
  expect forgotten_on(:steam, both).is_empty()
}

test "a new try comes after the others, even if one's order is absurd" {
  expect next_order([], 0) == 1 and next_order([tried(:lather, 2, 7), tried(:lather, 3, 4)], 5) == 8
  expect next_order([tried(:lather, 2, Int.max_value())], 5) == Int.max_value()
}

test "a new try doesn't take the order of one that has been forgotten" {
  expect next_order([], 900) == 900 and next_order([tried(:lather, 2, 7)], 900) == 900
}

// A logbook of Lather Lane, which lists the walks with some shoves and keeps note of others.
fn book_with(listed: [Int], noted: [Int]) -> Logbook {
  var book = Logbook(forgotten: noted.map(entry_with))
  for shove in listed { book.enter(entry_with(shove), []) }

  book
}

fn entry_with(shove: Int) -> Entry {
  Entry(Place.lather.street(), Setup { ..setup.opening, shove })
}

test "trimming removes the tries that a logbook has lost, and nothing of another street's or damaged" {
  var all = saved([tried(:lather, 12, 1), tried(:lather, 19, 2), tried(:steam, 19, 3)])
  all["lather-180-120-20"] = tried(:lather, 21, 4)
  all["forgotten-lather-180-120-15"] = tried(:lather, 15, 5)
  changes = trimming(:lather, all, book_with([12], [15]))
  expect changes.to_remove == ["lather-180-120-19"] and changes.to_save.is_empty()
}

test "trimming moves a forgotten try that still matters, and removes one that no longer does" {
  var all = saved([tried(:lather, 18, 7)])
  all["forgotten-lather-180-120-15"] = tried(:lather, 15, 5)
  changes = trimming(:lather, all, book_with([], [18]))
  expect changes.to_remove == ["lather-180-120-18", "forgotten-lather-180-120-15"]
  expect changes.to_save.keys() == ["forgotten-lather-180-120-18"]
  expect changes.to_save.values() == [tried(:lather, 18, 7)]
}

test "a try that's forgotten a second time keeps its first note" {
  var all = saved([tried(:lather, 18, 7)])
  all["forgotten-lather-180-120-18"] = tried(:lather, 18, 5)
  changes = trimming(:lather, all, book_with([], [18, 18]))
  expect changes.to_remove == ["lather-180-120-18"] and changes.to_save.is_empty()
}
