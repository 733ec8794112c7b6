fn tried(place: Place, shove: Int, order: Int) -> Try {
  Try { place, setup: Setup { ..setup.opening, shove }, order }
}

fn saved(tries: [Try]) -> Map<Text, Try> { Map.of(tries, it => (key_for(it.place, it.setup), it)) }

test "a street's tries come oldest first, in whatever order they're read" {
  tries = [
    tried(:lather, 20, 10), tried(:steam, 9, 1), tried(:lather, 19, 10), tried(:lather, 30, 9),
  ]
  for read in [saved(tries), saved(tries.reversed())] {
    expect on(:lather, read).map(it => Int(it.setup.shove)) == [30, 19, 20]
  }
}

test "a try whose street or dials have been damaged is left out" {
  var damaged = Map<Text, Try>()
  damaged["lather-180-120-12"] = tried(:lather, 13, 1)
  damaged["lather-180-120-14"] = tried(:steam, 14, 2)
  damaged["forgotten-lather-180-120-15"] = tried(:lather, 16, 3)
  expect Place.all.all(place => (on(place, damaged) + forgotten_on(place, damaged)).is_empty())
}

test "forgotten tries are read apart from the others" {
  var both = saved([tried(:lather, 12, 2)])
  both["forgotten-lather-180-120-18"] = tried(:lather, 18, 1)
  expect on(:lather, both) == [tried(:lather, 12, 2)]
  expect forgotten_on(:lather, both) == [tried(:lather, 18, 1)]
  expect forgotten_on(:steam, both).is_empty()
}

test "a new try comes after the others, even if one's order is absurd" {
  expect next_order([], 0) == 1 and next_order([tried(:lather, 2, 7), tried(:lather, 3, 4)], 5) == 8
  expect next_order([tried(:lather, 2, Int.max_value())], 5) == Int.max_value()
}

test "a new try doesn't take the order of one that has been forgotten" {
  expect next_order([], 900) == 900 and next_order([tried(:lather, 2, 7)], 900) == 900
}
