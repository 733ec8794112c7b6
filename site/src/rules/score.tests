import ./setup { Setup }

test "the score turns to the whole walk's gait at the very moment of arrival" {
  walk = Walk(Street { slope: 0.2, length: 12.0 }, Setup { angle: 185, stiffness: 130, shove: 30 })
  expect scored_gait(walk, walk.ended - 1) == some(:stroll)
  expect scored_gait(walk, walk.ended) == some(:gallop)
}
