import test_tabs { css, wait }
import ../helpers { ending, play_through, score }

with test_tabs

test "a tub that falls and slides into the sea is told that it doesn't count" {
  tab = play_through("last_drop", 110, 140, 19)
  expect ending(tab) == [
    "It fell on its nose.",
    "After 22 steps, no leg got out in front in time.",
    "Sliding into the sea doesn't count.",
    "Try a wider leg angle, or stiffer springs.",
  ]

  expect score(tab)[0] == "22" and tab.count(css(".pips .won")) == 0
}

test "the card of one that stays ashore says nothing of sliding" {
  tab = play_through("last_drop", 210, 90, 16)
  wait(1s)
  expect ending(tab).size == 3 and ending(tab)[0] == "It tripped on the curb."
  expect ending(tab)[1].starts_with("The right boot landed at 14.8 m.")
  expect ending(tab)[2] == "A small turn of any dial moves every footprint."
}
