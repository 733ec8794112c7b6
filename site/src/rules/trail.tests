import ./setup
import ./streets { Place }

fn landing(foot: Foot, x: F64, landed: Int) -> Contact { Contact { foot, x, landed } }

test "a hop is marked, and breaks a stroll into spells" {
  contacts = [
    landing(:left, 0.0, 0),
    landing(:right, 1.0, 500),
    landing(:left, 2.0, 1000),
    landing(:right, 3.0, 1500),
    landing(:left, 4.0, 2000),
    landing(:right, 5.0, 2500),
    landing(:right, 5.5, 3000),
    landing(:left, 4.5, 3500),
  ]

  expect prints(contacts).filter(print => print.misstep is not none).map(print => print.x) == [5.5]
  expect spells(contacts)
    == [Spell { gait: :stroll, from: 4.0, to: 5.0 }, Spell { gait: :stagger, from: 5.0, to: 5.5 }]
}

test "a trail doesn't give away what's still to come" {
  walk = Walk(Place.loofah.street(), setup.opening)
  expect of(walk, 1000).prints.size == 3
  expect of(walk, walk.ended - 1).mishap is none
  expect of(walk, walk.ended).mishap is some(x) and 11.05 <= x < 11.31
}
