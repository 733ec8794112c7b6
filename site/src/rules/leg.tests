const hip = Vector { y: 0.9 }
const standing: Leg = :planted(Vector {}, 1.0)

test "a squeezed spring pushes along itself, harder on the way down than on the way up" {
  expect standing.push(hip, Vector {}, 10_000.0).y.is_near(1000.0, 1e-6)
  expect standing.push(hip, Vector { y: -1.0 }, 10_000.0).y.is_near(1580.0, 1e-6)
  expect standing.push(hip, Vector { x: 3.0 }, 10_000.0).x == 0.0
}

test "a leg never pulls the tub down, and does nothing in the air" {
  expect standing.push(hip, Vector { y: 5.0 }, 10_000.0).length() == 0.0
  expect Leg.reaching(0.0).push(hip, Vector {}, 10_000.0).length() == 0.0
}

test "a leg that has lifted waits until the other foot lands, and then swings out to the angle" {
  high = Vector { x: 0.5, y: 1.0 }
  var leg = standing
  for _ in 0..100 { leg = leg.later(high, 0.01, 0.25, false) }
  expect leg is :trailing(_, _, _) and leg.boot(high, 0.3).x < high.x

  leg = leg.later(high, 0.01, 0.25, true)
  while not leg.can_land() { leg = leg.later(high, 0.01, 0.25, true) }
  expect (leg.boot(high, 0.3) - Vector { x: 0.79552, y: 0.04466 }).length() < 1e-5
}
