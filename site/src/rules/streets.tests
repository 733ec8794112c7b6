import ./energy { Body }
import ./gait { Gait }
import ./leg { Leg }
import ./motion
import ./setup { Notches, Setup }
import ./vector { Vector }
import ./walk { Walk }

// These were found by trying every setup on every street.
const solutions: List<(Place, Gait, Setup)> = [
  (:lather, :stroll, Setup { angle: 230, stiffness: 65, shove: 17 }),
  (:lather, :limp, Setup { angle: 225, stiffness: 120, shove: 8 }),
  (:lather, :gallop, Setup { angle: 155, stiffness: 115, shove: 23 }),
  (:loofah, :stroll, Setup { angle: 205, stiffness: 100, shove: 14 }),
  (:loofah, :limp, Setup { angle: 225, stiffness: 120, shove: 13 }),
  (:loofah, :gallop, Setup { angle: 135, stiffness: 165, shove: 26 }),
  (:plug, :stroll, Setup { angle: 235, stiffness: 65, shove: 28 }),
  (:plug, :limp, Setup { angle: 230, stiffness: 100, shove: 17 }),
  (:plug, :gallop, Setup { angle: 125, stiffness: 210, shove: 30 }),
  (:steam, :stroll, Setup { angle: 215, stiffness: 65, shove: 19 }),
  (:steam, :limp, Setup { angle: 205, stiffness: 115, shove: 6 }),
  (:steam, :gallop, Setup { angle: 175, stiffness: 160, shove: 30 }),
  (:tepid, :stroll, Setup { angle: 220, stiffness: 135, shove: 13 }),
  (:tepid, :limp, Setup { angle: 240, stiffness: 145, shove: 9 }),
  (:tepid, :gallop, Setup { angle: 135, stiffness: 175, shove: 29 }),
  (:last_drop, :stroll, Setup { angle: 220, stiffness: 70, shove: 20 }),
  (:last_drop, :limp, Setup { angle: 235, stiffness: 105, shove: 21 }),
  (:last_drop, :gallop, Setup { angle: 120, stiffness: 160, shove: 24 }),
]

test "every street can be walked to its end in every gait" (place: Place) {
  for wanted in [Gait.stroll, Gait.limp, Gait.gallop] {
    (_, _, setup) =
      solutions.first_where(row => row.0 == place and row.1 == wanted) else panic("none is listed")
    walk = Walk(place.street(), setup)
    expect walk.ending == :arrived and walk.gait() == some(wanted)
  }
}

test "the opening setup walks the first street, and no other" (place: Place) {
  expect (Walk(place.street(), setup.opening).ending == :arrived) == (place == :lather)
}

test "any setup on any street comes to an honest end" (place: Place, notches: Notches) {
  setup = notches.setup()
  street = place.street()
  walk = Walk(street, setup)
  expect walk.ended < 20_000 and walk.ended < walk.crashed < walk.duration()
  expect walk.contacts.all(contact => street.hazard_at(contact.x) is none)
  if walk.ending == :arrived {
    expect motion.is_afloat(street, walk.tub_at(walk.duration()).body.hip.x)
  }
}

// A spring with its damper, which pushes along its own line and never pulls.
fn thrust(spring: Leg, body: Body, setup: Setup) -> Vector {
  :planted(boot, length) = spring else return Vector {}
  span = (body.hip - boot).length()
  along = (body.hip - boot) / span
  along
    * max(100.0 * F64(setup.stiffness) * (length - span) - 580.0 * body.velocity.dot(along), 0.0)
}

// The energy rule alone would allow a motor that gave less than the springs lose.
test "on its legs, nothing moves the tub but gravity and its springs" (
  place: Place,
  notches: Notches,
) {
  setup = notches.setup()
  walk = Walk(place.street(), setup)
  for time in 2..=Int(walk.ended) by 2 {
    (before, after) = (walk.tub_at(time - 2).body, walk.tub_at(time).body)
    force = thrust(before.left, before, setup)
      + thrust(before.right, before, setup)
      - Vector { y: 784.8 }
    expect (after.velocity - before.velocity - force / 80.0 * 0.002).length() < 1e-12
    expect (after.hip - before.hip - after.velocity * 0.002).length() < 1e-12
  }
}

// The joules in one spring.
fn stored(spring: Leg, body: Body, setup: Setup) -> F64 {
  :planted(boot, length) = spring else return 0.0
  squeeze = length - (body.hip.x - boot.x).hypot(body.hip.y - boot.y)
  if squeeze > 0.0 { 50.0 * F64(setup.stiffness) * squeeze * squeeze } else { 0.0 }
}

// This does its own sums, on the floats that the program really works out.
test "the tub's speed and its springs are always paid for by its shove and its drop" (
  place: Place,
  notches: Notches,
) {
  setup = notches.setup()
  walk = Walk(place.street(), setup)
  shove = 0.4 * F64(setup.shove * setup.shove)
  var before = shove, most_stored = 0.0
  for time in 0..=Int(walk.duration()) by 2 {
    body = walk.tub_at(time).body
    (across, up) = (body.velocity.x, body.velocity.y)
    springs = stored(body.left, body, setup) + stored(body.right, body, setup)
    now = 40.0 * (across * across + up * up) + springs - 784.8 * (1.0 - body.hip.y)
    expect now <= shove + 1e-9 and now <= before + 1e-9
    expect time > 0 or now.is_near(shove, 1e-9)
    before = now
    most_stored = max(most_stored, springs)
  }

  expect most_stored > 1.0
}
