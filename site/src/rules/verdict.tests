import ./setup { Setup }
import ./street { Stretch }
import ./streets { Place }
import ./trail

const plain = Street { slope: 0.2, length: 12.0 }

fn said(street: Street, angle: Int, stiffness: Int, shove: Int) -> Text {
  verdict = of(street, Walk(street, Setup { angle, stiffness, shove }))
  "{verdict.headline} {verdict.account}"
}

// The third step of this stroll lands at 2.28 m, on the right boot.
test "a near miss gives the shorter way round" {
  expect said(Street { ..plain, drains: [Stretch { from: 2.205, to: 2.5 }] }, 180, 120, 12)
    == "Down the drain. The right boot landed at 2.3 m. Just 8 cm sooner and it would have been clear."
  expect said(Street { ..plain, crossings: [Stretch { from: 2.315, to: 5.0 }] }, 180, 120, 12)
    .starts_with("It tripped on the curb. The right boot landed at 2.3 m.")
  expect said(Street { ..plain, drains: [Stretch { from: 2.0, to: 2.325 }] }, 180, 120, 12)
    .ends_with("Just 5 cm further and it would have been clear.")
}

test "each other ending has its own words" {
  expect said(plain, 180, 120, 12) == "It strolled to the sea! That took 15 steps and 7.5 seconds."
  expect said(plain, 100, 60, 4).starts_with("It fell on its nose.")
  expect said(plain, 270, 200, 4).starts_with("It toppled backward.")
  expect said(plain, 260, 85, 8).starts_with("It toppled backward.")
  expect said(Street { ..plain, slope: 0.0 }, 230, 160, 5)
    == "It sat down. After 2 steps, it had no speed left."
}

// Quick, mincing walks are the ones that slide furthest. This goes by the picture: is the tub left
// past the water's edge, with its hip under the surface?
test "a failed walk has a word about sliding just if it ends in the water, however it failed" {
  var seen = Set<(Bool, Bool)>()
  for place in [Place.plug, Place.last_drop] {
    street = place.street()
    for stiffness in 120..=180 by 5 {
      for shove in 2..=32 {
        walk = Walk(street, Setup { angle: 100, stiffness, shove })
        hip = walk.tub_at(walk.duration()).body.hip
        has_slid_in =
          walk.ending != :arrived and hip.x > street.shore() and hip.y < street.sea_level()
        expect (of(street, walk).caveat is not none) == has_slid_in
        if walk.ending != :arrived { seen.add((walk.ending is :caught(_, _, _), has_slid_in)) }
      }
    }
  }

  expect seen.size == 4
}

// This goes by the record of contacts and the map's mishap, which are what the player can see.
test "a card never denies a boot that's down ahead of a fall, and never blames one that isn't" {
  var seen = Set<Bool>()
  for place in Place.all {
    street = place.street()
    for angle in [100, 115, 150, 265] {
      for stiffness in [60, 65, 130] {
        for shove in 2..=32 by 3 {
          walk = Walk(street, Setup { angle, stiffness, shove })
          if walk.ending != :fell_forward { continue }
          mishap = trail.of(walk, walk.ended).mishap else panic("a fall is marked")
          is_ahead = walk.contacts.any(contact => contact.lifted is none and contact.x > mishap)
          account = of(street, walk).account
          expect account.contains("front leg") == is_ahead
          expect account.contains("no leg") == not is_ahead
          seen.add(is_ahead)
        }
      }
    }
  }

  expect seen.size == 2
}
