import ./gait { Gait }
import ./setup { Setup }
import ./walk { Walk }

// These were found by trying every setup on every street.
const solutions: List<(Place, Gait, Setup)> = [
  (:lather, :stroll, Setup { angle: 230, stiffness: 65, shove: 17 }),
  (:lather, :limp, Setup { angle: 225, stiffness: 120, shove: 8 }),
  (:lather, :gallop, Setup { angle: 155, stiffness: 115, shove: 23 }),
  (:loofah, :stroll, Setup { angle: 205, stiffness: 100, shove: 14 }),
  (:loofah, :limp, Setup { angle: 225, stiffness: 120, shove: 13 }),
  (:loofah, :gallop, Setup { angle: 135, stiffness: 165, shove: 26 }),
  (:plug, :stroll, Setup { angle: 235, stiffness: 65, shove: 28 }),
  (:plug, :limp, Setup { angle: 230, stiffness: 100, shove: 17 }),
  (:plug, :gallop, Setup { angle: 125, stiffness: 210, shove: 30 }),
  (:steam, :stroll, Setup { angle: 215, stiffness: 65, shove: 19 }),
  (:steam, :limp, Setup { angle: 205, stiffness: 115, shove: 6 }),
  (:steam, :gallop, Setup { angle: 175, stiffness: 160, shove: 30 }),
  (:tepid, :stroll, Setup { angle: 220, stiffness: 135, shove: 13 }),
  (:tepid, :limp, Setup { angle: 240, stiffness: 145, shove: 9 }),
  (:tepid, :gallop, Setup { angle: 135, stiffness: 175, shove: 29 }),
  (:last_drop, :stroll, Setup { angle: 220, stiffness: 70, shove: 20 }),
  (:last_drop, :limp, Setup { angle: 235, stiffness: 105, shove: 21 }),
  (:last_drop, :gallop, Setup { angle: 120, stiffness: 160, shove: 24 }),
]

test "every street can be walked to its end in every gait" (place: Place) {
  for wanted in [Gait.stroll, Gait.limp, Gait.gallop] {
    (_, _, setup) =
      solutions.first_where(row => row.0 == place and row.1 == wanted) else panic("none is listed")
    walk = Walk(place.street(), setup)
    expect walk.ending == :arrived and walk.gait() == some(wanted)
  }
}

test "the opening setup walks the first street, and no other" (place: Place) {
  expect (Walk(place.street(), setup.opening).ending == :arrived) == (place == :lather)
}
