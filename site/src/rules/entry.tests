import ./setup { Notches }
import ./streets { Place }

fn said(street: Street, angle: Int, stiffness: Int, shove: Int) -> Text {
  entry = Entry(street, Setup { angle, stiffness, shove })
  (gait, time) = (entry.gait?.title else "—", entry.time().map(in_seconds) else "no time")
  "{entry.outcome.word()}, {entry.steps}, {gait}, {in_meters(entry.decimeters)}, {time}"
}

test "an entry gives the ending, the score at that ending, and an arrival's time" {
  lather = Place.lather.street()
  expect said(lather, 180, 120, 29) == "sea, 13, Gallop, 12.0 m, 5.990 s"
  expect said(lather, 180, 120, 12) == "sea, 15, Stroll, 12.0 m, 7.480 s"
  expect said(lather, 225, 120, 4) == "drain, 8, Limp, 6.6 m, no time"
  expect said(lather, 100, 60, 4) == "nose, 1, —, 1.2 m, no time"
  expect said(lather, 225, 190, 14).starts_with("backward, 4, ")
  expect said(Place.last_drop.street(), 210, 90, 16).starts_with("curb, ")
  expect outcome_of(:stood_still, 9000).word() == "sitting"
}

test "sliding into the sea is a failure" {
  expect said(Place.last_drop.street(), 110, 140, 19) == "nose, 22, Gallop, 18.8 m, no time"
}

test "the distance is the hip's, to a tenth of a meter and within the street" (
  place: Place,
  notches: Notches,
) {
  (street, setup) = (place.street(), notches.setup())
  walk = Walk(street, setup)
  x = walk.tub_at(walk.ended).body.hip.x.clamp(0.0, street.length)
  expect in_meters(Entry(street, setup).decimeters) == "{x.to_fixed(1)} m"
}

test "a summary says how it ended, with the time or the distance" {
  summaries = [Outcome.sea(7480), :drain, :curb, :nose, :backward, :sitting].map(
    outcome => Entry {
      setup: setup.opening,
      outcome,
      steps: 8,
      gait: none,
      decimeters: 66,
    }.summary()
  )
  expect summaries == [
    "Reached the sea in 7.480 s.",
    "Went down a drain after 6.6 m.",
    "Tripped on a curb after 6.6 m.",
    "Fell on its nose after 6.6 m.",
    "Toppled backward after 6.6 m.",
    "Ended up sitting after 6.6 m.",
  ]
}
