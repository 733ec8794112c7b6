// A finger that has landed at (100, 100), and asked for 7.
fn asking() -> Finger {
  var finger = landed(100.0, 100.0)
  finger.ask(7)
  finger
}

test "with no finger down, a setting goes straight through, and just once" {
  var finger = away()
  finger.ask(7)
  expect finger.take_setting() == some(7) and finger.take_setting() is none
}

test "a finger's setting waits until it has gone 16 px sideways, and further across than down" {
  for (x, y, is_meant) in [
    (115.0, 100.0, false),
    (116.0, 100.0, true),
    (84.0, 115.0, true),
    (130.0, 70.0, false),
  ] {
    var finger = asking()
    finger.move_to(x, y)
    expect (finger.take_setting() == some(7)) == is_meant
  }
}

test "a finger that lifts without scrolling meant its setting" {
  var finger = asking()
  finger.lift()
  expect finger.take_setting() == some(7)
}

test "what a scrolling finger asks for never goes through, even once it has lifted" {
  var finger = scrolling()
  finger.ask(7)
  finger.move_to(500.0, 0.0)
  expect finger.take_setting() is none
  finger.lift()
  expect finger.take_setting() is none
}
