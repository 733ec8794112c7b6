import test_tabs { BrowserTab, css, wait }
import ../helpers { dials, open_on_phone, open_page, score }

with test_tabs

// Points at a place in the picture, in meters from where the tub's first boot stands.
fn point(tab: BrowserTab, x: F64, y: F64) {
  box = tab.bounding_box(css("canvas"))
  scale = box.height / 4.1
  tab.point_at(css("canvas"), box.width * 0.36 + x * scale, box.height * 0.69 - y * scale)
}

test "dragging the knobs turns the dials, as far as they go, until the pointer lifts" {
  tab = open_page()
  point(tab, 0.54, -0.66)
  tab.pointer_down()
  point(tab, 0.7, -0.5)
  tab.pointer_up()
  point(tab, 1.83, 1.3)
  expect dials(tab) == ["25.0°", "12.0 kN/m", "1.2 m/s"]

  tab.pointer_down()
  point(tab, 2.15, 1.0)
  expect dials(tab)[2] == "2.0 m/s"
  point(tab, -1.0, 1.3)
  tab.pointer_up()
  expect dials(tab) == ["25.0°", "12.0 kN/m", "0.2 m/s"]
}

test "a drag that starts elsewhere does nothing" {
  tab = open_page()
  point(tab, 3.0, 0.5)
  tab.pointer_down()
  point(tab, 1.83, 1.3)
  point(tab, 2.3, 1.3)
  expect dials(tab)[2] == "1.2 m/s"
}

test "letting go in the middle of a drag leaves the tub to walk" {
  tab = open_page()
  point(tab, 1.83, 1.3)
  tab.pointer_down()
  tab.press_in("Let go", "enter")
  point(tab, 2.4, 1.3)
  wait(1s)
  expect dials(tab)[2] == "1.2 m/s" and score(tab)[0] == "2"
}

// On this screen a meter is 77 px, so 10 px along the arrow is 0.3 m/s.
test "a finger's nudge of a knob, too short to be told from a scroll, turns the dial as it lifts" {
  tab = open_on_phone()
  tab.finger_down(css("canvas"), 274.0, 127.0)
  tab.finger_move(css("canvas"), 284.0, 127.0)
  expect dials(tab)[2] == "1.2 m/s"
  tab.finger_up()
  expect dials(tab)[2] == "1.5 m/s"
}

test "a finger's nudge of a knob turns nothing if it's interrupted, or if a walk starts first" {
  tab = open_on_phone()
  is_interrupted = each(true, false)
  tab.finger_down(css("canvas"), 274.0, 127.0)
  tab.finger_move(css("canvas"), 284.0, 127.0)
  if is_interrupted {
    tab.cancel_touch()
  } else {
    tab.press_in("Let go", "enter")
    tab.finger_up()
  }

  expect dials(tab)[2] == "1.2 m/s" and tab.is_disabled("Carry it back") == is_interrupted
}
