import test_tabs { BrowserTab, css, wait }
import ../helpers { card, dials, open_on_phone, play_to_card, score, swipe }

with test_tabs

fn scrolled(tab: BrowserTab) -> F64 { -tab.bounding_box(css("main")).y }

test "a swipe that starts on a slider scrolls the page, and leaves the walk alone" {
  set_time_limit(120s)
  tab = open_on_phone()
  tab.tap("Let go")
  wait(1s)
  swipe(tab, "Spring stiffness", 0.9, 0.0, -200.0)
  expect scrolled(tab) > 100.0
  expect dials(tab) == ["18.0°", "12.0 kN/m", "1.2 m/s"] and tab.value("Spring stiffness") == "120"
  wait(10s)
  expect card(tab)[..2] == ["It strolled to the sea!", "That took 15 steps and 7.5 seconds."]

  (before, rewound) = (scrolled(tab), tab.value("Rewind"))
  swipe(tab, "Rewind", 0.1, 0.0, -200.0)
  expect scrolled(tab) > before + 100.0
  expect score(tab) == ["15", "Stroll", "12.0 m"] and tab.value("Rewind") == rewound
}

test "dragging a thumb sideways turns its dial, and takes the tub back to the top" {
  tab = open_on_phone()
  tab.tap("Let go")
  wait(1s)
  swipe(tab, "Spring stiffness", 0.38, 150.0, 0.0)
  expect dials(tab) == ["18.0°", "22.0 kN/m", "1.2 m/s"]
  expect score(tab) == ["0", "—", "0.0 m"] and tab.is_visible("Let go")
}

test "a dial follows a finger as it drags, and a tap on the track sets it" {
  tab = open_on_phone()
  tab.finger_down("Shove", 80.0, 12.0)
  tab.finger_move("Shove", 300.0, 30.0)
  expect dials(tab)[2] == "3.2 m/s"
  tab.finger_up()
  tab.tap("Shove")
  expect dials(tab)[2] == "1.7 m/s"
}

test "after a swipe, the keys and the mouse turn a dial at once" {
  tab = open_on_phone()
  swipe(tab, "Shove", 0.9, 0.0, -100.0)
  tab.press_in("Shove", "right")
  expect dials(tab)[2] == "1.3 m/s"
  tab.point_at("Shove", 2.0, 12.0)
  tab.pointer_down()
  expect dials(tab)[2] == "0.2 m/s"
  tab.pointer_up()
}

test "a second finger that lands on a slider during a scroll doesn't turn it" {
  tab = open_on_phone()
  tab.finger_down(css("canvas"), 20.0, 300.0)
  tab.finger_move(css("canvas"), 20.0, 220.0)
  tab.finger_down("Shove", 200.0, 12.0, finger: 2)
  tab.finger_up(finger: 2)
  tab.finger_up()
  expect scrolled(tab) > 30.0 and dials(tab) == ["18.0°", "12.0 kN/m", "1.2 m/s"]
}

test "a finger can rewind a walk by dragging sideways" {
  tab = open_on_phone()
  play_to_card(tab, 100, 60, 4)
  swipe(tab, "Rewind", 0.5, -120.0, 0.0)
  expect score(tab) == ["0", "—", "0.0 m"] and tab.is_visible("Go again")
}
