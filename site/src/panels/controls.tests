import test_tabs { BrowserTab, css, wait }
import ../helpers { dials, ending, open_on_phone, score, swipe }

with test_tabs

fn scrolled(tab: BrowserTab) -> F64 { -tab.bounding_box(css("main")).y }

test "a swipe that starts on a slider scrolls the page, and leaves the walk alone" {
  set_time_limit(120s)
  tab = open_on_phone()
  tab.tap("Let go")
  wait(1s)
  swipe(tab, "Spring stiffness", 0.9, 0.0, -200.0)
  expect scrolled(tab) > 100.0
  expect dials(tab) == ["18.0°", "12.0 kN/m", "1.2 m/s"] and tab.value("Spring stiffness") == "120"
  wait(10s)
  expect ending(tab)[..2] == ["It strolled to the sea!", "That took 15 steps and 7.5 seconds."]

  (before, rewound) = (scrolled(tab), tab.value("Rewind"))
  swipe(tab, "Rewind", 0.1, 0.0, -200.0)
  expect scrolled(tab) > before + 100.0
  expect score(tab) == ["15", "Stroll", "12.0 m"] and tab.value("Rewind") == rewound
}

test "dragging a thumb sideways turns its dial, and takes the tub back to the top" {
  tab = open_on_phone()
  tab.tap("Let go")
  wait(1s)
  swipe(tab, "Spring stiffness", 0.38, 150.0, 0.0)
  expect dials(tab) == ["18.0°", "22.0 kN/m", "1.2 m/s"]
  expect score(tab) == ["0", "—", "0.0 m"] and tab.is_visible("Let go")
}
