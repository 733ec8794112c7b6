import test_tabs { BrowserTab, becomes_true, css, wait }
import ../helpers { card, open_and_play_to_end, open_page, score, set_dials }
import ../rules/setup { Setup }
import ../rules/streets { Place }
import ../rules/walk { Walk }

with test_tabs

// The opening stroll lands at 0.27, 0.71, 1.22, 1.72, 2.24, 2.74 and 3.26 seconds.
test "a paused walk stands still, and then goes on" {
  tab = open_page()
  expect tab.is_disabled("Play")
  tab.click("Let go")
  wait(1s)
  tab.click("Pause")
  wait(2s)
  expect score(tab)[0] == "2" and tab.is_disabled("Rewind")
  tab.click("Play")
  wait(1200ms)
  expect score(tab)[0] == "4"
}

test "the speed changes how soon the steps come, but not the walk" {
  tab = open_page()
  tab.click("Slow motion")
  tab.click("Let go")
  wait(2s)
  expect score(tab)[0] == "1"
  tab.click("Fast forward")
  wait(3s)
  expect card(tab)[1] == "That took 15 steps and 7.5 seconds."
}

test "rewinding takes every figure back, and replaying wins no second stamp" {
  tab = open_page()
  tab.click("Fast forward")
  tab.click("Let go")
  wait(4s)
  tab.type("Rewind", "3000")
  wait(1s)
  expect score(tab)[..2] == ["6", "Stroll"] and tab.count(css(".now .print")) == 7
  expect card(tab).is_empty()
  tab.click("Play")
  wait(3s)
  expect card(tab)[2] == "New stamp! That's 1 of 18."

  tab.click("Play")
  wait(400ms)
  expect score(tab)[0] == "2"
}

test "a try that was rewound still leaves its whole trail" {
  tab = open_page()
  tab.click("Fast forward")
  tab.click("Let go")
  wait(3s)
  tab.type("Rewind", "0")
  tab.click("Carry it back")
  expect tab.count(css(".last .print")) == 16
}

// It lasts 9.012 s with its tumble, which is between two of the slider's notches.
test "a walk that was wound on to its end is replayed by Play" {
  tab = open_and_play_to_end("lather", 185, 130, 30)
  tab.press_in("Rewind", "home")
  tab.press_in("Rewind", "end")
  tab.click("Play")
  expect score(tab)[0] == "0"
}

// These walks end 0, 2, 4 and so on to 18 ms past a notch.
test "the slider reaches the moment at which playing stops, however long the walk" {
  set_time_limit(120s)
  tab = open_page("/?angle=100&stiffness=60")
  tab.click("Fast forward")
  for shove in [17, 13, 12, 23, 11, 5, 22, 16, 10, 19] {
    tab.type("Shove", "{shove}")
    tab.click("Let go")
    expect becomes_true(3s, () => tab.is_visible("Play"))
    stopped = tab.attribute("Rewind", "aria-valuetext")
    tab.press_in("Rewind", "home")
    expect tab.attribute("Rewind", "aria-valuetext") == some("0.00 seconds")
    tab.press("end")
    expect tab.attribute("Rewind", "aria-valuetext") == stopped
  }
}

// All that the slider tells assistive software.
fn told(tab: BrowserTab) -> List<Text?> {
  ["aria-label", "aria-valuetext", "min", "max", "step", "disabled"].map(
    name => tab.attribute("Rewind", name)
  ) + [some(tab.value("Rewind"))]
}

fn pause_after(tab: BrowserTab, time: Duration) {
  tab.click(css(".go"))
  wait(time)
  tab.click("Pause")
}

test "the slider is the same for a fall and for an arrival, until play reaches the ending" {
  tab = open_page()
  set_dials(tab, 100, 60, 5)
  pause_after(tab, 500ms)
  of_fall = told(tab)
  set_dials(tab, 180, 120, 13)
  pause_after(tab, 500ms)
  expect told(tab) == of_fall and tab.is_disabled("Rewind")

  tab.click("Play")
  expect becomes_true(8s, () => tab.is_enabled("Rewind"))
  expect tab.attribute("Rewind", "min") == some("0")
  expect tab.attribute("Rewind", "max") == some("10460")
  expect 7440 <= (tab.value("Rewind").to_int() else 0) <= 7560
}

// These arrive, go down a drain, trip on a curb, topple backward, fall on the nose and slide into
// the sea. What the slider should tell is worked out from the clock alone.
test "however a walk will end, until then its slider tells only how long it has played" {
  set_time_limit(120s)
  (place, angle, stiffness, shove) = each(
    (Place.lather, 180, 120, 29),
    (Place.lather, 225, 120, 14),
    (Place.last_drop, 210, 90, 16),
    (Place.lather, 225, 190, 14),
    (Place.steam, 265, 60, 3),
    (Place.loofah, 115, 130, 23),
  )

  ended = Walk(place.street(), Setup { angle, stiffness, shove }).ended
  tab = open_page("/?street={place.name}&angle={angle}&stiffness={stiffness}&shove={shove}")
  var expected = told(tab)
  tab.click("Fast forward")

  // Going again hides the ending again.
  for _ in 0..2 {
    tab.click(css(".go"))
    for played in 0..Int(ended) by 900 {
      expected[1] = "{(F64(played) / 1000.0).to_fixed(2)} seconds"
      expect told(tab) == expected
      wait(300ms)
    }

    expect becomes_true(1s, () => tab.is_enabled("Rewind"))
  }
}
