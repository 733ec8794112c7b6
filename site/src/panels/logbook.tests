import test_tabs { css, wait }
import ../helpers {
  choose_street, dials, listed, narrow_to, nose_dives, open_and_play_to_end, open_page,
  open_with_tries, play_to_card, rows, score, seven_tries, tried,
}

with test_tabs

const how_to_start = "No entries yet. Let go and play a walk to its end, and it's entered here."

test "the list is empty until a walk is played to its end, and has one entry for a setting" {
  tab = open_page()
  expect rows(tab).is_empty() and tab.is_visible(how_to_start)
  tab.click("Let go")
  wait(3s)
  expect rows(tab).is_empty()
  tab.click("Carry it back")
  expect rows(tab).is_empty() and tab.is_visible(how_to_start)

  for _ in 0..2 { play_to_card(tab, 180, 120, 12) }
  expect rows(tab) == ["18.0 / 12.0 / 1.2 sea 15 Stroll 12.0 m 7.480 s"]
  choose_street(tab, "Loofah Crossing")
  expect rows(tab).is_empty() and tab.is_visible(how_to_start)
}

test "the list has arrivals quickest first, and then failures furthest first" {
  set_time_limit(120s)
  tab = open_page()
  for (angle, stiffness, shove) in seven_tries { play_to_card(tab, angle, stiffness, shove) }
  expect tab.texts(css(".entries thead th"))
    == ["Dials", "Ended", "Steps", "Gait", "Distance", "Time"]
  expect rows(tab) == [
    "18.0 / 12.0 / 2.9 sea 13 Gallop 12.0 m 5.990 s",
    "18.0 / 12.0 / 1.2 sea 15 Stroll 12.0 m 7.480 s",
    "22.5 / 12.0 / 0.4 drain 8 Limp 6.6 m",
    "18.0 / 12.0 / 1.9 drain 7 Stroll 6.3 m",
    "22.5 / 12.0 / 1.4 drain 7 Limp 6.2 m",
    "22.5 / 12.0 / 1.6 drain 7 Limp 6.2 m",
    "10.0 / 6.0 / 0.4 nose 1 — 1.2 m",
  ]
}

test "it can be narrowed to any one gait, failures included" {
  tab = open_with_tries(seven_tries)
  narrow_to(tab, "Stroll")
  expect listed(tab) == ["18.0 / 12.0 / 1.2", "18.0 / 12.0 / 1.9"]
  narrow_to(tab, "Limp")
  expect listed(tab) == ["22.5 / 12.0 / 0.4", "22.5 / 12.0 / 1.4", "22.5 / 12.0 / 1.6"]
  narrow_to(tab, "Stagger")
  expect rows(tab).is_empty() and tab.has_text(css(".entries"), "No staggers yet. Play a walk")
  narrow_to(tab, "All")
  expect rows(tab).size == 7
}

test "a narrowed list stays so from street to street" {
  set_time_limit(120s)
  tab = open_page("/?street=loofah")
  for (angle, stiffness, shove) in [(115, 130, 23), (225, 120, 13), (180, 120, 12)] {
    play_to_card(tab, angle, stiffness, shove)
  }

  limp = "22.5 / 12.0 / 1.3 sea 17 Limp 14.0 m 9.594 s"
  expect rows(tab)
    == [limp, "11.5 / 13.0 / 2.3 nose 17 Gallop 14.0 m", "18.0 / 12.0 / 1.2 drain 13 Stroll 10.9 m"]

  narrow_to(tab, "Limp")
  choose_street(tab, "Lather Lane")
  expect tab.texts(css(".logbook [aria-pressed=true]")) == ["Limp"]
  expect rows(tab).is_empty() and tab.has_text(css(".entries"), "No limps yet.")
  choose_street(tab, "Loofah Crossing")
  expect rows(tab) == [limp]
}

test "a tub that slides into the sea is entered as a failure, with the score at its fall" {
  tab = open_and_play_to_end("last_drop", 110, 140, 19)
  expect rows(tab) == ["11.0 / 14.0 / 1.9 nose 22 Gallop 18.8 m"]
  expect score(tab) == ["22", "Gallop", "18.8 m"]
}

test "choosing a row, by pointer or keyboard, sets the dials and doesn't let go" {
  tab = open_with_tries(seven_tries)

  // This is the far end of the last row.
  (list, row) = (tab.bounding_box(css(".entries")), tab.bounding_box(css("tr", showing: "nose")))
  tab.point_at(css(".entries"), list.width - 20.0, row.y - list.y + 10.0)
  tab.pointer_down()
  tab.pointer_up()
  expect dials(tab) == ["10.0°", "6.0 kN/m", "0.4 m/s"]
    and tried(tab) == "Fell on its nose after 1.2 m."

  tab.press_in("Set the dials to 22.5 / 12.0 / 1.6", "enter")
  wait(1s)
  expect dials(tab) == ["22.5°", "12.0 kN/m", "1.6 m/s"] and tab.is_visible("Let go")
  expect tab.texts(css(".entries [aria-current]")) == ["22.5 / 12.0 / 1.6"]
}

test "choosing the row that's being walked turns no dial, so the walk goes on" {
  tab = open_with_tries(seven_tries)
  tab.click("Let go")
  wait(2s)
  tab.click("Set the dials to 18.0 / 12.0 / 1.2")
  expect score(tab)[0] == "4"
}

// These have the widest words: "backward", "Stagger" and a time of over ten seconds.
test "the whole of each row can be read while the dials are in sight, on a phone and a laptop" {
  tab = open_with_tries([(225, 190, 14), (100, 140, 4), (245, 115, 2)])
  for (width, height) in [(360, 640), (1280, 720)] {
    tab.resize(width, height)
    tab.scroll_by(css("h1"), 0.0, 5000.0)
    (controls, list) = (tab.bounding_box(css(".controls")), tab.bounding_box(css(".entries")))
    for box in [controls, list] { expect box.y >= 0.0 and box.y + box.height <= F64(height) }
    expect not controls.overlaps(list) and rows(tab).size == 3
    expect not tab.overflows_horizontally(
      css("html, .entries, .entries th, .entries td:not(:first-child)")
    )
    expect tab.bounding_boxes(css(".entries button"))[0].width
      < tab.bounding_boxes(css(".entries td"))[0].width
  }
}

// Only the rows in view are drawn.
test "the keyboard reaches rows far down the list, and on a phone brings a mark out from under the dials" {
  set_time_limit(120s)
  tab = open_with_tries(nose_dives(45))
  tab.resize(360, 560)
  tab.focus(css(".mark[tabindex='0']"))
  var reached = Set<Text>()
  for _ in 0..50 {
    tab.press("tab")
    wait(100ms)
    for row in tab.texts(css(".entries button:focus")) { reached.add(row) }
    if reached.size == 45 { break }
  }

  expect reached.size == 45
  tab.focus(css(".mark[tabindex='0']"))
  expect not tab.bounding_box(css(":focus")).overlaps(tab.bounding_box(css(".controls")))
}
