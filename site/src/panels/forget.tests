import test_tabs { BrowserTab, becomes_true, css, wait }
import ../helpers {
  choose_street, dials, listed, narrow_to, nose_dives, open_page, open_with_tries, play_to_card,
  reload_and_wait, score, set_dials, seven_tries, tried,
}

with test_tabs

// Presses the button, and returns its question.
fn ask(tab: BrowserTab) -> Text {
  tab.click("Forget these")
  tab.texts(css("dialog h2")).join("")
}

fn forget(tab: BrowserTab) {
  tab.click("Forget these")
  tab.click("Forget")
}

test "it asks first, and forgetting leaves the dials and the footprints" {
  tab = open_page()
  expect tab.is_disabled("Forget these")
  play_to_card(tab, 100, 60, 4)
  tab.click("Carry it back")
  prints = tab.count(css(".last .print"))
  expect ask(tab) == "Forget 1 entry on Lather Lane?"
  tab.click("Cancel")
  expect listed(tab) == ["10.0 / 6.0 / 0.4"]
  expect ask(tab) == "Forget 1 entry on Lather Lane?"
  tab.press("escape")
  expect listed(tab) == ["10.0 / 6.0 / 0.4"] and tab.count(css("dialog")) == 0
  expect tab.count(css(".mark")) == 1

  forget(tab)
  expect tab.has_text(css(".entries"), "No entries yet. Let go and play a walk to its end")
  expect tab.count(css(".mark")) == 0 and tab.is_disabled("Forget these")
  expect dials(tab) == ["10.0°", "6.0 kN/m", "0.4 m/s"] and tried(tab) == "Not tried yet."
  expect tab.count(css(".last .print")) == prints and prints > 0
}

test "a narrowed list forgets just its own gait, and stays narrowed" {
  set_time_limit(120s)
  tab = open_page()
  for (angle, stiffness, shove) in seven_tries { play_to_card(tab, angle, stiffness, shove) }
  narrow_to(tab, "Stagger")
  expect tab.is_disabled("Forget these")
  narrow_to(tab, "Limp")
  expect ask(tab) == "Forget 3 entries on Lather Lane?"
  tab.click("Forget")
  expect listed(tab).is_empty() and tab.texts(css(".logbook [aria-pressed=true]")) == ["Limp"]
  narrow_to(tab, "All")
  for _ in 0..2 {
    expect tab.count(css(".mark")) == 2
    expect listed(tab)
      == ["18.0 / 12.0 / 2.9", "18.0 / 12.0 / 1.2", "18.0 / 12.0 / 1.9", "10.0 / 6.0 / 0.4"]
    reload_and_wait(tab)
  }
}

test "sweeping out the staggers takes one that arrived, and leaves a walk with no gait" {
  set_time_limit(120s)
  tab = open_page()
  for (angle, stiffness, shove) in [(100, 140, 4), (200, 180, 15), (100, 60, 4)] {
    play_to_card(tab, angle, stiffness, shove)
  }

  narrow_to(tab, "Stagger")
  expect ask(tab) == "Forget 2 entries on Lather Lane?"
  tab.click("Forget")
  narrow_to(tab, "All")
  expect listed(tab) == ["10.0 / 6.0 / 0.4"]
}

test "a forgotten setting is entered afresh, as the newest" {
  set_time_limit(120s)
  tab = open_page()
  for shove in [14, 16] { play_to_card(tab, 225, 120, shove) }
  expect listed(tab) == ["22.5 / 12.0 / 1.4", "22.5 / 12.0 / 1.6"]
  forget(tab)
  for shove in [16, 14] { play_to_card(tab, 225, 120, shove) }
  for _ in 0..2 {
    expect listed(tab) == ["22.5 / 12.0 / 1.6", "22.5 / 12.0 / 1.4"]
    reload_and_wait(tab)
  }
}

test "other streets keep their entries" {
  set_time_limit(120s)
  tab = open_page("/?street=loofah")
  play_to_card(tab, 180, 120, 12)
  choose_street(tab, "Lather Lane")
  play_to_card(tab, 180, 120, 19)
  play_to_card(tab, 100, 60, 4)
  expect ask(tab) == "Forget 2 entries on Lather Lane?"
  tab.click("Forget")
  expect listed(tab).is_empty()
  choose_street(tab, "Loofah Crossing")
  expect listed(tab) == ["18.0 / 12.0 / 1.2"] and ask(tab) == "Forget 1 entry on Loofah Crossing?"
}

test "a walk that's entered while the question is up stays" {
  tab = open_page()
  play_to_card(tab, 100, 60, 4)
  set_dials(tab, 225, 120, 14)
  tab.click("Real speed")
  tab.click("Let go")
  wait(1s)
  expect ask(tab) == "Forget 1 entry on Lather Lane?"
  wait(5s)
  expect tab.texts(css("dialog h2")) == ["Forget 1 entry on Lather Lane?"]
  tab.click("Forget")
  expect listed(tab) == ["22.5 / 12.0 / 1.4"]
}

test "another tab doesn't bring back what's forgotten" {
  set_time_limit(120s)
  (first, second) = (open_page(), open_page())
  play_to_card(first, 100, 60, 4)
  play_to_card(first, 225, 120, 14)
  expect listed(second) == ["22.5 / 12.0 / 1.4", "10.0 / 6.0 / 0.4"]
  forget(first)
  play_to_card(second, 180, 120, 19)
  for tab in [first, second] {
    expect listed(tab) == ["18.0 / 12.0 / 1.9"]
    reload_and_wait(tab)
    expect listed(tab) == ["18.0 / 12.0 / 1.9"]
  }
}

// Two tabs that enter walks at the same moment can leave 201 saved, and the oldest isn't listed.
test "a full logbook is forgotten whole, and one that was pushed out doesn't come back" {
  set_time_limit(120s)
  tab = open_with_tries(nose_dives(each(200, 201)))
  expect listed(tab).size < 200 and ask(tab) == "Forget 200 entries on Lather Lane?"
  tab.click("Forget")
  for _ in 0..2 {
    expect tab.has_text(css(".entries"), "No entries yet.") and tab.is_disabled("Forget these")
    reload_and_wait(tab)
  }
}

test "stamps and best times stay, and their walks stay forgotten until they're played again" {
  set_time_limit(120s)
  tab = open_page()
  for shove in [12, 15, 18] { play_to_card(tab, 180, 120, shove) }
  expect ask(tab) == "Forget 3 entries on Lather Lane?"
    and tab.is_visible("Your stamps and best times stay.")
  tab.click("Forget")
  for _ in 0..2 {
    expect listed(tab).is_empty()
    expect tab.texts(css(".stamp.won, .best")) == ["Stroll", "best 7.266 s"]
    reload_and_wait(tab)
  }

  expect tried(tab) == "Not tried yet." and listed(open_page()).is_empty()
  tab.click("Fast forward")
  tab.click("Watch your stroll again")
  wait(4s)
  expect listed(tab) == ["18.0 / 12.0 / 1.2"] and tab.texts(css(".best")) == ["best 7.266 s"]
  play_to_card(tab, 180, 120, 18)
  expect listed(tab) == ["18.0 / 12.0 / 1.8", "18.0 / 12.0 / 1.2"] and tab.count(css(".prize")) == 0

  forget(tab)
  reload_and_wait(tab)
  expect listed(tab).is_empty() and tab.texts(css(".best")) == ["best 7.266 s"]
}

test "a forgotten best time can be beaten, and is then no longer saved" {
  tab = open_with_tries([(180, 120, 15)])
  forget(tab)
  expect tab.stored_file("logbook/forgotten-lather-180-120-15") is not none
  play_to_card(tab, 180, 120, 18)
  expect tab.has_text(css(".walk-card"), "New best stroll")
  forget(tab)
  expect tab.stored_file("logbook/forgotten-lather-180-120-15") is none
  expect tab.texts(css(".best")) == ["best 7.266 s"]
}

test "a walk goes on through forgetting and is entered at its ending, but not by a replay" {
  set_time_limit(120s)
  tab = open_with_tries([(180, 120, 12)])
  tab.click("Let go")
  wait(1s)
  forget(tab)
  wait(1s)
  expect score(tab)[0] == "4" and listed(tab).is_empty()
  tab.click("Fast forward")
  wait(4s)
  expect listed(tab) == ["18.0 / 12.0 / 1.2"]

  forget(tab)
  tab.click("Play")
  wait(1s)
  expect tab.count(css(".walk-card")) == 0
  wait(3s)
  expect tab.count(css(".walk-card")) == 1 and listed(tab).is_empty()
}

test "a setting that another tab forgets and plays again while the question is up stays" {
  set_time_limit(120s)
  (first, second) = (open_page(), open_page())
  play_to_card(first, 100, 60, 4)
  expect ask(first) == "Forget 1 entry on Lather Lane?"
  forget(second)
  play_to_card(second, 100, 60, 4)
  first.click("Forget")
  for tab in [first, second] { expect listed(tab) == ["10.0 / 6.0 / 0.4"] }
}

test "two tabs that are asking at once each forget their own, while a third enters a walk" {
  set_time_limit(120s)
  first = open_with_tries(seven_tries)
  (second, third) = (open_page(), open_page())
  wait(100ms)
  narrow_to(second, "Stroll")
  expect ask(first) == "Forget 7 entries on Lather Lane?"
  expect ask(second) == "Forget 2 entries on Lather Lane?"
  set_dials(third, 180, 120, 15)
  third.click("Fast forward")
  third.click("Let go")
  wait(1s)
  second.click("Forget")
  wait(3s)
  first.click("Forget")
  for tab in [first, second, third] {
    reload_and_wait(tab)
    expect listed(tab) == ["18.0 / 12.0 / 1.5"] and tab.has_text(css(".goal"), "best 5.990 s")
  }
}

test "the button and its question work by keyboard, and the focus stays in the logbook" {
  tab = open_with_tries(seven_tries)
  tab.press_in("All", "shift+tab")
  tab.press("enter")
  expect tab.is_focused("Cancel")

  // The page's shortcuts don't work behind the question.
  tab.press("g")
  tab.press("enter")
  expect listed(tab).size == 7 and tab.is_focused("Forget these") and tab.is_visible("Let go")

  tab.press("space")
  tab.press("tab")
  tab.press("enter")
  expect listed(tab).is_empty() and tab.texts(css(":focus")) == ["Logbook"]
  tab.press("tab")
  expect tab.is_focused("All")
}

test "the button and its question fit a phone" {
  tab = open_page("/?street=last_drop")
  play_to_card(tab, 100, 60, 4)
  tab.resize(360, 640)
  expect ask(tab) == "Forget 1 entry on Last Drop Street?"
  wait(1s)
  for box in tab.bounding_boxes(css(".forget, dialog, dialog button")) {
    expect box.x >= 0.0 and box.x + box.width <= 360.0
    expect box.y >= 0.0 and box.y + box.height <= 640.0
  }

  expect not tab.overflows_horizontally(css("html, dialog, .logbook header"))
}

// On a phone, the question's Forget can come up just where the button was.
test "a double click on the button doesn't agree to anything" {
  tab = open_with_tries(seven_tries)
  tab.resize(360, 740)
  tab.click("Forget these")
  wait(1s)
  answer = tab.bounding_box("Forget")
  tab.click("Cancel")
  tab.scroll_by(css(".logbook h2"), 0.0, tab.bounding_box("Forget these").y - answer.y)
  wait(1s)
  expect tab.bounding_box("Forget these").overlaps(answer)
  tab.double_click("Forget these")
  wait(1s)
  expect tab.texts(css("dialog h2")) == ["Forget 7 entries on Lather Lane?"]
}

// This walk limps into the drain, a little after three seconds.
test "neither the button nor the rest of the page gives away a walk that hasn't ended" {
  tab = open_page("/?angle=225&stiffness=120&shove=14")
  narrow_to(tab, "Limp")
  signs = css(".walk-card, .mark, .entries button, .best, .forget:enabled, .replay input:enabled")
  always(
    () => tab.count(signs) == 0,
    () => {
      tab.click("Let go")
      wait(3s)
    },
  )

  wait(3s)
  expect tab.count(signs) == 5
}

test "if the browser's storage is full, failures can be forgotten, and no best time is lost" {
  tab = open_with_tries(seven_tries)
  narrow_to(tab, "Gallop")
  forget(tab)
  tab.set_storage_full(true)
  narrow_to(tab, "Limp")
  forget(tab)
  reload_and_wait(tab)
  expect listed(tab) == ["18.0 / 12.0 / 1.2", "18.0 / 12.0 / 1.9", "10.0 / 6.0 / 0.4"]

  forget(tab)
  expect becomes_true(1s, () => tab.has_text(css("body"), "couldn't be saved"))
  reload_and_wait(tab)
  expect tab.texts(css(".best")) == ["best 7.480 s", "best 5.990 s"]
}
