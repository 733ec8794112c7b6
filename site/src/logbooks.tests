import test_tabs { css, wait }
import ./helpers { choose_street, open_page, play, set_dials, tried }

with test_tabs

test "the line by the dials says how a setting ended, once it has been played to its ending" {
  tab = open_page()
  expect tried(tab) == "Not tried yet."
  tab.click("Let go")
  wait(3s)
  expect tried(tab) == ""
  tab.click("Carry it back")
  expect tried(tab) == "Not tried yet."

  play(tab, 180, 120, 12)
  expect tried(tab) == ""
  tab.click("Carry it back")
  expect tried(tab) == "Reached the sea in 7.480 s."
  choose_street(tab, "Loofah Crossing")
  expect tried(tab) == "Not tried yet."
  tab.reload()
  expect tried(tab) == "Reached the sea in 7.480 s."
  tab.type("Shove", "13")
  expect tried(tab) == "Not tried yet."
}

// It arrives at 7.48 s, and its card comes at 8.18 s.
test "a walk is entered at its ending, and not a moment before" {
  tab = open_page()
  for (time, line) in [(7400ms, "Not tried yet."), (7800ms, "Reached the sea in 7.480 s.")] {
    tab.click("Let go")
    wait(time)
    tab.click("Carry it back")
    expect tried(tab) == line
  }
}
