import test_tabs { BrowserTab, css, wait }
import ../helpers {
  card, choose_street, dials, open_and_play_to_end, open_page, score, set_dials, stamps_won,
}
import ../rules/streets { Place }

with test_tabs

test "reaching the sea wins a stamp once, which outlasts a reload" {
  tab = open_page()
  tab.click("Let go")
  wait(7s)
  expect stamps_won(tab).is_empty() and card(tab).is_empty()
  wait(2s)
  expect card(tab) == [
    "It strolled to the sea!",
    "That took 15 steps and 7.5 seconds.",
    "New stamp! That's 1 of 18.",
    "Can you make it limp? Try long strides.",
  ]

  tab.click("Go again")
  wait(9s)
  expect card(tab).size == 3 and not card(tab).has("New stamp! That's 1 of 18.")
  tab.reload()
  expect stamps_won(tab) == ["Stroll"] and tab.count(css(".pips .won")) == 1
}

test "the next street starts afresh, and a drain there wins nothing" {
  tab = open_page()
  tab.click("Let go")
  wait(9s)
  tab.click("On to Loofah Crossing")
  expect score(tab) == ["0", "—", "0.0 m"] and card(tab).is_empty()
  tab.click("Let go")
  wait(9s)
  expect card(tab)[0] == "Down the drain." and stamps_won(tab).is_empty()
}

test "leaving a street halfway down wins nothing on either" {
  tab = open_page()
  tab.click("Let go")
  wait(7s)
  choose_street(tab, "Steam Hill")
  wait(3s)
  expect tab.count(css(".pips .won")) == 0 and card(tab).is_empty()
}

// It arrives at 7.48 s, and slides for over half a second more before the splash.
test "a stamp is won at the line, so leaving before the splash doesn't lose it" {
  tab = open_page()
  tab.click("Let go")
  wait(7800ms)
  tab.click("Carry it back")
  expect stamps_won(tab) == ["Stroll"]
}

test "a stamp plays its walk again" {
  tab = open_page()
  set_dials(tab, 155, 115, 23)
  tab.click("Let go")
  wait(8s)
  set_dials(tab, 270, 200, 4)
  tab.click("Watch your gallop again")
  wait(8s)
  expect dials(tab) == ["15.5°", "11.5 kN/m", "2.3 m/s"]
  expect card(tab)[0] == "It galloped to the sea!"
}

// How many stamps each street's tab says that it has.
fn tallies(tab: BrowserTab) -> List<Text?> {
  Place.all.map(place => tab.attribute(css("#street-{place.name} + .pips"), "aria-label"))
}

test "a stamp goes to the street that was walked, and to no other" {
  tab = open_and_play_to_end("steam", 215, 65, 19)
  expect card(tab)[2..] == ["New stamp! That's 1 of 18.", "Can you make it limp? Try long strides."]
  expect stamps_won(tab) == ["Stroll"]
  expect tallies(tab) == [0, 0, 0, 1, 0, 0].map(count => some("{count} of 3 stamps"))
  choose_street(tab, "Lather Lane")
  expect stamps_won(tab).is_empty()
}

test "a stamp on a later street plays its own walk again" {
  tab = open_and_play_to_end("steam", 175, 160, 30)
  set_dials(tab, 270, 200, 4)
  tab.click("Watch your gallop again")
  wait(4s)
  expect dials(tab) == ["17.5°", "16.0 kN/m", "3.0 m/s"]
  expect card(tab)[0] == "It galloped to the sea!" and score(tab)[2] == "16.0 m"
}

test "a stagger to the sea is told why it has no stamp" {
  tab = open_and_play_to_end("lather", 190, 165, 6)
  expect card(tab)[0] == "It staggered to the sea!" and stamps_won(tab).is_empty()
  expect card(tab)[2] == "No gait lasted for most of the way, so there's no stamp."
}

test "two tabs that win at once keep both stamps" {
  set_time_limit(120s)
  (first, second) = (open_page(), open_page())
  set_dials(second, 225, 120, 8)
  first.click("Let go")
  second.click("Let go")
  wait(11s)
  expect stamps_won(first) == ["Stroll", "Limp"] and stamps_won(second) == ["Stroll", "Limp"]
}

// This walk has a jump in it.
test "a stamp stays, even if its walk wouldn't win it today" {
  tab = open_page("/?street=loofah")
  stamp = `{"place":"loofah","gait":"gallop","setup":{"angle":155,"stiffness":195,"shove":30}}`
  tab.store(:local, "album", `{"stamps":[` + stamp + "]}")
  tab.reload()
  tab.click("Watch your gallop again")
  wait(7s)
  expect card(tab)[0] == "It staggered to the sea!" and stamps_won(tab) == ["Gallop"]
}

test "a damaged album starts empty" {
  tab = open_page()
  tab.store(:local, "album", `{"stamps":[{"place":"atlantis"}]}`)
  tab.reload()
  expect stamps_won(tab).is_empty() and tab.is_visible("Let go")
}

test "an unreadable stamp costs only itself, before and after the next win" {
  tab = open_page()
  limp = `{"place":"lather","gait":"limp","setup":{"angle":225,"stiffness":120,"shove":8}}`
  gallop = `{"place":"steam","gait":"gallop","setup":{"angle":175,"stiffness":160,"shove":30}}`
  tab.store(:local, "album", `{"stamps":[` + limp + `,{"place":"atlantis"},` + gallop + "]}")
  tab.reload()
  expect stamps_won(tab) == ["Limp"]
  expect tallies(tab) == [1, 0, 0, 1, 0, 0].map(count => some("{count} of 3 stamps"))

  tab.click("Fast forward")
  tab.click("Let go")
  wait(4s)
  expect card(tab)[2] == "New stamp! That's 3 of 18."
  tab.reload()
  expect stamps_won(tab) == ["Stroll", "Limp"]
  choose_street(tab, "Steam Hill")
  expect stamps_won(tab) == ["Gallop"]
}

test "pointing at a missing stamp gives a hint" {
  tab = open_page()
  tab.hover(css(".stamp", text: "Gallop"))
  wait(500ms)
  expect tab.is_visible("Try short strides on stiff springs.")
}

test "reaching a missing stamp with the keyboard gives a hint" {
  tab = open_page()
  tab.focus(css("[role=tabpanel]"))
  tab.press("tab")
  wait(500ms)
  expect tab.is_visible("Try middling strides on softer springs.")
}
