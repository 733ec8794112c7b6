import test_tabs { css, wait }
import ../helpers { open_page, score }

with test_tabs

test "muting is remembered" {
  tab = open_page()
  expect tab.attribute("Mute", "aria-pressed") == some("false")
  tab.click("Mute")
  tab.reload()
  expect tab.attribute("Mute", "aria-pressed") == some("true")
}

test "the keys that the help lists work, even while a dial has the focus" {
  tab = open_page()
  tab.click("How it walks")
  expect tab.texts(css("dl.shortcuts kbd kbd")) == ["G", "B", "P", "M"]
  tab.click("Got it")

  tab.press_in("Shove", "g")
  wait(1s)
  tab.press("p")
  wait(1s)
  expect score(tab)[0] == "2"
  tab.press("b")
  expect score(tab)[0] == "0"
  tab.press("m")
  expect tab.attribute("Mute", "aria-pressed") == some("true")
}

test "holding P down pauses a walk just once" {
  tab = open_page()
  tab.click("Let go")
  wait(1s)
  tab.key_down("p")
  for _ in 0..3 { tab.key_repeat("p") }
  tab.key_up("p")
  expect score(tab)[0] == "2" and tab.is_visible("Play")
  paused = score(tab)
  wait(2s)
  expect score(tab) == paused and tab.is_visible("Play")
}

test "the help says what happens when both boots land together" {
  tab = open_page()
  tab.click("How it walks")
  expect tab.has_text(
    css(".help"),
    "when both land together, neither is a step, and nor is the next landing.",
  )
}

test "the help explains the logbook, and still opens at its top on a phone" {
  tab = open_page()
  tab.resize(360, 740)
  tab.click("How it walks")
  for words in [
    "The logbook",
    "Choose a mark or a row",
    "best time",
    "200 entries",
    "Forget these",
  ] {
    expect tab.has_text(css(".help"), words)
  }

  expect tab.bounding_box(css(".help h2")).y > 0.0
}
