import test_tabs { BrowserTab, becomes_true, css, wait }
import ./helpers {
  choose_street, listed, nose_dives, old_album, open_page, open_with_tries, play_to_card,
  reload_and_wait, rows, set_dials, stamps_won, tried,
}

with test_tabs

test "the line by the dials says how a setting ended, once it has been played to its ending" {
  tab = open_page()
  expect tried(tab) == "Not tried yet."
  tab.click("Let go")
  wait(3s)
  expect tried(tab) == ""
  tab.click("Carry it back")
  expect tried(tab) == "Not tried yet."

  play_to_card(tab, 180, 120, 12)
  expect tried(tab) == ""
  tab.click("Carry it back")
  expect tried(tab) == "Reached the sea in 7.480 s."
  choose_street(tab, "Loofah Crossing")
  expect tried(tab) == "Not tried yet."
  tab.reload()
  expect tried(tab) == "Reached the sea in 7.480 s."
  tab.type("Shove", "13")
  expect tried(tab) == "Not tried yet."
}

// It arrives at 7.48 s, and its card comes at 8.18 s.
test "a walk is entered at its ending, and not a moment before" {
  tab = open_page()
  for (time, line) in [(7400ms, "Not tried yet."), (7800ms, "Reached the sea in 7.480 s.")] {
    tab.click("Let go")
    wait(time)
    tab.click("Carry it back")
    expect tried(tab) == line
  }
}

const stroll = "18.0 / 12.0 / 1.2 sea 15 Stroll 12.0 m 7.480 s"
const drain = "18.0 / 12.0 / 1.9 drain 7 Stroll 6.3 m"
const nose = "10.0 / 6.0 / 0.4 nose 1 — 1.2 m"

test "an old album's walks are entered as the page opens, as they end now" {
  tab = open_page()
  tab.store(:local, "album", old_album)
  for _ in 0..2 {
    tab.reload()
    expect stamps_won(tab) == ["Stroll", "Limp"]
    expect rows(tab) == [stroll, "22.5 / 12.0 / 1.4 drain 7 Limp 6.2 m"]
  }
}

// Both of these arrive in 7.266 s on Lather Lane, so the older is listed first.
test "stamps' walks are entered in the order won, each on its own street" {
  tab = open_page()
  tab.store(
    :local,
    "album",
    `{"stamps":[`
      + `{"place":"lather","gait":"gallop","setup":{"angle":180,"stiffness":120,"shove":18}},`
      + `{"place":"steam","gait":"stroll","setup":{"angle":215,"stiffness":65,"shove":19}},`
      + `{"place":"lather","gait":"stroll","setup":{"angle":165,"stiffness":125,"shove":14}}]}`,
  )
  tab.reload()
  expect listed(tab) == ["18.0 / 12.0 / 1.8", "16.5 / 12.5 / 1.4"]
  choose_street(tab, "Steam Hill")
  expect listed(tab) == ["21.5 / 6.5 / 1.9"]
}

test "two tabs keep each other's entries, and an unreadable one costs only itself" {
  set_time_limit(120s)
  (first, second) = (open_page(), open_page())
  play_to_card(first, 180, 120, 12)
  play_to_card(second, 180, 120, 19)
  play_to_card(first, 100, 60, 4)
  for tab in [first, second] {
    expect rows(tab) == [stroll, drain, nose]
    tab.reload()
    expect rows(tab) == [stroll, drain, nose]
  }

  second.close()
  key = "logbook/lather-180-120-19"
  whole = first.stored_file(key)?.text() else ""
  for damaged in [whole[..20], "", whole.replace("19", "99"), whole.replace("19", "18")] {
    first.store_file(key, damaged.bytes)
    first.reload()
    expect rows(first) == [stroll, nose] and stamps_won(first) == ["Stroll"]
  }

  play_to_card(first, 180, 120, 19)
  first.reload()
  expect rows(first) == [stroll, drain, nose]
}

fn line_for(tab: BrowserTab, angle: Int, stiffness: Int, shove: Int) -> Text {
  set_dials(tab, angle, stiffness, shove)
  tried(tab)
}

// The table counts its header as a row.
fn entry_count(tab: BrowserTab) -> Int {
  (tab.attribute(css(".entries table"), "aria-rowcount")?.to_int() else 0) - 1
}

test "a street keeps 200 entries, and a stamp's walk and a best time are never pushed out" {
  set_time_limit(120s)
  tab = open_with_tries([(180, 120, 12), (180, 120, 15), (180, 120, 18)] + nose_dives(196))

  // The first of those wins its stamp here.
  play_to_card(tab, 180, 120, 12)
  play_to_card(tab, 100, 90, 12)
  expect entry_count(tab) == 200 and line_for(tab, 180, 120, 15).starts_with("Reached the sea")
  play_to_card(tab, 100, 90, 13)
  expect line_for(tab, 180, 120, 15) == "Not tried yet."
  expect line_for(tab, 100, 60, 2).starts_with("Fell on its nose")
  play_to_card(tab, 100, 90, 14)
  expect line_for(tab, 100, 60, 2) == "Not tried yet."
  expect tab.stored_file("logbook/lather-100-60-2") is none

  reload_and_wait(tab)
  expect entry_count(tab) == 200
  expect rows(tab)[..2] == ["18.0 / 12.0 / 1.8 sea 15 Stroll 12.0 m 7.266 s", stroll]
  expect line_for(tab, 100, 60, 2) == "Not tried yet."
}

test "a walk can win a stamp, beat a best time and push that time's entry out, all at once" {
  set_time_limit(120s)
  tab = open_with_tries([(180, 120, 15)] + nose_dives(199))
  play_to_card(tab, 180, 120, 18)
  expect tab.texts(css(".prize")) == ["New stamp! That's 1 of 18.", "New best stroll, by 0.112 s!"]
  expect entry_count(tab) == 200 and line_for(tab, 180, 120, 15) == "Not tried yet."
  expect line_for(tab, 100, 60, 2).starts_with("Fell on its nose")
}

// Two tabs that enter walks at the same moment can leave 201 saved, and the oldest isn't listed.
test "a setting that was pushed out, but is still saved, is entered afresh as the newest" {
  set_time_limit(120s)
  tab = open_with_tries(nose_dives(201))
  expect line_for(tab, 100, 60, 2) == "Not tried yet."
  play_to_card(tab, 100, 60, 2)
  expect [3, 2].map(shove => line_for(tab, 100, 60, shove) == "Not tried yet.") == [true, false]
  expect entry_count(tab) == 200 and tab.stored_file("logbook/lather-100-60-3") is none
}

test "two tabs that add to a full logbook at the same moment keep both entries" {
  set_time_limit(120s)
  first = open_with_tries(nose_dives(200))
  second = open_page()

  // These two walks take just as long as each other.
  set_dials(first, 180, 120, 18)
  set_dials(second, 165, 125, 14)
  for tab in [first, second] { tab.click("Fast forward") }
  for tab in [first, second] { tab.click("Let go") }
  wait(4s)
  for tab in [first, second] {
    expect entry_count(tab) == 200
    expect listed(tab)[..2].sorted() == ["16.5 / 12.5 / 1.4", "18.0 / 12.0 / 1.8"]
    expect [2, 3, 4].map(shove => line_for(tab, 100, 60, shove) == "Not tried yet.")
      == [true, true, false]
  }
}

test "a full logbook opens without holding up the page, and says nothing until it's whole" {
  set_time_limit(120s)
  tab = open_with_tries(nose_dives(199) + [(180, 120, 12)])
  tab.reload()
  expect tried(tab) == ""
    and rows(tab).is_empty()
    and not tab.has_text(css(".logbook"), "No entries")
  tab.type("Shove", "13")
  tab.type("Shove", "12")
  expect becomes_true(1s, () => tried(tab) != "")
  expect tried(tab) == "Reached the sea in 7.480 s." and entry_count(tab) == 200
}

test "if the browser's storage is full, the logbook still lasts until the page is closed" {
  tab = open_page()
  tab.set_storage_full(true)
  play_to_card(tab, 100, 60, 4)
  play_to_card(tab, 180, 120, 19)
  expect rows(tab) == [drain, nose]
}

test "a forgotten stamp's walk isn't entered as the page opens, even if its record is damaged" {
  tab = open_page()
  tab.store(:local, "album", old_album)
  key = "logbook/forgotten-lather-180-120-12"
  whole = `{"place":"lather","setup":{"angle":180,"stiffness":120,"shove":12},"order":1}`
  for record in [whole[..20], whole.replace("180", "185"), whole] {
    tab.store_file(key, record.bytes)
    tab.reload()
    expect rows(tab) == ["22.5 / 12.0 / 1.4 drain 7 Limp 6.2 m"] and tried(tab) == "Not tried yet."
    expect tab.texts(css(".best")) == if record == whole { ["best 7.480 s"] } else { [] }
  }

  play_to_card(tab, 180, 120, 12)
  tab.reload()
  expect rows(tab)[0] == stroll
}
