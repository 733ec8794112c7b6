import test_tabs { BrowserTab, css, role, wait }
import ../helpers { choose_street, open_and_play_to_end, open_page, score, set_dials, stamps_won }

with test_tabs

// The middles of some marks, in meters down a street of this length, as they're laid out.
fn places(tab: BrowserTab, selector: Str, length: F64) -> List<Text> {
  map = tab.bounding_box(css(".map"))
  tab.bounding_boxes(css(selector)).map(box => {
    ((box.x + box.width / 2.0 - map.x) / map.width * (length + 1.2) - 0.6).abs().to_fixed(1)
  })
}

test "the map shows each boot's prints where they landed, and names the gait" {
  tab = open_page()

  // A stretch of one step has room for its name only on a wide map.
  tab.resize(1640, 800)
  expect tab.count(css(".print")) == 0 and places(tab, ".patch.drain", 12.0) == ["6.7"]
  tab.click("Let go")
  wait(2600ms)
  expect places(tab, ".now .print.left", 12.0) == ["0.0", "1.5", "3.1"]
  expect places(tab, ".now .print.right", 12.0) == ["0.6", "2.3", "3.9"]
  expect tab.texts(css(".spell")) == ["Stroll"] and places(tab, ".spell", 12.0) == ["3.5"]
}

test "the map marks where it went wrong, and keeps that for the next try on the same street" {
  tab = open_page()
  choose_street(tab, "Loofah Crossing")
  tab.click("Let go")
  wait(9s)
  expect places(tab, ".now .mishap", 14.0) == ["11.2"]
  tab.type("Shove", "13")
  tab.type("Shove", "14")
  expect places(tab, ".last .mishap", 14.0) == ["11.2"]
  expect tab.count(css(".last .print")) == 14 and tab.count(css(".now .print")) == 0
  choose_street(tab, "Steam Hill")
  expect tab.count(css(".print, .mishap")) == 0
}

test "a double click on Let go leaves the last try's footprints" {
  tab = open_and_play_to_end("lather", 180, 120, 12)
  tab.type("Shove", "13")
  tab.click("Let go")
  wait(100ms)
  tab.click("Go again")
  expect tab.count(css(".last .print")) == 16
  wait(4s)
  tab.click("Go again")
  expect tab.count(css(".last .print")) == 16 and tab.count(css(".now .print")) == 1
}

// What the marks of a try say, in the order in which they were made.
fn tips(tab: BrowserTab, which: Str) -> List<Text> {
  List.filled_by(tab.count(css("{which} > *")), at => {
    tab.attribute(css("{which} > :nth-child({at + 1})"), "data-tip") else panic("it has no tip")
  })
}

type Restart = button | key | stamp
type Stage = starting | paused | ended | rewound

test "starting the same walk again, in any way and at any moment, is no new try" {
  set_time_limit(120s)
  tab = open_and_play_to_end("lather", 180, 120, 12)
  set_dials(tab, 100, 60, 4)
  tab.click("Let go")
  wait(2s)
  fall = tips(tab, ".now")
  expect tab.count(css(".now .mishap")) == 1

  // The stamp's walk is another one, so this is a new try.
  tab.click("Watch your stroll again")
  expect tips(tab, ".last") == fall

  for restart in Restart.all {
    for stage in Stage.all {
      wait(if stage is :starting | :paused { 300ms } else { 3s })
      if stage == :paused { tab.click("Pause") }
      if stage == :rewound { tab.type("Rewind", "3000") }
      match restart {
        :button => tab.click("Go again")
        :key => tab.press_in("Shove", "g")
        :stamp => tab.click("Watch your stroll again")
      }

      expect tips(tab, ".last") == fall
      expect tips(tab, ".now") == ["left at 0.00 m"] and tab.is_visible("Pause")
    }
  }

  // Once it has been carried back, even the same walk is a new try.
  wait(3s)
  stroll = tips(tab, ".now")
  tab.click("Carry it back")
  tab.click("Let go")
  expect tips(tab, ".last") == stroll and stroll.size == 16
}

test "a hop leaves a print, but isn't counted as a step" {
  tab = open_page()
  set_dials(tab, 140, 220, 18)
  tab.click("Let go")
  wait(12s)
  (prints, missteps) = (tab.count(css(".now .print")), tab.count(css(".now .misstep")))
  expect (prints, missteps) == (25, 4) and score(tab)[0] == "20"
}

test "both prints of a jump, and the next one, are drawn hollow" {
  tab = open_and_play_to_end("loofah", 155, 195, 30)
  expect tab.count(css(".now .print")) == 14
  expect places(tab, ".now .misstep", 14.0).sorted() == ["4.0", "4.5", "5.8"]
}

// The tips of this try's hollow prints, which have to be their spoken labels too.
fn hollow_tips(tab: BrowserTab) -> List<Text> {
  found = tips(tab, ".now").filter(tip => tip.contains(","))
  expect found.size == tab.count(css(".now .misstep"))
  for tip in found {
    expect tab.attribute(role(:img, tip), "data-tip") == some(tip)
  }

  found
}

test "the prints of a jump, and the next one, say that they're that" {
  tab = open_and_play_to_end("steam", 140, 150, 26)
  [left, right, next] = hollow_tips(tab) else panic("there aren't three")
  expect left == "left at 7.57 m, a jump and not a step"
  expect right == "right at 8.24 m, a jump and not a step"
  expect next.ends_with(" m, after a jump and not a step")
  expect tab.texts(css(".footprints .key .hollow")) == ["not a step"]

  expect hollow_tips(open_and_play_to_end("loofah", 155, 195, 30))[2]
    == "right at 5.82 m, after a jump and not a step"
}

test "a second jump running is a jump, and a later hop is a hop" {
  expect hollow_tips(open_and_play_to_end("lather", 225, 190, 14)) == [
    "left at 1.69 m, a jump and not a step",
    "right at 1.08 m, a jump and not a step",
    "left at 1.99 m, a jump and not a step",
    "right at 2.37 m, a jump and not a step",
    "left at 2.77 m, after a jump and not a step",
    "right at 3.98 m, a hop and not a step",
  ]
}

test "a boot that lands as the other is caught has jumped" {
  expect tips(open_and_play_to_end("tepid", 160, 175, 27), ".now")
    .reversed()[1]
    .ends_with(" m, a jump and not a step")
}

test "a walk with no jump still has its hops" {
  tab = open_and_play_to_end("lather", 145, 215, 14)
  expect stamps_won(tab).size == 1
  expect hollow_tips(tab).has("right at 7.04 m, a hop and not a step")
}

test "the map has each crossing, with a curb on both sides" {
  tab = open_page("/?street=tepid")
  expect places(tab, ".patch.curb", 14.0) == ["3.4", "6.0"]
  expect places(tab, ".patch.road", 14.0) == ["4.7"]
  expect places(tab, ".patch.drain", 14.0) == ["8.7", "11.5"]
}

test "the keyboard can find out just where a boot landed" {
  tab = open_and_play_to_end("lather", 180, 120, 12)
  tab.focus("Fast forward")

  // That passes the stroll's label and three prints.
  for _ in 0..5 { tab.press("tab") }
  wait(500ms)
  expect tab.is_visible("right at 2.28 m")
}
