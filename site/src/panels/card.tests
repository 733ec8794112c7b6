import json
import test_tabs { BrowserTab, becomes_true, css, wait }
import ../helpers {
  card, choose_street, dials, listed, old_album, open_and_play_to_end, open_page, open_with_tries,
  play_to_card, reload_and_wait, rows, score,
}
import ../rules/gait { Gait }
import ../rules/streets { Place }

with test_tabs

test "a tub that falls and slides into the sea is told that it doesn't count" {
  tab = open_and_play_to_end("last_drop", 110, 140, 19)
  expect card(tab) == [
    "It fell on its nose.",
    "After 22 steps, its front leg couldn't hold it up.",
    "Sliding into the sea doesn't count.",
    "Try a wider leg angle, or stiffer springs.",
  ]

  expect score(tab)[0] == "22" and tab.count(css(".pips .won")) == 0
}

test "a fall on the nose blames the front leg only if its boot was down ahead of the hip" {
  expect card(open_and_play_to_end("steam", 265, 60, 3)) == [
    "It fell on its nose.",
    "After 2 steps, its front leg couldn't hold it up.",
    "Try a wider leg angle, or stiffer springs.",
  ]

  expect card(open_and_play_to_end("lather", 270, 65, 25))[1]
    == "After 6 steps, its front leg couldn't hold it up."
  expect card(open_and_play_to_end("lather", 100, 60, 4))[1]
    == "After 1 step, no leg got out in front in time."
}

test "a fall on the nose blames a front leg whose boot landed only 20 ms before it" {
  expect card(open_and_play_to_end("loofah", 115, 130, 23))[1..3]
    == ["After 17 steps, its front leg couldn't hold it up.", "Sliding into the sea doesn't count."]
}

test "the card of a tub that fails and stays ashore says nothing of sliding" {
  tab = open_and_play_to_end("last_drop", 210, 90, 16)
  expect card(tab).size == 3 and card(tab)[0] == "It tripped on the curb."
  expect card(tab)[1].starts_with("The right boot landed at 14.8 m.")
  expect card(tab)[2] == "A small turn of any dial moves every footprint."
}

test "a backward fall blames the front leg, even if both boots have left the street" {
  tab = open_page()
  play_to_card(tab, 260, 205, 9)
  expect card(tab) == [
    "It toppled backward.",
    "After 5 steps, it couldn't get over its own front leg.",
    "Try a narrower leg angle, or softer springs.",
  ]

  expect rows(tab) == ["26.0 / 20.5 / 0.9 backward 5 Gallop 1.4 m"]
}

test "the card of a street's third stamp has no advice, and leads on to the next street" {
  set_time_limit(120s)
  tab = open_page()
  for (angle, stiffness, shove) in [(180, 120, 12), (225, 120, 8), (180, 120, 29)] {
    play_to_card(tab, angle, stiffness, shove)
  }

  expect card(tab) == [
    "It galloped to the sea!",
    "That took 13 steps and 6.0 seconds.",
    "New stamp! That's 3 of 18.",
  ]

  expect tab.texts(css(".walk-card button")) == ["On to Loofah Crossing"]
}

// It doesn't matter here which dials won them.
fn album_without(missing: (Place, Gait)) -> Text {
  var stamps = List<Text>()
  for place in Place.all {
    for gait in [Gait.stroll, :limp, :gallop] {
      if (place, gait) == missing { continue }
      stamps.push(
        json.fill(
          `{"place":?,"gait":?,"setup":{"angle":100,"stiffness":60,"shove":4}}`,
          place,
          gait,
        )
      )
    }
  }

  `{"stamps":[` + stamps.join(",") + "]}"
}

test "the card of the last stamp in town sends the player to have a bath" {
  tab = open_page("/?street=last_drop")
  tab.store(:local, "album", album_without((:last_drop, :gallop)))
  tab.reload()
  play_to_card(tab, 120, 160, 24)
  expect card(tab) == [
    "It galloped to the sea!",
    "That took 20 steps and 5.7 seconds.",
    "New stamp! That's 18 of 18.",
    "You have every stamp in town. Go and have a bath.",
  ]

  expect tab.count(css(".walk-card button")) == 0
}

fn news(tab: BrowserTab) -> List<Text> { card(tab).filter(line => line.contains("best")) }

// What's beside the stamps for the stroll, the limp and the gallop.
fn bests(tab: BrowserTab) -> List<Text> {
  ["stroll", "limp", "gallop"].map(gait => tab.texts(css(".goal .gait-{gait} .best")).join(""))
}

test "a card speaks of a new best, but not for a first arrival, a tie, a repeat or a stagger" {
  set_time_limit(120s)
  tab = open_page()
  expect bests(tab) == ["", "", ""]
  for _ in 0..2 {
    play_to_card(tab, 180, 120, 12)
    expect news(tab).is_empty() and bests(tab) == ["best 7.480 s", "", ""]
  }

  play_to_card(tab, 180, 120, 18)
  expect news(tab) == ["New best stroll, by 0.214 s!"]
  for (angle, stiffness, shove) in [(180, 120, 18), (165, 125, 14), (180, 120, 18), (100, 140, 4)] {
    play_to_card(tab, angle, stiffness, shove)
    expect news(tab).is_empty()
  }

  for _ in 0..2 {
    expect listed(tab)
      == ["10.0 / 14.0 / 0.4", "18.0 / 12.0 / 1.8", "16.5 / 12.5 / 1.4", "18.0 / 12.0 / 1.2"]
    expect bests(tab) == ["best 7.266 s", "", ""]
    reload_and_wait(tab)
  }

  tab.click("Watch your stroll again")
  expect dials(tab) == ["18.0°", "12.0 kN/m", "1.2 m/s"]
  choose_street(tab, "Loofah Crossing")
  expect bests(tab) == ["", "", ""]
}

test "a new best comes back with its card after a rewind, but not after going again" {
  set_time_limit(120s)
  tab = open_page()
  for shove in [12, 18] { play_to_card(tab, 180, 120, shove) }
  expect news(tab) == ["New best stroll, by 0.214 s!"]
  tab.type("Rewind", "3000")
  expect card(tab).is_empty()
  tab.click("Play")
  expect becomes_true(3s, () => not card(tab).is_empty())
  expect news(tab) == ["New best stroll, by 0.214 s!"]
  tab.click("Go again")
  expect card(tab).is_empty() and becomes_true(4s, () => not card(tab).is_empty())
  expect news(tab).is_empty()
}

test "a stamp whose walk now fails has no best time, until that gait arrives" {
  tab = open_page()
  tab.store(:local, "album", old_album)
  tab.reload()
  expect bests(tab) == ["best 7.480 s", "", ""]
  play_to_card(tab, 225, 120, 8)
  expect bests(tab)[1] == "best 8.400 s" and tab.count(css(".prize")) == 0
  play_to_card(tab, 225, 120, 13)
  expect news(tab) == ["New best limp, by 0.162 s!"] and bests(tab)[1] == "best 8.238 s"
}

test "a gallop that slides into the sea is no best time" {
  expect bests(open_and_play_to_end("last_drop", 110, 140, 19)) == ["", "", ""]
}

test "on a phone, the first best time doesn't move the dials" {
  tab = open_page()
  tab.resize(360, 900)
  before = tab.bounding_box("Shove")
  play_to_card(tab, 180, 120, 29)
  expect bests(tab) == ["", "", "best 5.990 s"] and tab.bounding_box("Shove") == before
}

// Whether any of the shower's brass is painted on this row of the picture.
fn has_brass(tab: BrowserTab, y: F64) -> Bool {
  List
    .filled_by(45, at => tab.color_at(css("canvas"), 110.0 + 2.0 * F64(at), y))
    .any(color => color.r > 200 and 160 < color.g < 200 and color.b < 110)
}

// These are the longest cards: a new stamp with a new best, and a stagger. scene/camera.tests has
// the tub's top more than 192 px down the picture, on every street.
test "on a phone, an arrival's card ends above the floating tub" {
  set_time_limit(120s)
  tab = open_with_tries([(180, 120, 12)])
  play_to_card(tab, 225, 120, 8)
  for (angle, stiffness, shove) in [(180, 120, 18), (190, 165, 6)] {
    play_to_card(tab, angle, stiffness, shove)
    wait(1s)
    expect card(tab).size == (if shove == 18 { 5 } else { 4 })
    for width in [699, 430, 390, 360] {
      tab.resize(width, 900)
      (box, picture) = (tab.bounding_box(css(".walk-card")), tab.bounding_box(css("canvas")))
      expect box.y + box.height - picture.y < 192.0
    }

    wait(200ms)
    expect has_brass(tab, 240.0)
  }
}
