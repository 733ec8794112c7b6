import test_tabs { BrowserTab, becomes_true, css, open_blank_tab, role, wait }
import ./helpers {
  card, dials, open_and_play_to_end, open_on_phone, open_page, play_to_card, score, set_dials,
}

with test_tabs

test "the tub waits until it's let go, and then strolls to the end" {
  tab = open_page()
  wait(1s)
  expect dials(tab) == ["18.0°", "12.0 kN/m", "1.2 m/s"]
  expect score(tab) == ["0", "—", "0.0 m"]
  tab.click("Let go")
  wait(8s)
  expect score(tab) == ["15", "Stroll", "12.0 m"]
}

test "other dials make another gait" {
  tab = open_page()
  set_dials(tab, 225, 120, 8)
  expect dials(tab) == ["22.5°", "12.0 kN/m", "0.8 m/s"]
  tab.click("Let go")
  wait(5s)
  expect score(tab)[1] == "Limp"
}

test "the tub can't be steered, since turning a dial takes it back to the top" {
  tab = open_page()
  tab.click("Let go")
  wait(2s)
  expect score(tab)[0] == "4"
  tab.type("Shove", "20")
  wait(1s)
  expect score(tab) == ["0", "—", "0.0 m"] and tab.is_visible("Let go")
}

test "going again starts from the top, and carrying it back stops it" {
  tab = open_page()
  expect tab.is_disabled("Carry it back")
  tab.click("Let go")
  wait(3s)
  tab.click("Go again")
  wait(2s)
  expect score(tab)[0] == "4"
  tab.click("Carry it back")
  wait(1s)
  expect score(tab) == ["0", "—", "0.0 m"]
}

test "on a phone it all fits, and the card doesn't move the dials" {
  tab = open_blank_tab()
  tab.resize(360, 740)
  tab.visit("/?street=last_drop&angle=100&stiffness=60")
  tab.set_frame_rate(10)
  wait(200ms)
  chosen = tab.bounding_box(css("#street-last_drop"))
  expect chosen.x + chosen.width <= 360.0
  before = tab.bounding_box("Shove")
  tab.click("Let go")
  wait(3s)
  expect card(tab)[0] == "It fell on its nose."
  expect tab.bounding_box("Shove") == before and not tab.overflows_horizontally(css("html"))
}

test "on a phone the score can still be read once a boot has gone down a drain" {
  tab = open_and_play_to_end("loofah", 180, 120, 12)
  tab.resize(360, 740)
  expect not tab.bounding_box(css(".walk-card")).overlaps(tab.bounding_box(css(".score")))
}

// A stagger to the sea has the wordiest card.
test "no card or panel covers another, in a window of any size" {
  set_time_limit(120s)
  tab = open_and_play_to_end("lather", 190, 165, 6)
  for width in [320, 390, 699, 700, 999, 1000, 1180, 1279, 1280, 1920] {
    for height in [360, 1080] {
      tab.resize(width, height)
      boxes = tab.bounding_boxes(css(".masthead, .score, .goal, .walk-card, .panel"))
      expect boxes.size == 9
      for at, box in boxes { expect not boxes[..at].any(other => box.overlaps(other)) }
    }
  }
}

// A second try at this short walk puts every kind of mark on the map.
test "the Tab key shows every tip that the pointer can" {
  set_time_limit(120s)
  tab = open_and_play_to_end("lather", 225, 190, 14)
  tab.click("Carry it back")
  tab.click("Let go")
  wait(2s)

  var shown = 0
  tab.focus(css("[role=tab][aria-selected=true]"))
  for _ in 0..tab.count(css("button, input, [tabindex]")) {
    tab.press("tab")
    if tab.count(css("main :focus:not([role=tab])")) == 0 { break }
    tip = tab.attribute(css(":focus"), "data-tip") else continue
    expect becomes_true(1s, () => tab.texts(role(:tooltip)) == [tip])
    shown += 1
  }

  expect shown == tab.count(css("[data-tip], [title]")) and shown > 20
}

test "it survives being poked at random" {
  set_time_limit(120s)
  open_page().run_random_steps(60)
}

// The boot goes in at 11.2 m, and the hip is a leg's reach of 0.3 m behind it.
test "neither the boot in the drain nor the skid that follows adds to the score" {
  tab = open_page("/?street=loofah")
  tab.click("Let go")
  wait(9s)
  expect score(tab) == ["13", "Stroll", "10.9 m"]
}

test "the line by the dials comes and goes without moving the buttons" {
  tab = open_page()
  for width in [360, 800, 1280] {
    tab.resize(width, 800)
    before = tab.bounding_box("Carry it back")
    tab.click("Let go")
    expect tab.bounding_box("Carry it back") == before
    tab.click("Carry it back")
  }
}

// All that the page says, and where its sliders are.
fn state(tab: BrowserTab) -> (Text, List<Text>) {
  sliders = ["Leg angle", "Spring stiffness", "Shove", "Rewind"]
  expect tab.count(css("input")) == sliders.size
  (tab.screen(), sliders.map(slider => tab.value(slider)))
}

// The swipes go straight up, and lean either way. The last is at just 45°, where it's down to
// rounding whether the browser scrolls.
fn swipes_only_scroll(tab: BrowserTab, target: Str, x: F64, y: F64) -> Bool {
  before = state(tab)
  for right in [0.0, 70.0, -70.0, -80.0] {
    tab.finger_down(target, x, y)
    tab.finger_move(target, x + right, y - 80.0)
    tab.finger_up()
    has_scrolled = tab.bounding_box(css("main")).y < 0.0
    expect has_scrolled or right == -80.0
    tab.scroll_by(css("main"), 0.0, -1000.0)
    if has_scrolled and state(tab) != before { return false }
  }

  true
}

test "a swipe that scrolls changes nothing, whatever it starts on" {
  set_time_limit(120s)
  var changed = List<Text>()
  for slider in ["Leg angle", "Spring stiffness", "Shove", "Rewind"] {
    tab = open_on_phone()
    play_to_card(tab, 100, 60, 4)
    wait(1s)
    if not swipes_only_scroll(tab, slider, 100.0, 12.0) { changed.push(slider) }
    tab.close()
  }

  // These are just off the middles of the knobs, in pixels of the picture.
  for (knob, x, y) in [("the angle's knob", 187.0, 283.0), ("the shove's knob", 290.0, 123.0)] {
    tab = open_on_phone()
    if not swipes_only_scroll(tab, css("canvas"), x, y) { changed.push(knob) }

    // The knob was there to be turned.
    set_dials(tab, 180, 120, 12)
    before = dials(tab)
    tab.finger_down(css("canvas"), x, y)
    tab.finger_move(css("canvas"), x - 50.0, y)
    expect dials(tab) != before
    tab.finger_up()
    tab.close()
  }

  expect changed == []
}
