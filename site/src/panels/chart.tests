import test_tabs { BrowserTab, becomes_true, css, role, wait }
import ../helpers { dials, narrow_to, open_with_tries, rows, score, set_dials, seven_tries, tried }

with test_tabs

const gallop = "18.0 / 12.0 / 2.9: sea, 13 steps, Gallop, 12.0 m, 5.990 s"
const stroll = "18.0 / 12.0 / 1.2: sea, 15 steps, Stroll, 12.0 m, 7.480 s"
const limp = "22.5 / 12.0 / 0.4: drain, 8 steps, Limp, 6.6 m"
const nose = "10.0 / 6.0 / 0.4: nose, 1 step, no gait, 1.2 m"

fn has_just(tab: BrowserTab, tips: [Text]) -> Bool {
  tab.count(css(".mark")) == tips.size
    and tips.all(tip => tab.count(css(".mark[data-tip='{tip}']")) == 1)
}

test "each angle and stiffness in the list has one mark, for its best listed entry" {
  tab = open_with_tries(seven_tries)
  expect has_just(tab, [gallop, limp, nose])
  expect tab.name_of(css(".mark.arrival.gait-gallop")) == gallop
  expect tab.name_of(css(".mark:not(.arrival).gait-limp")) == limp
  expect tab.name_of(css(".mark:not(.arrival).gait-none")) == nose
  tab.hover(limp)
  expect becomes_true(1s, () => tab.texts(role(:tooltip)) == [limp])

  narrow_to(tab, "Stroll")
  expect has_just(tab, [stroll])
  narrow_to(tab, "Limp")
  expect has_just(tab, [limp])
  narrow_to(tab, "Stagger")
  expect has_just(tab, [])
}

test "choosing a mark during a walk carries the tub back, and sets all three dials" {
  tab = open_with_tries(seven_tries)
  narrow_to(tab, "Limp")
  set_dials(tab, 180, 120, 29)
  tab.click("Let go")
  wait(2s)
  prints = tab.count(css(".now .print"))
  tab.click(limp)
  wait(1s)
  expect score(tab) == ["0", "—", "0.0 m"] and tab.is_visible("Let go")
  expect dials(tab) == ["22.5°", "12.0 kN/m", "0.4 m/s"]
  expect tried(tab) == "Went down a drain after 6.6 m."
  expect tab.count(css(".last .print")) == prints and 3 < prints < 8
  narrow_to(tab, "All")
  expect rows(tab).size == 7
}

test "the keyboard reaches every mark and its tip, from left to right" {
  tab = open_with_tries(seven_tries)
  tab.press_in(css(".logbook header button", text: "Stagger"), "tab")
  for tip in [nose, gallop, limp] {
    expect tab.is_focused(role(:button, tip))
      and becomes_true(1s, () => tab.texts(role(:tooltip)) == [tip])
    tab.press("right")
  }

  tab.press("left")
  tab.press("enter")
  expect dials(tab) == ["18.0°", "12.0 kN/m", "2.9 m/s"] and tab.is_visible("Let go")
  tab.press("tab")
  expect tab.count(css(".plot :focus")) == 0
}

// How many notches of each dial it is from the chart's bottom left corner.
fn notches(tab: BrowserTab, target: Str) -> (Text, Text) {
  (plot, box) = (tab.bounding_box(css(".plot")), tab.bounding_box(target))
  across = (box.x + box.width / 2.0 - plot.x) / plot.width * 35.0 - 0.5
  up = (plot.y + plot.height - box.y - box.height / 2.0) / plot.height * 33.0 - 0.5
  (across.abs().to_fixed(0), up.abs().to_fixed(0))
}

test "leg angle goes across and stiffness up, for the marks and for the dials as they are now" {
  tab = open_with_tries(seven_tries)
  expect [nose, gallop, limp].map(tip => notches(tab, tip))
    == [("0", "0"), ("16", "12"), ("25", "12")]
  expect notches(tab, css(".here")) == ("16", "12")
  set_dials(tab, 270, 215, 4)
  expect notches(tab, css(".here")) == ("34", "31")
}

test "on a phone, 200 marks side by side don't overlap, and a press finds the right one" {
  set_time_limit(120s)
  tab = open_with_tries(List.filled_by(200, at => (175 + at % 20 * 5, 175 + at / 20 * 5, 12)))
  tab.resize(360, 740)
  boxes = tab.bounding_boxes(css(".mark"))
  expect boxes.size == 200 and boxes.all(box => box.width >= 8.0)
  for at, box in boxes {
    expect boxes[..at].all(other => (other.x - box.x).abs() > 7.9 or (other.y - box.y).abs() > 7.9)
  }

  tab.tap(css("#mark-200-200"))
  expect dials(tab)[..2] == ["20.0°", "20.0 kN/m"] and not tab.overflows_horizontally(css("html"))
}

// Points at the middle of a mark, whatever may lie over it.
fn point_at_mark(tab: BrowserTab, angle: Int, stiffness: Int) {
  (plot, box) = (tab.bounding_box(css(".plot")), tab.bounding_box(css("#mark-{angle}-{stiffness}")))
  tab.point_at(css(".plot"), box.x + box.width / 2.0 - plot.x, box.y + box.height / 2.0 - plot.y)
}

fn click_there(tab: BrowserTab) {
  tab.pointer_down()
  tab.pointer_up()
}

test "a mark that has the keyboard's focus leaves its neighbors their tips and their clicks" {
  set_time_limit(120s)
  tab = open_with_tries([(180, 120, 12), (185, 120, 12), (180, 125, 12)])
  tab.resize(1280, 800)
  tab.click(css("#mark-180-120"))
  tab.press("g")
  point_at_mark(tab, 185, 120)
  expect becomes_true(1s, () => tab.texts(role(:tooltip)).any(tip => tip.ends_with("7.532 s")))
  click_there(tab)
  expect dials(tab) == ["18.5°", "12.0 kN/m", "1.2 m/s"]

  set_dials(tab, 200, 100, 20)
  tab.press_in(css(".logbook header button", text: "Stagger"), "tab")
  tab.press("home")
  expect tab.count(css("#mark-180-120:focus-visible")) == 1
  point_at_mark(tab, 180, 125)
  click_there(tab)
  expect dials(tab) == ["18.0°", "12.5 kN/m", "1.2 m/s"]
}

// The marks reach far enough up and down to be under the tip of the one in the middle.
test "every mark gives its own tip and dials, whichever has the focus or is showing its tip" {
  set_time_limit(120s)
  played = List.filled_by(21, at => (175 + at % 3 * 5, 105 + at / 3 * 5, 12))
  tab = open_with_tries(played)
  tab.resize(1280, 800)
  tab.set_frame_rate(2)
  var wrong = List<(Int, Int)>()
  for (angle, stiffness, _) in played {
    tab.point_at(css(".plot"), 5.0, 5.0)
    tab.press_in(css("#mark-180-115"), "right")
    expect becomes_true(1s, () => tab.has_text(css("main"), "18.0 / 12.0 / 1.2: "))

    figures = "{angle / 10}.{angle % 10} / {stiffness / 10}.{stiffness % 10} / 1.2"
    point_at_mark(tab, angle, stiffness)
    has_tip = becomes_true(1s, () => tab.texts(role(:tooltip)).any(tip => tip.starts_with(figures)))
    click_there(tab)
    has_dials = tab.name_of(css(".here")) == "The dials are at {figures}"
    if not (has_tip and has_dials) { wrong.push((angle, stiffness)) }
  }

  expect wrong == []
}
