import test_tabs { BrowserTab, TestColor, css, wait }
import ../helpers { open_page }

with test_tabs

// The picture is 4.1 m high. The point of the slope that's under the tub is 36% of the way across
// it, and 69% of the way down.
fn color_near_tub(tab: BrowserTab, ahead: F64, above: F64) -> (Int, Int, Int) {
  box = tab.bounding_box(css("canvas"))
  scale = box.height / 4.1
  color =
    tab.color_at(css("canvas"), box.width * 0.36 + ahead * scale, box.height * 0.69 - above * scale)
  (color.r, color.g, color.b)
}

const blue = (47, 127, 214)
const red = (232, 83, 60)

test "the tub waits on its blue boot, with the red one out at the chosen angle" {
  tab = open_page()
  tab.type("Leg angle", "270")
  wait(200ms)
  expect color_near_tub(tab, 0.01, 0.1) == blue
  expect color_near_tub(tab, 0.41, 0.2) == red
  tab.type("Leg angle", "100")
  wait(200ms)
  expect color_near_tub(tab, 0.41, 0.2) != red
}

test "the footprints and the drain are drawn where they are" {
  tab = open_page()
  tab.click("Let go")
  wait(3s)

  // The tub is at about 4.9 m. It has trodden at 3.12 m and 3.91 m, and the drain is at 6.55 m.
  x = tab.texts(css(".score dd"))[2].strip_suffix(" m")?.to_float() else 0.0
  expect color_near_tub(tab, 3.19 - x, 0.2 * (x - 3.19) + 0.07) == blue
  expect color_near_tub(tab, 3.98 - x, 0.2 * (x - 3.98) - 0.07) == red
  expect color_near_tub(tab, 6.68 - x, 0.2 * (x - 6.68)) == (20, 24, 38)
}

test "a tub that arrives floats, with its bottom under the water" {
  tab = open_page()
  tab.click("Let go")
  wait(11s)

  // The camera stops 2.6 m past the line, where the sea is 0.23 m below the slope.
  (r, _, b) = color_near_tub(tab, 1.5, -0.35)
  expect r < 110 and b > 190
  expect color_near_tub(tab, 1.4, -0.1) == (255, 253, 247)
}

test "a curb is drawn in yellow where a boot would catch on it" {
  tab = open_page("/?street=loofah")
  wait(200ms)
  expect color_near_tub(tab, 4.35, -0.87) == (255, 201, 60)
  expect color_near_tub(tab, 4.2, -0.84) != (255, 201, 60)
}

// The colors at a grid of points all over the picture.
fn samples(tab: BrowserTab) -> List<TestColor> {
  box = tab.bounding_box(css("canvas"))
  List.filled_by(400, at => {
    (across, down) = ((F64(at % 20) + 0.5) / 20.0, (F64(at / 20) + 0.5) / 20.0)
    tab.color_at(css("canvas"), box.width * across, box.height * down)
  })
}

test "the picture of a waiting tub stands still, just if reduced motion is asked for" {
  set_time_limit(120s)
  is_reduced = each(true, false)
  tab = open_page()
  tab.set_reduced_motion(is_reduced)
  wait(1s)
  early = samples(tab)
  wait(3s)
  expect (samples(tab) == early) == is_reduced
}
