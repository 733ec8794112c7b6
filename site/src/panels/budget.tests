import test_tabs { BrowserTab, css, wait }
import ../helpers { open_and_play_to_end, open_page, set_dials }
import ../rules/setup { Setup }
import ../rules/streets { Place }
import ../rules/walk { Walk }

with test_tabs

fn figures(tab: BrowserTab) -> List<Int> {
  tab.texts(css(".budget .figure"))
    .map(text => text.replace(",", "").replace(" J", "").to_int() else panic("not joules"))
}

fn share_of_bar(tab: BrowserTab, part: Str) -> Text {
  (tab.bounding_box(css(".bar .{part}")).width / tab.bounding_boxes(css(".bar"))[0].width).to_fixed(
    2
  )
}

test "before the walk, the tub has just its shove" {
  tab = open_page()
  tab.type("Shove", "30")

  // That's half of 80 kg times 3 m/s squared, on a scale of 600 J.
  expect figures(tab) == [360, 360]
  expect ["shove", "drop", "motion", "springs"].map(part => share_of_bar(tab, part))
    == ["0.60", "0.00", "0.60", "0.00"]
}

test "afloat, it has been given its shove and its whole drop, and has almost none left" {
  tab = open_page()
  tab.click("Let go")
  wait(11s)

  // The hip has dropped 1 + 2.4 + 0.75 + 0.2 m, at 784.8 N, and the shove was 57.6 J.
  expect figures(tab)[0] == 3471 and figures(tab)[1] < 5
  expect share_of_bar(tab, "drop") == "0.98"
}

test "it's never shown to have more than it was given, and the springs take their turn" {
  tab = open_page()
  set_dials(tab, 130, 180, 32)
  tab.click("Let go")
  var has_sprung = false
  for _ in 0..20 {
    wait(100ms)
    expect figures(tab)[1] <= figures(tab)[0]
    if share_of_bar(tab, "springs") != "0.00" { has_sprung = true }
  }

  expect has_sprung
}

test "what it has is its motion and its springs together" {
  tab = open_page()
  tab.click("Let go")
  wait(1s)
  tab.click("Pause")

  // It's in the middle of a stride, on a squeezed spring.
  (received, kept) = (F64(figures(tab)[0]), F64(figures(tab)[1]))
  (moving, stored) = (
    share_of_bar(tab, "motion").to_float() else 0.0,
    share_of_bar(tab, "springs").to_float() else 0.0,
  )
  expect stored >= 0.03 and (kept / max(received, 600.0)).is_near(moving + stored, 0.012)
}

test "on the way down, it has been given just its shove and its drop so far" {
  tab = open_and_play_to_end("lather", 155, 115, 23)
  walk = Walk(Place.lather.street(), Setup { angle: 155, stiffness: 115, shove: 23 })
  for time in [200, 1500, 4000] {
    tab.type("Rewind", "{time}")

    // The shove is half of 80 kg times 2.3 m/s squared.
    joules = 211.6 + 784.8 * (1.0 - walk.tub_at(time).body.hip.y)
    expect F64(figures(tab)[0]).is_near(joules, 0.5)
  }
}
