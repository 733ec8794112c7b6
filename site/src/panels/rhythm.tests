import test_tabs { BrowserTab, css, wait }
import ../helpers { open_and_play_to_end, open_page, set_dials }

with test_tabs

// Where some bars begin and end, in tenths of a second from the chart's left edge.
fn bars(tab: BrowserTab, selector: Str) -> List<Text> {
  chart = tab.bounding_box(css(".lanes"))
  tab.bounding_boxes(css(selector)).map(box => {
    from = (box.x - chart.x) / chart.width * 40.0
    "{from.to_fixed(0)}-{(from + box.width / chart.width * 40.0).to_fixed(0)}"
  })
}

// The walk ends at 7.48 s, so the chart starts at 3.48 s. The left boot's contacts from then on are
// 3772-4372, 4800-5396, 5828-6420 and 6854-7448 ms.
test "the chart shows the last four seconds of a stroll, with no flights" {
  tab = open_page()
  expect tab.is_visible("It takes five landings to name a gait.")
  tab.click("Let go")
  wait(9s)
  expect bars(tab, ".lanes .left") == ["3-9", "13-19", "23-29", "34-40"]
  expect bars(tab, ".lanes .right") == ["0-4", "8-14", "18-24", "29-35", "39-40"]
  expect tab.count(css(".lanes .flight")) == 0
  expect tab.texts(css(".rhythm p")) == ["Stroll. Even steps, with a boot always on the ground."]
}

// Its first flights are at 938-1076 and 1356-1504 ms.
test "a gallop shows its flights between the contacts" {
  tab = open_page()
  set_dials(tab, 130, 180, 12)
  tab.click("Let go")
  wait(1800ms)
  expect bars(tab, ".lanes .flight") == ["9-11", "14-15"]
  wait(1s)
  expect tab.texts(css(".rhythm strong")) == ["Gallop."]
}

// The walk ends at 3.836 s. Both boots land at 772 ms, and lift at 1040 and 870 ms.
test "each boot of a jump has its bar" {
  tab = open_and_play_to_end("lather", 225, 190, 14)
  expect bars(tab, ".lanes .left")[1] == "8-10" and bars(tab, ".lanes .right")[1] == "8-9"
}
