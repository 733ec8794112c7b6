import test_tabs
import ../helpers { open_page }

with test_tabs

test "muting is remembered" {
  tab = open_page()
  expect tab.attribute("Mute", "aria-pressed") == some("false")
  tab.click("Mute")
  tab.reload()
  expect tab.attribute("Mute", "aria-pressed") == some("true")
}
