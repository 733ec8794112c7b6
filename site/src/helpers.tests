import json
import test_tabs { BrowserTab, becomes_true, css, open_blank_tab, open_tab, wait }

// A low frame rate keeps a whole walk quick to play.
pub fn open_page(address: Str = "/") -> BrowserTab {
  tab = open_tab(address)
  tab.set_frame_rate(10)
  tab
}

pub fn set_dials(tab: BrowserTab, angle: Int, stiffness: Int, shove: Int) {
  tab.type("Leg angle", "{angle}")
  tab.type("Spring stiffness", "{stiffness}")
  tab.type("Shove", "{shove}")
}

pub fn dials(tab: BrowserTab) -> List<Text> { tab.texts(css(".dial .reading")) }

pub fn score(tab: BrowserTab) -> List<Text> { tab.texts(css(".score dd")) }

// The gaits of the chosen street's stamps.
pub fn stamps_won(tab: BrowserTab) -> List<Text> { tab.texts(css(".stamp.won")) }

pub fn choose_street(tab: BrowserTab, title: Str) { tab.click(css(".street-name", text: title)) }

// The card's lines, without its button.
pub fn card(tab: BrowserTab) -> List<Text> { tab.texts(css(".walk-card h2, .walk-card p")) }

fn play_fast_until(tab: BrowserTab, is_done: fn() -> Bool) {
  tab.click("Fast forward")
  tab.click(css(".go"))
  expect becomes_true(8s, is_done)
}

// Plays a walk until its card is up, when the tub is still tumbling.
pub fn play_to_card(tab: BrowserTab, angle: Int, stiffness: Int, shove: Int) {
  set_dials(tab, angle, stiffness, shove)
  play_fast_until(tab, () => tab.count(css(".walk-card")) == 1)
}

// Opens a link to a walk, and plays it until the tumble is over and playing stops by itself.
pub fn open_and_play_to_end(street: Str, angle: Int, stiffness: Int, shove: Int) -> BrowserTab {
  tab = open_page("/?street={street}&angle={angle}&stiffness={stiffness}&shove={shove}")
  play_fast_until(tab, () => tab.is_visible("Play"))
  tab
}

// The line by the dials.
pub fn tried(tab: BrowserTab) -> Text { tab.texts(css(".tried")).join("") }

// The logbook's rows that are in view, or near it.
pub fn rows(tab: BrowserTab) -> List<Text> { tab.texts(css(".entries tr:has(button)")) }

// Just the dials of those rows.
pub fn listed(tab: BrowserTab) -> List<Text> { tab.texts(css(".entries button")) }

// The logbook pauses as it opens, and a test's clock stands still until it waits.
pub fn reload_and_wait(tab: BrowserTab) {
  tab.reload()
  expect becomes_true(5s, () => tried(tab) != "")
}

pub fn narrow_to(tab: BrowserTab, title: Str) {
  tab.click(css(".logbook header button", text: title))
}

pub type Dials = (Int, Int, Int)

// Opens the page as if these had been played on Lather Lane, in this order, but won no stamps.
pub fn open_with_tries(played: [Dials]) -> BrowserTab {
  tab = open_page()
  for at, (angle, stiffness, shove) in played {
    tab.store_file(
      "logbook/lather-{angle}-{stiffness}-{shove}",
      json.fill(
        `{"place":"lather","setup":{"angle":?,"stiffness":?,"shove":?},"order":?}`,
        angle,
        stiffness,
        shove,
        at + 1,
      ),
    )
  }

  reload_and_wait(tab)
  tab
}

pub const seven_tries: List<Dials> = [
  (100, 60, 4), (225, 120, 14), (225, 120, 16), (180, 120, 19), (225, 120, 4), (180, 120, 12),
  (180, 120, 29),
]

// Every shove at 10.0° and 6.0 kN/m, then at 6.5, and so on. None of them arrives.
pub fn nose_dives(count: Size) -> List<Dials> {
  List.filled_by(count, at => (100, 60 + at / 31 * 5, 2 + at % 31))
}

// An album from before there were logbooks. Its limp now ends in the drain.
pub const old_album = `{"stamps":[`
  + `{"place":"lather","gait":"limp","setup":{"angle":225,"stiffness":120,"shove":14}},`
  + `{"place":"lather","gait":"stroll","setup":{"angle":180,"stiffness":120,"shove":12}}]}`

pub fn open_on_phone() -> BrowserTab {
  tab = open_blank_tab()
  tab.add_touch_screen()
  tab.resize(390, 844)
  tab.visit("/")
  tab.set_frame_rate(10)
  tab
}

// Puts a finger this share of the way along the target, and moves it right and down by so many
// pixels.
pub fn swipe(tab: BrowserTab, target: Str, share: F64, right: F64, down: F64) {
  box = tab.bounding_box(target)
  (x, y) = (box.width * share, box.height / 2.0)
  tab.finger_down(target, x, y)
  tab.finger_move(target, x + right, y + down)
  tab.finger_up()
}
