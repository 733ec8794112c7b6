// A finger that lands on a control may only be starting to scroll the page. So the setting that it
// asks for is held back until it goes sideways or lifts.

// A browser has chosen whether to scroll before a finger has gone this many pixels.
const sure_distance = 16.0

type Intent = turning | unsure(x: F64, y: F64) | scrolling

// With no finger down, whatever the mouse or the keys ask for goes straight through.
pub type Finger { intent: Intent = :turning, asked: Int? = none }

pub fn away() -> Finger { Finger {} }

// A finger or a pen can scroll the page, and a mouse can't.
pub fn pressed(can_scroll: Bool, x: F64, y: F64) -> Finger {
  Finger { intent: if can_scroll { :unsure(x, y) } else { :turning } }
}

pub fn scrolling() -> Finger { Finger { intent: :scrolling } }

// A touch that comes with no press is a second finger, joining a scroll that's under way.
pub fn Finger.touch(edit self) {
  if @intent == :turning { @intent = :scrolling }
}

pub fn Finger.move_to(edit self, x: F64, y: F64) {
  :unsure(from_x, from_y) = @intent else return
  (across, down) = ((x - from_x).abs(), (y - from_y).abs())
  if across >= sure_distance and across > down { @intent = :turning }
}

pub fn Finger.lift(edit self) {
  if @intent == :scrolling { @asked = none }
  @intent = :turning
}

pub fn Finger.ask(edit self, setting: Int) { @asked = setting }

// The setting that was last asked for, once it's sure to have been meant.
pub fn Finger.take_setting(edit self) -> Int? {
  if @intent == :turning { @asked.take() } else { none }
}
