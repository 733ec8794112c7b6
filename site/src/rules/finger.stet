// A finger that lands on a control may only be starting to scroll the page. So the setting that it
// asks for is held back until it goes sideways or lifts.

// A browser has chosen whether to scroll before a finger has gone this many pixels.
const sure_distance = 16.0

type State =
  // No finger is down, so whatever is asked for comes from the mouse or the keys.
  | away
  // It landed here, and may yet drag or scroll.
  | unsure(x: F64, y: F64)
  | dragging
  | scrolling

pub type Finger { state: State, asked: Int? = none }

pub fn away() -> Finger { Finger { state: :away } }

pub fn landed(x: F64, y: F64) -> Finger { Finger { state: :unsure(x, y) } }

pub fn scrolling() -> Finger { Finger { state: :scrolling } }

pub fn Finger.is_unsure(self) -> Bool { @state is :unsure(_, _) }

pub fn Finger.move_to(edit self, x: F64, y: F64) {
  :unsure(from_x, from_y) = @state else return
  (across, down) = ((x - from_x).abs(), (y - from_y).abs())
  if across >= sure_distance and across > down { @state = :dragging }
}

pub fn Finger.lift(edit self) {
  if @state == :scrolling { @asked = none }
  @state = :away
}

pub fn Finger.ask(edit self, setting: Int) { @asked = setting }

// The setting that was last asked for, once it's sure to have been meant.
pub fn Finger.take_setting(edit self) -> Int? {
  match @state {
    :away | :dragging => @asked.take()
    :unsure(_, _) | :scrolling => none
  }
}
