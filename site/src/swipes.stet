// Lets a swipe scroll past a control without turning it.
import ./rules/finger as fingers

// A control tells this what its pointer does and which settings it asks for. It hears back, by
// `on.turn`, the ones that were meant.
pub helper filter(on.turn: Int) {
  var finger = fingers.away()

  pub fn ask(setting: Int) {
    @finger.ask(setting)
    pass_on()
  }

  // A finger or a pen can scroll the page, and a mouse can't.
  pub fn press(event: PointerEvent) {
    @finger = if event.touch or event.pen {
      fingers.landed(event.client_x, event.client_y)
    } else {
      fingers.away()
    }
  }

  pub fn move(event: PointerEvent) {
    @finger.move_to(event.client_x, event.client_y)
    pass_on()
  }

  pub fn lift() {
    @finger.lift()
    pass_on()
  }

  // A browser cancels the pointer when it takes it to scroll.
  pub fn cancel() { @finger = fingers.scrolling() }

  // A touch comes just after its own press. One that has none is a second finger, joining a scroll.
  pub fn start_touch() {
    if not @finger.is_unsure() { @finger = fingers.scrolling() }
  }

  pub fn cancel_touch() { @finger = fingers.away() }

  fn pass_on() {
    if @finger.take_setting() is some(meant) { on.turn(meant) }
  }
}
