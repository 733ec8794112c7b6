// A slider that a swipe can scroll past. The browser's own jumps to a finger as soon as it lands.
import ../rules/finger as fingers

pub view Slider(setting: Int, on.slide: Int, ...input) {
  var finger = fingers.away()

  fn pass_on() {
    if @finger.take_setting() is some(meant) { on.slide(meant) }
  }

  fn press(event: PointerEvent) {
    @finger = fingers.pressed(event.touch or event.pen, event.client_x, event.client_y)
  }

  fn lift() {
    @finger.lift()
    pass_on()
  }

  <input
    type="range"
    ...
    value={setting}
    on.input={
      @finger.ask(value)
      pass_on()
    }
    on.pointerdown={press(event)}
    on.touchstart={@finger.touch()}
    on.pointermove={
      @finger.move_to(event.client_x, event.client_y)
      pass_on()
    }
    on.pointerup={lift()}
    on.pointercancel={@finger = fingers.scrolling()}
    // The browser takes the pointer to scroll, but a slanting swipe moves the thumb until it ends.
    on.touchend={lift()}
    on.touchcancel={@finger = fingers.away()}
  />
}
