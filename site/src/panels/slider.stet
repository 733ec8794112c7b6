// A slider that a swipe can scroll past. The browser's own jumps to a finger as soon as it lands.
import ../swipes

pub view Slider(setting: Int, on.slide: Int, ...input) {
  live swipe = swipes.filter(on.turn: on.slide(value))

  <input
    type="range"
    ...
    value={setting}
    on.input={@swipe.ask(value)}
    on.pointerdown={@swipe.press(event)}
    on.pointermove={@swipe.move(event)}
    on.pointerup={@swipe.lift()}
    on.pointercancel={@swipe.cancel()}
    // A scroll has no pointer events, but the browser goes on moving the thumb under its fingers.
    // So a slider has to follow the touches too, which a knob in the picture doesn't.
    on.touchstart={@swipe.start_touch()}
    on.touchend={@swipe.lift()}
    on.touchcancel={@swipe.cancel_touch()}
  />
}
