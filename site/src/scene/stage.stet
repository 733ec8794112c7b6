// The canvas, and the dragging of the knobs in it.
import browser
import ../game
import ../rules/vector { Vector }
import ../swipes
import ./handles { Handle }
import ./painter

pub view Stage() {
  var hovered: Handle? = none
  var held: Handle? = none
  live swipe = swipes.filter(on.turn: turn(value))

  fn grab(event: PointerEvent) {
    @held = handle_under(event)
    @swipe.press(event)
  }

  fn drag(event: PointerEvent) {
    @hovered = handle_under(event)

    // A walk that starts in the middle of a drag ends the drag.
    if game.walk is not none { @held = none }
    handle = @held else return
    @swipe.ask(handle.setting_at(point_of(event)))
    @swipe.move(event)
  }

  fn turn(tenths: Int) {
    if game.walk is none and @held is some(held) { game.turn(held.dial, tenths) }
  }

  fn release() {
    @swipe.lift()
    @held = none
  }

  fn cancel() {
    @swipe.cancel()
    @held = none
  }

  <canvas
    role="img"
    aria-label="A bathtub on bedspring legs, on {game.place.title}"
    class.grabbable={game.walk is none and (@hovered is not none or @held is not none)}
    on.mount={await painter.animate(element)}
    on.pointerdown={if event.button == 0 { grab(event) }}
    on.pointermove={drag(event)}
    on.pointerup={release()}
    on.pointercancel={cancel()}
  ></canvas>
}

fn point_of(event: PointerEvent) -> Vector {
  painter.camera_for(event.width, event.height).to_meters(Vector { x: event.x, y: event.y })
}

fn handle_under(event: PointerEvent) -> Handle? {
  if game.walk is none { handles.near(point_of(event), game.setup) } else { none }
}
