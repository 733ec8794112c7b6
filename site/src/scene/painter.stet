// Paints the canvas afresh in every frame.
import browser
import ../game
import ../rules/vector { Vector }
import ./camera { Camera }
import ./ink { Pen }
import ./light
import ./picture

pub fn camera_for(width: F64, height: F64) -> Camera {
  Camera(game.street, game.tub.body.hip.x, width, height)
}

pub fn animate(canvas: HTMLCanvasElement) {
  pen = canvas.get_context("2d") else return
  loop {
    now = await Window.next_frame()
    (width, height) = (F64(canvas.client_width), F64(canvas.client_height))
    if width == 0.0 or height == 0.0 { continue }
    camera = camera_for(width, height)
    aim(canvas, pen, camera)
    is_calm = Window.matches_media("(prefers-reduced-motion: reduce)")
    draw(pen, camera, if is_calm { 0.0 } else { now / 1000.0 })
  }
}

// Gives the canvas as many pixels as the screen has for it, and sets the pen to draw in meters.
fn aim(canvas: HTMLCanvasElement, pen: Pen, camera: Camera) {
  ratio = min(window.device_pixel_ratio, 2.0)
  width = (camera.width * ratio).round().to_int_clamped(1, 8000)
  height = (camera.height * ratio).round().to_int_clamped(1, 8000)
  if canvas.width != width { canvas.width = width }
  if canvas.height != height { canvas.height = height }

  origin = camera.to_pixels(Vector {}) * ratio
  scale = camera.scale() * ratio
  pen.set_transform(scale, 0, 0, -scale, origin.x, origin.y)
  pen.line_cap = :round
  pen.line_join = :round
}

fn draw(pen: Pen, camera: Camera, clock: F64) {
  scene = picture.Scene { camera, street: game.street, light: light.of(game.place), clock }
  if game.walk is some(walk) {
    picture.draw_walking(pen, scene, walk, game.time)
  } else {
    picture.draw_waiting(pen, scene, game.setup)
  }
}
