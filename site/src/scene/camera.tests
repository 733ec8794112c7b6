import ../rules/motion
import ../rules/streets { Place }

const hill = Street { slope: 0.2, length: 10.0 }

test "the followed point stays put in the picture, and uphill is up and to the left" {
  camera = Camera(hill, 5.0, 1000.0, 410.0)
  expect (camera.to_pixels(Vector { x: 5.0, y: -1.0 }) - Vector { x: 360.0, y: 282.9 }).length()
    < 1e-6
  expect (camera.to_pixels(Vector { x: 4.0, y: 0.0 }) - Vector { x: 260.0, y: 182.9 }).length()
    < 1e-6
  expect camera.in_view(2.0) == [-1, 0, 1, 2, 3, 4, 5, 6]
}

test "a pixel leads back to its point" (x: i8, y: i8) {
  camera = Camera(hill, 3.0, 390.0, 340.0)
  point = Vector { x: F64(x), y: F64(y) }
  expect (camera.to_meters(camera.to_pixels(point)) - point).length() < 1e-9
}

// The tub reaches 1.45 m above its hip, 0.1 m below it, and with its boots 1.6 m to each side.
test "on a phone, a floating tub is whole in the picture, and below where a card ends" (
  place: Place,
  past: u8,
) {
  street = place.street()
  x = street.shore() + F64(past) / 32.0
  hip = Vector { x, y: motion.resting_height(street, x) }
  if not motion.is_afloat(street, x) { return }
  for width in [300.0, 340.0, 410.0, 679.0] {
    camera = Camera(street, x, width, 330.0)
    top_left = camera.to_pixels(hip + Vector { x: -1.6, y: 1.45 })
    bottom_right = camera.to_pixels(hip + Vector { x: 1.6, y: -0.1 })
    expect top_left.x > 0.0 and top_left.y > 192.0
    expect bottom_right.x < width and bottom_right.y < 330.0
  }
}
