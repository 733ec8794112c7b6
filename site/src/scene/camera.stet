// Which part of the street is in the picture.
import ../rules/street { Street }
import ../rules/vector { Vector }
import ./ink { ease }

// The picture shows at least this many meters each way.
const least_width = 4.8
const least_height = 4.1

// The point that's followed sits this far across the picture, and this far down it.
const across = 0.36
const down = 0.69

// A picture of fewer pixels than this across is a phone's, and shows this many meters of water
// under a floating tub.
const phone_width = 680.0
const phone_sea_depth = 0.4

// The width and height are the picture's, in pixels.
pub data Camera { focus: Vector, width: F64, height: F64 }

// It follows the slope and not the tub's height, so that each bounce shows.
pub fn Camera.new(street: Street, x: F64, width: F64, height: F64) -> Camera {
  along = x.clamp(0.0, street.length + 2.6)

  // It stops at the harbor, unless the tub is about to float out of the picture.
  lead = if width < phone_width { 1.4 } else { 1.7 }
  var camera = Camera {
    focus: Vector { x: max(along, x - lead), y: -street.slope * along },
    width,
    height,
  }

  // On a phone the card covers the top of the picture, so the tub is brought down to the bottom.
  if width < phone_width {
    rise = street.sea_level() - phone_sea_depth - camera.bottom_right().y
    camera.focus.y += rise * ease((x - street.length) / (street.shore() - street.length))
  }

  camera
}

pub fn Camera.scale(self) -> F64 { min(@width / least_width, @height / least_height) }

pub fn Camera.to_pixels(self, point: Vector) -> Vector {
  offset = (point - @focus) * @scale()
  Vector { x: @width * across + offset.x, y: @height * down - offset.y }
}

pub fn Camera.to_meters(self, pixel: Vector) -> Vector {
  @focus + Vector { x: pixel.x - @width * across, y: @height * down - pixel.y } / @scale()
}

pub fn Camera.top_left(self) -> Vector { @to_meters(Vector {}) }

pub fn Camera.bottom_right(self) -> Vector { @to_meters(Vector { x: @width, y: @height }) }

// The numbers of the things in view, if there's one every `spacing` meters. There's one to spare on
// each side.
pub fn Camera.in_view(self, spacing: F64) -> List<Int> {
  first = (@top_left().x / spacing).floor().to_int_clamped(-1000, 1000) - 1
  last = (@bottom_right().x / spacing).ceil().to_int_clamped(-1000, 1000) + 1
  List.filled_by(max(last - first, 0), i => first + i)
}
