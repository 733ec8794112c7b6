// The street itself, seen from a little above, with the hill cut away below it.
import browser
import ../rules/contacts { Contact }
import ../rules/street { Street, Stretch, curb_height, quay_length }
import ../rules/vector { Vector }
import ./camera { Camera }
import ./ink { Pen, at, box, disc, line, oval, paint, polygon, scatter, trace }

// How far the pavement reaches above and below the line that the boots walk on.
pub const half_depth = 0.24

const slipway_length = 8.0
const abyss = 12.0

const drain_color = "#141826"
const curb_color = "#ffc93c"

pub fn draw(pen: Pen, camera: Camera, street: Street, clock: F64) {
  draw_hill(pen, camera, street)
  draw_slabs(pen, camera, street)
  for road in street.crossings { draw_crossing(pen, street, road) }
  for curb in street.curbs() { draw_curb(pen, street, curb) }
  for i, drain in street.drains { draw_drain(pen, street, drain, clock + F64(i) * 1.3) }
}

// A point above or below the pavement's own line, which takes no notice of crossings.
pub fn over(street: Street, x: F64, height: F64) -> Vector { at(x, height - street.slope * x) }

// Fills a strip that follows the slope.
pub fn band(pen: Pen, street: Street, stretch: Stretch, low: F64, high: F64, color: Str) {
  corners = [(stretch.from, low), (stretch.to, low), (stretch.to, high), (stretch.from, high)]
  polygon(pen, corners.map(((x, height)) => over(street, x, height)), color)
}

pub fn land(camera: Camera, street: Street) -> Stretch {
  Stretch { from: camera.top_left().x - 1.0, to: street.length + quay_length }
}

fn draw_hill(pen: Pen, camera: Camera, street: Street) {
  stretch = land(camera, street)
  (quay, foot) = (over(street, stretch.to, 0.0), stretch.to + slipway_length)
  toe = at(foot, street.height_at(foot))
  edge = at(0.0, half_depth)
  polygon(
    pen,
    [quay, toe, toe - at(0.0, abyss), quay - at(0.5, abyss), quay - at(0.5, 0.3)],
    "#8a7566",
  )
  polygon(pen, [quay + edge, toe + edge, toe - edge, quay - edge], "#a9b7a0")
  band(pen, street, stretch, -abyss, 0.0, "#8a7566")

  for column in camera.in_view(0.62) {
    for row in 0..6 {
      x = (F64(column) + F64(row % 2) / 2.0) * 0.62
      shade = scatter(column, row)
      if shade < 0.2 + 0.1 * F64(row) or x + 0.56 > stretch.to { continue }
      top = -half_depth - 0.22 - F64(row) * 0.3
      color = if shade > 0.82 { "#9e8977" } else { "#7e6a5c" }
      band(pen, street, Stretch { from: x, to: x + 0.56 }, top - 0.24, top, color)
    }
  }
}

fn draw_slabs(pen: Pen, camera: Camera, street: Street) {
  stretch = land(camera, street)
  band(pen, street, stretch, -half_depth - 0.13, 0.0, "#b9ab97")
  band(pen, street, stretch, -half_depth, half_depth, "#ece2cf")
  for meter in camera.in_view(1.0) {
    x = F64(meter)
    if x > stretch.to { break }
    line(pen, [over(street, x, half_depth), over(street, x, -half_depth)], "#d3c6af", 0.018)
    is_clear = street.drains.all(drain => (drain.middle() - x).abs() > 0.4)
    if meter > 0 and meter % 2 == 0 and is_clear {
      ink.write(pen, "{meter} m", over(street, x, -half_depth - 0.3), 0.14, "#f4ead8")
    }
  }

  // The finish line is checkered.
  for square in 0..8 {
    from = street.length + F64(square % 2 - 1) * 0.12
    low = -half_depth + F64(square / 2) * 0.12
    color = if (square + square / 2) % 2 == 0 { ink.outline } else { "#fff" }
    band(pen, street, Stretch { from, to: from + 0.12 }, low, low + 0.12, color)
  }
}

fn draw_crossing(pen: Pen, street: Street, road: Stretch) {
  band(pen, street, road, -half_depth - curb_height - 0.1, 0.0, "#454a5c")
  band(pen, street, road, -half_depth - curb_height, half_depth, "#697086")
  stripes = ((road.to - road.from) / 0.5).round().to_int_clamped(1, 20)
  pitch = (road.to - road.from) / F64(stripes)
  for i in 0..stripes {
    from = road.from + (F64(i) + 0.25) * pitch
    band(pen, street, Stretch { from, to: from + pitch / 2.0 }, -0.25, 0.14, "#eef0f4")
  }
}

fn draw_curb(pen: Pen, street: Street, curb: Stretch) {
  band(pen, street, curb, -half_depth - 0.17, 0.0, "#c98f14")
  band(pen, street, curb, -half_depth + 0.02, half_depth + 0.02, curb_color)
}

// Something lives down there, and it blinks.
fn draw_drain(pen: Pen, street: Street, drain: Stretch, clock: F64) {
  lining = Stretch { from: drain.from - 0.06, to: drain.to + 0.06 }
  band(pen, street, lining, -abyss, -half_depth - 0.13, "#5d4c44")
  band(pen, street, drain, -abyss, half_depth, drain_color)
  openness = if clock.floor_mod(4.0) > 3.85 { 0.006 } else { 0.034 }
  for side in [-0.048, 0.048] {
    eye = over(street, drain.middle(), -0.62) + at(side, 0.0)
    oval(pen, eye, 0.034, openness, "#fdf6c8")
    disc(pen, eye + at(-0.008, 0.012), 0.016, drain_color)
  }

  ink.placed(pen, over(street, drain.from - 0.2, half_depth - 0.04), -street.slope.atan(), () => {
    trace(pen, [at(-0.1, 0.0), at(0.1, 0.0), at(0.02, 0.32), at(-0.02, 0.32)])
    paint(pen, "#ff8a2b")
    polygon(pen, [at(-0.056, 0.13), at(0.056, 0.13), at(0.038, 0.2), at(-0.038, 0.2)], "#fff")
    box(pen, at(-0.14, -0.02), 0.28, 0.04, ink.outline)
  })
}

// A wet print, on the far side of the line for the left boot and the near side for the right.
pub fn draw_footprint(pen: Pen, street: Street, contact: Contact) {
  side = if contact.foot == :left { 0.07 } else { -0.07 }
  origin = at(contact.x, street.height_at(contact.x) + side)
  ink.placed(pen, origin, -street.slope.atan(), () => {
    oval(pen, at(0.07, 0.0), 0.085, 0.042, ink.boot_color(contact.foot))
    oval(pen, at(-0.065, 0.0), 0.04, 0.035, ink.boot_color(contact.foot))
  })
}
