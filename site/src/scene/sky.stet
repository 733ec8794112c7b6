// The sky and the open sea. They're too far off to move much, so they're drawn around the camera.
import browser
import ./camera { Camera }
import ./ink { Pen, at, box, disc, line, oval, polygon, scatter }
import ./light { Light }

const horizon = 0.35

pub fn draw(pen: Pen, camera: Camera, light: Light, clock: F64) {
  (corner, far_corner) = (camera.top_left() - camera.focus, camera.bottom_right() - camera.focus)
  width = far_corner.x - corner.x
  ink.placed(pen, camera.focus, 0.0, () => {
    air = pen.create_linear_gradient(0, corner.y, 0, horizon)
    air.add_color_stop(0, light.zenith)
    air.add_color_stop(1, light.horizon)
    pen.fill_style = air
    pen.fill_rect(corner.x, far_corner.y, width, corner.y - far_corner.y)

    sun_x = far_corner.x * 0.62
    disc(pen, at(sun_x, if light == :sunset { 0.6 } else { 1.65 }), 0.32, light.sun)
    if light == :night {
      draw_stars(pen, corner.x, width, clock)
    } else {
      draw_clouds(pen, corner.x, width, camera.focus.x * 0.08 - clock * 0.03)
    }

    draw_headland(pen, far_corner.x * 0.8 + 0.5 - camera.focus.x * 0.04, light)
    box(pen, at(corner.x, far_corner.y), width, horizon - far_corner.y, light.sea)
    box(pen, at(corner.x, far_corner.y), width, horizon - far_corner.y, light.haze)
    draw_glints(pen, corner.x, width, clock)
  })
}

fn draw_stars(pen: Pen, left: F64, width: F64, clock: F64) {
  for i in 0..60 {
    radius = 0.008 + 0.012 * scatter(i, 3) + 0.004 * (clock * 2.0 + F64(i)).sin()
    disc(pen, at(left + width * scatter(i, 1), 0.7 + 2.6 * scatter(i, 2)), radius, "#fff")
  }
}

fn draw_clouds(pen: Pen, left: F64, width: F64, drift: F64) {
  for i in 0..5 {
    x = left - 1.0 + ((F64(i) + scatter(i, 4)) / 5.0 * (width + 2.0) - drift).floor_mod(width + 2.0)
    center = at(x, 1.2 + 1.4 * scatter(i, 5))
    pen.begin_path()
    pen.round_rect(center.x - 0.6, center.y - 0.1, 1.2, 0.2, 0.1)
    pen.round_rect(center.x - 0.38, center.y - 0.1, 0.42, 0.38, 0.19)
    pen.round_rect(center.x - 0.12, center.y - 0.1, 0.5, 0.48, 0.24)
    ink.fill(pen, "#ffffffa8")
  }
}

fn draw_headland(pen: Pen, x: F64, light: Light) {
  polygon(
    pen,
    [at(x - 0.08, 0.5), at(x + 0.08, 0.5), at(x + 0.05, 1.05), at(x - 0.05, 1.05)],
    "#fff",
  )
  box(pen, at(x - 0.065, 0.76), 0.13, 0.11, "#e8533c")
  box(pen, at(x - 0.04, 1.05), 0.08, 0.08, "#ffd23f")
  polygon(pen, [at(x - 0.08, 1.13), at(x + 0.08, 1.13), at(x, 1.22)], "#e8533c")
  oval(
    pen,
    at(x + 0.3, horizon),
    1.0,
    0.24,
    if light.has_lamps_lit() { "#46557f" } else { "#7fb899" },
  )
}

fn draw_glints(pen: Pen, left: F64, width: F64, clock: F64) {
  for i in 0..36 {
    nearness = scatter(i, 6)
    start = at(
      left + width * scatter(i, 7) + 0.06 * (clock + F64(i)).sin(),
      horizon - 0.05 - 1.7 * nearness,
    )
    line(pen, [start, start + at(0.1 + 0.3 * nearness, 0.0)], "#ffffff55", 0.01 + 0.014 * nearness)
  }
}
