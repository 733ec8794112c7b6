// The houses, and the wall and the lamps in front of them.
import browser
import ../rules/street { Street, Stretch }
import ../rules/vector { Vector }
import ./camera { Camera }
import ./ink { Pen, at, box, disc, line, polygon, scatter }
import ./light { Light }
import ./pavement { band, half_depth, over }

// The houses are further off than the street, so they look this much smaller and slower.
const distance = 0.56
const house_width = 2.5
const story_height = 1.15
const wall_height = 0.36

const plasters: List<Str> = ["#f2a48f", "#f6d382", "#9ed3bd", "#a9c4ec", "#e7b3d2", "#f5e6c8"]
const paints: List<Str> = ["#b5533f", "#4f6485", "#2f7f78", "#84527f"]

fn pick(colors: List<Str>, index: Int) -> Str { colors[index.floor_mod(colors.size)] }

pub fn draw_houses(pen: Pen, camera: Camera, street: Street, light: Light) {
  ink.placed(pen, camera.focus * (1.0 - distance), 0.0, () => {
    pen.scale(distance, distance)
    wider = Camera { ..camera, focus: camera.focus * distance }
    for slot in wider.in_view(house_width * distance) {
      x = F64(slot) * house_width
      if x + house_width > street.length - 1.5 { break }
      ink.placed(pen, over(street, x + house_width / 2.0, 0.6), 0.0, () => {
        draw_house(pen, slot + 7 * Int(light), light)
      })
    }
  })
}

// The origin is the middle of its doorstep.
fn draw_house(pen: Pen, number: Int, light: Light) {
  half = house_width / 2.0
  stories = if scatter(number, 1) > 0.7 { 3 } else { 2 }
  eaves = F64(stories) * story_height + 0.3 + 0.3 * scatter(number, 2)
  (plaster, tiles) = (pick(plasters, number * 5), pick(paints, number * 3))
  draw_far(pen, oblong(at(0.45, eaves), 0.3, 1.0), "#a9705c", light)
  draw_far(pen, oblong(at(-half, -1.5), house_width + 0.02, eaves + 1.52), plaster, light)
  box(pen, at(half - 0.14, -1.5), 0.16, eaves + 1.5, "#00000012")

  (left, right) = (at(-half - 0.1, eaves), at(half + 0.1, eaves))
  if number.floor_mod(3) == 0 {
    draw_far(pen, [left, right, at(0.0, eaves + 1.1)], tiles, light)
    draw_far(
      pen,
      [left + at(0.3, 0.0), right - at(0.3, 0.0), at(0.0, eaves + 0.85)],
      plaster,
      light,
    )
  } else {
    draw_far(pen, [left, right, right + at(-0.4, 0.65), left + at(0.4, 0.65)], tiles, light)
  }

  for story in 0..stories {
    for column in 0..3 {
      x = F64(column - 1) * 0.74 - 0.04
      if story == 0 and column == number.floor_mod(3) {
        draw_far(pen, oblong(at(x - 0.25, -0.5), 0.5, 1.65), pick(paints, number + 1), light)
      } else {
        is_lit = light.has_lamps_lit() and scatter(number, story * 3 + column) > 0.5
        draw_window(pen, at(x, 0.5 + F64(story) * story_height), is_lit, light)
      }
    }
  }
}

fn draw_window(pen: Pen, sill: Vector, is_lit: Bool, light: Light) {
  draw_far(pen, oblong(sill - at(0.23, 0.0), 0.46, 0.68), "#fffaf0", light)
  for height in [0.06, 0.37] {
    pane = oblong(sill + at(-0.18, height), 0.36, 0.26)
    if is_lit { polygon(pen, pane, "#ffdf5e") } else { draw_far(pen, pane, "#6f93b3", light) }
  }
}

// The haze keeps the houses from competing with the tub.
fn draw_far(pen: Pen, corners: [Vector], color: Str, light: Light) {
  polygon(pen, corners, color)
  ink.fill(pen, light.haze)
}

fn oblong(corner: Vector, width: F64, height: F64) -> List<Vector> {
  [corner, corner + at(width, 0.0), corner + at(width, height), corner + at(0.0, height)]
}

pub fn draw_wall(pen: Pen, camera: Camera, street: Street) {
  stretch = pavement.land(camera, street)
  top = half_depth + wall_height
  for slot in camera.in_view(0.36) {
    x = F64(slot) * 0.36
    is_clear = street.crossings.all(road => x < road.from - 0.25 or x > road.to + 0.25)
    if is_clear and x < street.length - 1.0 and scatter(slot.floor_div(4), 8) > 0.35 {
      disc(
        pen,
        over(street, x, top),
        0.2 + 0.1 * scatter(slot, 9),
        if slot % 2 == 0 { "#6aae78" } else { "#7dbd83" },
      )
    }
  }

  band(pen, street, stretch, 0.0, top, "#b39c86")
  band(pen, street, stretch, top - 0.02, top + 0.05, "#d9c8b0")
  for road in street.crossings { draw_side_road(pen, street, road, top + 0.05) }
}

// It narrows as it goes off between the houses.
fn draw_side_road(pen: Pen, street: Street, road: Stretch, top: F64) {
  corners = [
    (road.from, half_depth - 0.01),
    (road.to, half_depth - 0.01),
    (road.to - 0.3, top),
    (road.from + 0.3, top),
  ]
  polygon(pen, corners.map(((x, height)) => over(street, x, height)), "#7b8296")
}

pub fn draw_lamps(pen: Pen, camera: Camera, street: Street, light: Light) {
  for slot in camera.in_view(5.4) {
    x = F64(slot) * 5.4 - 2.9
    if x > street.length - 1.0 or street.crossings.any(road => road.has(x)) { continue }
    ink.placed(pen, over(street, x, half_depth), 0.0, () => draw_lamp(pen, light))
  }
}

fn draw_lamp(pen: Pen, light: Light) {
  iron = "#3b4763"
  if light.has_lamps_lit() {
    glow = pen.create_radial_gradient(0, 1.95, 0.05, 0, 1.95, 1.1)
    glow.add_color_stop(0, "#ffe58ab0")
    glow.add_color_stop(1, "#ffe58a00")
    pen.fill_style = glow
    pen.fill_rect(-1.1, 0.85, 2.2, 2.2)
  }

  box(pen, at(-0.025, 0.0), 0.05, 1.8, iron)
  box(pen, at(-0.055, -0.02), 0.11, 0.36, iron)
  ink.trace(pen, [at(-0.07, 1.8), at(0.07, 1.8), at(0.12, 2.06), at(-0.12, 2.06), at(-0.07, 1.8)])
  ink.fill(pen, if light.has_lamps_lit() { "#fff3b0" } else { "#f2fbff" })
  ink.stroke(pen, iron, 0.025)
  polygon(pen, [at(-0.17, 2.06), at(0.17, 2.06), at(0.0, 2.2)], iron)
}

// A pole at the finish line, with a pennant that flutters.
pub fn draw_flag(pen: Pen, street: Street, clock: F64) {
  ink.placed(pen, over(street, street.length, half_depth), 0.0, () => {
    flutter = 0.05 * (clock * 4.0).sin()
    ink.trace(pen, [at(0.0, 1.9), at(1.4, 1.66 + flutter), at(0.0, 1.42)])
    ink.paint(pen, "#e8533c")
    ink.write(pen, "SEA", at(0.32, 1.66), 0.2, "#fff")
    ink.trace(pen, [at(0.0, 0.0), at(0.0, 1.96)])
    ink.tube(pen, "#fff", 0.04)
  })
}
