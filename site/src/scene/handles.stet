// Two knobs in the picture, which set the leg angle and the shove while the tub waits.
import browser
import math { pi }
import ../rules/leg
import ../rules/setup { Dial, Setup }
import ../rules/vector { Vector, hanging }
import ./ink { Pen, at }

pub table Handle | dial: Dial {
  angle          | :angle
  shove          | :shove
}

const hip = Vector { y: leg.full_length }
const lever_length = 1.75

// The arrow is drawn this many meters longer for each meter per second.
const arrow_tail = Vector { x: 1.0, y: 1.3 }
const shortest_arrow = 0.35
const arrow_stretch = 0.4

const grab_radius = 0.32
const knob_color = "#f08a24"

fn Handle.knob(self, setup: Setup) -> Vector {
  match self {
    :angle => hip + hanging(setup.radians()) * lever_length
    :shove => arrow_tail + at(shortest_arrow + arrow_stretch * setup.meters_per_second(), 0.0)
  }
}

pub fn near(point: Vector, setup: Setup) -> Handle? {
  Handle.all.first_where(handle => (handle.knob(setup) - point).length() < grab_radius)
}

// The dial's setting, in tenths, for a knob that's been dragged to this point.
pub fn Handle.setting_at(self, point: Vector) -> Int {
  setting = match self {
    :angle => (point.x - hip.x).atan2(max(hip.y - point.y, 0.1)).to_degrees()
    :shove => (point.x - arrow_tail.x - shortest_arrow) / arrow_stretch
  }

  (setting * 10.0).round().to_int_clamped(-1000, 1000)
}

pub fn draw(pen: Pen, setup: Setup) {
  lever = Handle.angle.knob(setup)
  pen.begin_path()
  pen.arc(hip.x, hip.y, lever_length, -pi / 2.0, -pi / 3.0)
  ink.stroke(pen, "#ffffff99", 0.03)
  pen.set_line_dash([0.05, 0.07])
  for end in [lever, hip - at(0.0, lever_length)] {
    ink.line(pen, [hip.toward(end, 0.64), end], "#fff", 0.022)
  }

  pen.set_line_dash(List<F64>())
  draw_knob(pen, lever)
  draw_tag(pen, setup.reading(:angle), lever + at(0.1, -0.3))

  tip = Handle.shove.knob(setup)
  ink.trace(pen, [arrow_tail, tip])
  ink.tube(pen, knob_color, 0.07)
  ink.trace(pen, [tip + at(0.0, 0.22), tip + at(0.34, 0.0), tip + at(0.0, -0.22)])
  ink.paint(pen, knob_color)
  draw_knob(pen, tip)
  draw_tag(pen, setup.reading(:shove), tip + at(0.1, 0.42))
}

fn draw_knob(pen: Pen, center: Vector) {
  ink.trace_oval(pen, center, 0.11, 0.11)
  ink.paint(pen, "#fff")
  ink.disc(pen, center, 0.055, knob_color)
}

fn draw_tag(pen: Pen, text: Str, center: Vector) {
  width = 0.16 + 0.085 * F64(text.char_count())
  pen.begin_path()
  pen.round_rect(center.x - width / 2.0, center.y - 0.115, width, 0.23, 0.115)
  ink.fill(pen, ink.outline)
  ink.write(pen, text, center, 0.135, "#fff")
}
