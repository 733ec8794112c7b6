// The tub, its legs and its passenger.
import browser
import math { tau }
import ../rules/contacts { Foot }
import ../rules/vector { Vector, hanging }
import ./ink { Pen, at, disc, fill, line, paint, placed, scatter, stroke, trace, trace_oval, tube }
import ./pose { Boot, Pose }

const brass = "#e9b949"
const steel = "#eef2f7"
const rim_height = 0.6
const boot_height = 0.25

// `clock` is in seconds, and keeps the bubbles moving while the tub waits.
pub fn draw(pen: Pen, pose: Pose, clock: F64) {
  draw_leg(pen, pose.hip, pose.left, :left)
  draw_leg(pen, pose.hip, pose.right, :right)
  placed(pen, pose.hip, pose.tilt, () => {
    draw_shower(pen, pose.slosh)
    draw_duck(pen, pose.slosh, clock)
    draw_suds(pen, pose.slosh, clock)
    draw_basin(pen)
    draw_towel(pen, pose.slosh)
  })
}

fn draw_leg(pen: Pen, hip: Vector, boot: Boot, foot: Foot) {
  ankle = boot.sole - hanging(boot.angle) * (boot_height - 0.02)
  trace(pen, coil(hip, ankle))
  tube(pen, if foot == :left { "#b4c4d8" } else { steel }, 0.022)
  placed(pen, boot.sole, boot.angle, () => draw_boot(pen, ink.boot_color(foot)))
}

// A bedspring is shaped like an hourglass.
fn coil(top: Vector, bottom: Vector) -> List<Vector> {
  along = (bottom - top) / max((bottom - top).length(), 0.01)
  sideways = at(-along.y, along.x)
  List.filled_by(99, i => {
    share = F64(i) / 98.0
    turn = share * 5.5 * tau
    radius = 0.062 + 0.24 * (share - 0.55) * (share - 0.55)
    top.toward(bottom, share) + (sideways * turn.sin() + along * (0.35 * turn.cos())) * radius
  })
}

fn draw_boot(pen: Pen, color: Str) {
  trace(pen, [at(-0.09, 0.02), at(-0.095, boot_height), at(0.07, boot_height), at(0.06, 0.13)])
  pen.bezier_curve_to(0.13, 0.12, 0.19, 0.11, 0.18, 0.02)
  paint(pen, color)
  line(pen, [at(-0.07, 0.205), at(0.045, 0.205)], "#ffffffcc", 0.028)
  line(pen, [at(-0.09, 0.015), at(0.18, 0.015)], ink.outline, 0.045)
}

fn draw_basin(pen: Pen) {
  trace(pen, [at(-0.8, rim_height)])
  pen.bezier_curve_to(-0.74, 0.2, -0.66, 0.02, -0.36, 0.02)
  pen.line_to(0.3, 0.02)
  pen.bezier_curve_to(0.62, 0.02, 0.7, 0.25, 0.84, rim_height)
  paint(pen, "#fffdf7")

  trace(pen, [at(-0.68, 0.24)])
  pen.bezier_curve_to(-0.62, 0.08, -0.52, 0.04, -0.36, 0.04)
  pen.line_to(0.3, 0.04)
  pen.bezier_curve_to(0.52, 0.04, 0.62, 0.15, 0.68, 0.28)
  pen.bezier_curve_to(0.45, 0.1, -0.4, 0.1, -0.68, 0.24)
  fill(pen, "#cfe2ec")

  line(pen, [at(-0.72, 0.46), at(0.745, 0.46)], "#37b3a8", 0.035)
  trace(pen, [at(-0.84, rim_height), at(0.88, rim_height)])
  tube(pen, "#ffffff", 0.085)

  trace_oval(pen, at(0.0, 0.05), 0.11, 0.11)
  paint(pen, brass)
  disc(pen, at(0.0, 0.05), 0.035, ink.outline)
}

fn draw_towel(pen: Pen, slosh: Vector) {
  swing = (0.25 * slosh.x).clamp(-0.1, 0.1)
  trace(pen, [at(0.22, 0.66), at(0.48, 0.66), at(0.49 + swing, 0.27), at(0.22 + swing, 0.25)])
  paint(pen, "#f79ab0")
  line(pen, [at(0.245 + swing * 0.8, 0.33), at(0.465 + swing * 0.8, 0.345)], "#fff", 0.03)
}

fn draw_shower(pen: Pen, slosh: Vector) {
  placed(pen, at(-0.68, rim_height), -(0.45 * slosh.x).clamp(-0.35, 0.35), () => {
    trace(pen, [at(0.0, 0.0), at(0.0, 0.6)])
    pen.bezier_curve_to(0.0, 0.86, 0.28, 0.86, 0.32, 0.68)
    tube(pen, brass, 0.035)
    trace(pen, [at(0.28, 0.68), at(0.36, 0.7), at(0.47, 0.6), at(0.23, 0.54)])
    paint(pen, brass)
    trace(pen, [at(-0.08, 0.22), at(0.08, 0.22)])
    tube(pen, "#fff", 0.03)
  })
}

// The edges are all inked first, so that the lumps join into one heap.
fn draw_suds(pen: Pen, slosh: Vector, clock: F64) {
  for (color, border) in [(ink.outline, 0.02), ("#f2fbff", 0.0)] {
    for i in 0..10 {
      x = -0.64 + F64(i) * 0.148
      swell = (0.2 * slosh.x * x + 0.04 * slosh.y).clamp(-0.08, 0.1)
      radius = 0.085 + 0.06 * scatter(i, 1) + 0.006 * (clock * 2.0 + F64(i)).sin()
      disc(pen, at(x, rim_height + 0.03 + swell), radius + border, color)
    }
  }

  for i in 0..5 {
    age = (clock * 0.3 + scatter(i, 2)).floor_mod(1.0)
    center = at(0.9 * scatter(i, 3) - 0.5 - 0.5 * age * age, rim_height + 0.1 + 0.9 * age)
    trace_oval(pen, center, 0.025 + 0.04 * age, 0.025 + 0.04 * age)
    fill(pen, "rgb(255 255 255 / {0.35 * (1.0 - age)})")
    stroke(pen, "rgb(255 255 255 / {1.0 - age})", 0.014)
  }
}

fn draw_duck(pen: Pen, slosh: Vector, clock: F64) {
  hop = (0.22 * slosh.y).clamp(-0.04, 0.4) + 0.012 * (clock * 2.4).sin()
  origin = at(0.26 + (0.3 * slosh.x).clamp(-0.2, 0.2), rim_height + 0.2 + hop)
  placed(pen, origin, (-0.6 * slosh.x).clamp(-0.5, 0.5), () => {
    trace(pen, [at(-0.22, 0.12)])
    pen.bezier_curve_to(-0.24, -0.16, 0.22, -0.18, 0.18, 0.02)
    pen.bezier_curve_to(0.14, 0.14, -0.08, 0.02, -0.22, 0.12)
    paint(pen, "#ffd23f")
    trace_oval(pen, at(0.21, 0.14), 0.07, 0.032)
    paint(pen, "#ff8a2b")
    trace_oval(pen, at(0.09, 0.17), 0.1, 0.1)
    paint(pen, "#ffd23f")
    disc(pen, at(0.12, 0.195), 0.018, ink.outline)
  })
}
