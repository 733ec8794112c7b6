// Plain shapes for a picture-book drawing. Sizes are in meters, and y points up.
import browser
import math { tau }
import ../rules/contacts { Foot }
import ../rules/vector { Vector }

pub type Pen = CanvasRenderingContext2D

pub const outline = "#26304a"

// These match --left and --right in style.css.
pub table boot_color(foot: Foot) -> Str {
  :left  => "#2f7fd6"
  :right => "#e8533c"
}

pub fn at(x: F64, y: F64) -> Vector { Vector { x, y } }

// A number from 0 to 1 that looks random, but is the same in every frame.
pub fn scatter(index: Int, salt: Int) -> F64 {
  ((F64(index) * 12.9898 + F64(salt) * 78.233).sin() * 43758.5453).floor_mod(1.0)
}

// Goes smoothly from 0 to 1 as `share` does, and stays there.
pub fn ease(share: F64) -> F64 {
  clamped = share.clamp(0.0, 1.0)
  clamped * clamped * (3.0 - 2.0 * clamped)
}

// Draws with the origin moved to `origin`, and turned counterclockwise by `angle`.
pub fn placed(pen: Pen, origin: Vector, angle: F64, draw: fn()) {
  pen.save()
  pen.translate(origin.x, origin.y)
  pen.rotate(angle)
  draw()
  pen.restore()
}

pub fn trace(pen: Pen, points: [Vector]) {
  pen.begin_path()
  for point in points { pen.line_to(point.x, point.y) }
}

pub fn fill(pen: Pen, color: Str) {
  pen.fill_style = color
  pen.fill()
}

pub fn stroke(pen: Pen, color: Str, width: F64) {
  pen.stroke_style = color
  pen.line_width = width
  pen.stroke()
}

// Fills the path, and inks its edge.
pub fn paint(pen: Pen, color: Str) {
  pen.close_path()
  fill(pen, color)
  stroke(pen, outline, 0.024)
}

pub fn polygon(pen: Pen, points: [Vector], color: Str) {
  trace(pen, points)
  fill(pen, color)
}

pub fn line(pen: Pen, points: [Vector], color: Str, width: F64) {
  trace(pen, points)
  stroke(pen, color, width)
}

// Strokes the path as a tube that has inked edges.
pub fn tube(pen: Pen, color: Str, width: F64) {
  stroke(pen, outline, width + 0.03)
  stroke(pen, color, width)
}

pub fn trace_oval(pen: Pen, center: Vector, half_width: F64, half_height: F64) {
  pen.begin_path()
  pen.ellipse(center.x, center.y, half_width, half_height, 0, 0, tau)
}

pub fn oval(pen: Pen, center: Vector, half_width: F64, half_height: F64, color: Str) {
  trace_oval(pen, center, half_width, half_height)
  fill(pen, color)
}

pub fn disc(pen: Pen, center: Vector, radius: F64, color: Str) {
  oval(pen, center, radius, radius, color)
}

pub fn box(pen: Pen, corner: Vector, width: F64, height: F64, color: Str) {
  pen.fill_style = color
  pen.fill_rect(corner.x, corner.y, width, height)
}

// Text is set large and scaled down, since browsers round tiny font sizes.
pub fn write(pen: Pen, text: Str, center: Vector, height: F64, color: Str) {
  placed(pen, center, 0.0, () => {
    pen.scale(height / 40.0, -height / 40.0)
    pen.font = "bold 40px system-ui, sans-serif"
    pen.text_align = :center
    pen.text_baseline = :middle
    pen.fill_style = color
    pen.fill_text(text, 0, 0)
  })
}
