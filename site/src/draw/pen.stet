// The few shapes that everything is drawn with.
import browser
import math { tau }
import ../rules/solid { Area }
import ../rules/units { units_per_cm }
import ../rules/vector { Vector }

pub const ink = "#33243a"
pub const paper = "#fff8e8"

// A point in the building, in centimeters.
pub data Point { x: F64 = 0.0, y: F64 = 0.0 }
pub Point is vector

pub fn point(position: Vector) -> Point {
  Point { x: F64(position.x), y: F64(position.y) } / F64(units_per_cm)
}

pub data Pen { context: CanvasRenderingContext2D }

pub fn Pen.box(self, color: Str, x: F64, y: F64, width: F64, height: F64, round: F64 = 0.0) {
  @context.fill_style = color
  if round == 0.0 { return @context.fill_rect(x, y, width, height) }
  @context.begin_path()
  @context.round_rect(x, y, width, height, round)
  @context.fill()
}

// Traces the curved shape that was just filled. An outline tells the player that a thing can be
// hit.
pub fn Pen.outline(self) { @stroke(ink, 2.5) }

pub fn Pen.area(self, color: Str, area: Area, round: F64 = 0.0) {
  (width, height) = (F64(area.right - area.left), F64(area.bottom - area.top))
  @box(color, F64(area.left), F64(area.top), width, height, round: round)
}

pub fn Pen.oval(self, color: Str, x: F64, y: F64, across: F64, down: F64, tilt: F64 = 0.0) {
  @context.fill_style = color
  @context.begin_path()
  @context.ellipse(x, y, across, down, tilt, 0, tau)
  @context.fill()
}

pub fn Pen.disc(self, color: Str, x: F64, y: F64, radius: F64) {
  @oval(color, x, y, radius, radius)
}

pub fn Pen.shape(self, color: Str, corners: [(F64, F64)]) {
  @context.fill_style = color
  @trace_path(corners)
  @context.fill()
}

pub fn Pen.line(self, color: Str, width: F64, points: [(F64, F64)]) {
  @trace_path(points)
  @stroke(color, width)
}

pub fn Pen.arc(
  self,
  color: Str,
  width: F64,
  x: F64,
  y: F64,
  radius: F64,
  from: F64 = 0.0,
  to: F64 = tau,
) {
  @context.begin_path()
  @context.arc(x, y, radius, from, to)
  @stroke(color, width)
}

// `rgb` is three numbers, such as "255 240 200".
pub fn Pen.glow(self, rgb: Str, strength: F64, x: F64, y: F64, radius: F64) {
  light = @context.create_radial_gradient(x, y, 0, x, y, radius)
  light.add_color_stop(0, "rgb({rgb} / {strength})")
  light.add_color_stop(1, "rgb({rgb} / 0)")
  @context.fill_style = light
  @context.fill_rect(x - radius, y - radius, 2.0 * radius, 2.0 * radius)
}

pub fn Pen.write(self, color: Str, size: Int, x: F64, y: F64, words: Str) {
  @use_font(size)
  @context.fill_style = color
  @context.fill_text(words, x, y)
}

pub fn Pen.width_of(self, size: Int, words: Str) -> F64 {
  @use_font(size)
  @context.measure_text(words).width
}

// Draws with the origin moved to (x, y). A `facing` of -1 mirrors the drawing.
pub fn Pen.at(
  self,
  x: F64,
  y: F64,
  draw: fn(),
  facing: F64 = 1.0,
  tilt: F64 = 0.0,
  size: F64 = 1.0,
) {
  @context.save()
  @context.translate(x, y)
  @context.scale(facing * size, size)
  @context.rotate(tilt)
  draw()
  @context.restore()
}

pub fn Pen.faded(self, opacity: F64, draw: fn()) {
  before = @context.global_alpha
  @context.global_alpha = before * opacity.clamp(0.0, 1.0)
  draw()
  @context.global_alpha = before
}

fn Pen.use_font(self, size: Int) {
  @context.font = "700 {size}px ui-rounded, 'Trebuchet MS', system-ui, sans-serif"
  @context.text_align = :center
  @context.text_baseline = :middle
}

fn Pen.trace_path(self, points: [(F64, F64)]) {
  @context.begin_path()
  for (x, y) in points { @context.line_to(x, y) }
}

fn Pen.stroke(self, color: Str, width: F64) {
  @context.stroke_style = color
  @context.line_width = width
  @context.line_cap = :round
  @context.line_join = :round
  @context.stroke()
}
