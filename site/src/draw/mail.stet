// The notes, and the marks over the people who send and await them.
import ../rules/errands { Mark }
import ./pen { Pen, Point, ink }

pub const manila = "#ffe9b0"
pub const green = "#1fa85a"

// An envelope is drawn around its middle, and the tip of its flap is just below that.
pub const envelope_width = 38.0
pub const envelope_height = 26.0
pub const envelope_corner = Point { x: -envelope_width / 2.0, y: -envelope_height / 2.0 }
pub const flap_tip = 2.0

// It points down at an addressee.
pub const arrow: List<(F64, F64)> = [
  (0, 16), (-18, -2), (-8, -2), (-8, -15), (8, -15), (8, -2), (18, -2), (0, 16),
]

// How far from the middle of a row of marks one of them is.
pub fn offset(index: Int, marks: [Mark]) -> F64 { 23.0 * F64(2 * index + 1 - marks.size) }

pub fn draw_marks(pen: Pen, marks: [Mark], at: Point) {
  for index, mark in marks {
    pen.at(at.x + offset(index, marks), at.y, () => match mark {
      :sender => envelope(pen)
      :addressee => {
        pen.shape(green, arrow)
        pen.outline()
      }
    })
  }
}

// They stick out on each side like wings, outside the arrow that shows its spin.
pub fn draw_carried(pen: Pen, count: Int, marble: Point) {
  for side in [-1.0, 1.0][..count] {
    pen.at(
      marble.x + 32.0 * side,
      marble.y - 1.0,
      () => envelope(pen),
      facing: side,
      tilt: -0.25,
      size: 0.6,
    )
  }
}

fn envelope(pen: Pen) {
  (left, top) = (envelope_corner.x, envelope_corner.y)
  pen.box(manila, left, top, envelope_width, envelope_height, round: 3)
  pen.outline()

  // The flap begins just inside the rounded corners.
  pen.line(ink, 2.5, [(left + 1.0, top + 1.0), (0, flap_tip), (-left - 1.0, top + 1.0)])
}
