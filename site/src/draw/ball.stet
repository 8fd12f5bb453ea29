// The marble itself.
import math { pi }
import ../rules/marble { Marble, top_spin }
import ../rules/vector { Vector }
import ./mail
import ./pen { Pen, ink, paper, point }

pub const red = "#e8384f"

pub fn draw(pen: Pen, marble: Marble, angle: F64, notes: Int) {
  center = point(marble.position)
  pen.glow("255 255 255", 0.7, center.x, center.y, 30)
  mail.draw_carried(pen, notes, center)
  pen.disc(ink, center.x, center.y, 12)
  pen.at(center.x, center.y, () => swirl(pen), tilt: angle)
  pen.disc("#ffffffcc", center.x - 4.0, center.y - 5.0, 2.2)

  amount = F64(marble.motion.spin) / F64(top_spin)
  if amount.abs() > 0.06 {
    pen.at(center.x, center.y, () => spin_arrow(pen, amount), facing: amount.sign())
  }
}

pub fn draw_forecast(pen: Pen, dots: [Vector]) {
  for index, dot in dots {
    center = point(dot)
    pen.faded(F64(dots.size - index) / 7.0, () => {
      pen.disc(paper, center.x, center.y, 3.6)
      pen.disc(red, center.x, center.y, 2.3)
    })
  }
}

fn swirl(pen: Pen) {
  pen.disc(red, 0, 0, 10.2)
  pen.arc(paper, 2.8, -4.4, 0, 4.4, from: 0, to: pi)
  pen.arc("#ffd23f", 2.8, 4.4, 0, 4.4, from: pi, to: 2.0 * pi)
}

// The arrow reaches further round as the spin grows, in the color of its button.
fn spin_arrow(pen: Pen, amount: F64) {
  color = if amount > 0.0 { "#d9530b" } else { "#0f7f9c" }
  sweep = min(amount.abs(), 1.0) * 2.2
  pen.arc(color, 3, 0, 0, 19, from: -pi / 2.0 - sweep, to: -pi / 2.0 + sweep)
  pen.at(0, 0, () => pen.shape(color, [(-1, -25), (8, -18.5), (-1, -13)]), tilt: sweep)
}
