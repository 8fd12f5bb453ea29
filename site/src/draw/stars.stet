import math { pi }
import ../rules/stickers { Sticker }
import ./pen { Pen, point }

pub const corners = List.filled_by(11, corner => {
  (angle, radius) = (F64(corner) * pi / 5.0, if corner % 2 == 0 { 18.0 } else { 8.5 })
  (radius * angle.sin(), -radius * angle.cos())
})

pub fn draw(pen: Pen, collected: [Sticker], seconds: F64) {
  for sticker in Sticker.all {
    if collected.has(sticker) { continue }
    center = point(sticker.position())
    pen.glow("255 244 170", 0.9, center.x, center.y, 42)
    pen.at(center.x, center.y, () => {
      pen.shape("#ffd23f", corners)
      pen.outline()
    }, tilt: (seconds * 2.5).sin() * 0.25)
  }
}
