import ../rules/solid { Area }
import ./pen { Point }

// The window's size is in CSS pixels.
pub data Camera { center: Point, width: F64 = 1.0, height: F64 = 1.0 }

// Pixels to the centimeter. Any window shows at least two storeys, and a room and a half.
pub fn Camera.zoom(self) -> F64 { min(@width / 620.0, @height / 620.0) }

pub fn Camera.follow(edit self, target: Point, seconds: F64) {
  @center.x += (target.x - @center.x) * (1.0 - (-5.0 * seconds).exp())
  @center.y += (target.y - @center.y) * (1.0 - (-3.0 * seconds).exp())
}

pub fn Camera.seen(self) -> Area {
  half = Point { x: @width, y: @height } / (2.0 * @zoom())
  (from, to) = (@center - half, @center + half)
  Area(
    from.x.to_int_clamped() - 1,
    to.x.to_int_clamped() + 1,
    from.y.to_int_clamped() - 1,
    to.y.to_int_clamped() + 1,
  )
}
