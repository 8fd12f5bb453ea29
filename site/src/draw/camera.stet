import ../rules/solid { Area }
import ./pen { Point }

// The window's size is in CSS pixels. `closeness` runs from 0, for the whole block, to 1 for play.
pub data Camera {
  center: Point = Point {},
  closeness: F64 = 0.0,
  width: F64 = 1.0,
  height: F64 = 1.0,
}

// Pixels to the centimeter. Up close, any window shows at least two storeys, and a room and a half.
pub fn Camera.zoom(self) -> F64 {
  close = min(@width / 640.0, @height / 660.0)
  1.0 / (@closeness / close + (1.0 - @closeness) / @far_zoom())
}

// The welcome card is beside the block in a wide window, and below it in a narrow one.
fn Camera.card(self) -> Point {
  if @width > 640.0 { Point { x: min(400.0, @width * 0.44) } } else { Point { y: @height * 0.5 } }
}

fn Camera.far_zoom(self) -> F64 {
  min((@width - @card().x) / 2900.0, (@height - @card().y) / 2000.0)
}

pub fn Camera.show_all(edit self) {
  @closeness = 0.0
  @center = Point { y: 480 } + @card() / (2.0 * @far_zoom())
}

// The camera mostly keeps to the ground under the marble, so that it doesn't bob with each bounce.
pub fn Camera.follow(edit self, marble: Point, ground: F64, seconds: F64) {
  @closeness += (1.0 - @closeness) * (1.0 - (-3.0 * seconds).exp())
  focus = Point { x: marble.x, y: 0.15 * marble.y + 0.85 * (ground - 70.0) }
  target = @uncovering(Point { x: marble.x, y: ground }, focus)
  @center.x += (target.x - @center.x) * (1.0 - (-5.0 * seconds).exp())
  @center.y += (target.y - @center.y) * (1.0 - (-3.0 * seconds).exp())
  @center = @uncovering(marble, @center)
}

// The corners of the part of the window that style.css keeps free of panels, in pixels.
pub fn Camera.open_space(self) -> (Point, Point) {
  if @height <= 560.0 and @width > @height {
    return (Point { x: 190 }, Point { x: @width - 190.0, y: @height - 165.0 })
  }

  if @width <= 640.0 {
    return (Point { y: 190 }, Point { x: @width, y: @height - 245.0 })
  }

  side = max(240.0, 0.2 * @width)
  (Point { x: side, y: 40 }, Point { x: @width - side, y: @height - 170.0 })
}

// The nearest center to `wanted` from which all of a marble at `place` can be seen. A tiny window
// has no open space, so the window's own edges have the last word.
fn Camera.uncovering(self, place: Point, wanted: Point) -> Point {
  (size, margin) = (Point { x: @width, y: @height }, Point { x: 12, y: 12 })
  var center = wanted
  for (from, to) in [@open_space(), (Point {}, size)] {
    least = place - (to - size / 2.0) / @zoom() + margin
    most = place - (from - size / 2.0) / @zoom() - margin
    center = Point {
      x: max(min(center.x, most.x), least.x),
      y: max(min(center.y, most.y), least.y),
    }
  }

  center
}

pub fn Camera.seen(self) -> Area {
  half = Point { x: @width, y: @height } / (2.0 * @zoom())
  (from, to) = (@center - half, @center + half)
  Area(
    from.x.to_int_clamped() - 1,
    to.x.to_int_clamped() + 1,
    from.y.to_int_clamped() - 1,
    to.y.to_int_clamped() + 1,
  )
}
