import ../rules/solid { Area }
import ./pen { Point }

// style.css lays the page out for a phone in a window that's this narrow, or this short.
const phone_width = 640.0
const phone_height = 560.0

// The pixels that style.css's panels may take at each edge of the window. `check_panels`, in
// layout.tests, fails if one of them takes more.
data Margins {
  // For .top-left and .progress, where they leave room for the marble between them.
  sides: F64 = 0.0,
  // For the same two, where they don't.
  top: F64 = 0.0,
  // For .spin-controls, and the .notices above them.
  bottom: F64,
}

const on_a_sideways_phone = Margins { sides: 190, bottom: 165 }
const on_an_upright_phone = Margins { top: 190, bottom: 245 }

// .progress grows with the window. No panel is over the middle, so `top` is only headroom.
fn on_a_desktop(width: F64) -> Margins {
  Margins { sides: max(240.0, 0.2 * width), top: 40, bottom: 170 }
}

// The window's size is in CSS pixels. `closeness` runs from 0, for the whole block, to 1 for play.
pub data Camera {
  center: Point = Point {},
  closeness: F64 = 0.0,
  width: F64 = 1.0,
  height: F64 = 1.0,
}

// Pixels to the centimeter. Up close, any window shows at least two storeys, and a room and a half.
pub fn Camera.zoom(self) -> F64 {
  close = min(@width / 640.0, @height / 660.0)
  1.0 / (@closeness / close + (1.0 - @closeness) / @far_zoom())
}

// The welcome card is beside the block in a wide window, and below it in a narrow one.
fn Camera.card(self) -> Point {
  if @width > phone_width {
    Point { x: min(400.0, @width * 0.44) }
  } else {
    Point { y: @height * 0.5 }
  }
}

fn Camera.far_zoom(self) -> F64 {
  min((@width - @card().x) / 2900.0, (@height - @card().y) / 2000.0)
}

pub fn Camera.show_all(edit self) {
  @closeness = 0.0
  @center = Point { y: 480 } + @card() / (2.0 * @far_zoom())
}

// The camera mostly keeps to the ground under the marble, so that it doesn't bob with each bounce.
pub fn Camera.follow(edit self, marble: Point, ground: F64, seconds: F64) {
  @closeness += (1.0 - @closeness) * (1.0 - (-3.0 * seconds).exp())
  focus = Point { x: marble.x, y: 0.15 * marble.y + 0.85 * (ground - 70.0) }
  target = @uncovering(Point { x: marble.x, y: ground }, focus)
  @center.x += (target.x - @center.x) * (1.0 - (-5.0 * seconds).exp())
  @center.y += (target.y - @center.y) * (1.0 - (-3.0 * seconds).exp())
  @center = @uncovering(marble, @center)
}

// The corners of the part of the window that style.css keeps free of panels, in pixels.
pub fn Camera.open_space(self) -> (Point, Point) {
  margins = @margins()
  from = Point { x: margins.sides, y: margins.top }
  (from, Point { x: @width - margins.sides, y: @height - margins.bottom })
}

fn Camera.margins(self) -> Margins {
  if @height <= phone_height and @width > @height { return on_a_sideways_phone }
  if @width <= phone_width { on_an_upright_phone } else { on_a_desktop(@width) }
}

// The nearest center to `wanted` from which all of a marble at `place` can be seen. A tiny window
// has no open space, so the window's own edges have the last word.
fn Camera.uncovering(self, place: Point, wanted: Point) -> Point {
  (size, margin) = (Point { x: @width, y: @height }, Point { x: 12, y: 12 })
  var center = wanted
  for (from, to) in [@open_space(), (Point {}, size)] {
    least = place - (to - size / 2.0) / @zoom() + margin
    most = place - (from - size / 2.0) / @zoom() - margin
    center = Point {
      x: max(min(center.x, most.x), least.x),
      y: max(min(center.y, most.y), least.y),
    }
  }

  center
}

pub fn Camera.seen(self) -> Area {
  half = Point { x: @width, y: @height } / (2.0 * @zoom())
  (from, to) = (@center - half, @center + half)
  Area(
    from.x.to_int_clamped() - 1,
    to.x.to_int_clamped() + 1,
    from.y.to_int_clamped() - 1,
    to.y.to_int_clamped() + 1,
  )
}
