// What each neighbor holds, as an onlooker sees it. This is measured apart from the rules' own
// outlines, so that the bounce and the picture can each be compared with it.
import math { tau }
import ../draw/pen { Point, point }
import ./people { Prop }
import ./resident { Resident }
import ./units { cm }
import ./vector { Vector }

// The width and the height in centimeters, the corners' radius unless it's an oval, and the degrees
// that it's tipped forward.
table measured(prop: Prop) -> (F64, F64, F64?, F64) {
  :paddle       => (32.0, 14.0, none, 8.4)
  :pan          => (46.0, 10.0, 4.0, 0.0)
  :knitting     => (44.0, 18.0, 4.0, 0.0)
  :drum         => (46.0, 24.0, 4.0, 0.0)
  :pillow       => (48.0, 24.0, 11.0, 18.6)
  :racket       => (46.0, 14.0, none, 31.5)
  :watering_can => (34.0, 26.0, 4.0, 15.9)
  :book         => (44.0, 14.0, 4.0, 39.3)
  :basket       => (50.0, 20.0, 4.0, -10.0)
  :broom        => (42.0, 16.0, 4.0, 21.0)
  :parcel       => (44.0, 28.0, 4.0, 0.0)
  :jar          => (36.0, 42.0, 9.0, 0.0)
}

// How far a place is outside the outline of what someone holds. It's negative inside.
pub fn distance(holder: Resident, place: Point) -> F64 {
  (width, height, round, degrees) = measured(holder.person.prop)
  way = place - point(holder.prop_position())
  (ahead, tilt) = (way.x * F64(holder.facing), degrees * tau / 360.0)
  x = (ahead * tilt.cos() + way.y * tilt.sin()).abs()
  y = (way.y * tilt.cos() - ahead * tilt.sin()).abs()
  radius = round else return from_oval(x, y, width / 2.0, height / 2.0)
  (past_x, past_y) = (x - width / 2.0 + radius, y - height / 2.0 + radius)
  max(past_x, 0.0).hypot(max(past_y, 0.0)) + min(max(past_x, past_y), 0.0) - radius
}

fn from_oval(x: F64, y: F64, across: F64, down: F64) -> F64 {
  // This closes in on the angle of the nearest point.
  var angle = tau / 8.0, step = tau / 16.0
  for _ in 0..30 {
    (dx, dy) = (x - across * angle.cos(), y - down * angle.sin())
    angle += step * (dy * down * angle.cos() - dx * across * angle.sin()).sign()
    step /= 2.0
  }

  gap = (x - across * angle.cos()).hypot(y - down * angle.sin())
  if (x / across).hypot(y / down) < 1.0 { -gap } else { gap }
}

// How far the rim of a marble at `center` is clear of that outline.
pub fn clearance(holder: Resident, center: Vector) -> F64 { distance(holder, point(center)) - 11.0 }

// The part of a velocity that leads away from the nearest side, in centimeters a second.
pub fn speed_away(holder: Resident, center: Vector, velocity: Vector) -> F64 {
  (here, step) = (point(center), point(velocity) / 1000.0)
  (distance(holder, here + step) - distance(holder, here)) * 1000.0 * 240.0
}

// Where a marble that falls toward the middle of what someone holds first touches it.
pub fn on_top(holder: Resident) -> Vector {
  var center = holder.prop_position()
  while clearance(holder, center) < 0.0 { center.y -= cm(1) }
  center
}
