// The outline of something that a resident holds.
import math { pi }
import ./units { units_per_cm }
import ./vector { Vector }

// A corner, or a quarter of an oval, has this many edges, so that it bounces as a curve would.
const edges_per_corner = 24

// The sizes are in centimeters. Both the picture and the bounce are made from this.
pub type Shape = box(width: F64, height: F64, round: F64) | oval(width: F64, height: F64)

// Points that go clockwise round a shape, from its middle and in the marble's units.
pub type Outline { points: List<Vector> }

// `tilt` is clockwise, in radians.
pub fn Outline.new(shape: Shape, tilt: F64) -> Outline {
  (width, height, round_x, round_y) = match shape {
    :box(width, height, round) => (width, height, round, round)
    :oval(width, height) => (width, height, width / 2.0, height / 2.0)
  }

  var points = List<Vector>()
  for corner, (right, down) in [(1.0, 1.0), (-1.0, 1.0), (-1.0, -1.0), (1.0, -1.0)] {
    for step in 0..=edges_per_corner {
      angle = (F64(corner) + F64(step) / F64(edges_per_corner)) * pi / 2.0
      x = right * (width / 2.0 - round_x) + round_x * angle.cos()
      y = down * (height / 2.0 - round_y) + round_y * angle.sin()
      points.push(Vector {
        x: in_units(x * tilt.cos() - y * tilt.sin()),
        y: in_units(x * tilt.sin() + y * tilt.cos()),
      })
    }
  }

  Outline { points }
}

fn in_units(length: F64) -> Int {
  (length * F64(units_per_cm)).round().to_int() else panic("a shape has no size")
}

// How far its farthest point is from its middle, rounded down.
pub fn Outline.radius(self) -> Int {
  @points.map(it => it.length_squared().isqrt()).max() else panic("an outline has no points")
}

// The way to `point` from the nearest point of the outline, or none if it isn't outside.
pub fn Outline.offset_to(self, point: Vector) -> Vector? {
  var nearest: Vector? = none
  for index, from in @points {
    edge = @points[(index + 1) % @points.size].minus(from)
    way = point.minus(from)

    // Only an edge that faces the point can be the nearest, and none faces a point that's inside.
    if edge.x * way.y >= edge.y * way.x { continue }
    length = edge.length_squared()
    along = (way.x * edge.x + way.y * edge.y).clamp(0, length)
    offset = way.minus(Vector { x: edge.x * along / length, y: edge.y * along / length })
    if nearest is some(best) and best.length_squared() <= offset.length_squared() { continue }
    nearest = offset
  }

  nearest
}
