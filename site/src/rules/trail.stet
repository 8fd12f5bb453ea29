// The line that the marble has traced, for the map.
import ./plan { Room }
import ./units { cm, units_per_cm }
import ./vector { Vector }

const spacing = cm(20)
const points_between_thinnings = 2000

pub type Trail {
  pub readonly points: List<Vector> = [],
  thin_at: Int = 2 * points_between_thinnings,
}

pub fn Trail.new() -> Trail { Trail {} }

// On a very long trip the line gets coarser, so that it still reaches from end to end.
pub fn Trail.extend(edit self, point: Vector) {
  if @points.last() is some(last) and point.minus(last).length_squared() < spacing * spacing {
    return
  }

  if @points.size == @thin_at {
    @points = thinned(@points)
    @thin_at = @points.size + points_between_thinnings
  }

  @points.push(point)
}

// Drops every other point, but only within a room, so no short cut can lead through another.
fn thinned(points: [Vector]) -> List<Vector> {
  rooms = points.map(room_of)
  var kept = List<Vector>()
  for index, point in points {
    is_spare = index % 2 == 1
      and index + 1 < points.size
      and rooms[index - 1] == rooms[index]
      and rooms[index + 1] == rooms[index]
    if not is_spare { kept.push(point) }
  }

  kept
}

// This is none over the stairs.
fn room_of(point: Vector) -> Room? {
  x = point.x / units_per_cm
  plan.room_at(try plan.level_at(x, point.y / units_per_cm), x)
}

test "a long trail keeps both of its ends" {
  var trail = Trail()
  for meter in 0..=9000 { trail.extend(Vector { x: cm(100 * meter) }) }
  expect trail.points.size <= 4000
  expect trail.points.first() == Vector {} and trail.points.last() == Vector { x: cm(900000) }
}
