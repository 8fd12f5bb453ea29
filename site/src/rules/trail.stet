// The line that the marble has traced, for the map.
import ./units { cm }
import ./vector { Vector }

const most_points = 4000

pub type Trail { pub readonly points: List<Vector> = [], spacing: Int = cm(20) }

pub fn Trail.new() -> Trail { Trail {} }

// On a very long trip the line gets coarser, so that it still reaches from end to end.
pub fn Trail.extend(edit self, point: Vector) {
  if @points.last() is some(last) and point.minus(last).length_squared() < @spacing * @spacing {
    return
  }

  if @points.size == most_points {
    @points = List.filled_by(most_points / 2, index => @points[2 * index])
    @spacing += cm(10)
  }

  @points.push(point)
}

test "a long trail keeps both of its ends" {
  var trail = Trail()
  for meter in 0..=9000 { trail.extend(Vector { x: cm(100 * meter) }) }
  expect trail.points.size <= most_points
  expect trail.points.first() == Vector {} and trail.points.last() == Vector { x: cm(900000) }
}
