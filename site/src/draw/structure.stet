// Floors, walls and steps, drawn from the very solids that the marble hits.
import ../rules/building
import ../rules/plan { Level, basement }
import ../rules/solid { Area, Solid }
import ./pen { Pen, ink }

const shells = List.filled_by(basement + 1, level => building.shell(level))
const flights = List.filled_by(basement + 1, level => building.flight(level))

pub fn draw_shell(pen: Pen, seen: Area) {
  for shell in shells {
    for solid in shell {
      if solid.area.overlaps(seen) { draw_solid(pen, solid) }
    }
  }
}

fn draw_solid(pen: Pen, solid: Solid) {
  pen.area(ink, solid.area)
  match solid.material {
    :wood => surface(pen, solid.area, 60, "#c98a52", "#b87845")
    :tile => surface(pen, solid.area, 15, "#f2fbfb", "#4fa9bd")
    :stone => surface(pen, solid.area, 40, "#b5a9ad", "#a3969d")
    else => return
  }
}

// A floor's top is a strip of two colors that take turns.
fn surface(pen: Pen, slab: Area, width: Int, first: Str, second: Str) {
  strip = Area { ..slab, bottom: slab.top + 9 }
  pen.area(first, strip)
  for left in slab.left..slab.right by 2 * width {
    pen.area(second, Area { ..strip, left, right: min(left + width, slab.right) })
  }
}

// Only the flight below the marble's level can be hit, so the others are faint.
pub fn draw_stairs(pen: Pen, current: Level) {
  for level in 0..basement {
    if level != current { pen.faded(0.17, () => draw_flight(pen, level)) }
  }

  if current < basement { draw_flight(pen, current) }
}

fn draw_flight(pen: Pen, level: Level) {
  pen.faded(0.45, () => banister(pen, level))
  for step in flights[level] {
    pen.area(ink, step.area, round: 2)
    pen.area("#cfc3c4", Area { ..step.area, bottom: step.area.top + 8 }, round: 2)
  }
}

fn banister(pen: Pen, level: Level) {
  posts =
    flights[level].map(step => (F64(step.area.left + step.area.right) / 2.0, F64(step.area.top)))
  for (x, y) in posts { pen.line("#6b4a44", 3, [(x, y), (x, y - 90.0)]) }
  pen.line("#6b4a44", 7, posts.map(((x, y)) => (x, y - 90.0)))
}
