// Turns the plan into floors, walls, steps and furniture.
import ./bounce { Material }
import ./furniture
import ./homes
import ./plan {
  Level, Part, Room, area_on, basement, ceiling_height, flight_drop, flight_width, slab_thickness,
}
import ./solid { Solid }
import ./units { units_per_cm }
import ./vector { Vector }

pub const door_height = 215
pub const half_wall = 8
pub const steps_per_flight = 5

const hatch_height = 120
const sill_height = 24
const storey = 2 * flight_drop

// Real switchback flights lie one behind the other. So of all the flights, the marble can only hit
// the one that leads down from the level where it last was. Furniture is listed first, so that a
// rug wins its tie with the floor.
const within_reach =
  List.filled_by(basement + 1, level => furnishings(level) + flight(level) + fixed_near(level))

// Everything that a marble on this level, or on the flight below it, could hit next.
pub fn solids(level: Level) -> [Solid] { within_reach[level] }

// The level that the marble is on. Over the stairs, that's still the `last` one that it was on.
pub fn level_of(position: Vector, last: Level) -> Level {
  plan.level_at(position.x / units_per_cm, position.y / units_per_cm) else last
}

pub fn flight(level: Level) -> List<Solid> {
  if level == basement { return [] }
  tread = flight_width / steps_per_flight
  List.filled_by(steps_per_flight, step => {
    high = -(step + 1) * flight_drop / (steps_per_flight + 1)
    Solid {
      area: area_on(level, -step * tread, -(step + 1) * tread, high - 40, high),
      material: :stone,
    }
  })
}

fn furnishings(level: Level) -> List<Solid> {
  var found = List<Solid>()
  for room in plan.rooms_on(level) {
    interior = homes.interior(room) else continue
    for piece in interior.furniture {
      middle = room.part.starts + piece.at
      for block in furniture.blocks(piece.kind) {
        area = area_on(level, middle + block.from, middle + block.to, block.low, block.high)
        found.push(Solid { area, material: block.material, is_table: piece.kind == :dining_table })
      }
    }
  }

  found
}

fn fixed_near(level: Level) -> List<Solid> {
  margin = 2 * slab_thickness
  beside = area_on(level, 0, Part.well.ends + margin, -margin, storey + margin)
  stairwell = area_on(level, margin, -flight_width - margin, -storey, plan.floor_y(level) + storey)
  var found = List<Solid>()
  for other in 0..=basement {
    found += shell(other).filter(it => it.area.overlaps(beside) or it.area.overlaps(stairwell))
  }

  found
}

// A level's floors and walls, and its roof if there's no level above it.
pub fn shell(level: Level) -> List<Solid> {
  floors = plan.rooms_on(level).map(floor)
  lintels =
    [Part.front.starts, Part.back.starts].map(at => wall(level, at, door_height, ceiling_height))
  floors + lintels + back_wall(level) + outside(level)
}

fn floor(room: Room) -> Solid {
  high = if room.part == :well { -storey } else { 0 }
  slab(room.level, room.part.starts, room.part.ends, high, homes.interior(room)?.floor else :stone)
}

// A light well has a window at its top, and a low hatch at its bottom.
fn back_wall(level: Level) -> List<Solid> {
  at = Part.back.ends
  match plan.well_end(level) {
    none => [wall(level, at, -slab_thickness, storey)]
    some(:lower) => [wall(level, at, hatch_height, storey)]
    some(:upper) => [
      wall(level, at, 0, sill_height),
      wall(level, at, door_height, ceiling_height),
      wall(level, Part.well.ends, -storey - slab_thickness, storey),
      slab(level, at, Part.well.ends, storey, :stone),
    ]
  }
}

// The pieces that close the block at its top and its bottom.
fn outside(level: Level) -> List<Solid> {
  roof = slab(level, 0, Part.back.ends, storey, :stone)
  far_side = -flight_width - half_wall
  match level {
    0 => [
      roof,
      slab(level, 0, -flight_width, storey, :stone),
      wall(level, far_side, flight_drop, storey),
    ]
    1 => [roof]
    plan.basement => [
      slab(level, 0, -flight_width, 0, :stone),
      wall(level, far_side, -slab_thickness, flight_drop - slab_thickness),
    ]
    else => []
  }
}

fn slab(level: Level, from: Int, to: Int, high: Int, material: Material) -> Solid {
  Solid { area: area_on(level, from, to, high - slab_thickness, high), material }
}

fn wall(level: Level, at: Int, low: Int, high: Int) -> Solid {
  Solid { area: area_on(level, at - half_wall, at + half_wall, low, high), material: :wall }
}
