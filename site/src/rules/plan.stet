// Where everything is, in centimeters.
//
// The block is split-level. Its stairs zigzag down the middle, and each flight ends at a landing
// with one apartment, half a storey below the last and on the other side. Level 0 is at the top.
import ./solid { Area }

pub const basement = 9

pub type Level = Int where 0 <= it <= basement

pub const flight_width = 300
pub const flight_drop = 150
pub const ceiling_height = 280
pub const slab_thickness = 20

// A place on a level is given by how far `inward` it is from the edge of the stairs.
pub table Part | starts: Int | ends: Int {
  landing      | 0           | 190
  front        | 190         | 610
  back         | 610         | 1030
  well         | 1030        | 1190
}

pub data Room { level: Level, part: Part }

// -1 for a level on the left, and 1 for one on the right.
pub fn side(level: Int) -> Int {
  if level % 2 == 0 { -1 } else { 1 }
}

// The direction that leads toward Milo: out to the stairs, except on his own level.
pub fn way_on(level: Int) -> Int {
  if level == basement { side(level) } else { -side(level) }
}

pub fn floor_y(level: Int) -> Int { level * flight_drop }

pub fn x_at(level: Int, inward: Int) -> Int { side(level) * (flight_width / 2 + inward) }

// This is negative over the stairs.
pub fn inward_at(x: Int) -> Int { x.abs() - flight_width / 2 }

// `low` and `high` are heights above the level's floor.
pub fn area_on(level: Int, from: Int, to: Int, low: Int, high: Int) -> Area {
  Area(x_at(level, from), x_at(level, to), floor_y(level) - high, floor_y(level) - low)
}

// A light well joins the back rooms of two apartments, one above the other.
pub type WellEnd = upper | lower

pub table well_end(level: Level) -> WellEnd? {
  1 or 2 or 5 or 6 => :upper
  3 or 4 or 7 or 8 => :lower
  else             => none
}

pub fn Room.is_in_apartment(self) -> Bool { @part is :front | :back }

pub fn Room.area(self) -> Area {
  low = if @part == :well { -2 * flight_drop } else { 0 }
  area_on(@level, @part.starts, @part.ends, low, ceiling_height)
}

// A light well belongs to its upper level.
pub fn rooms_on(level: Level) -> List<Room> {
  Part.all
    .filter(part => part != :well or well_end(level) == :upper)
    .map(part => Room { level, part })
}

// A level takes in its own side of the stairs, from its floor up to the floor above.
pub spec fn is_on(level: Level, x: Int, y: Int) -> Bool {
  is_on_its_side = if level % 2 == 0 { 2 * x <= -flight_width } else { 2 * x >= flight_width }
  is_on_its_side and (level - 2) * flight_drop < y <= level * flight_drop
}

// Whether a point is inside a room, as the canvas and the map draw it.
pub spec fn is_inside(room: Room, x: Int, y: Int) -> Bool {
  is_built = room.part != :well or well_end(room.level) == :upper
  area = room.area()
  is_built and area.left < x < area.right and area.top <= y <= area.bottom
}

// The level that a point is on, or none if it's over the stairs.
pub fn level_at(x: Int, y: Int) -> Level? {
  claim every level: Level { (result == level) == is_on(level, x, y) }

  if inward_at(x) < 0 { return none }
  highest = if x < 0 { 0 } else { 1 }
  storeys_down = (y - floor_y(highest)).ceil_div(2 * flight_drop)
  Level.of(highest + 2 * storeys_down)
}

// The room at `x` on a level. A flight counts as part of the landing that it leads down from.
pub fn room_at(level: Level, x: Int) -> Room {
  part = Part.all.first_where(part => inward_at(x) < part.ends) else :well
  Room { level: if part == :well and well_end(level) == :lower { level - 2 } else { level }, part }
}

// The room that's found for a point is the one that's drawn around it.
pub proof fn finds_the_room(room: Room, x: Int, y: Int) {
  claim if is_inside(room, x, y) { level_at(x, y) is some(level) and room_at(level, x) == room }
}
