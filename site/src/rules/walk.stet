// Where a person can stand, and how far it is on foot from one such spot to another.
import ./plan { Level, flight_drop, flight_width }

// The length of a flight's slope, in centimeters.
pub const flight_length = 335

// To reach a spot, go `down` the stairs from the top landing, and then `inward` along a level.
// `inward` is 0 on a flight, and is negative only on the basement's floor beneath the stairs.
pub data Spot { down: Int, inward: Int = 0 }

pub fn Spot.on(level: Int, inward: Int) -> Spot { Spot { down: level * flight_length, inward } }

// Where to stand to reach something at `x`, on a level or on the flight below it.
pub fn Spot.beside(level: Level, x: Int) -> Spot {
  // A flight's slope is measured in whole centimeters, so a spot there may be one off.
  claim if 2 * x * plan.side(level) > -flight_width {
    result.level() == level and (result.x() - x).abs() <= 1
  }

  inward = x * plan.side(level) - flight_width / 2
  if inward >= 0 or level == plan.basement { return Spot.on(level, inward) }
  Spot { down: level * flight_length - inward * flight_length / flight_width }
}

// A flight belongs to the level that it leads down from.
pub fn Spot.level(self) -> Int { @down / flight_length }

pub fn Spot.x(self) -> Int {
  plan.x_at(@level(), @inward - @down % flight_length * flight_width / flight_length)
}

// On a flight this runs through the middle of the treads, after a short step down onto the first.
pub fn Spot.y(self) -> Int {
  along = @down % flight_length
  on_treads = 12 + along * (flight_drop - 24) / flight_length
  drop = max(min(on_treads, along), flight_drop - (flight_length - along))
  plan.floor_y(@down / flight_length) + drop
}

// The length of a walk, for claims that add walks up. Unlike `walk_to`, it can't overflow.
pub spec fn steps_between(from: Spot, to: Spot) -> Int {
  stairs = (from.down - to.down).abs()
  if stairs == 0 {
    (from.inward - to.inward).abs()
  } else {
    from.inward.abs() + stairs + to.inward.abs()
  }
}

// Nobody walks through a floor, so the way to another level is out to the stairs and in again.
pub fn Spot.walk_to(self, goal: Spot) -> Int {
  claim result == steps_between(self, goal)

  if @down == goal.down { return (@inward - goal.inward).abs() }
  @inward.abs() + (@down - goal.down).abs() + goal.inward.abs()
}

spec fn is_one_step(from: Spot, to: Spot) -> Bool {
  along_level = from.down == to.down and (from.inward - to.inward).abs() == 1
  along_stairs = from.inward == 0 and to.inward == 0 and (from.down - to.down).abs() == 1
  along_level or along_stairs
}

// No step gains more than a centimeter, so no route is shorter than `walk_to` says.
pub proof fn there_is_no_short_cut(from: Spot, to: Spot, goal: Spot) {
  claim (from.walk_to(goal) == 0) == (from == goal)
  claim if is_one_step(from, to) { to.walk_to(goal) >= from.walk_to(goal) - 1 }
}

pub fn Spot.step_toward(self, goal: Spot) -> Spot {
  claim if self == goal { result == self }
  claim if self != goal {
    is_one_step(self, result) and result.walk_to(goal) == @walk_to(goal) - 1
  }

  if @down == goal.down {
    return Spot { ..self, inward: @inward + (goal.inward - @inward).sign() }
  }

  if @inward != 0 { return Spot { ..self, inward: @inward - @inward.sign() } }
  Spot { down: @down + (goal.down - @down).sign() }
}
