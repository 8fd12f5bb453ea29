// A resident fetches a marble that has stopped, and sends it on its way again.
import ./marble { Marble }
import ./plan { Part }
import ./resident { Resident }
import ./rounding { square }
import ./units { cm }
import ./vector { Vector }
import ./walk { Spot }

const ticks_to_lift = 90
const ticks_to_aim = 110

// How far a held marble can go in a tick, both across and up. That keeps up with a walk and a duck.
const hand_speed = cm(2)

pub type Stage =
  | fetching(Spot)
  | lifting(ticks_left: Size)
  | carrying(Spot)
  | aiming(ticks_left: Size)

// `rescuer` is a position in the list of residents.
pub data Rescue { rescuer: Int, stage: Stage }

// Who has the shortest walk to `goal`. A tie goes to whoever is listed first.
pub fn nearest(residents: [Resident], goal: Spot) -> Int {
  require residents.size > 0
  claim 0 <= result < residents.size
  claim every other in residents {
    residents[result].spot.walk_to(goal) <= other.spot.walk_to(goal)
  }

  claim every earlier in 0..result {
    residents[result].spot.walk_to(goal) < residents[earlier].spot.walk_to(goal)
  }

  var best = 0
  for index, resident in residents {
    if resident.spot.walk_to(goal) < residents[best].spot.walk_to(goal) { best = index }
  }

  best
}

// How many more ticks a rescue takes, with its rescuer at `spot`. Each stage takes at least one.
pub spec fn Stage.ticks_to_go(self, spot: Spot) -> Int {
  claim result > 0

  match self {
    :fetching(goal) => ticks_to_walk(spot, goal) + ticks_to_lift + 1 + ticks_once_lifted(goal)
    :lifting(ticks_left) => ticks_left + 1 + ticks_once_lifted(spot)
    :carrying(goal) => ticks_to_walk(spot, goal) + ticks_to_aim + 1
    :aiming(ticks_left) => ticks_left + 1
  }
}

spec fn ticks_once_lifted(spot: Spot) -> Int {
  ticks_to_walk(spot, open_floor_near(spot)) + ticks_to_aim + 1
}

spec fn ticks_to_walk(from: Spot, to: Spot) -> Int { max(walk.steps_between(from, to), 1) }

// The rescuer has finished aiming, so all that's left is `Game.toss`.
pub fn Stage.is_time_to_toss(self) -> Bool { self == :aiming(0) }

// One tick of a rescue before its toss. It returns the stage that comes next. `arrow` is the way to
// Milo from the marble, which may be a level below the rescuer.
pub fn Stage.advance(self, edit rescuer: Resident, edit marble: Marble, arrow: Int) -> Stage {
  proved require not @is_time_to_toss()
  claim rescuer.person == old rescuer.person and rescuer.flips == old rescuer.flips
  claim rescuer.is_asleep == old rescuer.is_asleep
  claim result.ticks_to_go(rescuer.spot) == @ticks_to_go(old rescuer.spot) - 1
  claim is_within_5_cm(marble.position, old marble.position)

  match self {
    :fetching(goal) => {
      rescuer.step_toward(goal)
      if rescuer.spot == goal { :lifting(ticks_to_lift) } else { self }
    }
    :lifting(0) => :carrying(open_floor_near(rescuer.spot))
    :lifting(ticks_left) => {
      rescuer.ticks_standing += 1
      face_open_floor(edit rescuer)
      gap = hand(rescuer).minus(marble.position)
      carry(edit marble, Vector { x: gap.x / ticks_left, y: gap.y / ticks_left })
      :lifting(ticks_left - 1)
    }
    :carrying(goal) => {
      rescuer.step_toward(goal)
      carry(edit marble, hand(rescuer).minus(marble.position))
      if rescuer.spot == goal { :aiming(ticks_to_aim) } else { self }
    }
    :aiming(ticks_left) => {
      rescuer.ticks_standing += 1
      rescuer.facing = arrow
      carry(edit marble, hand(rescuer).minus(marble.position))
      :aiming(ticks_left - 1)
    }
  }
}

pub spec fn is_thrown(marble: Marble, rescuer: Resident) -> Bool {
  marble.position == hand(rescuer) and marble.motion.velocity.y < 0 and not marble.is_rolling
}

pub spec fn is_within_5_cm(one: Vector, other: Vector) -> Bool {
  square(one.x - other.x) + square(one.y - other.y) <= square(5 * units.units_per_cm)
}

// Moves a held marble as much of the way as a hand can in a tick, so a turn swings it across.
fn carry(edit marble: Marble, way: Vector) {
  step = Vector { x: way.x.clamp(-hand_speed, hand_speed), y: way.y.clamp(-hand_speed, hand_speed) }
  marble = Marble { position: marble.position.plus(step) }
}

// The marble is held high, but as someone ducks, it goes down and out in front of their head.
pub fn hand(resident: Resident) -> Vector {
  ahead = 38 + 44 * resident.duck() / 100
  height = resident.prop_height() + 48 - 70 * resident.duck() / 100
  Vector { x: cm(resident.spot.x() + resident.facing * ahead), y: cm(resident.spot.y() - height) }
}

// There's never any furniture just inside a door.
fn open_floor_near(spot: Spot) -> Spot {
  door = [Part.back.starts, Part.front.starts].first_where(it => spot.inward >= it)
  Spot { ..spot, inward: door.map(it => it + 55) else max(spot.inward, 0) }
}

// Otherwise the marble could be lifted through a wall, into a room that it has never been in.
fn face_open_floor(edit rescuer: Resident) {
  way = (open_floor_near(rescuer.spot).x() - rescuer.spot.x()).sign()
  rescuer.facing = if way == 0 { plan.way_on(rescuer.spot.level()) } else { way }
}
