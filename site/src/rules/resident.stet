import ./bounce { Motion, Percent }
import ./marble { Marble }
import ./people { Person }
import ./plan { Level, Part }
import ./units { cm, cm_per_second, ticks_per_second }
import ./vector { Parts, Vector }
import ./walk { Spot }

pub const arm_length = 40

const reach = cm(34)
const ticks_per_stroll = 4
const ticks_to_linger = 3 * ticks_per_second
const ticks_to_recover = 2 * ticks_per_second
const flips_to_tire = 3

// These are distances from a hatch. A head and a hand both get there well before the feet do.
const ducked_within = 80
const upright_beyond = 135

pub data Resident {
  person: Person,
  spot: Spot,
  goal: Spot,
  // This is 1 for the right, and -1 for the left.
  facing: Int,
  ticks_standing: Int = ticks_per_second,
  ticks_since_touch: Int = ticks_to_recover,
  // How often the chef has flipped the marble since it last changed rooms or was tossed.
  flips: Int = 0,
  is_asleep: Bool = false,
}

pub fn Resident.new(person: Person) -> Resident {
  Resident {
    person,
    spot: person.near,
    goal: person.far,
    facing: -person.near.x().sign(),
    is_asleep: person == :lund,
  }
}

pub fn Resident.prop_height(self) -> Int {
  if @person.is_child() { 62 } else { 88 }
}

// How far they're ducking, which is all the way as they pass through a light well's hatch.
pub fn Resident.duck(self) -> Percent {
  level = Level.of(@spot.level()) else return 0
  if plan.well_end(level) != :lower { return 0 }
  from_hatch = (@spot.inward - Part.well.starts).abs()
  (100 * (upright_beyond - from_hatch) / (upright_beyond - ducked_within)).clamp(0, 100)
}

pub fn Resident.prop_position(self) -> Vector {
  Vector { x: cm(@spot.x() + @facing * arm_length), y: cm(@spot.y() - @prop_height()) }
}

pub fn Resident.step_toward(edit self, goal: Spot) {
  next = @spot.step_toward(goal)
  if next.x() != @spot.x() { @facing = (next.x() - @spot.x()).sign() }
  @ticks_standing = if next == @spot { @ticks_standing + 1 } else { 0 }
  @spot = next
}

pub fn Resident.go_about_day(edit self, tick: Int) {
  if @is_asleep { return }
  @ticks_since_touch += 1
  if @spot == @goal or tick % ticks_per_stroll == 0 { @step_toward(@goal) }
  if @spot == @goal and @ticks_standing >= ticks_to_linger {
    @goal = if @goal == @person.far { @person.near } else { @person.far }
  }
}

pub fn Resident.is_resting(self) -> Bool { @flips >= flips_to_tire }

pub fn Resident.can_reach(self, position: Vector) -> Bool {
  position.minus(@prop_position()).length_squared() <= reach * reach
}

// How the marble leaves whatever this resident is holding, or none if it doesn't meet it.
pub fn Resident.answer(self, marble: Marble) -> Motion? {
  claim if result is some(motion) and (@is_asleep or @person.prop.swing == 0) {
    motion.energy() <= marble.motion.energy()
  }

  if @is_resting() or @ticks_since_touch < ticks_to_recover { return none }
  if not @can_reach(marble.position) { return none }

  prop = @person.prop
  normal = Vector { x: @facing * prop.lean, y: -100 }.direction()
  speed = if @is_asleep { 0 } else { prop.swing }
  swing = Parts { along: 0, away: cm_per_second(speed) }.join(normal)
  if marble.motion.velocity.minus(swing).split(normal).away >= 0 { return none }
  marble.motion.off_moving(normal, prop.material, swing)
}
