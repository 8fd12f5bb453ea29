import ./bounce { Motion, Percent }
import ./marble { Marble }
import ./outline { Outline }
import ./people { Person, Prop }
import ./plan { Level, Part }
import ./units { cm, cm_per_second, ticks_per_second }
import ./vector { Direction, Parts, Vector }
import ./walk { Spot }

pub const arm_length = 40

const outlines = Prop.all.map(prop => Outline(prop.shape, prop.tilt()))

// The ink on the marble and on an outline each stand out by a centimeter, so this is a touch.
const touching = marble.radius + cm(2)

// A marble that's farther than this from the middle of a thing can't be touching it, so its outline
// isn't searched. The extra centimeter covers rounding.
const widest = outlines.map(it => it.radius()).max() else panic("nobody holds anything")
const reach = widest + touching + cm(1)

const ticks_per_stroll = 4
const ticks_to_linger = 3 * ticks_per_second
const ticks_to_recover = 2 * ticks_per_second

// These are distances from a hatch. A head and a hand both get there well before the feet do.
const ducked_within = 80
const upright_beyond = 135

pub data Resident {
  person: Person,
  spot: Spot,
  goal: Spot,
  // This is 1 for the right, and -1 for the left.
  facing: Int,
  ticks_standing: Int = ticks_per_second,
  ticks_since_touch: Int = ticks_to_recover,
  // How often the chef has flipped the marble since it last changed rooms or was tossed.
  flips: Int = 0,
  is_asleep: Bool = false,
}

pub fn Resident.new(person: Person) -> Resident {
  Resident {
    person,
    spot: person.near,
    goal: person.far,
    facing: -person.near.x().sign(),
    is_asleep: person == :lund,
  }
}

pub fn Resident.prop_height(self) -> Int {
  if @person.is_child() { 62 } else { 88 }
}

// How far they're ducking, which is all the way as they pass through a light well's hatch.
pub fn Resident.duck(self) -> Percent {
  level = Level.of(@spot.level()) else return 0
  if plan.well_end(level) != :lower { return 0 }
  from_hatch = (@spot.inward - Part.well.starts).abs()
  (100 * (upright_beyond - from_hatch) / (upright_beyond - ducked_within)).clamp(0, 100)
}

pub fn Resident.prop_position(self) -> Vector {
  Vector { x: cm(@spot.x() + @facing * arm_length), y: cm(@spot.y() - @prop_height()) }
}

pub fn Resident.step_toward(edit self, goal: Spot) {
  next = @spot.step_toward(goal)
  if next.x() != @spot.x() { @facing = (next.x() - @spot.x()).sign() }
  @ticks_standing = if next == @spot { @ticks_standing + 1 } else { 0 }
  @spot = next
}

pub fn Resident.go_about_day(edit self, tick: Int) {
  if @is_asleep { return }
  @ticks_since_touch += 1
  if @spot == @goal or tick % ticks_per_stroll == 0 { @step_toward(@goal) }
  if @spot == @goal and @ticks_standing >= ticks_to_linger {
    @goal = if @goal == @person.far { @person.near } else { @person.far }
  }
}

// The chef would keep the marble going for ever, so he tires. He rests after so many flips, until
// the marble changes rooms or is tossed.
const flips_to_tire = 3

// The chef is told this at the end of each tick.
pub fn Resident.count_flips(edit self, has_flipped: Bool, has_changed_rooms: Bool, is_toss: Bool) {
  if has_changed_rooms or is_toss { @flips = 0 } else if has_flipped { @flips += 1 }
}

pub fn Resident.is_resting(self) -> Bool { @flips >= flips_to_tire }

// Which way their thing's outline faces, where a marble at `center` touches it from outside.
pub fn Resident.side_touched(self, center: Vector) -> Direction? {
  way = center.minus(@prop_position())
  if way.length_squared() > reach * reach { return none }
  offset = try outlines[Int(@person.prop)].offset_to(Vector { ..way, x: @facing * way.x })
  if offset.length_squared() > touching * touching { return none }
  Vector { ..offset, x: @facing * offset.x }.direction()
}

// How the marble leaves whatever this resident is holding, or none if it doesn't meet it.
pub fn Resident.meet(self, ball: Marble) -> Motion? {
  claim if result is some(motion) and (@is_asleep or @person.prop.swing == 0) {
    motion.energy() <= ball.motion.energy()
  }

  if @is_resting() or @ticks_since_touch < ticks_to_recover { return none }
  normal = try @side_touched(ball.position)
  if ball.motion.velocity.split(normal).away >= 0 { return none }
  ball.motion.off_moving(normal, @person.prop.material, @swing_along(normal))
}

// The part of their swing that pushes this side outward. The back of a thing gets none of it.
fn Resident.swing_along(self, normal: Direction) -> Vector {
  if @is_asleep or @person.prop.swing == 0 { return Vector {} }
  way = Vector { x: @facing * @person.prop.lean, y: -100 }.direction()
  swing = Parts { along: 0, away: cm_per_second(@person.prop.swing) }.join(way)
  Parts { along: 0, away: max(swing.split(normal).away, 0) }.join(normal)
}
