// How the marble flies, bounces, rolls and stops among things that are still.
import ./bounce { Material, Motion }
import ./solid { Solid }
import ./units { cm, cm_per_second, ticks_per_second }
import ./vector { Direction, Vector }

pub const radius = cm(11)
pub const top_spin = cm_per_second(700)

// These two are added to a speed on each tick. Gravity is two thirds of the real thing, which
// leaves time to think.
const gravity = 55
const spin_per_tick = 150

// A landing that's softer than this doesn't bounce.
const softest_bounce = cm_per_second(50)

// The marble feels a surface a hair before it touches, so rounding can't jam it against a corner.
const skin = 200

// Just past an edge, the slope is too slight to move the marble in whole numbers. So it's eased off
// sideways at this speed, which takes no energy.
const tipping = cm_per_second(5)

const ticks_to_stop = ticks_per_second / 2

pub table Turn     | sign: Int {
  counterclockwise | -1
  neither          | 0
  clockwise        | 1
}

pub data Marble {
  position: Vector,
  motion: Motion = Motion {},
  is_rolling: Bool = false,
  // How many ticks in a row have left it exactly where it was.
  still_ticks: Int = 0,
}

pub data Impact { solid: Solid, normal: Direction, speed: Int }

// The energy of its speed, its spin and its height together.
pub fn Marble.energy(self) -> Int { @motion.energy() - 10 * gravity * @position.y }

// Being slow isn't enough, since it's slow at the top of every hop.
pub fn Marble.has_stopped(self) -> Bool { @still_ticks >= ticks_to_stop }

pub fn Marble.is_clear_of(self, solid: Solid) -> Bool {
  solid.distance_squared(@position) >= radius * radius
}

// A key turns the spin its own way, at a steady rate, as far as the limit. A bounce can leave the
// spin beyond the limit, and holding the key doesn't then take any away.
pub spec fn is_wound(after: Int, before: Int, turn: Turn) -> Bool {
  match turn {
    :clockwise => after == max(before, min(before + spin_per_tick, top_spin))
    :counterclockwise => after == min(before, max(before - spin_per_tick, -top_spin))
    :neither => after == before
  }
}

// One tick of holding a key.
pub fn Marble.wind(edit self, turn: Turn) {
  claim self == Marble { ..old self, motion: Motion { ..old @motion, spin: @motion.spin } }
  claim if @is_rolling or turn == :neither { self == old self }
  claim if not @is_rolling { is_wound(@motion.spin, old @motion.spin, turn) }
  claim if not @is_rolling and turn != :neither and old @motion.spin * turn.sign < top_spin {
    @motion.spin * turn.sign > old @motion.spin * turn.sign
  }

  if @is_rolling { return }
  room_left = top_spin - @motion.spin * turn.sign
  @motion.spin += turn.sign * room_left.clamp(0, spin_per_tick)
}

// One tick of motion. A bounce takes a whole tick, in which the marble stays where it is, so it
// never has to be pushed out of a floor and can't gain height for nothing.
pub fn Marble.advance(edit self, solids: [Solid]) -> Impact? {
  claim @energy() <= (old self).energy()
  claim every solid in solids {
    if (old self).is_clear_of(solid) { @is_clear_of(solid) }
  }

  claim @still_ticks == if @position == old @position { old @still_ticks + 1 } else { 0 }

  // With nothing in its way it flies, so it can't be taken for rolling and ignore the keys.
  claim if has_open_air(old self, solids) {
    result is none and not @is_rolling and is_same_flight(self, (old self).flown())
  }

  // Unless something is in its way, it only lies still on something that's right under its center.
  claim if result is none and @is_rolling and @position == old @position {
    any solid in solids { rests_on(old self, solid, solids) }
  }

  start = @position
  impact = @move_among(solids).map(solid => @bounce_off(solid))
  @still_ticks = if @position == start { @still_ticks + 1 } else { 0 }
  impact
}

spec fn rests_on(marble: Marble, solid: Solid, solids: [Solid]) -> Bool {
  solid.offset_to(marble.position).x == 0
    and is_met(solid, marble.position, marble.flown().position, radius + skin, solids)
}

// Whether a move ends within reach of `solid`, or of one that was no nearer when it began.
spec fn is_met(solid: Solid, from: Vector, to: Vector, reach: Int, solids: [Solid]) -> Bool {
  any reached in solids {
    reached.distance_squared(to) < reach * reach
      and solid.distance_squared(from) <= reached.distance_squared(from)
  }
}

spec fn has_open_air(marble: Marble, solids: [Solid]) -> Bool {
  every solid in solids {
    solid.distance_squared(marble.flown().position) >= (radius + skin) * (radius + skin)
  }
}

spec fn is_same_flight(one: Marble, other: Marble) -> Bool {
  one.position == other.position and one.motion.velocity == other.motion.velocity
}

// So the keys can't steer the marble until it hits something.
pub proof fn spin_never_bends_a_flight(one: Marble, other: Marble) {
  claim if is_same_flight(one, other) { is_same_flight(one.flown(), other.flown()) }
}

// Flies or rolls, or else returns what's in the way.
fn Marble.move_among(edit self, solids: [Solid]) -> Solid? {
  flown = @flown()
  solid = obstacle(@position, flown.position, radius + skin, solids) else {
    self = flown
    return none
  }

  offset = solid.offset_to(@position)
  normal = offset.direction()
  if normal.y >= 0 or @motion.velocity.split(normal).away < -softest_bounce { return solid }

  var rolled = @rolled(normal, solid.material)
  if rolled.position == @position { rolled.position.x += offset.x.sign() * tipping }
  blocker = obstacle(@position, rolled.position, radius, solids)
  if blocker is none { self = rolled }
  blocker
}

// The nearest surface that a move closes in on, and ends within `reach` of.
fn obstacle(from: Vector, to: Vector, reach: Int, solids: [Solid]) -> Solid? {
  proved require reach >= radius
  claim if result is none { keeps_clear(from, to, solids) }
  claim if result is some(found) { solids.has(found) and is_met(found, from, to, reach, solids) }

  var nearest: Solid? = none, least = reach * reach
  for at, solid in solids {
    invariant if nearest is none {
      least == reach * reach and keeps_clear(from, to, solids[..at])
    }

    distance = solid.distance_squared(to)
    if distance >= least { continue }
    facing = piece_facing(from, solid, solids)
    if distance < facing.distance_squared(from) {
      nearest = facing
      least = distance
    }
  }

  nearest
}

spec fn keeps_clear(from: Vector, to: Vector, solids: [Solid]) -> Bool {
  every solid in solids {
    solid.distance_squared(to) >= min(radius * radius, solid.distance_squared(from))
  }
}

// Floors and walls come in pieces, and a corner where two of them join can't be hit. So if `solid`
// is just across a join from a marble at `center`, this is the piece on the near side.
fn piece_facing(center: Vector, solid: Solid, solids: [Solid]) -> Solid {
  corner = center.minus(solid.offset_to(center))
  for piece in solids {
    is_nearer = radius * radius <= piece.distance_squared(center) < solid.distance_squared(center)
    if is_nearer and piece.distance_squared(corner) == 0 { return piece }
  }

  solid
}

fn Marble.flown(self) -> Marble {
  claim result.energy() <= @energy()

  // The air takes a little of its sideways speed.
  velocity = Vector { x: @motion.velocity.x * 699 / 700, y: @motion.velocity.y + gravity }
  motion = Motion { ..@motion, velocity }
  Marble { ..self, position: @position.plus(velocity), motion, is_rolling: false }
}

fn Marble.rolled(self, normal: Direction, material: Material) -> Marble {
  claim result.energy() <= @energy()

  // An edge has no drag, so the marble tips off it.
  drag = if normal.x == 0 { gravity * material.drag / 100 } else { 0 }
  pulled = Motion { ..@motion, velocity: @motion.velocity.plus(Vector { y: gravity }) }
  motion = pulled.rolling_on(normal, drag)
  moved = Marble { ..self, position: @position.plus(motion.velocity), motion, is_rolling: true }

  // On a very slight slope, rounding could pay for a roll that the marble can't afford.
  if moved.energy() > @energy() {
    return Marble { ..self, motion: Motion {}, is_rolling: true }
  }

  moved
}

fn Marble.bounce_off(edit self, solid: Solid) -> Impact {
  claim @position == old @position and @energy() <= (old self).energy()

  normal = solid.offset_to(@position).direction()
  speed = @motion.velocity.split(normal).away.abs()
  @motion = @motion.off_still(normal, solid.material)
  Impact { solid, normal, speed }
}
