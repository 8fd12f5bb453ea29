// The residents. Each is drawn facing right, with the origin between their feet.
import math { pi }
import ../rules/people { Person }
import ../rules/resident { Resident, arm_length }
import ../rules/solid { Area }
import ./pen { Pen, Point, ink }
import ./props

const ticks_to_swing = 80.0
const seconds_for_a_z = 3.0

type Hairdo = plain | pigtails | bun | curls | cap | chef_hat | nightcap

data Look { skin: Text, hair: Text, top: Text, legs: Text, hairdo: Hairdo }

fn Look.new(skin: Str, hair: Str, top: Str, legs: Str, hairdo: Hairdo) -> Look {
  Look { skin, hair, top, legs, hairdo }
}

table look_of(person: Person) -> Look {
  :juno    => Look("#c98a5e", "#3a2430", "#2f9c95", "#47407a", :pigtails)
  :bruno   => Look("#f0b48f", "#4a3340", "#fffdf5", "#4a4a5e", :chef_hat)
  :pereira => Look("#e2aa82", "#f1eef4", "#a34f8c", "#6b4a7a", :bun)
  :dev     => Look("#b57548", "#231a2b", "#f08a3c", "#33466e", :plain)
  :lund    => Look("#f6c9ac", "#d9b36a", "#5b7fd1", "#5b7fd1", :nightcap)
  :amara   => Look("#8a5436", "#231a2b", "#e8506a", "#fffdf5", :curls)
  :tanaka  => Look("#f0c8a0", "#2b2233", "#e9a63a", "#3f6b55", :bun)
  :okafor  => Look("#7a4a30", "#d8d3dc", "#8c4a45", "#4a3f52", :plain)
  :rosa    => Look("#d89b6e", "#9c3f2c", "#5b9c5f", "#47407a", :curls)
  :priya   => Look("#b9784c", "#231a2b", "#d9434f", "#33466e", :cap)
  :otto    => Look("#efb99a", "#a9a2ad", "#3f6f9b", "#3f6f9b", :cap)
  :milo    => Look("#f6c9ac", "#d9662c", "#7a62b3", "#33466e", :curls)
}

pub fn bounds(resident: Resident) -> Area {
  (x, y) = (resident.spot.x(), resident.spot.y())
  Area(x - 100, x + 100, y - if resident.is_asleep { 250 } else { 200 }, y)
}

// The middle of a bubble or a mark over their head.
pub fn overhead(resident: Resident) -> Point {
  height = if resident.person.is_child() { 160 } else { 212 }
  Point { x: F64(resident.spot.x()), y: F64(resident.spot.y() - height) }
}

// How a grown-up stands, with their knees bent and their back bowed as far as they're ducking.
data Stance { hip: Point, knee: Point, bow: F64 }

fn Stance.new(resident: Resident) -> Stance {
  duck = F64(resident.duck()) / 100.0
  Stance {
    hip: Point { x: -20.0 * duck, y: -66.0 + 38.0 * duck },
    knee: Point { x: 14.0 * duck, y: -38.0 + 4.0 * duck },
    bow: 0.95 * duck,
  }
}

// The point that's so far up their back from the hip.
fn Stance.spine(self, length: F64) -> Point {
  @hip + Point { x: @bow.sin(), y: -@bow.cos() } * length
}

fn size_of(resident: Resident) -> F64 {
  if resident.person.is_child() { 0.7 } else { 1.0 }
}

fn shoulder(resident: Resident) -> Point { Stance(resident).spine(46) * size_of(resident) }

// How far their head has bobbed down. A sleeper doesn't stir even that much.
fn breath(resident: Resident, seconds: F64) -> F64 {
  if resident.is_asleep { 0.0 } else { (seconds * 2.2 + F64(Int(resident.person))).sin() }
}

expect breath(Resident(:lund), 1.0) == 0.0 and breath(Resident(:dev), 1.0) != 0.0

pub fn draw(pen: Pen, resident: Resident, seconds: F64) {
  (look, size, stance) = (look_of(resident.person), size_of(resident), Stance(resident))
  walked = F64(resident.spot.down + resident.spot.inward)
  stride = if resident.ticks_standing == 0 { (walked / 11.0).sin() } else { 0.0 }
  neck = stance.spine(60) * size
  pen.at(F64(resident.spot.x()), F64(resident.spot.y()), () => {
    pen.at(0, 0, () => body(pen, look, stance, stride), size: size)
    pen.at(neck.x, neck.y, () => {
      pen.at(2, breath(resident, seconds) - 17.0, () => head(pen, look, resident))
    }, tilt: stance.bow)

    arm(pen, resident, look)
  }, facing: F64(resident.facing))

  if resident.is_asleep { snores(pen, resident, seconds) }
}

// Three z's drift up and back from the nightcap, which keeps them clear of a mark over his head.
fn snores(pen: Pen, sleeper: Resident, seconds: F64) {
  for index in 0..3 {
    risen = (seconds / seconds_for_a_z + F64(index) / 3.0) % 1.0
    x = F64(sleeper.spot.x()) - F64(sleeper.facing) * (28.0 + 30.0 * risen)
    y = F64(sleeper.spot.y()) - 178.0 - 58.0 * risen
    pen.faded(
      6.0 * min(risen, 1.0 - risen),
      () => pen.at(x, y, () => { pen.line(ink, 3, [(-5, -5), (5, -5), (-5, 5), (5, 5)]) }, size: 0.7
        + 0.7 * risen),
    )
  }
}

// The free arm, stretched out to the marble.
pub fn draw_reach(pen: Pen, resident: Resident, marble: Point) {
  look = look_of(resident.person)
  x = F64(resident.spot.x()) + F64(resident.facing) * shoulder(resident).x
  y = F64(resident.spot.y()) + shoulder(resident).y
  pen.line(look.top, 9, [(x, y), (marble.x, marble.y + 12.0)])
  pen.disc(look.skin, marble.x, marble.y + 12.0, 7)
}

fn body(pen: Pen, look: Look, stance: Stance, stride: F64) {
  (hip, knee) = (stance.hip, stance.knee)
  for side in [-1.0, 1.0] {
    (top, foot) = (side * 7.0, side * (6.0 + stride * 15.0))
    leg = [(hip.x + top, hip.y), (knee.x + (top + foot) / 2.0, knee.y), (foot, -10.0)]
    pen.line(look.legs, 14, leg)
    pen.box("#54405c", foot - 8.0, -8, 22, 8, round: 4)
  }

  pen.at(hip.x, hip.y, () => pen.box(look.top, -20, -62, 40, 70, round: 15), tilt: stance.bow)
}

fn head(pen: Pen, look: Look, resident: Resident) {
  hair_behind(pen, look)
  pen.disc(look.skin, 1, 1, 19)
  pen.oval(look.hair, -3, -12, 18, 9, tilt: -0.25)
  hat(pen, look)

  for x in [4.0, 14.0] {
    if resident.is_asleep {
      pen.arc(ink, 1.4, x, 0, 3.2, from: 0.3, to: pi - 0.3)
    } else {
      pen.oval(ink, x, 1, 2, 2.6)
    }
  }

  pen.disc("#e8506a44", -3, 8, 4)
  if resident.ticks_since_touch < 160 {
    pen.oval(ink, 9, 11, 3, 4)
  } else {
    pen.arc(ink, 1.6, 9, 7, 5, from: 0.5, to: pi - 0.5)
  }
}

fn hair_behind(pen: Pen, look: Look) {
  pen.disc(look.hair, -3, -2, 20)
  match look.hairdo {
    :pigtails => for x in [-22.0, 19.0] { pen.disc(look.hair, x, -17, 10) }
    :bun => pen.disc(look.hair, -14, -22, 10)
    :curls => for curl in 0..6 {
      pen.at(-1, -2, () => pen.disc(look.hair, 0, -19, 9), tilt: F64(curl) * 0.5 - 1.9)
    }
    else => return
  }
}

fn hat(pen: Pen, look: Look) {
  match look.hairdo {
    :cap => {
      pen.box(look.top, -20, -25, 38, 16, round: 8)
      pen.box(look.top, 0, -13, 30, 5, round: 2)
    }
    :chef_hat => {
      pen.box(look.top, -16, -34, 32, 22)
      for x in [-14.0, 0.0, 14.0] { pen.disc(look.top, x, -38, 11) }
    }
    :nightcap => {
      pen.shape(look.top, [(19, -10), (2, -32), (-36, -22), (-22, -4)])
      pen.disc("#ffffff", -37, -21, 5)
    }
    else => return
  }
}

// Whatever gives the marble energy is seen to move.
fn arm(pen: Pen, resident: Resident, look: Look) {
  prop = resident.person.prop
  progress = min(F64(resident.ticks_since_touch) / ticks_to_swing, 1.0)
  swung = (progress * pi).sin() * F64(prop.swing) / 8.0
  lean = prop.lean_angle()
  lowered = lowering(resident)
  x = F64(arm_length) + swung * lean.sin()
  height = F64(resident.prop_height()) * (1.0 - F64(resident.duck()) / 160.0)
  y = -height - swung * lean.cos() + 26.0 * lowered
  limb = [(shoulder(resident).x, shoulder(resident).y), (4.0, y + 4.0), (x - 22.0, y + 2.0)]
  pen.line("#33243a22", 13, limb)
  pen.line(look.top, 10, limb)

  // A lowered pan hangs from its handle.
  pen.at(x - 22.0, y, () => {
    pen.at(22, 0, () => props.draw(pen, prop), tilt: prop.tilt())
  }, tilt: lowered * 1.35)

  pen.disc(look.skin, x - 22.0, y + 1.0, 6)
}

// How far a tired chef has let his pan down, from 0 to 1. He finishes his last flip first.
fn lowering(resident: Resident) -> F64 {
  if not resident.is_resting() { return 0.0 }
  (F64(resident.ticks_since_touch) / ticks_to_swing - 1.0).clamp(0.0, 1.0)
}
