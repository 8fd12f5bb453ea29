// Who lives in the block, where they spend their day, and what each one meets the marble with.
import ./bounce { Material }
import ./outline { Shape }
import ./walk { Spot }

// `swing` is how fast the thing is moved to meet the marble, in centimeters a second, and `lean` is
// which way: 0 is straight up, and 100 is forward at 45 degrees.
pub table Prop | material: Material | swing: Int | lean: Int | shape: Shape {
  paddle       | :veneer            | 110        | 25        | :oval(32, 14)
  pan          | :metal             | 190        | 0         | :box(46, 10, 4)
  knitting     | :cushion           | 0          | 0         | :box(44, 18, 4)
  drum         | :springs           | 90         | 0         | :box(46, 24, 4)
  pillow       | :cushion           | 60         | 60        | :box(48, 24, 11)
  racket       | :springs           | 230        | 130       | :oval(46, 14)
  watering_can | :metal             | 0          | 50        | :box(34, 26, 4)
  book         | :veneer            | 120        | 220       | :box(44, 14, 4)
  basket       | :rug               | 150        | -30       | :box(50, 20, 4)
  broom        | :rug               | 200        | 70        | :box(42, 16, 4)
  parcel       | :wood              | 0          | 0         | :box(44, 28, 4)
  jar          | :tile              | 0          | 0         | :box(36, 42, 9)
}

// How far forward of straight up it's swung, in radians.
pub fn Prop.lean_angle(self) -> F64 { (F64(@lean) / 100.0).atan() }

// How far it's tipped forward, in radians. That's most of the way toward its swing.
pub fn Prop.tilt(self) -> F64 { @lean_angle() * 0.6 }

// These are held still, so the rule about energy covers them as it does a floor.
claim every prop: Prop {
  (prop.swing == 0) == (prop is :knitting | :watering_can | :parcel | :jar)
}

// Each person strolls between two spots.
pub table Person | title: Str     | prop: Prop    | near: Spot      | far: Spot {
  juno           | "Juno"         | :paddle       | Spot.on(0, 480) | Spot.on(0, 690)
  bruno          | "Chef Bruno"   | :pan          | Spot.on(1, 720) | Spot.on(1, 830)
  pereira        | "Mrs. Pereira" | :knitting     | Spot.on(2, 370) | Spot.on(2, 720)
  dev            | "Dev"          | :drum         | Spot.on(3, 430) | Spot.on(3, 740)
  lund           | "Mr. Lund"     | :pillow       | Spot.on(4, 310) | Spot.on(4, 700)
  amara          | "Coach Amara"  | :racket       | Spot.on(5, 380) | Spot.on(5, 740)
  tanaka         | "Ms. Tanaka"   | :watering_can | Spot.on(6, 560) | Spot.on(6, 860)
  okafor         | "Dr. Okafor"   | :book         | Spot.on(7, 450) | Spot.on(7, 860)
  rosa           | "Rosa"         | :basket       | Spot.on(8, 640) | Spot.on(8, 845)
  priya          | "Priya"        | :parcel       | Spot.on(1, 120) | Spot.on(4, 120)
  otto           | "Otto"         | :broom        | Spot.on(5, 110) | Spot.on(8, 110)
  milo           | "Milo"         | :jar          | Spot.on(9, 830) | Spot.on(9, 830)
}

pub fn Person.is_child(self) -> Bool { self is :juno | :milo }
