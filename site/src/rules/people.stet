// Who lives in the block, where they spend their day, and how each one answers the marble.
import ./bounce { Material }
import ./walk { Spot }

// `swing` is how fast the thing is moved to meet the marble, in centimeters a second, and `lean` is
// how far it's tipped forward: 0 sends the marble straight up, and 100 sends it off at 45 degrees.
pub table Prop | material: Material | swing: Int | lean: Int {
  paddle       | :veneer            | 110        | 25
  pan          | :metal             | 190        | 0
  knitting     | :cushion           | 0          | 0
  drum         | :springs           | 90         | 0
  pillow       | :cushion           | 60         | 60
  racket       | :springs           | 230        | 130
  watering_can | :metal             | 0          | 50
  book         | :veneer            | 120        | 220
  basket       | :rug               | 150        | -30
  broom        | :rug               | 200        | 70
  parcel       | :wood              | 0          | 0
  jar          | :tile              | 0          | 0
}

// These are held still, so the rule about energy covers them as it does a floor.
claim every prop: Prop {
  (prop.swing == 0) == (prop is :knitting | :watering_can | :parcel | :jar)
}

// Each person strolls between two spots.
pub table Person | title: Str     | prop: Prop    | near: Spot      | far: Spot {
  juno           | "Juno"         | :paddle       | Spot.on(0, 480) | Spot.on(0, 690)
  bruno          | "Chef Bruno"   | :pan          | Spot.on(1, 720) | Spot.on(1, 830)
  pereira        | "Mrs. Pereira" | :knitting     | Spot.on(2, 370) | Spot.on(2, 720)
  dev            | "Dev"          | :drum         | Spot.on(3, 430) | Spot.on(3, 740)
  lund           | "Mr. Lund"     | :pillow       | Spot.on(4, 310) | Spot.on(4, 700)
  amara          | "Coach Amara"  | :racket       | Spot.on(5, 380) | Spot.on(5, 740)
  tanaka         | "Ms. Tanaka"   | :watering_can | Spot.on(6, 560) | Spot.on(6, 860)
  okafor         | "Dr. Okafor"   | :book         | Spot.on(7, 450) | Spot.on(7, 860)
  rosa           | "Rosa"         | :basket       | Spot.on(8, 640) | Spot.on(8, 845)
  priya          | "Priya"        | :parcel       | Spot.on(1, 120) | Spot.on(4, 120)
  otto           | "Otto"         | :broom        | Spot.on(5, 110) | Spot.on(8, 110)
  milo           | "Milo"         | :jar          | Spot.on(9, 830) | Spot.on(9, 830)
}

pub fn Person.is_child(self) -> Bool { self is :juno | :milo }
