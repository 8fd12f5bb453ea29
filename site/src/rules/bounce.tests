import math
import ./vector

fn moving(x: Int, y: Int, spin: Int) -> Motion { Motion { velocity: Vector { x, y }, spin } }

test "a floor turns clockwise spin into speed to the right" {
  // The push is 700 × 72 / 350 = 144.
  expect moving(0, 1000, 700).off_still(vector.up, :wood) == moving(288, -920, -20)
  expect moving(0, 1000, -700).off_still(vector.up, :wood) == moving(-288, -920, 20)
}

test "backspin makes the marble hop backward" {
  expect moving(300, 1000, -1100).off_still(vector.up, :wood).velocity.x == -276
}

test "spinning toward a wall climbs it" {
  expect moving(1000, 0, 700).off_still(vector.left, :wall) == moving(-880, -380, -250)
  expect moving(-1000, 0, -700).off_still(vector.right, :wall) == moving(880, -380, 250)
}

test "a marble thrown under a table comes back" {
  off_floor = moving(1000, 1000, 0).off_still(vector.up, :wood)
  expect off_floor.velocity.x > 0
  expect off_floor.off_still(vector.down, :veneer).velocity.x < 0
}

test "a rug bites and deadens, and a tile skids and rings" {
  expect moving(0, 1000, 700).off_still(vector.up, :rug) == moving(368, -660, -220)
  expect moving(0, 1000, 700).off_still(vector.up, :tile) == moving(120, -970, 400)
}

test "a rising surface throws the marble faster than it fell" {
  expect moving(0, 600, 0).off_moving(vector.up, :metal, Vector { y: -400 }) == moving(0, -1350, 0)
}

test "a corner sends the marble away with no more energy" (
  x: i16,
  y: i16,
  spin: i16,
  normal_x: i16,
  normal_y: i16,
  material: Material,
) {
  normal = Vector { x: normal_x, y: normal_y }.direction()
  after = moving(x, y, spin).off_still(normal, material)
  expect after.energy() <= moving(x, y, spin).energy()

  // Each coordinate is rounded by less than one unit.
  expect after.velocity.split(normal).away >= -1
}

// The claims about energy would also hold of a bounce that stopped the marble dead.
test "a bounce at any angle is the textbook's, but for rounding" (
  x: i16,
  y: i16,
  spin: i16,
  degrees: u16,
  material: Material,
) {
  angle = F64(degrees) * math.tau / 360.0
  (out_x, out_y) = (angle.cos(), angle.sin())
  along = F64(y) * out_x - F64(x) * out_y
  away = (F64(x) * out_x + F64(y) * out_y).abs() * F64(material.spring) / 100.0

  // Two sevenths of the skid would bring a solid ball to a roll, which is a grip of 50.
  kick = (F64(spin) - along) * 2.0 / 7.0 * F64(material.grip) / 50.0

  offset = Vector {
    x: (out_x * 50000.0).to_int_clamped(-50000, 50000),
    y: (out_y * 50000.0).to_int_clamped(-50000, 50000),
  }

  after = moving(x, y, spin).off_still(offset.direction(), material)

  // A direction is kept in 4096ths, and each step drops a fraction of a unit.
  slack = 5.0 + (F64(x).abs() + F64(y).abs() + F64(spin).abs()) / 1000.0
  expect (F64(after.velocity.x) - (away * out_x - (along + kick) * out_y)).abs() <= slack
  expect (F64(after.velocity.y) - (away * out_y + (along + kick) * out_x)).abs() <= slack
  expect (F64(after.spin) - (F64(spin) - 2.5 * kick)).abs() <= slack
}
