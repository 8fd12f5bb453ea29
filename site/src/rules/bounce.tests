import ./vector

fn moving(x: Int, y: Int, spin: Int) -> Motion { Motion { velocity: Vector { x, y }, spin } }

test "a floor turns clockwise spin into speed to the right" {
  // The push is 700 × 72 / 350 = 144.
  expect moving(0, 1000, 700).off_still(vector.up, :wood) == moving(288, -920, -20)
  expect moving(0, 1000, -700).off_still(vector.up, :wood) == moving(-288, -920, 20)
}

test "backspin makes the marble hop backward" {
  expect moving(300, 1000, -1100).off_still(vector.up, :wood).velocity.x == -276
}

test "spinning toward a wall climbs it" {
  expect moving(1000, 0, 700).off_still(vector.left, :wall) == moving(-880, -380, -250)
  expect moving(-1000, 0, -700).off_still(vector.right, :wall) == moving(880, -380, 250)
}

test "a marble thrown under a table comes back" {
  off_floor = moving(1000, 1000, 0).off_still(vector.up, :wood)
  expect off_floor.velocity.x > 0
  expect off_floor.off_still(vector.down, :veneer).velocity.x < 0
}

test "a rug bites and deadens, and a tile skids and rings" {
  expect moving(0, 1000, 700).off_still(vector.up, :rug) == moving(368, -660, -220)
  expect moving(0, 1000, 700).off_still(vector.up, :tile) == moving(120, -970, 400)
}

test "a rising surface throws the marble faster than it fell" {
  expect moving(0, 600, 0).off_moving(vector.up, :metal, Vector { y: -400 }) == moving(0, -1350, 0)
}

test "a corner sends the marble away with no more energy" (
  x: i16,
  y: i16,
  spin: i16,
  normal_x: i16,
  normal_y: i16,
  material: Material,
) {
  normal = Vector { x: normal_x, y: normal_y }.direction()
  after = moving(x, y, spin).off_still(normal, material)
  expect after.energy() <= moving(x, y, spin).energy()

  // Each coordinate is rounded by less than one unit.
  expect after.velocity.split(normal).away >= -1
}
