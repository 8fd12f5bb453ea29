import ./rounding

// As on the screen, x grows to the right and y grows downward.
pub data Vector { x: Int = 0, y: Int = 0 }

pub fn Vector.plus(self, other: Vector) -> Vector { Vector { x: @x + other.x, y: @y + other.y } }

pub fn Vector.minus(self, other: Vector) -> Vector { Vector { x: @x - other.x, y: @y - other.y } }

pub fn Vector.length_squared(self) -> Int { @x * @x + @y * @y }

const one = 4096

// A unit vector, in 4096ths. Rounding may leave it a little short, but never long.
pub type Direction { pub readonly x: Int, pub readonly y: Int }
  claim @x * @x + @y * @y <= one * one

pub const up = Direction { x: 0, y: -one }
pub const down = Direction { x: 0, y: one }
pub const left = Direction { x: -one, y: 0 }
pub const right = Direction { x: one, y: 0 }

// A vector with no length counts as pointing up.
pub fn Vector.direction(self) -> Direction {
  if @length_squared() == 0 { return up }

  // The length is rounded up.
  length = (@length_squared() - 1).isqrt() + 1
  proof rounding.stays_within(@x * one, @y * one, length, 1, 1, one * one)
  Direction { x: @x * one / length, y: @y * one / length }
}

// A velocity as a surface sees it. On a floor, `along` is to the right and `away` is up.
pub data Parts { along: Int, away: Int }

pub fn Vector.split(self, normal: Direction) -> Parts {
  claim result.along * result.along + result.away * result.away <= @x * @x + @y * @y

  (along, away) = rotate(@y, @x, normal)
  Parts { along, away }
}

pub fn Parts.join(self, normal: Direction) -> Vector {
  claim result.x * result.x + result.y * result.y <= @along * @along + @away * @away

  (x, y) = rotate(@away, @along, normal)
  Vector { x, y }
}

// Division rounds toward zero, so turning a vector never lengthens it.
fn rotate(a: Int, b: Int, by: Direction) -> (Int, Int) {
  claim result.0 * result.0 + result.1 * result.1 <= a * a + b * b

  (first, second) = (a * by.x - b * by.y, a * by.y + b * by.x)
  proof rounding.stays_within(first, second, one, 1, 1, a * a + b * b)
  (first / one, second / one)
}
