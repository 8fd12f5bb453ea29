// What one bounce does to the marble's speed and spin.
import ./rounding
import ./vector { Direction, Parts, Vector }

pub type Percent = Int where 0 <= it <= 100

// `spring` is how much of its speed the marble keeps as it comes off a surface. `grip` is how hard
// the surface bites on the spin: at 0 the marble skids, at 50 it leaves rolling, and at 100 its
// skid is fully reversed, as a perfect rubber ball's would be. `drag` slows a marble that's
// rolling.
pub table Material | spring: Percent | grip: Percent | drag: Percent {
  wood             | 92              | 72            | 24
  stone            | 86              | 72            | 24
  tile             | 97              | 30            | 16
  rug              | 66              | 92            | 65
  wall             | 88              | 95            | 24
  veneer           | 86              | 92            | 24
  metal            | 95              | 80            | 16
  springs          | 99              | 60            | 50
  cushion          | 55              | 85            | 80
}

// `spin` is the speed of the marble's rim, and is positive when it turns clockwise.
pub data Motion { velocity: Vector = Vector {}, spin: Int = 0 }

// A solid ball's kinetic energy is mv²/2 + ms²/5, where s is its rim's speed. The mass here is 10.
pub fn Motion.energy(self) -> Int { 5 * @velocity.length_squared() + 2 * @spin * @spin }

// `normal` points out of the surface.
pub fn Motion.off_still(self, normal: Direction, material: Material) -> Motion {
  claim result.energy() <= @energy()

  before = @velocity.split(normal)
  (along, spin) = trade(before.along, @spin, material.grip)
  away = rebound(before.away, material.spring)
  Motion { velocity: Parts { along, away }.join(normal), spin }
}

// Something that moves, such as a swung frying pan, is still from its own point of view.
pub fn Motion.off_moving(self, normal: Direction, material: Material, surface: Vector) -> Motion {
  claim if surface == Vector {} { result.energy() <= @energy() }

  seen = Motion { ..self, velocity: @velocity.minus(surface) }.off_still(normal, material)
  Motion { ..seen, velocity: seen.velocity.plus(surface) }
}

// Keeps only the motion along a surface, with the spin that matches it, less `drag`.
pub fn Motion.rolling_on(self, normal: Direction, drag: Int) -> Motion {
  (speed, _) = trade(@velocity.split(normal).along, @spin, 50)
  slowed = speed.sign() * max(speed.abs() - drag, 0)
  Motion { velocity: Parts { along: slowed, away: 0 }.join(normal), spin: slowed }
}

fn rebound(speed: Int, spring: Percent) -> Int {
  claim result >= 0 and result * result <= speed * speed

  speed.abs() * spring / 100
}

// Friction pushes against the skid, which is how much faster the rim turns than the marble travels.
// The same push changes a solid ball's speed by two parts and its spin by five.
fn trade(speed: Int, spin: Int, grip: Percent) -> (Int, Int) {
  claim 5 * result.0 * result.0 + 2 * result.1 * result.1 <= 5 * speed * speed + 2 * spin * spin

  push = (spin - speed) * grip
  (new_speed, new_spin) = (350 * speed + 2 * push, 350 * spin - 5 * push)

  // The energy that's lost is a square, times a factor that no grip up to 100 makes negative.
  spec energy = 5 * speed * speed + 2 * spin * spin
  spec loss = grip * (100 - grip) * ((spin - speed) * (spin - speed))

  // Before rounding, that loss is the only change in energy.
  prove 5 * (new_speed * new_speed) + 2 * (new_spin * new_spin) == energy * 350 * 350 - 70 * loss
  proof rounding.stays_within(new_speed, new_spin, 350, 5, 2, energy)
  (new_speed / 350, new_spin / 350)
}
