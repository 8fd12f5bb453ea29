// Where the marble will go if its spin stays as it is, and no resident gets in the way.
import ./building
import ./marble { Marble }
import ./plan { Level }
import ./units { ticks_per_second }
import ./vector { Vector }

const ticks_per_dot = 10
const longest = 2 * ticks_per_second
const past_the_bounce = 130

// `tick` keeps the dots still from frame to frame, so that the marble seems to run along them.
pub fn dots(start: Marble, start_level: Level, tick: Int) -> List<Vector> {
  var marble = copy start, level = start_level, found = List<Vector>(), last = longest
  for ahead in 1..=longest {
    if ahead > last or marble.is_rolling { break }
    if marble.advance(building.solids(level)) is not none {
      last = min(last, ahead + past_the_bounce)
    }

    level = building.level_of(marble.position, level)
    if (tick + ahead) % ticks_per_dot == 0 { found.push(marble.position) }
  }

  found
}
