import random
import ./bounce
import ./units

// A trip that's been picked up in the middle, with the marble in midair.
pub fn dropped(level: Level, inward: Int, height: Int) -> Game {
  position = Vector { x: cm(plan.x_at(level, inward)), y: cm(plan.floor_y(level) - height) }
  Game { ..Game(), level, marble: Marble { position } }
}

// Plays like someone mashing the keys, and stops early if `is_done` says so.
pub fn mash(edit game: Game, seed: Int, seconds: Int, is_done: fn(Game) -> Bool) -> Bool {
  var rng = random.new(seed), turn = Turn.neither
  for _ in 0..seconds * units.ticks_per_second {
    if rng.below(150) == 0 { turn = Turn.all[rng.below(3)] }
    game.wind(turn)
    game.tick()
    if is_done(game) { return true }
  }

  false
}

fn is_indoors(game: Game) -> Bool {
  (x, y) = (game.marble.position.x / units_per_cm, game.marble.position.y / units_per_cm)
  if x.abs() <= 150 { return -280 < y < 1350 }
  area = game.room().area()
  area.left <= x <= area.right and area.top <= y <= area.bottom
}

const shells = List.filled_by(plan.basement + 1, level => building.shell(level))

test "the marble never leaves the building, or sinks into any floor or wall" {
  set_time_limit(2m)
  level = each(0..=plan.basement)
  inward = each(60, 660, 1110)
  if inward > 1030 and plan.well_end(level) is none { return }
  var game = dropped(level, inward, 200)
  _ = mash(edit game, level + inward, 30, now => {
    expect is_indoors(now)
    if now.ticks % 8 == 0 {
      expect shells.all(shell => shell.all(it => now.marble.is_clear_of(it)))
    }

    false
  })
}

test "a rug is hit instead of the floor beneath it" {
  (inward, material) = each((300, bounce.Material.rug), (500, bounce.Material.wood))
  var ball = dropped(0, inward, 12).marble
  ball.motion.velocity.y = cm_per_second(400)
  expect ball.advance(building.solids(0))?.solid.material == material
}
