import ./bounce { Motion }
import ./game { Game, dropped, replace_marble }
import ./marble { Turn }
import ./vector { Vector }

// The tricks in the first `ticks` after a launch. The player winds toward or against its travel.
fn tricks_after(
  start: Game,
  x: Int,
  y: Int,
  ticks: Int,
  toward: Int,
  spin: Int = 0,
) -> List<Trick> {
  var game = copy start
  velocity = Vector { x: cm_per_second(x), y: cm_per_second(y) }
  replace_marble(edit game, Marble {
    ..start.marble,
    motion: Motion { velocity, spin: cm_per_second(spin) },
  })

  for _ in 0..ticks {
    game.wind(Turn.all[1 + toward * game.marble.motion.velocity.x.sign()])
    _ = game.tick()
  }

  game.tricks
}

test "a back hop takes backspin" {
  expect tricks_after(dropped(0, 150, 100), 150, 0, 150, -1) == [:back_hop]
  expect tricks_after(dropped(0, 150, 100), 150, 0, 150, 0) == []
}

test "a hard throw under the dining table comes back by itself" {
  expect tricks_after(dropped(1, 360, 40), 300, 500, 80, 0) == [:table_return]
}

test "a light well is climbed by spinning toward each wall, and a fall down it is no climb" {
  // It comes in through the hatch already spinning, as it would after a run across the room.
  expect tricks_after(dropped(3, 1100, 100), 450, 0, 300, 1, spin: 450) == [:wall_climb]
  expect tricks_after(dropped(3, 1100, 290), 600, 0, 170, 0) == []
}
