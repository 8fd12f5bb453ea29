import ./drawn
import ./game { Game, dropped }
import ./marble { Turn }
import ./people { Person }
import ./plan
import ./units { cm }

test "the marble runs through every dot, before its bounce and after it" (turn: Turn) {
  var game = Game()
  for _ in 0..487 {
    game.wind(turn)
    _ = game.tick()
  }

  promised = dots(game.marble, game.level, game.ticks)
  var passed = List<Vector>()
  while passed.size < promised.size {
    _ = game.tick()
    if game.ticks % 10 == 0 { passed.push(game.marble.position) }
  }

  expect passed == promised
  expect promised.size > 20 and promised.max_by(dot => dot.y) != promised.last()
}

test "the dots go through the sleeper's pillow to the floor, though the marble bounces off it" {
  var game = dropped(4, 270, 88 + 60)
  sleeper = game.residents[Int(Person.lund)]
  expect game.marble.position == sleeper.prop_position().minus(Vector { y: cm(60) })

  promised = dots(game.marble, game.level, game.ticks)
  lowest = promised.max_by(dot => dot.y) else panic("there are no dots")
  expect promised.any(dot => drawn.clearance(sleeper, dot) < -11.0)
  expect lowest.y > cm(plan.floor_y(4) - 30) and promised[promised.size - 1].y < lowest.y - cm(30)

  while not game.tick().has(:met(:lund)) {
    expect game.marble.position.y < sleeper.prop_position().y
  }

  expect game.marble.motion.velocity.y < 0
}
