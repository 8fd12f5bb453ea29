import ./game { Game }
import ./marble { Turn }

test "the marble runs through every dot, before its bounce and after it" (turn: Turn) {
  var game = Game()
  for _ in 0..487 {
    game.wind(turn)
    _ = game.tick()
  }

  promised = dots(game.marble, game.level, game.ticks)
  var passed = List<Vector>()
  while passed.size < promised.size {
    _ = game.tick()
    if game.ticks % 10 == 0 { passed.push(game.marble.position) }
  }

  expect passed == promised
  expect promised.size > 20 and promised.max_by(dot => dot.y) != promised.last()
}
