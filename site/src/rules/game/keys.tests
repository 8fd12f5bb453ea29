test "keys do nothing while someone has the marble" {
  var game = Game()
  game.wind(:clockwise)
  expect game == Game()
}

test "keys do nothing at any point of a rescue, and work as soon as the marble is thrown" {
  var game = lying_at(0, 300)
  while not game.tick().has(:thrown) {
    expect game.ticks < 5 * units.ticks_per_second
    game.wind(:clockwise)
    expect game.marble.motion.spin == 0
  }

  game.wind(:clockwise)
  expect game.marble.motion.spin == 150
}
