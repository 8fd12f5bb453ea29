import random

test "Milo catches a marble from 62 cm above the middle of his jar, and not from 63" {
  (above, is_caught) = each((62, true), (63, false))

  // His jar is 790 cm in from the stairs, and 62 above the floor.
  var game = dropped(plan.basement, 790, 62 + above)
  expect game.marble.position == game.jar().minus(Vector { y: cm(above) })
  expect game.tick().has(:caught) == is_caught
}

test "the arrow turns round for a marble that has flown over Milo to his sofa" {
  expect dropped(plan.basement, 660, 200).way_to_milo() == 1
  expect dropped(plan.basement, 945, 200).way_to_milo() == -1
}

test "winding toward the way on delivers the marble, however slow the player" {
  set_time_limit(2m)
  var game = Game()
  head_for_milo(edit game, each(30, 90, 200, 500))
  expect game.status == :delivered
  expect game.journal.apartments.first() == 0 and game.journal.apartments.last() == plan.basement
}

// The arrow only differs from the way on once the marble has gone past Milo.
fn hold_the_arrows_key(edit game: Game, glance: Int) {
  wind_for_ten_minutes(edit game, glance, now => now.way_to_milo())
}

test "none of 600 players who only hold the arrow's key is left in the boiler room" {
  set_time_limit(5m)
  tens = each(0..60)
  for glance in 10 * tens + 1..=10 * tens + 10 {
    var game = Game()
    hold_the_arrows_key(edit game, glance)
    expect game.room() != boiler_room
  }
}

test "however the marble is moving in the boiler room, holding the arrow's key delivers it" (
  seed: u32,
) {
  set_time_limit(3m)
  var rng = random.new(seed)
  for _ in 0..10 {
    var game = dropped(plan.basement, 190 + rng.below(420), 11 + rng.below(259))
    velocity = Vector { x: any_speed(edit rng), y: any_speed(edit rng) }
    game.marble.motion = Motion { velocity, spin: any_speed(edit rng) }
    if not is_clear_of_solids(game) { continue }
    hold_the_arrows_key(edit game, 1 + rng.below(600))
    expect game.status == :delivered
  }
}
