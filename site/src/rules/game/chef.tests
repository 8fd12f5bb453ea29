import random
import ../drawn
import ../units { cm_per_second }

test "the chef tires of a marble that's dropped over his round, and it's rescued" {
  var game = dropped(1, 770, 104)
  events = leave_alone(edit game)
  expect events.count(it => it == :met(:bruno)) == 3
  expect game.journal.rooms == [Room { level: 1, part: :back }]
  expect game.rescuers == [:bruno] and events.last() == :thrown
}

// The chef has just flipped the marble for the third time.
fn with_tired_chef() -> Game {
  var game = dropped(1, 770, 104), flips = 0
  while flips < 3 { flips += game.tick().count(it => it == :met(:bruno)) }
  game
}

// Keeps the marble in the air, over this part of the chef's floor.
fn hover(edit game: Game, inward: Int, ticks: Int) {
  for _ in 0..ticks {
    game.marble = dropped(1, inward, 200).marble
    _ = game.tick()
  }
}

fn is_flipped_from_his_pan(edit game: Game) -> Bool {
  motion = Motion { velocity: Vector { y: cm_per_second(300) } }
  game.marble = Marble { position: drawn.on_top(game.residents[chef]), motion }
  game.tick().has(:met(:bruno))
}

test "after a flip, the chef leaves the marble alone for just two seconds" {
  (ticks, is_flipped) = each((479, false), (480, true))
  var game = dropped(1, 770, 200)
  expect is_flipped_from_his_pan(edit game)
  hover(edit game, 770, ticks - 1)
  expect not game.residents[chef].is_resting()
  expect is_flipped_from_his_pan(edit game) == is_flipped
}

test "a tired chef flips the marble again once it has been out of the kitchen, and not before" {
  goes_out = each(true, false)
  var game = with_tired_chef()
  if goes_out {
    game.marble = dropped(1, 615, 150).marble
    game.marble.motion.velocity.x = cm_per_second(-300)
    while game.room().part == :back { _ = game.tick() }
    game.marble.motion.velocity.x = cm_per_second(300)
    while game.room().part == :front { _ = game.tick() }
  }

  hover(edit game, 770, 2 * units.ticks_per_second)
  expect is_flipped_from_his_pan(edit game) == goes_out
}

test "a toss from within the kitchen puts the chef back to work" {
  var game = with_tired_chef()
  expect leave_alone(edit game).last() == :thrown
  expect game.journal.rooms == [Room { level: 1, part: :back }]
  hover(edit game, 770, 2 * units.ticks_per_second)
  expect is_flipped_from_his_pan(edit game)
}

test "whatever keys are held, the chef rests just when an onlooker has counted three flips" (
  seed: u32,
) {
  set_time_limit(3m)
  var game = dropped(1, 770, 104), rng = random.new(seed), turn = Turn.neither, flips = 0
  for _ in 0..60 * units.ticks_per_second {
    if rng.below(if turn == :neither { 1500 } else { 15 }) == 0 { turn = Turn.all[rng.below(3)] }
    room = game.room()
    game.wind(turn)
    events = game.tick()
    if events.has(:met(:bruno)) { flips += 1 }
    expect flips <= 3
    if game.room() != room or events.has(:thrown) { flips = 0 }
    expect game.residents.all(it => it.is_resting() == (it.person == :bruno and flips == 3))
  }
}

test "the chef's second flip changes nothing, and nor does his third" {
  expect with_tired_chef().notes == errands.after_meeting([:bruno])
}
