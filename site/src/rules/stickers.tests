import ./game { dropped, lying_at, mash }
import ./units

test "a sticker is collected once, however often the marble passes it" {
  var game = dropped(0, 930, 200), times = 0
  for _ in 0..5 * units.ticks_per_second { times += game.tick().count(it => it is :collected(_)) }
  expect game.stickers == [:over_the_bed] and times == 1
}

test "a marble that's carried right past a sticker doesn't collect it" {
  var game = lying_at(2, 980), has_come_near = false
  while not game.tick().has(:thrown) {
    expect game.ticks < 15 * units.ticks_per_second
    gap = game.marble.position.minus(Sticker.over_the_teapot.position())
    if gap.length_squared() <= cm(15) * cm(15) { has_come_near = true }
  }

  expect game.rescuers == [:pereira] and has_come_near
  expect game.stickers == []
}

fn is_found_by_mashing(sticker: Sticker, seed: Int) -> Bool {
  var game = dropped(sticker.level, 100, 150)
  _ = mash(edit game, seed, 40, it => it.stickers.has(sticker) or it.room().level != sticker.level)
  game.stickers.has(sticker)
}

test "every sticker can be reached from its landing by spin alone" {
  set_time_limit(2m)
  sticker = Sticker.all[each(0..Sticker.all.size)]

  // The hardest is found in about one try in 80.
  expect (400).any_below(seed => is_found_by_mashing(sticker, seed))
}
