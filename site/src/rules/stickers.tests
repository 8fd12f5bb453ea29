import ./game { dropped, mash }

test "a sticker is collected once, however often the marble passes it" {
  var game = dropped(0, 930, 200), times = 0
  for _ in 0..5 * units.ticks_per_second { times += game.tick().count(it => it is :collected(_)) }
  expect game.stickers == [:over_the_bed] and times == 1
}

fn is_found_by_mashing(sticker: Sticker, seed: Int) -> Bool {
  var game = dropped(sticker.level, 100, 150)
  _ = mash(edit game, seed, 40, it => it.stickers.has(sticker) or it.room().level != sticker.level)
  game.stickers.has(sticker)
}

test "every sticker can be reached from its landing by spin alone" {
  set_time_limit(2m)
  sticker = Sticker.all[each(0..Sticker.all.size)]

  // The hardest is found in about one try in 80.
  expect (400).any_below(seed => is_found_by_mashing(sticker, seed))
}
