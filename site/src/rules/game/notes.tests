// All that has happened to the notes in these events.
fn news_in(events: [Event]) -> List<News> {
  events.flat_map(event => if event is :passed_notes(news) { news } else { [] })
}

test "both notes stay on while Dev walks, and as he starts to lift, one is delivered and one is lost" {
  var game = dropped(3, 240, 11), events = List<Event>()
  game.notes = errands.after_meeting([:bruno, :pereira])
  while game.status is not :helped(Rescue { stage: :lifting(_), .. }) {
    expect game.notes.carried() == [:bruno, :pereira]
    events += game.tick()
  }

  expect events
    == [:stopped(:dev, 220), :passed_notes([:delivered(:bruno), :lost(:pereira), :collected(:dev)])]
  expect game.notes.place(:bruno) == :delivered(dropped(3, 240, 11).marble.position)
  expect game.notes.place(:pereira) == :waiting
  expect game.notes.carried() == [:dev] and game.notes.delivered_count() == 1
  expect leave_alone(edit game) == [:thrown] and game.notes.carried() == [:dev]
}

// The game at the toss, and the news until then, when Coach Amara's and Ms. Tanaka's are rescued.
fn rescued_with_two(level: Level, inward: Int) -> (Game, List<News>) {
  var game = lying_at(level, inward)
  game.notes = errands.after_meeting([:amara, :tanaka])
  news = news_in(leave_alone(edit game))
  (game, news)
}

test "a rescue by someone with no errand sends both notes back" {
  (game, news) = rescued_with_two(5, 60)
  expect game.rescuers == [:otto] and game.notes == Notes()
  expect news == [:lost(:amara), :lost(:tanaka)]
}

test "a sender who rescues their own note puts it on again, and it isn't lost" {
  (game, news) = rescued_with_two(6, 650)
  expect game.rescuers == [:tanaka] and game.notes == errands.after_meeting([:tanaka])
  expect news == [:lost(:amara), :collected(:tanaka)]
}

test "Rosa rescues the note that's for her, and tosses the marble with only her own" {
  (game, news) = rescued_with_two(8, 680)
  expect game.rescuers == [:rosa] and game.notes.carried() == [:rosa]
  expect game.notes.place(:tanaka) is :delivered(_) and game.notes.place(:amara) == :waiting
  expect news == [:delivered(:tanaka), :lost(:amara), :collected(:rosa)]
}

test "Milo gets Rosa's note and no other, whether he catches the marble or rescues it" {
  is_caught = each(true, false)
  var game = if is_caught { dropped(plan.basement, 790, 200) } else { lying_at(plan.basement, 660) }
  game.notes = errands.after_meeting([:amara, :rosa])
  news = news_in(leave_alone(edit game))
  expect game.status == :delivered and game.rescuers.is_empty() == is_caught
  expect news == if is_caught { [:delivered(:rosa)] } else { [:delivered(:rosa), :lost(:amara)] }
  expect game.notes.delivered_count() == 1
  :delivered(at) = game.notes.place(:rosa) else panic("Rosa's wasn't delivered")
  expect room_around(at) == Room { level: plan.basement, part: :back }
}

test "whichever notes it has, the same winding makes the same trip" (
  level: Level,
  seed: u32,
  met: List<Person>,
) {
  set_time_limit(3m)
  var one = dropped(level, 660, 200), other = dropped(level, 660, 200)
  other.notes = errands.after_meeting(met)
  _ = mash(edit one, seed, 20, _ => false)
  _ = mash(edit other, seed, 20, _ => false)
  expect Game { ..other, notes: one.notes } == one
}

// Sums up where the marble and everyone else are, on every tick of two minutes of mashing, or until
// it's in the boiler room. Everyone has always just touched it, so nobody meets it.
fn fingerprint(level: Level) -> Int {
  var game = dropped(level, 660, 200), sum = 0
  game.residents[lund].is_asleep = false
  for second in 0..120 {
    for edit resident in game.residents { resident.ticks_since_touch = 0 }
    has_ended = mash(edit game, 120 * level + second, 1, now => {
      ball = now.marble
      for number in [ball.position.x, ball.position.y, ball.motion.spin] {
        sum = (31 * sum + number).floor_mod(1_000_000_007)
      }

      for resident in now.residents {
        sum = (31 * sum + resident.facing * resident.spot.x() + resident.spot.y()).floor_mod(
          1_000_000_007
        )
      }

      now.room() == boiler_room
    })

    if has_ended { break }
  }

  sum
}

test "with Mr. Lund awake and no meetings, everything moves just as it did before there were notes" {
  set_time_limit(2m)
  expect List.filled_by(plan.basement + 1, level => fingerprint(level)) == [
    20876708, 67611050, 239441770, 912963099, 732843393, 123509473, 772133065, 58826369, 557748793,
    62783812,
  ]
}
