import ../solid { Area }

fn is_a_jump(from: Vector, to: Vector) -> Bool { to.minus(from).length_squared() > cm(5) * cm(5) }

test "a rescue takes as long as its walk, its lift, its carry and its aim" {
  // Juno walks 180 cm to the marble, and carries it 55 cm to the door.
  var game = lying_at(0, 300)
  expect game.tick() == [:stopped(:juno, 180)]
  watch_the_toss(edit game)
  expect game.ticks == 1 + 180 + 91 + 55 + 111
}

test "someone who comes nearer doesn't take over a rescue, or knock the marble away" {
  var game = lying_at(1, 500)
  expect game.tick() == [:stopped(:bruno, 220)]
  lying = game.marble
  game.residents[Int(Person.priya)].spot = Spot.on(1, 510)
  for _ in 0..219 { expect game.tick() == [] and game.marble == lying }
  expect game.tick() == [:passed_notes([:collected(:bruno)])] and game.marble == lying
  expect game.status == :helped(Rescue { rescuer: Int(Person.bruno), stage: :lifting(90) })
}

test "picking up a marble beside a wall or a door doesn't visit what's beyond it" {
  (level, inward) = (each(0..plan.basement), each(185, 605, 615, 1010))
  var game = lying_at(level, inward)
  watch_the_toss(edit game)
  expect game.journal.rooms == [lying_at(level, inward).room()]
}

test "a marble at the bottom of a light well is carried out under the wall over the hatch" {
  (level, rescuer, walk) = each(
    (3, Person.dev, 640),
    (4, Person.lund, 790),
    (7, Person.okafor, 620),
    (8, Person.rosa, 430),
  )
  var game = dropped(level, 1100, 11), events = List<Event>()
  while events.last() != :thrown {
    expect game.ticks < 10 * units.ticks_per_second
    events += game.tick()
    expect is_clear_of_the_building(game)
  }

  notes: List<Event> = if rescuer == :rosa { [:passed_notes([:collected(:rosa)])] } else { [] }
  waking: List<Event> = if rescuer == :lund { [:woke(:lund)] } else { [] }
  expect events == waking + [Event.stopped(rescuer, walk)] + notes + [:thrown]
  expect game.journal.apartments == [level]
}

fn every_centimeter(area: Area) -> List<Int> {
  List.filled_by(area.right - area.left + 1, it => area.left + it)
}

// The light well's roof is outdoors, behind the wall of Juno's room. The floor beneath the last
// flight is only open to the basement, so a marble there is always on that level.
fn can_be_got_to(game: Game) -> Bool {
  is_on_lowest_floor = game.marble.position.y == cm(plan.floor_y(plan.basement)) - marble.radius
  built_rooms.has(game.room()) and (game.level == plan.basement or not is_on_lowest_floor)
}

test "wherever it lay, a marble that a child or an adult holds never jumps, or enters a wall or floor" {
  set_time_limit(3m)
  (level, rescuer) = (each(0..=plan.basement), Int(each(Person.juno, Person.otto)))
  places = resting_places(level, every_centimeter).filter(can_be_got_to)
  expect places.size > 1000
  for start in places {
    var game = copy start
    game.residents[rescuer].spot = game.marble_spot()
    game.status = :helped(Rescue { rescuer, stage: :fetching(game.marble_spot()) })
    while game.status != :loose {
      before = game.marble.position
      _ = game.tick()
      expect not is_a_jump(before, game.marble.position)
      if game.marble.position != before { expect is_clear_of_the_building(game) }
    }

    // They've turned to face the way that it goes.
    expect game.residents[rescuer].facing == game.way_to_milo()
    expect is_clear_of_solids(game)
  }
}

// Sees a rescue through to its toss, which has to be smooth, clear, and the way that the arrow
// points.
fn watch_the_toss(edit game: Game) {
  for _ in 0..30 * units.ticks_per_second {
    (before, arrow) = (game.marble.position, game.way_to_milo())
    has_thrown = game.tick().has(:thrown)
    expect not is_a_jump(before, game.marble.position)
    if has_thrown {
      expect game.marble.motion.velocity.x.sign() == arrow == game.way_to_milo()
      expect is_clear_of_solids(game)
      return
    }
  }

  panic("nobody threw it")
}

test "the marble doesn't jump when Dev turns round to toss it toward the stairs" {
  var game = lying_at(3, 240), has_faced_away = false
  expect game.tick() == [:stopped(:dev, 190)]
  while game.status != :loose {
    before = game.marble.position
    _ = game.tick()
    expect not is_a_jump(before, game.marble.position)
    if game.marble.position.x == cm(150 + 245 + 38) { has_faced_away = true }
  }

  expect has_faced_away and game.marble.position.x == cm(150 + 245 - 38)
  expect game.marble.motion.velocity.x < 0
}

test "a marble that's lifted from a bottom step is on the next landing, and is tossed the arrow's way" {
  level = each(0..plan.basement)
  var game = on_bottom_step(level)

  // Otto is at the far end of his round, or else Milo would get to the last flight first, and keep
  // it.
  game.residents[Int(Person.otto)].spot = Person.otto.far
  watch_the_toss(edit game)
  expect game.level == level + 1 and game.rescuers.size == 1
  expect game.marble.motion.velocity.x.sign() == plan.way_on(level + 1)
  expect game.journal.rooms
    == [Room { level, part: :landing }, Room { level: level + 1, part: :landing }]
}

test "Milo keeps a marble that he has rescued" {
  var game = lying_at(plan.basement, 660)
  _ = mash(edit game, 1, 5, now => now.status == :delivered)
  expect game.status == :delivered and game.rescuers == [:milo]
}
