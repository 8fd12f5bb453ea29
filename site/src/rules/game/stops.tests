import ../units { cm_per_second }

test "the shortest walk wins, and not the shortest straight line" {
  // With Dev sent upstairs, the chef is 3 m overhead, but Mr. Lund is one flight away.
  var game = lying_at(3, 720)
  game.residents[Int(Person.dev)].spot = Spot.on(0, 900)
  expect game.tick() == [:woke(:lund), :stopped(:lund, 310 + 335 + 720)]
}

test "a tie sends just one resident" {
  var game = lying_at(1, 620)
  game.residents[Int(Person.priya)].spot = Spot.on(1, 520)
  expect game.tick() == [:stopped(:bruno, 100)]
}

test "help is called half a second after the marble last moved, in each rescue of a trip" {
  var game = Game(), last_moved = 0
  while game.rescuers.size < 3 {
    expect game.ticks < 180 * units.ticks_per_second
    before = game.marble.position
    has_called = game.tick().any(it => it is :stopped(_, _))
    if game.marble.position != before { last_moved = game.ticks }
    if has_called { expect game.ticks - last_moved == 120 }
  }
}

test "help is only ever called for a marble that's at rest on something" {
  set_time_limit(2m)
  (level, inward) = (each(0..=plan.basement), each(-150, 60, 250, 660))
  var game = dropped(level, inward, 200)
  _ = mash(edit game, level + inward, 6, _ => false)
  for _ in 0..60 * units.ticks_per_second {
    if game.tick().any(it => it is :stopped(_, _)) {
      expect game.marble.is_rolling and game.marble.motion == Motion {}
    }
  }
}

test "a marble that's left anywhere is fetched on foot" {
  set_time_limit(2m)
  level = each(0..=plan.basement)
  inward = each(-270, -130, -5, 185, 440, 630, 690, 770, 850, 890, 1010, 1100)
  if inward > 1030 and plan.well_end(level) is none { return }
  var game = dropped(level, inward, 104)
  expect leave_alone(edit game).last() is some(:thrown | :caught)
  if game.status == :delivered { expect game.level == plan.basement }
}

type Speed = Int where -400 <= it <= 400

test "nobody keeps a marble going for ever, whenever and however it falls on them" (
  tick: u16,
  height: u8,
  speed: Speed,
) {
  set_time_limit(3m)
  for (person, is_lund_asleep) in Person.all.map(it => (it, it != :lund)) + [(Person.lund, true)] {
    var game = dropped_on(person, tick, height, is_lund_asleep)
    if not is_clear_of_solids(game) { continue }
    game.marble.motion.velocity.x = cm_per_second(speed)
    expect leave_alone(edit game).last() is some(:thrown | :caught)
  }
}

test "a marble that lies on any floor, step or piece of furniture is fetched" {
  set_time_limit(2m)
  level = each(0..=plan.basement)
  places = resting_places(level, it => [it.left + 1, (it.left + it.right) / 2, it.right - 1])
  expect places.size >= 10
  for start in places {
    var game = copy start, first: Event? = none
    while first is none and game.ticks < 120 {
      first = game.tick().first_where(it => it is not :collected(_) | :woke(_))
    }

    if first == :caught {
      expect start.room() == Room { level: plan.basement, part: :back }
    } else {
      expect first is some(:stopped(_, _))
      ending: Event = if game.rescuers == [:milo] { :caught } else { :thrown }
      expect leave_alone(edit game).last() == ending
      expect is_indoors(game) and game.ticks < 15 * units.ticks_per_second
    }
  }
}

test "a marble that's spun up to the lip of the landing above is fetched from where it stops" {
  // This is a rescuer's toss in the gym, and nobody swings at it.
  var game = dropped(5, 627, 136)
  game.marble.motion.velocity = Vector { x: cm_per_second(-60), y: cm_per_second(-280) }
  for edit resident in game.residents { resident.ticks_since_touch = -2000 }
  for press, ticks in [204, 68, 123, 85, 72, 163, 229, 191, 144, 75] {
    for _ in 0..ticks {
      game.wind(if press % 2 == 0 { :counterclockwise } else { :clockwise })
      _ = game.tick()
    }
  }

  while game.status == :loose {
    expect game.ticks < 60 * units.ticks_per_second
    _ = game.tick()
  }

  expect is_in_reach_from(game.marble_spot(), game.marble)
}

test "a marble on the lip of any landing is fetched, whether it came from there or from below" {
  (landing, levels_down, overhang) = (each(0..plan.basement), each(0, 1), each(0, 1, cm(1)))
  var game = dropped(landing, 0, 11)
  game.marble.position.x -= plan.side(landing) * overhang
  game.level = building.level_of(game.marble.position, landing + levels_down)
  expect leave_alone(edit game).last() is some(:thrown | :caught)
}
