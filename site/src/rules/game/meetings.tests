import random
import ../drawn
import ../units { cm_per_second }

test "everyone but Milo and Mr. Lund goes about their day while the marble is loose" {
  var game = dropped(0, 100, 200)
  for _ in 0..units.ticks_per_second { _ = game.tick() }
  expect game.residents.map(it => it.spot.walk_to(it.person.near))
    == Person.all.map(person => if person is :milo | :lund { 0 } else { 60 })
}

test "a bounce off the thing that someone holds is a meeting, and passing over it isn't" {
  (height, is_met) = each((125, true), (160, false))
  var game = dropped(2, 280, height)
  game.marble.motion.velocity.x = cm_per_second(-600)
  for _ in 0..60 { _ = game.tick() }
  expect game.marble.position.x < cm(game.residents[Int(Person.pereira)].spot.x())
  expect game.notes.carried() == if is_met { [:pereira] } else { [] }
}

test "the knitting, the watering can and the parcel take energy, and the pan adds it" {
  (person, adds) = each(
    (Person.pereira, false),
    (Person.tanaka, false),
    (Person.priya, false),
    (Person.bruno, true),
  )
  var game = dropped(person.near.down / walk.flight_length, person.near.inward - 40, 100)
  game.marble.position = drawn.on_top(game.residents[Int(person)])
  game.marble.motion = Motion { velocity: Vector { y: cm_per_second(300) }, spin: marble.top_spin }
  before = game.marble.energy()
  own_note = errands.Errand.from_name(person.name).map(it => Event.passed_notes([:collected(it)]))
  expect game.tick()
    == if own_note is some(passed) { [:met(person), passed] } else { [:met(person)] }
  expect (game.marble.energy() > before) == adds
}

// The picture can't settle a path that's within three degrees of running along the outline.
fn doubt(ball: Marble) -> F64 {
  F64(ball.motion.velocity.length_squared().isqrt() / cm_per_second(1)) / 20.0 + 1.0
}

// Takes a tick, and judges by the picture whether `person` should have met the marble in it.
fn watch_for_a_hit(edit game: Game, person: Person) -> Bool {
  (before, was_ready) = (game.marble, game.residents[Int(person)].ticks_since_touch >= 480)
  events = game.tick()
  holder = game.residents[Int(person)]
  clear = drawn.clearance(holder, before.position)
  closing = -drawn.speed_away(holder, before.position, before.motion.velocity)
  if not events.has(:met(person)) {
    is_on_the_outline = -10.5 <= clear <= 1.0
    is_left_alone = not was_ready or holder.is_resting() or events.first() is some(:met(_))
    expect is_left_alone or not (is_on_the_outline and closing > doubt(before))
    return false
  }

  expect clear <= 3.0 and closing > -doubt(before)

  // Furniture may turn it again in the same tick, and a tick of gravity is worth 3 cm a second.
  if not game.marble.is_rolling and not events.any(it => it is :bounced(_)) {
    leaving = drawn.speed_away(holder, before.position, game.marble.motion.velocity)
    expect leaving > -doubt(game.marble) - 3.0
  }

  true
}

test "from any side, at any time of day, the marble meets a neighbor just when it's seen to hit" (
  tick: u16,
  seed: u32,
) {
  set_time_limit(3m)
  var rng = random.new(seed), hits = 0, misses = 0
  day = dropped_on(:juno, tick, 0, rng.below(2) == 0)
  for holder in day.residents.filter(it => it.person != :milo) {
    for _ in 0..12 {
      // Most are aimed at the thing or just past it, and some begin on top of it.
      var game = copy day
      from = Vector { x: cm(rng.below(121) - 60), y: cm(rng.below(121) - 60) }
      aim = Vector { x: cm(rng.below(81) - 40), y: cm(rng.below(81) - 40) }.minus(from).direction()
      velocity = vector.Parts { along: 0, away: cm_per_second(rng.below(1200)) }.join(aim)
      motion = Motion { velocity, spin: any_speed(edit rng) }
      game.marble = Marble { position: holder.prop_position().plus(from), motion }
      game.level = building.level_of(game.marble.position, holder.spot.level())
      if not is_clear_of_solids(game) { continue }
      is_hit = (50).any_below(_ => watch_for_a_hit(edit game, holder.person))
      if is_hit { hits += 1 } else { misses += 1 }
    }
  }

  expect hits > 20 and misses > 5
}

test "a neighbor who walks onto a marble that's lying still doesn't push it, or meet it" {
  // Dev's drum goes right through the place where it lies, on top of his speaker.
  var game = dropped(3, 520, 77), has_covered = false
  game.residents[Int(Person.dev)].spot = Spot.on(3, 430)
  lying = game.marble.position
  for _ in 0..units.ticks_per_second {
    game.marble.still_ticks = 0
    expect game.tick() == [] and game.marble.position == lying
    if drawn.clearance(game.residents[Int(Person.dev)], lying) < -11.0 { has_covered = true }
  }

  expect has_covered
}

test "when a neighbor turns onto the marble, it bounces only if it's heading in from outside" {
  (above, downward, is_met) = each((15, 200, true), (15, -200, false), (0, 200, false))

  // Mrs. Pereira is about to turn away from the stairs, which puts her knitting 410 cm in.
  var game = dropped(2, 410, 88 + above)
  game.ticks = 3
  game.marble.motion.velocity.y = cm_per_second(downward)
  expect drawn.clearance(game.residents[Int(Person.pereira)], game.marble.position) > 40.0
  expect (20).any_below(_ => game.tick().has(:met(:pereira))) == is_met
}
