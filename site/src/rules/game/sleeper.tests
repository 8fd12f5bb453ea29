import ../bounce
import ../units { cm_per_second }

test "Mr. Lund sleeps on the spot beside his bed, while the others stroll as they would anyway" {
  var game = Game(), twin = Game()
  twin.residents[lund].is_asleep = false
  for _ in 0..20 * units.ticks_per_second {
    sleeper = game.residents[lund]
    expect game.residents.filter(it => it.is_asleep) == [sleeper]
    expect sleeper.spot == Spot.on(4, 310) and sleeper.facing == 1
    expect sleeper.prop_position() == dropped(4, 270, 88).marble.position
    expect game.residents.all(it => it.person == :lund or it == twin.residents[Int(it.person)])
    _ = game.tick()
    _ = twin.tick()
  }

  expect game.level == 0
}

test "he sleeps through a marble that flies past him, and bounces off his wall" {
  var game = dropped(4, 220, 170), hit = List<bounce.Material>()
  game.marble.motion.velocity = Vector { x: cm_per_second(-500), y: cm_per_second(-340) }
  while not hit.has(:wall) {
    for event in game.tick() {
      if event is :bounced(impact) { hit.push(impact.solid.material) }
    }
  }

  expect game.marble_spot().inward > 310 and game.residents[lund] == Resident(:lund)
}

// Mr. Lund is asleep, and the marble is about to fall straight onto his pillow.
fn over_the_pillow() -> Game { dropped(4, 270, 230) }

// Ticks until the marble hits something, and returns what happens. Mr. Lund has to sleep until
// then, and the hit mustn't give it energy.
fn first_hit(edit game: Game) -> List<Event> {
  loop {
    expect game.residents[lund].is_asleep
    before = game.marble.energy()
    events = game.tick()
    expect game.marble.energy() <= before
    if not events.is_empty() { return events }
  }
}

test "a fall on his pillow wakes him, and he strolls off toward his bathroom" {
  var game = over_the_pillow()
  expect first_hit(edit game) == [:met(:lund), :woke(:lund)]
  expect game.marble.motion.velocity.y < 0 and not game.residents[lund].is_asleep
  for _ in 0..units.ticks_per_second { _ = game.tick() }
  expect game.residents[lund].spot == Spot.on(4, 370) and game.residents[lund].facing == -1
  expect game.notes == Notes()
}

test "the bounce that wakes him delivers Mrs. Pereira's note" {
  var game = over_the_pillow()
  game.notes = errands.after_meeting([:pereira])
  expect first_hit(edit game) == [:met(:lund), :woke(:lund), :passed_notes([:delivered(:pereira)])]
  expect game.notes.delivered_count() == 1
}

test "a minute after the marble has gone downstairs, he's still awake and strolling" {
  var game = over_the_pillow(), spots = Set<Spot>()
  _ = first_hit(edit game)
  for _ in 0..80 * units.ticks_per_second {
    game.marble = dropped(7, 100, 200).marble
    expect not game.tick().has(:woke(:lund)) and not game.residents[lund].is_asleep
    if game.ticks > 60 * units.ticks_per_second { spots.add(game.residents[lund].spot) }
  }

  expect spots.has(Person.lund.near) and spots.has(Person.lund.far)
}

// Mr. Lund is asleep, and the marble has Mrs. Pereira's note. It's so far in front of the middle of
// his pillow and above it, and is flying forward and upward at so many centimeters a second.
fn by_the_pillow(ahead: Int, above: Int, forward: Int, upward: Int) -> Game {
  var game = dropped(4, 270 - ahead, 88 + above)
  game.marble.motion.velocity = Vector { x: cm_per_second(forward), y: cm_per_second(-upward) }
  game.notes = errands.after_meeting([:pereira])
  game
}

const waking_with_note: List<Event> = [
  :met(:lund),
  :woke(:lund),
  :passed_notes([:delivered(:pereira)]),
]

test "a marble that comes up off the floor at his pillow bounces off it, and wakes him" {
  var game = by_the_pillow(53, -42, -380, 360)
  expect first_hit(edit game) == waking_with_note
  expect game.notes.delivered_count() == 1 and not game.residents[lund].is_asleep
}

test "a marble from straight below bounces down off the pillow's underside" {
  var game = by_the_pillow(0, -60, 0, 500)
  expect first_hit(edit game) == waking_with_note
  expect game.notes.delivered_count() == 1 and game.marble.motion.velocity.y > 0
  while game.tick().is_empty() { expect game.marble.position.y > cm(600 - 88 + 12) }
}

test "a marble that passes under the pillow reaches the floor untouched" {
  var game = by_the_pillow(-11, -28, 140, -70)
  [:bounced(impact)] = first_hit(edit game) else panic("it met someone")
  expect impact.solid.area.top == plan.floor_y(4)
  expect game.notes.delivered_count() == 0 and game.residents[lund].is_asleep
}

test "a marble that falls on the pillow bounces within 3 cm of its top" {
  var game = by_the_pillow(0, 60, 0, 0), center = game.marble.position
  while not game.tick().has(:met(:lund)) { center = game.marble.position }

  // The top is 12 cm from the middle and slopes at 18.6 degrees, and the marble's radius is 11.
  above = F64(cm(600 - 88) - center.y) / F64(units_per_cm)
  expect 0.0 <= above * 0.948 - 12.0 - 11.0 <= 3.0
}

test "a marble that stops in his bedroom wakes him to rescue it, and he gets his note as he lifts" {
  var game = lying_at(4, 220)
  game.notes = errands.after_meeting([:pereira])
  expect game.tick() == [:woke(:lund), :stopped(:lund, 90)]
  expect game.residents[lund] == Resident { ..Resident(:lund), is_asleep: false }
  expect leave_alone(edit game) == [:passed_notes([:delivered(:pereira)]), :thrown]
  expect not game.residents[lund].is_asleep
}

test "he sleeps through a rescue from his bedroom by someone who's nearer" {
  var game = lying_at(4, 200)
  game.residents[Int(Person.priya)].spot = Person.priya.far
  expect leave_alone(edit game) == [:stopped(:priya, 80), :thrown]
  expect game.residents[lund] == Resident(:lund)
}
