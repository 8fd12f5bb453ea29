import ./drawn

fn falling_on(resident: Resident) -> Marble {
  motion = Motion { velocity: Vector { y: cm_per_second(300) }, spin: cm_per_second(200) }
  Marble { position: drawn.on_top(resident), motion }
}

fn bounce_from(person: Person) -> Motion {
  resident = Resident { ..Resident(person), facing: 1, is_asleep: false }
  resident.meet(falling_on(resident)) else panic("the marble was ignored")
}

test "no two residents send the marble back alike" {
  expect Set.of(Person.all.map(bounce_from)).size == Person.all.size
}

test "the chef flips the marble, and the knitting swallows it" {
  // The pan rises at 190, so they meet at 490, and 95% of that is kept.
  expect bounce_from(:bruno).velocity.y == -(cm_per_second(490) * 95 / 100 + cm_per_second(190))
  expect bounce_from(:pereira).velocity.y == cm_per_second(-165)
}

test "Mr. Lund's pillow is a still cushion while he sleeps, and is swung once he's awake" {
  sleeper = Resident(:lund)
  ball = falling_on(sleeper)
  normal = sleeper.side_touched(ball.position) else panic("it isn't on his pillow")
  expect sleeper.meet(ball) == ball.motion.off_still(normal, :cushion)
  expect bounce_from(:lund).velocity.y < ball.motion.off_still(normal, :cushion).velocity.y

  // Not even a swing catches up with a marble that's drifting away from it.
  leaving = Marble { ..ball, motion: Motion { velocity: Vector { y: cm_per_second(-20) } } }
  expect sleeper.meet(leaving) is none
  expect Resident { ..sleeper, is_asleep: false }.meet(leaving) is none
}

test "the back of a thing gets none of its swing" {
  chef = Resident(:bruno)
  motion = Motion { velocity: Vector { y: cm_per_second(-300) } }
  rising = Marble { position: chef.prop_position().plus(Vector { y: cm(16) }), motion }
  expect chef.meet(rising) == Motion { velocity: Vector { y: cm_per_second(285) } }
}

test "a marble that's out of reach, or has just been touched, is left alone" {
  chef = Resident(:bruno)
  overhead = chef.prop_position().minus(Vector { y: cm(19) })
  expect chef.meet(Marble { ..falling_on(chef), position: overhead }) is none
  expect Resident { ..chef, ticks_since_touch: 0 }.meet(falling_on(chef)) is none
}

test "the shortcut for a marble that's far away never hides a touch" {
  person = Person.all[each(0..Person.all.size)]
  holder = Resident { ..Resident(person), facing: 1 }
  for x in -60..=60 {
    for y in -60..=60 {
      way = Vector { x: cm(x), y: cm(y) }
      gap = outlines[Int(person.prop)].offset_to(way)
      is_touching = gap is some(it) and it.length_squared() <= touching * touching
      expect (holder.side_touched(holder.prop_position().plus(way)) is not none) == is_touching
    }
  }
}

test "people duck at a hatch, and not at a window or anywhere on their rounds" (person: Person) {
  for level in 0..=plan.basement {
    resident = Resident { ..Resident(person), spot: Spot.on(level, 1030) }
    expect resident.duck() == if level is 3 | 4 | 7 | 8 { 100 } else { 0 }
  }

  expect Resident { ..Resident(person), spot: person.far }.duck() == 0
}

test "everyone who's awake strolls to their far spot and back" (person: Person) {
  var resident = Resident { ..Resident(person), is_asleep: false }, has_been_far = false
  for tick in 0..60 * ticks_per_second {
    resident.go_about_day(tick)
    if resident.spot == person.far { has_been_far = true }
    if has_been_far and resident.spot == person.near { return }
  }

  panic("they never came back")
}
