import ../bounce
import ../units { cm_per_second }

test "the marble never leaves the building, or sinks into any floor or wall" {
  set_time_limit(2m)
  level = each(0..=plan.basement)
  inward = each(60, 660, 1110)
  if inward > 1030 and plan.well_end(level) is none { return }
  var game = dropped(level, inward, 200)
  _ = mash(edit game, level + inward, 30, now => {
    expect is_indoors(now)
    if now.ticks % 8 == 0 { expect is_clear_of_the_building(now) }
    false
  })
}

test "a rug is hit instead of the floor beneath it" {
  (inward, material) = each((300, bounce.Material.rug), (500, bounce.Material.wood))
  var ball = dropped(0, inward, 12).marble
  ball.motion.velocity.y = cm_per_second(400)
  expect ball.advance(building.solids(0))?.solid.material == material
}

test "a marble that rolls fast through a doorway stays on the floor" {
  var ball = dropped(1, 150, 11).marble
  ball.motion = Motion { velocity: Vector { x: cm_per_second(600) }, spin: cm_per_second(600) }
  for _ in 0..40 {
    expect ball.advance(building.solids(1)) is none and ball.is_rolling
  }
}

test "a fall down a light well skips the apartment in between" {
  var game = dropped(1, 1000, 150)
  game.marble.motion.velocity.x = cm_per_second(200)
  _ = mash(edit game, 1, 120, now => now.journal.apartments.size == 2)
  expect game.journal.apartments == [1, 3]
  expect game.journal.rooms.map(room => room.part) == [:back, :well, :back]
}

fn is_touching_something(game: Game) -> Bool {
  near = marble.radius + cm(2)
  building.solids(game.level).any(it => it.distance_squared(game.marble.position) < near * near)
}

test "an onlooker agrees with the journal, and sees no roll or stop in midair" (
  level: Level,
  seed: u32,
) {
  set_time_limit(3m)
  var game = dropped(level, 240, 200), rooms = Set<Room>(), apartments = Set<Level>()
  _ = mash(edit game, seed, 40, now => {
    expect is_indoors(now)
    if now.marble.is_rolling or now.marble.has_stopped() { expect is_touching_something(now) }
    if room_around(now.marble.position) is some(room) {
      rooms.add(room)
      if room.part is :front | :back { apartments.add(room.level) }
    }

    now.status == :delivered
  })

  expect game.journal.rooms == rooms.keys() and game.journal.apartments == apartments.keys()
}

test "the map ends where Milo's jar is, when he fetches the marble from the stairs" {
  var game = on_bottom_step(8)
  game.residents[Int(Person.milo)].spot = Spot.beside(8, 100)
  _ = mash(edit game, 1, 5, now => now.status == :delivered)
  expect game.status == :delivered and game.marble.position.x > cm(150)
  expect game.journal.rooms.last() == Room { level: plan.basement, part: :landing }
}

// The rooms that the map's line passes through.
fn rooms_on_the_line(line: Trail) -> List<Room> {
  var rooms = Set<Room>()
  for index in 1..line.points.size {
    from = line.points[index - 1]
    gap = line.points[index].minus(from)
    steps = 1 + gap.length_squared().isqrt() / cm(20)
    for step in 0..steps {
      point = from.plus(Vector { x: gap.x * step / steps, y: gap.y * step / steps })
      rooms.add(room_around(point) else continue)
    }
  }

  rooms.keys()
}

// Adds the line of a marble that goes up and down on the spot, a meter each way.
fn bounce_on(edit line: Trail, room: Room, times: Int) {
  area = room.area()
  for _ in 0..times {
    for height in [11, 111] {
      line.extend(Vector { x: cm(area.left + 80), y: cm(area.bottom - height) })
    }
  }
}

test "after hours of bouncing, the map's line still keeps to the rooms that were visited" {
  var game = Game()
  head_for_milo(edit game, 200)
  bounce_on(edit game.trail, game.room(), 10000)
  expect rooms_on_the_line(game.trail).all(room => game.journal.rooms.has(room))
}

test "however long any trip goes on, its line keeps the same rooms in the same order" (
  seed: u32,
  glance: u8,
) {
  set_time_limit(3m)
  var game = Game()
  _ = mash(edit game, seed, 10, _ => false)
  head_for_milo(edit game, 1 + Int(glance))
  rooms = rooms_on_the_line(game.trail)
  expect rooms.all(room => game.journal.rooms.has(room))
  for _ in 0..3 {
    bounce_on(edit game.trail, game.room(), 4000)
    expect rooms_on_the_line(game.trail) == rooms
  }

  expect game.trail.points.size < 6000
}
