import random
import ./bounce
import ./drawn
import ./solid { Area }
import ./units { cm_per_second }

// A trip that's been picked up in the middle, with the marble in midair.
pub fn dropped(level: Level, inward: Int, height: Int) -> Game {
  position = Vector { x: cm(plan.x_at(level, inward)), y: cm(plan.floor_y(level) - height) }
  Game { ..Game(), level, status: :loose, journal: Journal(), marble: Marble { position } }
}

// Plays like someone mashing the keys, and stops early if `is_done` says so.
pub fn mash(edit game: Game, seed: Int, seconds: Int, is_done: fn(Game) -> Bool) -> Bool {
  var rng = random.new(seed), turn = Turn.neither
  for _ in 0..seconds * units.ticks_per_second {
    if rng.below(150) == 0 { turn = Turn.all[rng.below(3)] }
    game.wind(turn)
    _ = game.tick()
    if is_done(game) { return true }
  }

  false
}

fn is_indoors(game: Game) -> Bool {
  (x, y) = (game.marble.position.x / units_per_cm, game.marble.position.y / units_per_cm)
  if x.abs() <= 150 { return -280 < y < 1350 }
  area = game.room().area()
  area.left <= x <= area.right and area.top <= y <= area.bottom
}

const boiler_room = Room { level: plan.basement, part: :front }
const shells = List.filled_by(plan.basement + 1, level => building.shell(level))
const flights = List.filled_by(plan.basement + 1, level => building.flight(level))

// Whatever it could bounce off from its own level counts, furniture included.
fn is_clear_of_solids(game: Game) -> Bool {
  building.solids(game.level).all(it => game.marble.is_clear_of(it))
}

// Every wall, floor and ceiling counts, and so does the one flight of stairs that's solid.
fn is_clear_of_the_building(game: Game) -> Bool {
  shells.all(shell => shell.all(it => game.marble.is_clear_of(it)))
    and flights[game.level].all(it => game.marble.is_clear_of(it))
}

test "the marble never leaves the building, or sinks into any floor or wall" {
  set_time_limit(2m)
  level = each(0..=plan.basement)
  inward = each(60, 660, 1110)
  if inward > 1030 and plan.well_end(level) is none { return }
  var game = dropped(level, inward, 200)
  _ = mash(edit game, level + inward, 30, now => {
    expect is_indoors(now)
    if now.ticks % 8 == 0 { expect is_clear_of_the_building(now) }
    false
  })
}

test "a rug is hit instead of the floor beneath it" {
  (inward, material) = each((300, bounce.Material.rug), (500, bounce.Material.wood))
  var ball = dropped(0, inward, 12).marble
  ball.motion.velocity.y = cm_per_second(400)
  expect ball.advance(building.solids(0))?.solid.material == material
}

test "a marble that rolls fast through a doorway stays on the floor" {
  var ball = dropped(1, 150, 11).marble
  ball.motion = Motion { velocity: Vector { x: cm_per_second(600) }, spin: cm_per_second(600) }
  for _ in 0..40 {
    expect ball.advance(building.solids(1)) is none and ball.is_rolling
  }
}

// The marble is lying on something so high above the floor, and is a tick away from counting as
// stopped.
fn lying_at(level: Level, inward: Int, height: Int = 0) -> Game {
  var game = dropped(level, inward, height + 11)
  game.marble.still_ticks = 119
  game
}

// The highest that a marble can lie is on a shelf.
fn is_in_reach_from(spot: Spot, ball: Marble) -> Bool {
  (x, y) = (ball.position.x / units_per_cm, ball.position.y / units_per_cm)
  (spot.x() - x).abs() <= 1 and (spot.y() - y).abs() <= 160
}

// Leaves the keys alone until the marble is thrown or caught, or three minutes have passed. It
// returns all that happened.
fn leave_alone(edit game: Game) -> List<Event> {
  var events = List<Event>()
  for _ in 0..180 * units.ticks_per_second {
    events += game.tick()
    if game.status is :helped(Rescue { rescuer, stage: :lifting(90) }) {
      expect is_in_reach_from(game.residents[rescuer].spot, game.marble)
    }

    if events.last() == :caught { break }
    if events.last() == :thrown {
      expect is_clear_of_solids(game)
      expect game.marble.motion.velocity.y < 0 and not game.marble.has_stopped()
      break
    }
  }

  events
}

// The marble is let go over someone's hands, at some moment of the first minute of their day.
fn dropped_on(person: Person, tick: u16, height: u8, is_lund_asleep: Bool) -> Game {
  var game = dropped(0, 0, 0)
  game.residents[lund].is_asleep = is_lund_asleep
  for now in 0..Int(tick) / 4 {
    for edit resident in game.residents { resident.go_about_day(now) }
  }

  resident = game.residents[Int(person)]
  game.marble.position = resident.prop_position().minus(Vector { y: cm(Int(height) / 2) })
  game.level = building.level_of(game.marble.position, resident.spot.level())
  game
}

// A marble on everything that it could lie on, at each `x` that's picked for that thing.
fn resting_places(level: Level, pick: fn(Area) -> List<Int>) -> List<Game> {
  var found = List<Game>()
  for solid in building.solids(level) {
    area = solid.area
    for x in pick(area) {
      inward = x * plan.side(level) - plan.flight_width / 2
      game = dropped(level, inward, plan.floor_y(level) - area.top + 11)
      is_here = is_indoors(game) and building.level_of(game.marble.position, level) == level
      if is_here and is_clear_of_solids(game) { found.push(game) }
    }
  }

  found
}

// Plays like someone who only ever winds toward Milo, and looks up every `glance` ticks.
pub fn head_for_milo(edit game: Game, glance: Int) {
  wind_for_ten_minutes(edit game, glance, now => plan.way_on(now.level))
}

// The arrow only differs from the way on once the marble has gone past Milo.
fn hold_the_arrows_key(edit game: Game, glance: Int) {
  wind_for_ten_minutes(edit game, glance, now => now.way_to_milo())
}

fn wind_for_ten_minutes(edit game: Game, glance: Int, way: fn(Game) -> Int) {
  var turn = Turn.neither
  for tick in 0..600 * units.ticks_per_second {
    if game.status == :delivered { return }
    if tick % glance == 0 {
      turn = if way(game) > 0 { :clockwise } else { :counterclockwise }
    }

    game.wind(turn)
    _ = game.tick()
  }
}

test "winding toward the way on delivers the marble, however slow the player" {
  set_time_limit(2m)
  var game = Game()
  head_for_milo(edit game, each(30, 90, 200, 500))
  expect game.status == :delivered
  expect game.journal.apartments.first() == 0 and game.journal.apartments.last() == plan.basement
}

test "none of 600 players who only hold the arrow's key is left in the boiler room" {
  set_time_limit(5m)
  tens = each(0..60)
  for glance in 10 * tens + 1..=10 * tens + 10 {
    var game = Game()
    hold_the_arrows_key(edit game, glance)
    expect game.room() != boiler_room
  }
}

fn any_speed(edit rng: random.Rng) -> Int { cm_per_second(rng.below(1401) - 700) }

test "however the marble is moving in the boiler room, holding the arrow's key delivers it" (
  seed: u32,
) {
  set_time_limit(3m)
  var rng = random.new(seed)
  for _ in 0..10 {
    var game = dropped(plan.basement, 190 + rng.below(420), 11 + rng.below(259))
    velocity = Vector { x: any_speed(edit rng), y: any_speed(edit rng) }
    game.marble.motion = Motion { velocity, spin: any_speed(edit rng) }
    if not is_clear_of_solids(game) { continue }
    hold_the_arrows_key(edit game, 1 + rng.below(600))
    expect game.status == :delivered
  }
}

test "the arrow turns round for a marble that has flown over Milo to his sofa" {
  expect dropped(plan.basement, 660, 200).way_to_milo() == 1
  expect dropped(plan.basement, 945, 200).way_to_milo() == -1
}

test "a fall down a light well skips the apartment in between" {
  var game = dropped(1, 1000, 150)
  game.marble.motion.velocity.x = cm_per_second(200)
  _ = mash(edit game, 1, 120, now => now.journal.apartments.size == 2)
  expect game.journal.apartments == [1, 3]
  expect game.journal.rooms.map(room => room.part) == [:back, :well, :back]
}

test "a sticker is collected once, however often the marble passes it" {
  var game = dropped(0, 930, 200), times = 0
  for _ in 0..5 * units.ticks_per_second { times += game.tick().count(it => it is :collected(_)) }
  expect game.stickers == [:over_the_bed] and times == 1
}

fn is_found_by_mashing(sticker: Sticker, seed: Int) -> Bool {
  var game = dropped(sticker.level, 100, 150)
  _ = mash(edit game, seed, 40, it => it.stickers.has(sticker) or it.room().level != sticker.level)
  game.stickers.has(sticker)
}

test "every sticker can be reached from its landing by spin alone" {
  set_time_limit(2m)
  sticker = Sticker.all[each(0..Sticker.all.size)]

  // The hardest is found in about one try in 80.
  expect (400).any_below(seed => is_found_by_mashing(sticker, seed))
}

// The tricks in the first `ticks` after a launch. The player winds toward or against its travel.
fn tricks_after(start: Game, x: Int, y: Int, ticks: Int, toward: Int) -> List<Trick> {
  var game = copy start
  game.marble.motion.velocity = Vector { x: cm_per_second(x), y: cm_per_second(y) }
  for _ in 0..ticks {
    game.wind(Turn.all[1 + toward * game.marble.motion.velocity.x.sign()])
    _ = game.tick()
  }

  game.tricks
}

test "a back hop takes backspin" {
  expect tricks_after(dropped(0, 150, 100), 150, 0, 150, -1) == [:back_hop]
  expect tricks_after(dropped(0, 150, 100), 150, 0, 150, 0) == []
}

test "a hard throw under the dining table comes back by itself" {
  expect tricks_after(dropped(1, 360, 40), 300, 500, 80, 0) == [:table_return]
}

test "a light well is climbed by spinning toward each wall, and a fall down it is no climb" {
  // It comes in through the hatch already spinning, as it would after a run across the room.
  var arriving = dropped(3, 1100, 100)
  arriving.marble.motion.spin = cm_per_second(450)
  expect tricks_after(arriving, 450, 0, 300, 1) == [:wall_climb]
  expect tricks_after(dropped(3, 1100, 290), 600, 0, 170, 0) == []
}

// The marble is on the last step of the flight below `level`, a hand's reach from the next landing.
fn on_bottom_step(level: Level) -> Game { lying_at(level, -280, height: -125) }

test "the map ends where Milo's jar is, when he fetches the marble from the stairs" {
  var game = on_bottom_step(8)
  game.residents[Int(Person.milo)].spot = Spot.beside(8, 100)
  _ = mash(edit game, 1, 5, now => now.status == :delivered)
  expect game.status == :delivered and game.marble.position.x > cm(150)
  expect game.journal.rooms.last() == Room { level: plan.basement, part: :landing }
}

const built_rooms =
  List.filled_by(plan.basement + 1, level => plan.rooms_on(level)).flat_map(it => it)

// Searches the rooms' rectangles, and takes no notice of the game's level. A doorway belongs to the
// room that's farther in.
fn room_around(position: Vector) -> Room? {
  (x, y) = (position.x / units_per_cm, position.y / units_per_cm)
  around = built_rooms.filter(room => {
    area = room.area()
    area.left <= x <= area.right and area.top <= y <= area.bottom
  })

  around.max_by(room => room.part.starts)
}

fn is_touching_something(game: Game) -> Bool {
  near = marble.radius + cm(2)
  building.solids(game.level).any(it => it.distance_squared(game.marble.position) < near * near)
}

test "an onlooker agrees with the journal, and sees no roll or stop in midair" (
  level: Level,
  seed: u32,
) {
  set_time_limit(3m)
  var game = dropped(level, 240, 200), rooms = Set<Room>(), apartments = Set<Level>()
  _ = mash(edit game, seed, 40, now => {
    expect is_indoors(now)
    if now.marble.is_rolling or now.marble.has_stopped() { expect is_touching_something(now) }
    if room_around(now.marble.position) is some(room) {
      rooms.add(room)
      if room.part is :front | :back { apartments.add(room.level) }
    }

    now.status == :delivered
  })

  expect game.journal.rooms == rooms.keys() and game.journal.apartments == apartments.keys()
}

// The rooms that the map's line passes through.
fn rooms_on_the_line(line: Trail) -> List<Room> {
  var rooms = Set<Room>()
  for index in 1..line.points.size {
    from = line.points[index - 1]
    gap = line.points[index].minus(from)
    steps = 1 + gap.length_squared().isqrt() / cm(20)
    for step in 0..steps {
      point = from.plus(Vector { x: gap.x * step / steps, y: gap.y * step / steps })
      rooms.add(room_around(point) else continue)
    }
  }

  rooms.keys()
}

// Adds the line of a marble that goes up and down on the spot, a meter each way.
fn bounce_on(edit line: Trail, room: Room, times: Int) {
  area = room.area()
  for _ in 0..times {
    for height in [11, 111] {
      line.extend(Vector { x: cm(area.left + 80), y: cm(area.bottom - height) })
    }
  }
}

test "after hours of bouncing, the map's line still keeps to the rooms that were visited" {
  var game = Game()
  head_for_milo(edit game, 200)
  bounce_on(edit game.trail, game.room(), 10000)
  expect rooms_on_the_line(game.trail).all(room => game.journal.rooms.has(room))
}

test "however long any trip goes on, its line keeps the same rooms in the same order" (
  seed: u32,
  glance: u8,
) {
  set_time_limit(3m)
  var game = Game()
  _ = mash(edit game, seed, 10, _ => false)
  head_for_milo(edit game, 1 + Int(glance))
  rooms = rooms_on_the_line(game.trail)
  expect rooms.all(room => game.journal.rooms.has(room))
  for _ in 0..3 {
    bounce_on(edit game.trail, game.room(), 4000)
    expect rooms_on_the_line(game.trail) == rooms
  }

  expect game.trail.points.size < 6000
}

// Sums up where the marble and everyone else are, on every tick of two minutes of mashing, or until
// it's in the boiler room. Everyone has always just touched it, so nobody meets it.
fn fingerprint(level: Level) -> Int {
  var game = dropped(level, 660, 200), sum = 0
  game.residents[lund].is_asleep = false
  for second in 0..120 {
    for edit resident in game.residents { resident.ticks_since_touch = 0 }
    has_ended = mash(edit game, 120 * level + second, 1, now => {
      ball = now.marble
      for number in [ball.position.x, ball.position.y, ball.motion.spin] {
        sum = (31 * sum + number).floor_mod(1_000_000_007)
      }

      for resident in now.residents {
        sum = (31 * sum + resident.facing * resident.spot.x() + resident.spot.y()).floor_mod(
          1_000_000_007
        )
      }

      now.room() == boiler_room
    })

    if has_ended { break }
  }

  sum
}

test "with Mr. Lund awake and no meetings, everything moves just as it did before there were notes" {
  set_time_limit(2m)
  expect List.filled_by(plan.basement + 1, level => fingerprint(level)) == [
    20876708, 67611050, 239441770, 912963099, 732843393, 123509473, 772133065, 58826369, 557748793,
    62783812,
  ]
}

// All that has happened to the notes in these events.
fn news_in(events: [Event]) -> List<News> {
  events.flat_map(event => if event is :passed_notes(news) { news } else { [] })
}

test "both notes stay on while Dev walks, and as he starts to lift, one is delivered and one is lost" {
  var game = dropped(3, 240, 11), events = List<Event>()
  game.notes = errands.after_meeting([:bruno, :pereira])
  while game.status is not :helped(Rescue { stage: :lifting(_), .. }) {
    expect game.notes.carried() == [:bruno, :pereira]
    events += game.tick()
  }

  expect events
    == [:stopped(:dev, 220), :passed_notes([:delivered(:bruno), :lost(:pereira), :collected(:dev)])]
  expect game.notes.place(:bruno) == :delivered(dropped(3, 240, 11).marble.position)
  expect game.notes.place(:pereira) == :waiting
  expect game.notes.carried() == [:dev] and game.notes.delivered_count() == 1
  expect leave_alone(edit game) == [:thrown] and game.notes.carried() == [:dev]
}

// The game at the toss, and the news until then, when Coach Amara's and Ms. Tanaka's are rescued.
fn rescued_with_two(level: Level, inward: Int) -> (Game, List<News>) {
  var game = lying_at(level, inward)
  game.notes = errands.after_meeting([:amara, :tanaka])
  news = news_in(leave_alone(edit game))
  (game, news)
}

test "a rescue by someone with no errand sends both notes back" {
  (game, news) = rescued_with_two(5, 60)
  expect game.rescuers == [:otto] and game.notes == Notes()
  expect news == [:lost(:amara), :lost(:tanaka)]
}

test "a sender who rescues their own note puts it on again, and it isn't lost" {
  (game, news) = rescued_with_two(6, 650)
  expect game.rescuers == [:tanaka] and game.notes == errands.after_meeting([:tanaka])
  expect news == [:lost(:amara), :collected(:tanaka)]
}

test "Rosa rescues the note that's for her, and tosses the marble with only her own" {
  (game, news) = rescued_with_two(8, 680)
  expect game.rescuers == [:rosa] and game.notes.carried() == [:rosa]
  expect game.notes.place(:tanaka) is :delivered(_) and game.notes.place(:amara) == :waiting
  expect news == [:delivered(:tanaka), :lost(:amara), :collected(:rosa)]
}

test "Milo gets Rosa's note and no other, whether he catches the marble or rescues it" {
  is_caught = each(true, false)
  var game = if is_caught { dropped(plan.basement, 790, 200) } else { lying_at(plan.basement, 660) }
  game.notes = errands.after_meeting([:amara, :rosa])
  news = news_in(leave_alone(edit game))
  expect game.status == :delivered and game.rescuers.is_empty() == is_caught
  expect news == if is_caught { [:delivered(:rosa)] } else { [:delivered(:rosa), :lost(:amara)] }
  expect game.notes.delivered_count() == 1
  :delivered(at) = game.notes.place(:rosa) else panic("Rosa's wasn't delivered")
  expect room_around(at) == Room { level: plan.basement, part: :back }
}

test "whichever notes it has, the same winding makes the same trip" (
  level: Level,
  seed: u32,
  met: List<Person>,
) {
  set_time_limit(3m)
  var one = dropped(level, 660, 200), other = dropped(level, 660, 200)
  other.notes = errands.after_meeting(met)
  _ = mash(edit one, seed, 20, _ => false)
  _ = mash(edit other, seed, 20, _ => false)
  expect Game { ..other, notes: one.notes } == one
}

// The marble is beside Otto, over the middle of the last flight that he sweeps, and is going
// straight up at so many centimeters a second.
pub fn sent_up_the_stairwell(speed: Int) -> Game {
  var game = dropped(7, -150, 30)
  game.residents[Int(Person.otto)].spot = Spot.beside(7, -90)
  game.marble.motion.velocity.y = cm_per_second(-speed)
  game
}
