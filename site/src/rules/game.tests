// What the game's tests share. The tests themselves are in game/, with a file for each rule.
import random
import ./solid { Area }
import ./units { cm_per_second }

// Trips that are picked up in the middle.

// The marble is in midair, so far in from the stairs and so high above the floor.
pub fn dropped(level: Level, inward: Int, height: Int) -> Game {
  position = Vector { x: cm(plan.x_at(level, inward)), y: cm(plan.floor_y(level) - height) }
  Game { ..Game(), level, status: :loose, journal: Journal(), marble: Marble { position } }
}

// The marble is lying on something so high above the floor, and is a tick away from counting as
// stopped.
pub fn lying_at(level: Level, inward: Int, height: Int = 0) -> Game {
  var game = dropped(level, inward, height + 11)
  game.marble.still_ticks = 119
  game
}

// The marble is on the last step of the flight below `level`, a hand's reach from the next landing.
fn on_bottom_step(level: Level) -> Game { lying_at(level, -280, height: -125) }

// A marble on everything that it could lie on, at each `x` that's picked for that thing.
fn resting_places(level: Level, pick: fn(Area) -> List<Int>) -> List<Game> {
  var found = List<Game>()
  for solid in building.solids(level) {
    area = solid.area
    for x in pick(area) {
      inward = x * plan.side(level) - plan.flight_width / 2
      game = dropped(level, inward, plan.floor_y(level) - area.top + 11)
      is_here = is_indoors(game) and building.level_of(game.marble.position, level) == level
      if is_here and is_clear_of_solids(game) { found.push(game) }
    }
  }

  found
}

// The marble is let go over someone's hands, at some moment of the first minute of their day.
fn dropped_on(person: Person, tick: u16, height: u8, is_lund_asleep: Bool) -> Game {
  var game = dropped(0, 0, 0)
  game.residents[lund].is_asleep = is_lund_asleep
  for now in 0..Int(tick) / 4 {
    for edit resident in game.residents { resident.go_about_day(now) }
  }

  resident = game.residents[Int(person)]
  game.marble.position = resident.prop_position().minus(Vector { y: cm(Int(height) / 2) })
  game.level = building.level_of(game.marble.position, resident.spot.level())
  game
}

// The marble is beside Otto, over the middle of the last flight that he sweeps, and is going
// straight up at so many centimeters a second.
pub fn sent_up_the_stairwell(speed: Int) -> Game {
  var game = dropped(7, -150, 30)
  game.residents[Int(Person.otto)].spot = Spot.beside(7, -90)
  game.marble.motion.velocity.y = cm_per_second(-speed)
  game
}

// Only the game's own tests can write its fields, so this is for those in other files.
pub fn replace_marble(edit game: Game, ball: Marble) { game.marble = ball }

fn any_speed(edit rng: random.Rng) -> Int { cm_per_second(rng.below(1401) - 700) }

// Ways to play on.

// Leaves the keys alone until the marble is thrown or caught, or three minutes have passed. It
// returns all that happened.
fn leave_alone(edit game: Game) -> List<Event> {
  var events = List<Event>()
  for _ in 0..180 * units.ticks_per_second {
    events += game.tick()
    if game.status is :helped(Rescue { rescuer, stage: :lifting(90) }) {
      expect is_in_reach_from(game.residents[rescuer].spot, game.marble)
    }

    if events.last() == :caught { break }
    if events.last() == :thrown {
      expect is_clear_of_solids(game)
      expect game.marble.motion.velocity.y < 0 and not game.marble.has_stopped()
      break
    }
  }

  events
}

// Plays like someone mashing the keys, and stops early if `is_done` says so.
pub fn mash(edit game: Game, seed: Int, seconds: Int, is_done: fn(Game) -> Bool) -> Bool {
  var rng = random.new(seed), turn = Turn.neither
  for _ in 0..seconds * units.ticks_per_second {
    if rng.below(150) == 0 { turn = Turn.all[rng.below(3)] }
    game.wind(turn)
    _ = game.tick()
    if is_done(game) { return true }
  }

  false
}

// Plays like someone who only ever winds toward Milo, and looks up every `glance` ticks.
fn head_for_milo(edit game: Game, glance: Int) {
  wind_for_ten_minutes(edit game, glance, now => plan.way_on(now.level))
}

fn wind_for_ten_minutes(edit game: Game, glance: Int, way: fn(Game) -> Int) {
  var turn = Turn.neither
  for tick in 0..600 * units.ticks_per_second {
    if game.status == :delivered { return }
    if tick % glance == 0 {
      turn = if way(game) > 0 { :clockwise } else { :counterclockwise }
    }

    game.wind(turn)
    _ = game.tick()
  }
}

// What an onlooker sees.

const boiler_room = Room { level: plan.basement, part: :front }
const shells = List.filled_by(plan.basement + 1, level => building.shell(level))
const flights = List.filled_by(plan.basement + 1, level => building.flight(level))

const built_rooms =
  List.filled_by(plan.basement + 1, level => plan.rooms_on(level)).flat_map(it => it)

fn is_indoors(game: Game) -> Bool {
  (x, y) = (game.marble.position.x / units_per_cm, game.marble.position.y / units_per_cm)
  if x.abs() <= 150 { return -280 < y < 1350 }
  area = game.room().area()
  area.left <= x <= area.right and area.top <= y <= area.bottom
}

// Whatever it could bounce off from its own level counts, furniture included.
fn is_clear_of_solids(game: Game) -> Bool {
  building.solids(game.level).all(it => game.marble.is_clear_of(it))
}

// Every wall, floor and ceiling counts, and so does the one flight of stairs that's solid.
fn is_clear_of_the_building(game: Game) -> Bool {
  shells.all(shell => shell.all(it => game.marble.is_clear_of(it)))
    and flights[game.level].all(it => game.marble.is_clear_of(it))
}

// The highest that a marble can lie is on a shelf.
fn is_in_reach_from(spot: Spot, ball: Marble) -> Bool {
  (x, y) = (ball.position.x / units_per_cm, ball.position.y / units_per_cm)
  (spot.x() - x).abs() <= 1 and (spot.y() - y).abs() <= 160
}

// Searches the rooms' rectangles, and takes no notice of the game's level. A doorway belongs to the
// room that's farther in.
fn room_around(position: Vector) -> Room? {
  (x, y) = (position.x / units_per_cm, position.y / units_per_cm)
  around = built_rooms.filter(room => {
    area = room.area()
    area.left <= x <= area.right and area.top <= y <= area.bottom
  })

  around.max_by(room => room.part.starts)
}
