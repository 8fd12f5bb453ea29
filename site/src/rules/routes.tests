// Ways to wind the marble from Juno's throw, which a search found. Each sign is held for a fifth of
// a second: "<" is counterclockwise, ">" is clockwise, and "." is neither.
import ./bounce
import ./game { Event, Game }
import ./marble { Turn }
import ./people { Person }
import ./plan { Room }
import ./units

// The chef, Dev, the chef, Mrs. Pereira, Mr. Lund, Coach Amara, Ms. Tanaka, Dr. Okafor, Rosa, Milo.
pub const all_six = """
  .>.>.><>..<>....>>><>>....<<<<>><<.>>>>>..>>....><.<><>.>><<<>>><<>.>><<>>..<><.><..<.<<.>
  .<<.<<.<>.<.>...<<<<>>>>>.>>>...<<<<<<<<.><.<.<.>>.<>.><>.>.<>..><<<<>...<><>>..<<<<<>>.>.
  <>><>...><<<><...<><.<<<><>...>.<>>.<>.>>.<>>.<<
  """

// Dev, and then Mr. Lund.
pub const empty_handed = """
  .<>>>..>><.<...><><<<<..><<<.<>>>>>.<...>>>.>..>.><.<.<.<<<..>.<
  """

// The chef, Mrs. Pereira, Dev and Coach Amara.
pub const overloaded = """
  .>.>.><>..<>....>>><>>....<..<<<<<.<<.......><>>>>>..>>..<>><>>.<<.>>>>.>..<><>>>>>>>>.<>>
  ><
  """

// The chef and Mrs. Pereira, and then a stop that Dev is called to.
pub const stopped_at_devs = """
  .>.>.><>..<>....>>><>>....<<<.<<<<><.>.<<>>>.>>>..>><.<<>><...<.><><<.<<
  """

// Coach Amara, Rosa and Milo.
pub const one_for_milo = """
  .<>>>..>>>><>..<<<.<><><<.<...>..><.<><<><<..>>><.<<<.<>>>.<<<<<.<<><>.><.<<>><<.>>><<<.<.
  .><>>>.><<>>>>.>..>.>>.><>>>><
  """

// Mrs. Pereira, Mr. Lund, Rosa and Milo, with no stickers.
pub const two_in_80_seconds = """
  .>.>.><>..><<><.<..<<<><<.>>>><<<.<<><<>><>.<<<<>><>..>..<...<<<.<.<<<<.<.>>..>><.<...>.<.
  >.>.<<<<<<><><..>.>.<.><.>><.<<>.>>...<..<><>..<<><<.>><<><>.<..><><.<<<>><<..<<<<<><>.<>.
  <<><.<>.<..<><.>.<<.>.<><<<<<.<>.<><<.>>><<..>>.<..<<><.<<<<<.>>.<<<>.<>....<...<<<<...<<<
  >>.<<..><><<<<<.<<><><<><<>><.<<.<<..><.>.<.<>>.<.<..<.<<>><<<<.<...>..<.<><..<><<><<<><<>
  ><<<>.<.<<.><>>...>><<.>.><>.>.<
  """

// Mrs. Pereira, the stairs, Mr. Lund's floor and bed, and the stairs again, without waking him.
pub const past_the_sleeper = """
  .>.>.><>..><<><.<..<<><<><>>.><<<>>..<>>>>>><.<<>><.<>>..<<.>><.><<<<>>>><<<
  """

// The chef three times, without leaving his kitchen.
pub const tiring_the_chef = """
  .<>.>>><>>>>><>>..<>>.>.<.><>..<.><<><.<>.>>.>><
  """

// Down to the chef's level, where winding clockwise then keeps the marble loose for a long time.
pub const to_a_circle = ">>>>>>>>>>>><<<>."

table turn_of(sign: Char) -> Turn? {
  '<'  => :counterclockwise
  '.'  => :neither
  '>'  => :clockwise
  else => none
}

// Juno has just thrown the marble by then.
pub const first_tick = 384
const ticks_per_sign = units.ticks_per_second / 5

// The tick on which a route's last sign has been played.
pub fn last_tick(route: Str) -> Int {
  first_tick + ticks_per_sign * route.chars.filter_map(turn_of).size
}

// How to wind for the coming tick. Before its start and past its end, a route leaves the keys
// alone.
pub fn next_turn(route: Str, game: Game) -> Turn {
  sign = (game.ticks - first_tick).floor_div(ticks_per_sign)
  route.chars.filter_map(turn_of).get(sign) else :neither
}

// One tick of a route, by the rules alone.
pub fn follow(edit game: Game, route: Str) -> List<Event> {
  game.wind(next_turn(route, game))
  game.tick()
}

// A trip as it is when a route begins, just after Juno's throw.
pub fn thrown() -> Game {
  var game = Game()
  for _ in 0..first_tick { _ = game.tick() }
  game
}

test "all six errands can be run in one trip, by winding alone and with no rescue" {
  var game = thrown(), met = List<Person>()
  while game.status == :loose {
    events = follow(edit game, all_six)
    if events.first() is some(:met(person)) { met.push(person) }
    expect events.has(:woke(:lund)) == events.has(:passed_notes([:delivered(:pereira)]))

    // The reply goes up the light well, and not by the stairs.
    if game.notes.place(:dev) == :carried { expect game.room().part != :landing }
  }

  expect met == [:bruno, :dev, :bruno, :pereira, :lund, :amara, :tanaka, :okafor, :rosa]
  expect game.status == :delivered and game.rescuers == []
  expect game.notes.delivered_count() == 6
}

test "Mr. Lund sleeps through a marble that bounces on his floor and his bed, and goes out again" {
  var game = thrown(), hit = Set<bounce.Material>()
  while hit.is_empty() or game.marble_spot().inward > 0 {
    for event in follow(edit game, past_the_sleeper) {
      if event is :bounced(impact) and game.room() == Room { level: 4, part: :front } {
        hit.add(impact.solid.material)
      }
    }
  }

  expect hit.has(:wood) and hit.has(:springs)
  expect game.residents[Int(Person.lund)] == Game().residents[Int(Person.lund)]
  expect game.notes.carried() == [:pereira] and game.rescuers == []
}
