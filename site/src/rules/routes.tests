// Ways to wind the marble from Juno's throw, which a search found. Each sign is held for a fifth of
// a second: "<" is counterclockwise, ">" is clockwise, and "." is neither.
import ./game { Event, Game }
import ./marble { Turn }
import ./people { Person }
import ./plan { Room }

// The chef, Dev, the chef, Mrs. Pereira, Mr. Lund, Coach Amara, Ms. Tanaka, Dr. Okafor, Rosa, Milo.
pub const all_six = """
  <>.>><<<>>>.<<<>>><<>>><.>>.>.<<<<>><<>>>>.<>>.<<<>>>>>><<<.>><.>>>.>><<<<><<<<<<<<<<<<<<<
  <<><<<<<<<<<>>>..<<<>>>>><<<>>><<<<>>>..>.<<<><<<<<<<<<<<<<<<<<<>.>>>>>.>><>><>>..>><<<<>>
  ><<<<<><<<<<<<>>><<<<<>>.>>><<>>>><<>>><<<>>>.<.>>.<<>>.
  """

table turn_of(sign: Char) -> Turn? {
  '<'  => :counterclockwise
  '.'  => :neither
  '>'  => :clockwise
  else => none
}

// The turn for each tenth of a second.
pub fn turns(route: Str) -> List<Turn> {
  route.chars.filter_map(turn_of).flat_map(turn => [turn, turn])
}

// A trip as it is when a route begins, just after Juno's throw.
pub fn thrown() -> Game {
  var game = Game()
  for _ in 0..384 { _ = game.tick() }
  game
}

test "all six errands can be run in one trip, by winding alone and with no rescue" {
  var game = thrown(), met = List<Person>()
  for turn in turns(all_six) {
    for _ in 0..24 {
      game.wind(turn)
      for event in game.tick() {
        if event is :answered(person) { met.push(person) }
      }
    }

    // The reply goes up the light well, and not by the stairs.
    if game.notes.place(:dev) == :carried { expect game.room().part != :landing }
  }

  expect met == [:bruno, :dev, :bruno, :pereira, :lund, :amara, :tanaka, :okafor, :rosa]
  expect game.status == :delivered and game.rescuers == []
  expect game.notes.delivered_count() == 6
}
