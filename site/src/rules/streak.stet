// How long the player has wound one way without getting anywhere. This only watches the game.
import ./game { Game }
import ./marble { Turn }
import ./plan { Level }
import ./units { ticks_per_second }

const ticks_to_hint = 20 * ticks_per_second

// The latest ticks in a row that were wound this way, with the marble loose on this level.
pub type Streak { turn: Turn = :neither, level: Level = 0, ticks: Int = 0 }

pub fn Streak.new() -> Streak { Streak {} }

// `game` has just taken a tick, in which it was wound by `turn`.
pub fn Streak.watch(edit self, turn: Turn, game: Game) {
  if turn != @turn or game.level != @level { self = Streak { turn, level: game.level } }
  @ticks = if turn != :neither and game.status == :loose { @ticks + 1 } else { 0 }
}

// `turn` is how the player is winding now, so that the hint goes as soon as they let go.
pub fn Streak.calls_for_hint(self, turn: Turn) -> Bool { turn == @turn and @ticks >= ticks_to_hint }
