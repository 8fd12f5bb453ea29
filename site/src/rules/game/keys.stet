// Keys change only the spin, and only in midair.
part of game

spec fn differs_only_in_spin(after: Game, before: Game) -> Bool {
  motion = Motion { ..before.marble.motion, spin: after.marble.motion.spin }
  identical(after, Game { ..before, marble: Marble { ..before.marble, motion } })
}
