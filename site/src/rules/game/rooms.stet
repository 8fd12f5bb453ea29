// Where the marble is: inside the building, on a level, and in the rooms of its journal and map.
part of game

// The level only changes to one that the marble is on, and over the stairs it's on none.
spec fn level_is_kept_over_the_stairs(after: Game, before: Game) -> Bool {
  if after.status != :delivered and after.level != before.level {
    is_on(after.level, after.marble.position)
  }
}

// The journal is told of the room that the marble is in, and of no other.
spec fn journal_follows_the_marble(after: Game, before: Game) -> Bool {
  if before.status != :delivered { journal.follows(after.journal, before.journal, after.room()) }
}

spec fn is_on(level: Level, position: Vector) -> Bool {
  plan.is_on(level, position.x / units_per_cm, position.y / units_per_cm)
}
