// Where the marble is: inside the building, on a level, and in the rooms of its journal and map.
part of game

spec fn is_on(level: Level, position: Vector) -> Bool {
  plan.is_on(level, position.x / units_per_cm, position.y / units_per_cm)
}
