// The arrow that leads to Milo, and how near his jar the marble has to come.
part of game

const catching_distance = cm(62)

// Which way the page's arrow points: 1 for the right, and -1 for the left.
pub fn Game.way_to_milo(self) -> Int {
  // It leads to the side that the next landing is on, and in the basement never away from Milo.
  claim if @level < plan.basement { result == plan.side(@level + 1) }
  claim if @level == plan.basement {
    result.abs() == 1 and every resident in @residents {
      resident.person != :milo or result * (cm(resident.spot.x()) - @marble.position.x) >= 0
    }
  }

  if @level < plan.basement { return plan.way_on(@level) }
  if @marble.position.x > cm(@residents[Int(Person.milo)].spot.x()) { -1 } else { 1 }
}

fn Game.jar(self) -> Vector { @residents[Int(Person.milo)].prop_position() }

fn Game.can_be_caught(self) -> Bool {
  @marble.position.minus(@jar()).length_squared() <= catching_distance * catching_distance
}
