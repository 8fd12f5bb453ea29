// One trip from the top floor to the basement.
import ./bounce { Motion }
import ./building
import ./marble { Marble, Turn }
import ./people { Person }
import ./plan { Level, Room }
import ./resident { Resident }
import ./units { cm, cm_per_second, units_per_cm }
import ./vector { Vector }

pub type Game {
  pub readonly marble: Marble,
  pub readonly residents: List<Resident> = Person.all.map(person => Resident(person)),
  pub readonly level: Level = 0,
  pub readonly ticks: Int = 0,
}

pub fn Game.new() -> Game {
  motion = Motion { velocity: Vector { y: cm_per_second(-250) } }
  Game { marble: Marble { position: Vector { x: cm(-560), y: cm(-100) }, motion } }
}

pub fn Game.room(self) -> Room { plan.room_at(@level, @marble.position.x / units_per_cm) }

// This is the only way in for the player's keys.
pub fn Game.wind(edit self, turn: Turn) {
  claim identical(self, Game { ..old self, marble: @marble })
  claim @marble == Marble { ..old @marble, motion: @marble.motion }
  claim @marble.motion == Motion { ..old @marble.motion, spin: @marble.motion.spin }

  @marble.wind(turn)
}

pub fn Game.tick(edit self) {
  @ticks += 1
  for edit resident in @residents { resident.go_about_day(@ticks) }
  _ = @meet_residents()
  _ = @marble.advance(building.solids(@level))
  @level =
    plan.level_at(@marble.position.x / units_per_cm, @marble.position.y / units_per_cm) else @level
}

fn Game.meet_residents(edit self) -> Person? {
  for edit resident in @residents {
    @marble.motion = resident.answer(@marble) else continue
    resident.ticks_since_touch = 0
    return resident.person
  }

  none
}
