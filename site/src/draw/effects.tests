import ../rules/bounce { Motion }
import ../rules/game { dropped, replace_marble }
import ../rules/marble { Marble }
import ../rules/vector { Vector }

// Sends the marble toward the stairs from the top landing, and winds it against its travel until it
// hops backward. Returns the cheers that it got.
fn cheers_for_a_back_hop(edit game: Game) -> List<Kind> {
  motion = Motion { velocity: Vector { x: cm_per_second(150) } }
  replace_marble(edit game, Marble { ..dropped(0, 150, 100).marble, motion })
  var effects = Effects()
  while game.marble.motion.velocity.y >= 0 {
    game.wind(:counterclockwise)
    for event in game.tick() { effects.react_to(event, game) }
  }

  expect game.marble.motion.velocity.x < cm_per_second(-50)
  effects.showing.map(it => it.kind).filter(it => it is :cheer(_))
}

test "a trick is cheered the first time in a trip, and not the second" {
  var game = dropped(0, 150, 100)
  expect cheers_for_a_back_hop(edit game) == [:cheer("Back hop!")]
  expect cheers_for_a_back_hop(edit game) == []
  expect game.tricks == [:back_hop]
}
