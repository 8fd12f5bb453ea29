import ./solid { Area }

fn floor_of(material: Material) -> Solid { Solid { area: Area(-5000, 5000, 0, 20), material } }

fn dropped_from(height: Int) -> Marble { Marble { position: Vector { y: -cm(height) - radius } } }

fn rolling_at(speed: Int) -> Marble {
  motion = Motion { velocity: Vector { x: cm_per_second(speed) }, spin: cm_per_second(speed) }
  Marble { ..dropped_from(0), motion }
}

// Returns how many ticks it took.
fn run_until_stopped(edit marble: Marble, solids: [Solid]) -> Int {
  for tick in 0..60 * ticks_per_second {
    if marble.has_stopped() { return tick }
    _ = marble.advance(solids)
  }

  panic("the marble never stopped")
}

test "winding in midair doesn't bend the flight" (turn: Turn) {
  var wound = dropped_from(200), left_alone = dropped_from(200)
  for _ in 0..150 {
    wound.wind(turn)
    _ = wound.advance([floor_of(:wood)])
    _ = left_alone.advance([floor_of(:wood)])
    expect wound.position == left_alone.position
  }

  expect wound.motion.spin == turn.sign * top_spin
}

test "a marble stops only on the floor, and never at the top of a hop" {
  var marble = dropped_from(100)
  _ = run_until_stopped(edit marble, [floor_of(each(Material.wood, Material.tile, Material.rug))])
  expect marble.motion == Motion {}
  expect marble.position.y > -radius - cm(1) / 10
}

test "a marble bounces far longer on tiles than on a rug" {
  var on_rug = dropped_from(100), on_tile = dropped_from(100)
  rug_ticks = run_until_stopped(edit on_rug, [floor_of(:rug)])
  expect run_until_stopped(edit on_tile, [floor_of(:tile)]) > 5 * rug_ticks
}

test "a marble rolls smoothly over the join between two floors" {
  near = Solid { area: Area(-100, 50, 0, 20), material: :wood }
  far = Solid { area: Area(50, 5000, 0, 20), material: :tile }
  var marble = rolling_at(300)
  for _ in 0..ticks_per_second { expect marble.advance([far, near]) is none }
  expect marble.is_rolling and marble.position.x > cm(100)
}

// A closed room, a meter square inside, whose floor, walls and ceiling come in pieces.
fn room_in_pieces(length: Int) -> List<Solid> {
  var areas = List<Area>()
  for from in -70..70 by length {
    to = from + length
    areas += [Area(from, to, 50, 70), Area(from, to, -70, -50)]
    areas += [Area(50, 70, from, to), Area(-70, -50, from, to)]
  }

  // So that a tie in a corner goes the same way, whatever the length.
  areas.sorted_by(area => area.bottom - area.top).map(area => Solid { area, material: :wall })
}

test "no join in a floor, a wall or a ceiling can be felt" (x: i8, y: i8, spin: i8, turn: Turn) {
  (whole, pieces) = (room_in_pieces(140), room_in_pieces(28))

  // It starts in the open, or else touching the floor, a wall or the ceiling.
  touching = cm(50) - radius
  position = Vector { x: each(0, touching), y: each(-touching, 0, touching) }
  velocity = Vector { x: cm_per_second(8 * Int(x)), y: cm_per_second(8 * Int(y)) }
  start = Marble { position, motion: Motion { velocity, spin: cm_per_second(5 * Int(spin)) } }
  var in_whole = copy start, in_pieces = copy start
  for _ in 0..ticks_per_second {
    in_whole.wind(turn)
    in_pieces.wind(turn)
    _ = in_whole.advance(whole)
    _ = in_pieces.advance(pieces)
    expect in_pieces == in_whole
  }
}

test "a marble rolls off a step and bounces below it" {
  step = Solid { area: Area(-100, 10, 0, 20), material: :stone }
  below = Solid { area: Area(-5000, 5000, 100, 120), material: :rug }
  var marble = rolling_at(each(60, 80, 300))
  _ = run_until_stopped(edit marble, [step, below])
  expect marble.position.y > cm(88)
}

test "spinning toward each wall in turn climbs a shaft" {
  left_wall = Solid { area: Area(-90, -70, -2000, 0), material: :wall }
  right_wall = Solid { area: Area(70, 90, -2000, 0), material: :wall }
  var marble = Marble { ..rolling_at(400), position: Vector { y: -cm(50) } }
  for _ in 0..2 * ticks_per_second {
    marble.wind(if marble.motion.velocity.x > 0 { :clockwise } else { :counterclockwise })
    _ = marble.advance([floor_of(:stone), left_wall, right_wall])
  }

  expect marble.position.y < -cm(400)
}

// Every claim about energy would hold of a measure that was always 0.
test "energy counts speed, spin and height" {
  motion = Motion { velocity: Vector { x: 3, y: -4 }, spin: -10 }
  expect Marble { position: Vector { x: 7, y: -2 }, motion }.energy() == 125 + 200 + 1100
}
