import ./solid { Area }

test "a flight steps down from its landing to the next" {
  expect flight(0).map(it => (it.area.left, it.area.top))
    == [(-150, 25), (-90, 50), (-30, 75), (30, 100), (90, 125)]
  expect flight(1)[0].area == Area(90, 150, 175, 215)
}

test "the flight that arrives at a landing doesn't block the one that leaves" {
  level = each(1..=basement)
  expect flight(level).all(step => solids(level).has(step))
  expect not flight(level - 1).any(step => solids(level).has(step))
}
