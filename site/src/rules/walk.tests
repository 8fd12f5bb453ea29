test "the neighbor just overhead has a long walk" {
  (upstairs, downstairs) = (Spot.on(1, 800), Spot.on(3, 800))
  expect upstairs.x() == downstairs.x() and downstairs.y() - upstairs.y() == 300
  expect upstairs.walk_to(downstairs) == 800 + 335 + 335 + 800
}

test "the spot beside a point is at that point" {
  expect Spot.beside(2, -650) == Spot.on(2, 500)
  expect Spot.beside(9, -100) == Spot.on(9, -250)

  (level, x) = (each(0..=9), each(-149, -40, 0, 75, 149))
  expect (Spot.beside(level, x).x() - x).abs() <= 1
}
