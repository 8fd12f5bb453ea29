test "levels alternate from side to side, half a storey apart" {
  expect level_at(-500, -100) == 0
  expect level_at(500, 100) == 1
  expect level_at(-500, 100) == 2
  expect level_at(500, 1300) == 9
  expect level_at(149, 100) is none and level_at(150, 100) == 1
}

test "a room begins at its doorway" {
  expect room_at(1, 339) == Room { level: 1, part: :landing }
  expect room_at(1, 340) == Room { level: 1, part: :front }
  expect room_at(2, -760) == Room { level: 2, part: :back }
  expect room_at(2, 0) == Room { level: 2, part: :landing }
}

test "both ends of a light well are one room, which is in neither apartment" {
  expect room_at(3, 1250) == room_at(1, 1250)
  expect not room_at(3, 1250).is_in_apartment()
}
