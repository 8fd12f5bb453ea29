// Mr. Lund begins each trip asleep, and keeps still until he's woken.
part of game

spec fn only_lund_sleeps(residents: [Resident]) -> Bool {
  every index in 0..residents.size { index == lund or not residents[index].is_asleep }
}

spec fn keeps_still(after: Resident, before: Resident) -> Bool {
  after.spot == before.spot
    and after.facing == before.facing
    and after.prop_position() == before.prop_position()
}
