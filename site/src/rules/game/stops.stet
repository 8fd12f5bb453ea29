// A marble that has truly stopped calls the resident with the shortest walk.
part of game

spec fn is_everyone(residents: [Resident]) -> Bool {
  residents.size == Person.all.size
    and every index in 0..residents.size { Int(residents[index].person) == index }
}

spec fn counts_still_ticks(after: Marble, before: Marble) -> Bool {
  after.still_ticks == if after.position == before.position { before.still_ticks + 1 } else { 0 }
}
