// A marble that has truly stopped calls the resident with the shortest walk.
part of game

// Its count is of the ticks since it last moved. A toss begins that at 0.
spec fn loose_marble_counts_still_ticks(after: Game, before: Game) -> Bool {
  if before.status == :loose and after.status != :delivered {
    counts_still_ticks(after.marble, before.marble)
  }
}

// Help comes exactly when that count reaches half a second.
spec fn help_comes_at_half_a_second(after: Game, before: Game) -> Bool {
  if before.status == :loose and after.status != :delivered {
    (after.status is :helped(_)) == (2 * after.marble.still_ticks >= units.ticks_per_second)
  }
}

// The rescuer is sent to the marble, and nobody has a shorter walk there.
spec fn shortest_walk_is_called(after: Game, before: Game) -> Bool {
  if before.status == :loose and after.status is :helped(help) {
    goal = after.marble_spot()
    help.stage == :fetching(goal) and every other in after.residents {
      after.residents[help.rescuer].spot.walk_to(goal) <= other.spot.walk_to(goal)
    }
  }
}

// The page is told who that is, and how far they have to go.
spec fn call_is_told(after: Game, before: Game, events: [Event]) -> Bool {
  if before.status == :loose and after.status is :helped(help) {
    helper = after.residents[help.rescuer]
    events.last() == :stopped(helper.person, helper.spot.walk_to(after.marble_spot()))
      and after.rescuers == before.rescuers + [helper.person]
  } else {
    after.rescuers == before.rescuers
  }
}

spec fn is_everyone(residents: [Resident]) -> Bool {
  residents.size == Person.all.size
    and every index in 0..residents.size { Int(residents[index].person) == index }
}

spec fn counts_still_ticks(after: Marble, before: Marble) -> Bool {
  after.still_ticks == if after.position == before.position { before.still_ticks + 1 } else { 0 }
}
