// Mr. Lund begins each trip asleep, and keeps still until he's woken.
part of game

// While he sleeps, neither he nor his pillow moves.
spec fn sleeper_keeps_still(after: Game, before: Game) -> Bool {
  if before.residents[lund].is_asleep { keeps_still(after.residents[lund], before.residents[lund]) }
}

spec fn sleepers_pillow_adds_no_energy(after: Game, before: Game, events: [Event]) -> Bool {
  if before.residents[lund].is_asleep and events.has(:met(:lund)) and after.status != :delivered {
    after.marble.energy() <= before.marble.energy()
  }
}

// He sleeps until his pillow is hit or he's called to a rescue, and then he stays awake.
spec fn sleeps_until_met_or_called(after: Game, before: Game, events: [Event]) -> Bool {
  if events.has(:met(:lund)) or (after.status is :helped(help) and help.rescuer == lund) {
    not after.residents[lund].is_asleep
  } else {
    after.residents[lund].is_asleep == before.residents[lund].is_asleep
  }
}

// The page is told as he wakes, and only then.
spec fn waking_is_told(after: Game, before: Game, events: [Event]) -> Bool {
  events.has(:woke(:lund)) == (after.residents[lund].is_asleep != before.residents[lund].is_asleep)
}

spec fn only_lund_sleeps(residents: [Resident]) -> Bool {
  every index in 0..residents.size { index == lund or not residents[index].is_asleep }
}

spec fn keeps_still(after: Resident, before: Resident) -> Bool {
  after.spot == before.spot
    and after.facing == before.facing
    and after.prop_position() == before.prop_position()
}
