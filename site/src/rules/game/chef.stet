// The chef tires of flipping the marble, so that he can't keep it going for ever. The code for
// that is `Resident.count_flips`.
part of game

// He counts his flips until the marble changes rooms or is tossed, and then begins afresh.
spec fn chef_counts_his_flips(after: Game, before: Game, events: [Event]) -> Bool {
  if after.room() != before.room() or events.has(:thrown) {
    after.residents[chef].flips == 0
  } else {
    counts_flip(after.residents[chef], before.residents[chef], events.has(:met(:bruno)))
  }
}

spec fn chef_makes_no_fourth_flip(before: Game, events: [Event]) -> Bool {
  if events.has(:met(:bruno)) { before.residents[chef].flips < 3 }
}

spec fn counts_flip(after: Resident, before: Resident, has_flipped: Bool) -> Bool {
  if has_flipped { after.flips == before.flips + 1 <= 3 } else { after.flips == before.flips }
}

// A step of the tick leaves his count alone, and only has him flip if it's below three.
spec fn flips_only_if_fresh(after: Resident, before: Resident, has_flipped: Bool) -> Bool {
  after.flips == before.flips and if has_flipped { before.flips < 3 }
}
