// The chef tires of flipping the marble, so that he can't keep it going for ever.
part of game

spec fn counts_flip(after: Resident, before: Resident, has_flipped: Bool) -> Bool {
  if has_flipped { after.flips == before.flips + 1 <= 3 } else { after.flips == before.flips }
}
