// A meeting is a bounce off the thing that a neighbor holds. Only a swing there adds energy.
part of game

// A loose marble only gains energy from something that it touches and that's swung. So no corner is
// a perpetual motion machine, and nor is the knitting, the watering can or the parcel.
spec fn only_a_swing_adds_energy(after: Game, before: Game, events: [Event]) -> Bool {
  if before.status == :loose
      and after.status != :delivered
      and after.marble.energy() > before.marble.energy() {
    events.first() is some(:met(person)) and can_swing_at(after.residents, person, before.marble)
  }
}

spec fn can_swing_at(residents: [Resident], person: Person, marble: Marble) -> Bool {
  person.prop.swing > 0 and any resident in residents {
    resident.person == person and resident.side_touched(marble.position) is not none
  }
}
