// A meeting is a bounce off the thing that a neighbor holds. Only a swing there adds energy.
part of game

spec fn can_swing_at(residents: [Resident], person: Person, marble: Marble) -> Bool {
  person.prop.swing > 0 and any resident in residents {
    resident.person == person and resident.side_touched(marble.position) is not none
  }
}
