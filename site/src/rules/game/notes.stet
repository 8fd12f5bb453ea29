// When the neighbors' notes move, and that they make no difference to anything else.
part of game

// The rescuer who got to the marble between these two, and so is starting to lift it.
spec fn lifter(after: Game, before: Game) -> Person? {
  :helped(Rescue { rescuer, stage: :fetching(_) }) = before.status else return none
  if after.status is :helped(Rescue { stage: :lifting(_), .. }) {
    before.residents[rescuer].person
  } else {
    none
  }
}

spec fn follows_meeting(after: Notes, before: Notes, events: [Event], at: Vector) -> Bool {
  if events.first() is some(:answered(person)) {
    errands.follows(after, before, person, at, false)
  } else {
    after == before
  }
}

// Nothing calls these three. Each takes the same step in two games that differ only in their notes,
// and is proved to leave all the rest the same.
pub fn notes_weigh_nothing_when_loose(game: Game, notes: Notes) -> ProofOnly<Bool> {
  claim result

  if game.status != :loose { return proof_only(true) }
  var one = copy game, other = Game { ..game, notes }
  var events = List<Event>(), other_events = List<Event>()
  one.move_marble(edit events)
  other.move_marble(edit other_events)
  proof_only(differs_only_in_notes(one, other))
}

pub fn notes_weigh_nothing_at_a_stop(game: Game, notes: Notes) -> ProofOnly<Bool> {
  claim result

  var one = copy game, other = Game { ..game, notes }
  var events = List<Event>(), other_events = List<Event>()
  one.call_for_help(edit events)
  other.call_for_help(edit other_events)
  proof_only(events == other_events and differs_only_in_notes(one, other))
}

pub fn notes_weigh_nothing_in_a_rescue(game: Game, notes: Notes) -> ProofOnly<Bool> {
  claim result

  :helped(help) = game.status else return proof_only(true)
  var one = copy game, other = Game { ..game, notes }
  var events = List<Event>(), other_events = List<Event>()
  one.go_on_helping(help, edit events)
  other.go_on_helping(help, edit other_events)
  proof_only(differs_only_in_notes(one, other))
}

spec fn differs_only_in_notes(one: Game, other: Game) -> Bool {
  identical(one, Game { ..other, notes: one.notes })
}
