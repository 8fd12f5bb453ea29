// When the neighbors' notes move, and that they make no difference to anything else.
part of game

// Whatever else happens, no note goes to the wrong person, or is taken back from the right one.
spec fn notes_only_reach_their_addressees(after: Game, before: Game, events: [Event]) -> Bool {
  every errand: Errand {
    (was, now) = (before.notes.place(errand), after.notes.place(errand))
    has_marble = events.has(:met(errand.to))
      or lifter(after, before) == errand.to
      or (errand.to == :milo and after.status == :delivered)
    if was is :delivered(_) { now == was } else { now is not :delivered(_) or has_marble }
  }
}

// Notes move at a meeting and as a lift begins. Short of Milo's catch, nothing else moves one.
spec fn notes_move_at_meetings_and_lifts(after: Game, before: Game, events: [Event]) -> Bool {
  if before.status != :loose or after.status != :delivered {
    if lifter(after, before) is some(person) {
      errands.follows(after.notes, before.notes, :lift, person, before.marble.position)
    } else {
      follows_meeting(after.notes, before.notes, events, before.marble.position)
    }
  }
}

spec fn catch_delivers_rosas_note(after: Game, before: Game) -> Bool {
  if before.status == :loose
      and after.status == :delivered
      and before.notes.place(:rosa) == :carried {
    after.notes.place(:rosa) is :delivered(_)
  }
}

// The rescuer who got to the marble between these two, and so is starting to lift it.
spec fn lifter(after: Game, before: Game) -> Person? {
  :helped(Rescue { rescuer, stage: :fetching(_) }) = before.status else return none
  if after.status is :helped(Rescue { stage: :lifting(_), .. }) {
    before.residents[rescuer].person
  } else {
    none
  }
}

spec fn follows_meeting(after: Notes, before: Notes, events: [Event], at: Vector) -> Bool {
  if events.first() is some(:met(person)) {
    errands.follows(after, before, :meeting, person, at)
  } else {
    after == before
  }
}

// Nothing calls these three. Each takes the same step in two games that differ only in their notes,
// and is proved to leave all the rest the same.
pub fn notes_weigh_nothing_when_loose(game: Game, notes: Notes) -> ProofOnly<Bool> {
  claim result

  if game.status != :loose { return proof_only(true) }
  var one = copy game, other = Game { ..game, notes }
  var events = List<Event>(), other_events = List<Event>()
  one.move_marble(edit events)
  other.move_marble(edit other_events)
  proof_only(differs_only_in_notes(one, other))
}

pub fn notes_weigh_nothing_at_a_stop(game: Game, notes: Notes) -> ProofOnly<Bool> {
  claim result

  var one = copy game, other = Game { ..game, notes }
  var events = List<Event>(), other_events = List<Event>()
  one.call_for_help(edit events)
  other.call_for_help(edit other_events)
  proof_only(events == other_events and differs_only_in_notes(one, other))
}

pub fn notes_weigh_nothing_in_a_rescue(game: Game, notes: Notes) -> ProofOnly<Bool> {
  claim result

  :helped(help) = game.status else return proof_only(true)
  var one = copy game, other = Game { ..game, notes }
  var events = List<Event>(), other_events = List<Event>()
  one.go_on_helping(help, edit events)
  other.go_on_helping(help, edit other_events)
  proof_only(differs_only_in_notes(one, other))
}

spec fn differs_only_in_notes(one: Game, other: Game) -> Bool {
  identical(one, Game { ..other, notes: one.notes })
}
