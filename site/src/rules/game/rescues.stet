// A rescuer fetches the marble, lifts it, carries it to open floor and tosses it.
part of game

// The marble lies as it is while its rescuer walks straight there, and is lifted when they arrive.
spec fn marble_lies_until_fetched(after: Game, before: Game) -> Bool {
  if before.status is :helped(Rescue { rescuer, stage: :fetching(goal) }) {
    spot = after.residents[rescuer].spot
    after.marble == before.marble
      and spot == before.residents[rescuer].spot.step_toward(goal)
      and after.status is :helped(help)
      and if spot == goal { help.stage is :lifting(_) } else { help.stage == :fetching(goal) }
  }
}

spec fn held_marble_never_jumps(after: Game, before: Game) -> Bool {
  if before.status is :helped(_) and after.status is :helped(_) {
    rescue.is_within_5_cm(after.marble.position, before.marble.position)
  }
}

// Each tick takes one off a count that's always above 0, so the rescue has to end. It only ends
// with their toss, or with Milo keeping the marble.
spec fn rescuer_sees_it_through(after: Game, before: Game, events: [Event]) -> Bool {
  if before.status is :helped(help) {
    (was, now) = (before.residents[help.rescuer], after.residents[help.rescuer])
    now.person == was.person and match after.status {
      :helped(next) => next.rescuer == help.rescuer
        and next.stage.ticks_to_go(now.spot) == help.stage.ticks_to_go(was.spot) - 1
      :loose => events == [:thrown]
      :delivered => now.person == :milo and events == [:caught]
    }
  }
}

// Only a toss sets the marble loose, once the rescuer has finished aiming. It goes up from their
// hand, the way that the arrow then points, and hasn't yet lain still for a tick.
spec fn toss_goes_up_and_toward_milo(after: Game, before: Game) -> Bool {
  if before.status != :loose and after.status == :loose {
    before.status is :helped(help)
      and help.stage == :aiming(0)
      and rescue.is_thrown(after.marble, after.residents[help.rescuer])
      and after.marble.motion.velocity.x.sign() == after.way_to_milo()
      and after.marble.still_ticks == 0
  }
}
