import ./game { dropped }

// For so many ticks, the marble is wound one way, and is loose on a level or else in Juno's hand.
data Spell { turn: Turn, level: Level?, ticks: Int }

fn after(spells: [Spell]) -> Streak {
  var streak = Streak()
  for spell in spells {
    seen = if spell.level is some(level) { dropped(level, 100, 100) } else { Game() }
    for _ in 0..spell.ticks { streak.watch(spell.turn, seen) }
  }

  streak
}

test "the hint comes after just 20 seconds of winding either way, and never with no winding" (
  turn: Turn,
  level: Level,
) {
  expect not after([Spell { turn, level, ticks: 4799 }]).calls_for_hint(turn)
  long = after([Spell { turn, level, ticks: 4800 }])
  expect Turn.all.filter(it => long.calls_for_hint(it))
    == if turn == :neither { [] } else { [turn] }
}

test "one tick of letting go, the other way, another level or a hand ends it, and it begins afresh" {
  circling = Spell { turn: :clockwise, level: 0, ticks: 4800 }
  change = each(
    Spell { turn: :neither, level: 0, ticks: 1 },
    Spell { turn: :counterclockwise, level: 0, ticks: 1 },
    Spell { turn: :clockwise, level: 1, ticks: 1 },
    Spell { turn: :clockwise, level: none, ticks: 1 },
  )
  expect not after([circling, change]).calls_for_hint(change.turn)
  expect not after([circling, change, Spell { ..circling, ticks: 4799 }]).calls_for_hint(:clockwise)
  expect after([circling, change, circling]).calls_for_hint(:clockwise)
}
