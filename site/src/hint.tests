// The hint for a player who's going round in circles, as the page shows it.
import test_tabs { BrowserTab, css, wait }
import ./app
import ./errands
import ./rules/game { Game }
import ./rules/marble { Turn }
import ./rules/routes

with test_tabs

// The page's marble has to go just where its twin does, which knows nothing of hints.
fn play_on(tab: BrowserTab, edit twin: Game, turn: Turn, frames: Int) {
  for _ in 0..frames { app.keep_pace(tab, edit twin, turn) }
}

// This is only what a screen reader announces.
fn hint(tab: BrowserTab) -> Text { tab.texts(css(".hint[role=status]")).join("") }

test "the hint comes 20 seconds into a held key, not counting a pause, and goes as it's let go" {
  set_time_limit(10m)
  tab = app.started()
  var twin = routes.thrown()
  for _ in routes.to_a_circle.chars {
    turn = routes.next_turn(routes.to_a_circle, twin)
    tab.key_down(routes.key_for(turn))
    play_on(tab, edit twin, turn, 2)
    tab.key_up(routes.key_for(turn))
  }

  tab.key_down("right")
  play_on(tab, edit twin, :clockwise, 190)
  expect hint(tab) == ""
  play_on(tab, edit twin, :clockwise, 20)
  expect hint(tab) == "Going round in circles? Let go for a moment."
  tab.key_up("right")
  expect hint(tab) == ""
  app.keep_pace(tab, edit twin, :neither)

  tab.key_down("right")
  play_on(tab, edit twin, :clockwise, 100)
  tab.press("p")
  tab.key_up("right")
  wait(30s)
  tab.press("p")
  tab.key_down("right")
  play_on(tab, edit twin, :clockwise, 90)
  expect hint(tab) == ""
  play_on(tab, edit twin, :clockwise, 20)
  expect hint(tab) == "Going round in circles? Let go for a moment."

  errands.check_panels(tab, errands.phones[..] + errands.desktops, ".hint span")
  expect hint(tab) != ""
}
