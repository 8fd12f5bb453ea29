// The hint for a player who's going round in circles, as the page shows it.
import test_tabs { BrowserTab, css, wait }
import ./layout
import ./rules/routes
import ./run { Run }

with test_tabs

// This is only what a screen reader announces.
fn hint(tab: BrowserTab) -> Text { tab.texts(css(".hint[role=status]")).join("") }

// From here, winding clockwise keeps the marble loose on the chef's level.
fn about_to_circle() -> Run {
  var run = Run()
  run.follow(routes.to_a_circle, game => game.ticks == routes.last_tick(routes.to_a_circle))
  run
}

test "the hint comes 20 seconds into a held key, not counting a pause, and goes as it's let go" {
  set_time_limit(10m)
  var run = about_to_circle()
  tab = run.tab
  run.play(:clockwise, frames: 190)
  expect hint(tab) == ""
  run.play(:clockwise, frames: 20)
  expect hint(tab) == "Going round in circles? Let go for a moment."
  run.hold(:neither)
  expect hint(tab) == ""
  run.play(:neither)

  run.play(:clockwise, frames: 100)
  tab.press("p")
  run.hold(:neither)
  wait(30s)
  tab.press("p")
  run.play(:clockwise, frames: 90)
  expect hint(tab) == ""
  run.play(:clockwise, frames: 20)
  expect hint(tab) == "Going round in circles? Let go for a moment."

  layout.check_panels(tab, layout.phones[..] + layout.desktops, ".hint span")
  expect hint(tab) != ""
}

test "the hint goes by game time, so in slow motion it takes 33 seconds" {
  set_time_limit(5m)
  tab = about_to_circle().tab
  tab.click("Slow motion")
  tab.key_down("right")
  wait(32s)
  expect hint(tab) == ""
  wait(3s)
  expect hint(tab) == "Going round in circles? Let go for a moment."
}
