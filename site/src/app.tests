import random
import test_tabs { BrowserTab, becomes_true, css, open_blank_tab, open_tab, role, wait }
import ./rules/homes
import ./rules/marble { Turn }
import ./rules/routes
import ./run { Run }

with test_tabs

// A trip just after Juno's throw, for a test that has no use for its twin.
fn started() -> BrowserTab { Run().tab }

fn spin(tab: BrowserTab) -> Int {
  tab.attribute(css(".gauge"), "aria-valuenow")?.to_int() else panic("the gauge has no value")
}

fn held(tab: BrowserTab) -> List<Text> { tab.texts(css(".wind.held")) }

test "the first keys of README.md's example do what it says" {
  set_time_limit(2m)
  tab = open_tab("/")
  tab.set_frame_rate(10)
  wait(300ms)
  tab.click("Send the marble")
  wait(500ms)
  tab.key_down("right")
  wait(4400ms)
  expect tab.texts(css(".way-on")) == ["To Milo →"]
  wait(100ms)
  expect tab.texts(css(".way-on")) == ["← To Milo"] and tab.texts(role(:timer)) == ["0:05"]
  expect tab.texts(css(".whereabouts")) == ["Stairs"]
}

test "each key winds the marble its own way" {
  (key, expected) = each(("left", -100), ("a", -100), ("right", 100), ("d", 100))
  tab = started()
  tab.key_down(key)
  wait(700ms)
  expect spin(tab) == expected
}

test "an arrow key doesn't wind with Alt, Ctrl or Meta down, but does with Shift" {
  set_time_limit(2m)
  (modifier, winds) = each(("alt", false), ("control", false), ("meta", false), ("shift", true))
  tab = started()
  tab.key_down(modifier)
  tab.key_down("left")
  wait(700ms)
  expect spin(tab) == if winds { -100 } else { 0 }
  expect held(tab) == if winds { ["← or A"] } else { [] }
}

test "the latest key wins, and letting it go hands back to the first" {
  tab = started()
  tab.key_down("left")
  tab.key_down("right")
  tab.key_repeat("left")
  expect held(tab) == ["→ or D"]
  tab.key_up("right")
  expect held(tab) == ["← or A"]
  tab.key_up("left")
  expect held(tab) == []
}

test "a button winds until the pointer lets go, even somewhere else" {
  tab = started()
  tab.point_at("Wind counterclockwise", 30, 30)
  tab.pointer_down()
  wait(700ms)
  expect spin(tab) == -100
  tab.point_at(css("canvas"), 300, 300)
  tab.pointer_up()
  expect held(tab) == []
}

test "the down arrow, the up arrow, W and S don't change a wound marble's path" {
  var run = Run()
  run.hold(:clockwise)
  for key in ["down", "up", "w", "s"] {
    expect run.twin.is_in_midair()
    run.tab.press(key)
    run.play(:clockwise, frames: 5)
  }
}

const named_keys = """
  up down left right space enter tab escape backspace delete insert home end pageup pagedown shift
  control alt meta contextmenu f1 f2 f3 f4 f5 f6 f7 f8 f9 f10 f11 f12
  """

table way_of(control: Str) -> Turn {
  "left" or "a" or "Wind counterclockwise" => :counterclockwise
  "right" or "d" or "Wind clockwise"       => :clockwise
  else                                     => :neither
}

test "no key on the keyboard does anything to the marble but wind it" {
  set_time_limit(3m)
  var run = Run()
  tab = run.tab
  characters = "abcdefghijklmnopqrstuvwxyz0123456789`-=[]\\;',./".chars.map(it => "{it}")
  for key in characters + named_keys.words().map(it => "{it}") {
    run.play_until(game => game.is_in_midair())
    tab.key_down(key)
    tab.key_repeat(key)
    if key == "p" { tab.click("Keep going") }
    run.keep_pace(way_of(key))
    tab.key_up(key)
  }

  run.keep_pace(:neither)
}

test "no button does anything to the marble but wind it, and nor does the picture" {
  set_time_limit(2m)
  var run = Run()
  tab = run.tab
  buttons = ["Slow motion", "Sound", "Pause", "Wind counterclockwise", "Wind clockwise"]
  expect tab.count(css("button")) == buttons.size
  for target in buttons.map(it => "{it}") + [css("canvas")] {
    expect run.twin.is_in_midair()
    tab.hover(target)
    tab.pointer_down()
    run.keep_pace(way_of(target))
    tab.pointer_up()
    if target == "Slow motion" { tab.click(target) }
    if target == "Pause" { tab.click("Keep going") }
    run.keep_pace(:neither)
  }
}

test "a marble that's left alone is rescued, and the page says by whom" {
  tab = started()
  expect becomes_true(20s, () => tab.has_text(css(".notice"), "Juno has the shortest walk"))
  expect becomes_true(10s, () => not tab.has_text(css(".notice"), "shortest walk"))
  tab.key_down("right")
  wait(500ms)
  expect spin(tab) == 100
}

test "a pause stops the clock, and forgets a key that was held" {
  tab = started()
  tab.key_down("right")
  tab.press("p")
  wait(5s)
  expect tab.texts(css(".figures dd")) == ["0:01", "1 of 20", "0 of 12", "Nobody"]
  expect tab.texts(css(".itinerary li")) == ["5A Juno"]
  tab.click("Keep going")
  expect held(tab) == []
  wait(2s)
  expect tab.texts(role(:timer)) == ["0:03"]
}

test "the keys still work after the pause button and Escape" {
  tab = started()
  tab.click("Pause")
  tab.press("escape")
  tab.key_down("left")
  wait(700ms)
  expect spin(tab) == -100
}

test "starting over in the middle of a rescue leaves nothing behind" {
  tab = started()
  expect becomes_true(20s, () => tab.has_text(css(".notice"), "shortest walk"))
  tab.click("Pause")
  expect tab.texts(css(".figures dd")).has("Juno")
  tab.click("Start over")
  expect not tab.has_text(css(".notice"), "shortest walk")
  tab.click("Pause")
  expect tab.texts(css(".figures dd")) == ["0:00", "1 of 20", "0 of 12", "Nobody"]
}

test "Milo gets the marble with a map of just the places that it went, in order" {
  set_time_limit(5m)
  var run = Run()
  tab = run.tab
  tab.store(:local, "records", `{"fewest_ticks":144000,"most_stickers":11}`)
  tab.store(:local, "last_map", "This can't be read.")
  run.follow_the_arrow()
  wait(2s)
  indoors = run.rooms.keys().filter(room => homes.interior(room) is not none)
  doors = Set.of(indoors.map(room => homes.homes[room.level].number)).keys()
  rooms = indoors.filter_map(room => homes.interior(room)?.name)
  expect tab.is_visible("For Milo, with love from Juno")
  expect tab.texts(css(".itinerary .door")) == doors
  expect tab.texts(css(".room-name")) == rooms
  expect tab.texts(css(".order")) == List.filled_by(doors.size, index => "{index + 1}")
  expect tab.texts(css(".figures dd"))[1] == "{rooms.size} of 20"
  expect not tab.overflows_horizontally(css("dialog"))

  // This trip skips an apartment, and the last number is still on the basement's landing.
  expect doors.size < 10
  expect tab.texts(css(`.order[transform="translate(270 1132)"]`)) == ["{doors.size}"]

  // The line runs from Juno's hand to Milo's jar.
  route = tab.attribute(css(".trail"), "points") else ""
  expect route.starts_with("-592,-110 ") and route.ends_with(" 940,1288")

  // The trip beats the old time of ten minutes, but not the old haul of stickers.
  time = tab.texts(css(".figures dd"))[0]
  expect tab.texts(css(".records dd")) == ["{time} · 11 stickers · 0 errands"]

  // A delivery in another tab doesn't change what Milo is shown in this one.
  tab.store(:local, "last_map", kept_map)
  expect tab.texts(css(".itinerary .door")) == doors

  tab.click("Send another")
  tab.click("Pause")
  expect tab.texts(css(".itinerary li")) == ["5A Juno"]
}

test "the catch can't be paused, and shows for a moment before Milo's sheet covers it" {
  set_time_limit(5m)
  var run = Run()
  tab = run.tab
  run.follow(routes.one_for_milo, game => game.status == :delivered)
  expect tab.texts(css(".notice")) == ["Milo has the marble."]
  tab.press("p")
  expect tab.count(css("dialog")) == 0
  tab.click("Pause")
  wait(1500ms)
  expect tab.count(css("dialog")) == 0
  wait(500ms)
  expect tab.texts(css("dialog h2")) == ["For Milo, with love from Juno"]
}

// Every word on the open sheet but its header, and where the line, rooms and each mark are.
pub fn sheet(tab: BrowserTab) -> List<Text> {
  var shown = tab.texts(css(".report"))
  for (part, attribute) in [
    (".trail", "points"),
    (".marble", "cx"),
    (".marble", "cy"),
    ("rect", "fill"),
    (".order", "transform"),
    (".star", "transform"),
    (".delivery", "transform"),
  ] {
    for index in 1..=tab.count(css(".report {part}")) {
      shown.push(tab.attribute(css(".report :nth-child({index} of {part})"), attribute) else "")
    }
  }

  shown
}

pub fn last_map(tab: BrowserTab) -> List<Text> {
  tab.click("Milo's last map")
  shown = sheet(tab)
  tab.press("escape")
  expect tab.count(css("dialog")) == 0 and tab.is_focused("Milo's last map")
  shown
}

test "Milo's last map is the one that he was shown, after Escape and after a reload" {
  set_time_limit(5m)
  tab = open_tab("/")
  expect tab.texts(css("button")) == ["Send the marble"]
  var run = Run.in_tab(tab)
  run.follow_the_arrow()
  wait(2s)
  (delivered, records) = (sheet(tab), tab.stored(:local, "records"))
  expect tab.is_visible("Your records") and records is not none
  tab.press("escape")
  expect last_map(tab) == delivered
  tab.reload()
  expect last_map(tab) == delivered
  expect tab.stored(:local, "records") == records
}

pub const kept_map = """
  \{"journal": \{"rooms": [\{"level": 0, "part": "front"}, \{"level": 3, "part": "back"},
  \{"level": 1, "part": "well"}, \{"level": 1, "part": "back"}], "apartments": [0, 3, 1]},
  "line": [\{"x": -48000, "y": 0}, \{"x": 4800, "y": 96000}], "stickers": ["over_the_bed"],
  "tricks": ["wall_climb"], "ticks": 15600, "rescuers": ["dev", "otto", "dev"]}
  """

fn opened_with(map: Str) -> BrowserTab {
  tab = open_blank_tab()
  tab.store(:local, "records", `{"fewest_ticks":2400,"most_stickers":11}`)
  tab.store(:local, "last_map", map)
  tab.visit("/")
  tab
}

test "a map from an earlier visit is shown in full, and closes to the welcome" {
  tab = opened_with(kept_map)
  tab.click("Milo's last map")
  expect tab.attribute(css(".trail"), "points") == "-10,0 1,20"
  expect tab.texts(css(".room-name")) == ["Playroom", "Music room", "Kitchen"]
  expect tab.count(css(".visited")) == 4
  expect tab.texts(css(".itinerary li")) == ["5A Juno", "3B Dev", "4B Chef Bruno"]
  expect tab.attribute(css(".star"), "transform") == "translate(-1080 -110) scale(2.2)"
  expect tab.texts(css(".tricks .done")) == ["✓ Wall climb"]
  expect tab.texts(css(".figures dd"))
    == ["1:05", "3 of 20", "1 of 12", "Dev ×2, Otto", "0:10 · 11 stickers"]

  // It's from before there were errands.
  expect tab.count(css(".delivery")) == 0
  expect not tab.texts(css("dialog"))[0].lower_ascii().contains("errand")
  tab.click("Close")
  expect tab.texts(css("button")) == ["Send the marble", "Milo's last map"]
}

test "only the next delivery replaces the map, and it does from the moment of the catch" {
  set_time_limit(5m)
  tab = opened_with(kept_map)
  first = last_map(tab)
  _ = Run.in_tab(tab)
  tab.click("Pause")
  tab.click("Start over")
  wait(2s)
  tab.reload()
  expect last_map(tab) == first

  var run = Run.in_tab(tab)
  run.follow_the_arrow()
  expect tab.has_text(css(".notice"), "Milo has the marble.")
  expect tab.count(css("dialog")) == 0
  time = tab.texts(role(:timer))[0]
  tab.reload()
  expect last_map(tab) != first
  tab.click("Milo's last map")
  expect tab.texts(css(".figures dd"))[0] == time
  expect tab.texts(css(".itinerary li")).last() == "B Milo"
}

test "a map that can't be read has no button, and spoils neither the game nor its records" {
  tab = opened_with(
    each(
      "",
      "null",
      "\{}",
      kept_map.first_bytes(150),
      kept_map.replace(`"ticks"`, `"time"`),
      kept_map.replace("15600", "-1"),
      kept_map.replace("otto", "nobody"),
      kept_map.replace("[0, 3, 1]", "[0, 3, 10]"),
      kept_map.replace("[0, 3, 1]", "[0, 3, 3]"),
      kept_map.replace(`"over_the_bed"`, `"over_the_bed", "over_the_bed"`),
      kept_map.replace(`"ticks"`, `"notes": {"places": ["waiting"]}, "ticks"`),
    )
  )
  expect tab.texts(css("button")) == ["Send the marble"]
  _ = Run.in_tab(tab)
  tab.click("Pause")
  expect tab.texts(css(".figures dd"))
    == ["0:01", "1 of 20", "0 of 12", "Nobody", "0:10 · 11 stickers"]
}

test "a sticker is counted, and marked on the map where it was found" {
  set_time_limit(3m)
  tab = started()
  tab.key_down("left")
  expect becomes_true(40s, () => tab.texts(css(".stickers")) == ["1 of 12"])
  tab.click("Pause")
  expect tab.texts(css(".figures dd"))[1..3] == ["2 of 20", "1 of 12"]
  expect tab.texts(css(".room-name")) == ["Playroom", "Juno's room"]
  expect tab.count(css("dialog .visited")) == 2
  expect tab.attribute(css(".star"), "transform") == "translate(-1080 -110) scale(2.2)"
}

test "a trick is ticked once it's been done" {
  tab = started()
  tab.key_down("right")
  wait(1500ms)
  tab.key_down("left")
  wait(2s)
  tab.click("Pause")
  expect tab.texts(css(".tricks li")) == ["✓ Back hop", "Try a wall climb", "Try a table return"]
}

test "slow motion slows the trip, and both switches outlast a reload" {
  tab = started()
  tab.click("Slow motion")
  tab.click("Sound")
  wait(5s)
  expect tab.texts(role(:timer)) == ["0:04"]
  tab.reload()
  tab.click("Send the marble")
  expect tab.attribute("Slow motion", "aria-pressed") == "true"
  expect tab.attribute("Sound", "aria-pressed") == "false"
}

fn color(tab: BrowserTab, x: F64, y: F64) -> (Int, Int, Int) {
  found = tab.color_at(css("canvas"), x, y)
  (found.r, found.g, found.b)
}

test "the canvas shows a stopped marble resting on the floor, even after a resize in a pause" {
  tab = started()
  expect becomes_true(20s, () => tab.has_text(css(".notice"), "shortest walk"))
  wait(1s)
  tab.click("Pause")

  // At this size a centimeter is a pixel, and the middle of the window is 61 above the floor.
  tab.resize(640, 660)
  wait(200ms)
  expect color(tab, 20, 330 + 61 + 16) == (51, 36, 58)
  expect color(tab, 324, 330 + 61 - 6) == (232, 56, 79)
}

// The colors down a line through Juno, and along one through the marble, a second into a trip.
fn opening_colors(tab: BrowserTab) -> List<(Int, Int, Int)> {
  wait(1s)
  List.filled_by(25, step => color(tab, 290, F64(200 + 8 * step)))
    + List.filled_by(15, step => color(tab, F64(290 + 3 * step), 280))
}

test "a later trip opens on the same picture as the first" {
  set_time_limit(2m)
  tab = open_tab("/")
  tab.resize(640, 660)
  tab.set_frame_rate(10)
  wait(300ms)
  tab.click("Send the marble")
  first = opening_colors(tab)

  // The first trip is given up just after a back hop, or while Juno is speaking.
  if each(true, false) {
    tab.key_down("right")
    wait(2100ms)
    tab.key_down("left")
    wait(2s)
  } else {
    expect becomes_true(20s, () => tab.has_text(css(".notice"), "shortest walk"))
  }

  tab.click("Pause")
  tab.click("Start over")
  expect opening_colors(tab) == first
}

test "the controls are dimmed whenever the marble can't be wound" {
  tab = started()
  expect tab.count(css(".idle")) == 0
  expect becomes_true(20s, () => tab.count(css(".idle")) == 1)
  tab.key_down("left")
  wait(500ms)
  expect spin(tab) == 0
}

test "P pauses and goes on, and holding it down does neither twice" {
  tab = started()
  for sheets_open in [1, 0] {
    tab.key_down("p")
    tab.key_repeat("p")
    tab.key_up("p")
    expect tab.count(css("dialog")) == sheets_open
  }
}

test "with Caps Lock on, P pauses and goes on" {
  tab = started()
  for sheets_open in [1, 0] {
    // This sends a capital with no Shift, as Caps Lock does. `press` would hold Shift for it.
    tab.key_down("P")
    tab.key_up("P")
    expect tab.count(css("dialog")) == sheets_open
  }

  wait(2s)
  expect tab.texts(role(:timer)) == ["0:03"]
}

test "a key ends a pause only if it would begin one" {
  (key, is_pause_key) = each(("p", true), ("ctrl+p", false), ("meta+p", false), ("alt+p", false))
  tab = started()
  tab.press(key)
  expect tab.is_visible("The trip so far") == is_pause_key
  if not is_pause_key { tab.click("Pause") }
  tab.press(key)
  expect tab.is_visible("The trip so far") != is_pause_key
}

test "two thumbs take turns, and an interrupted touch lets go" {
  tab = started()
  tab.finger_down("Wind clockwise", 30, 30)
  tab.finger_down("Wind counterclockwise", 30, 30, finger: 2)
  wait(600ms)
  expect spin(tab) == -100
  tab.finger_up(finger: 2)
  expect tab.count(css(".clockwise.held")) == 1
  tab.cancel_touch()
  expect held(tab) == []
}

test "a button goes on winding while either of two fingers is on it" {
  tab = started()
  tab.finger_down("Wind clockwise", 30, 30)
  tab.finger_down("Wind clockwise", 40, 40, finger: 2)
  tab.finger_up(finger: each(1, 2))
  wait(700ms)
  expect spin(tab) == 100
}

test "the latest finger that's still down wins, however three come and go" {
  set_time_limit(2m)
  tab = started()
  var rng = random.new(1), down = List<(Int, Text)>()
  for _ in 0..40 {
    finger = 1 + rng.below(3)
    if down.any(it => it.0 == finger) {
      tab.finger_up(finger: finger)
      down.retain(it => it.0 != finger)
    } else {
      label = if rng.below(2) == 0 { "Wind clockwise" } else { "Wind counterclockwise" }
      tab.finger_down(label, F64(20 + 10 * finger), 40, finger: finger)
      down.push((finger, label))
    }

    expect tab.count(css(".wind.held")) == min(down.size, 1)
    if down.last() is some(latest) { expect tab.name_of(css(".wind.held")) == latest.1 }
  }
}

test "leaving the tab pauses the trip" {
  tab = started()
  tab.hide()
  wait(10s)
  tab.show()
  expect tab.is_visible("The trip so far")
  expect tab.texts(css(".figures dd"))[0] == "0:01"
}

test "random clicks and keys break nothing" {
  set_time_limit(3m)
  tab = started()
  expect tab.run_random_steps(30) succeeds
}

test "on a phone, the panels keep apart and the whole welcome shows" {
  (width, height) = each((320, 568), (360, 700), (568, 320), (667, 375), (800, 370))
  tab = if each(false, true) { opened_with(kept_map) } else { open_tab("/") }
  tab.resize(width, height)
  welcome = tab.bounding_box(css(".welcome"))
  expect tab.bounding_box(css("h1")).y >= welcome.y >= 0.0
  expect tab.bounding_boxes(css("button")).all(it => it.y + it.height <= welcome.y + welcome.height)
  expect tab.bounding_boxes(css("button")).all(it => it.y + it.height <= F64(height))
  expect tab.has_text(css(".welcome"), "collect or deliver a note")
  tab.click("Send the marble")
  expect not tab.bounding_box(css(".whereabouts")).overlaps(tab.bounding_box(css(".progress")))
}
