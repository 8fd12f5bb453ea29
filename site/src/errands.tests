// The errands, as the page tells of them.
import test_tabs { BoundingBox, BrowserTab, css, open_blank_tab, wait }
import ./app
import ./draw/camera { Camera }
import ./rules/errands { Errand }
import ./rules/game { Game }
import ./rules/marble { Turn }
import ./rules/people { Person }
import ./rules/routes

with test_tabs

// A route that's being followed in a tab, beside a twin that says how far it has got.
type Run { tab: BrowserTab, route: Text, twin: Game, held: Turn = :neither }

fn Run.new(route: Str) -> Run { Run { tab: app.started(), route, twin: routes.thrown() } }

fn Run.until(edit self, is_done: fn(Game) -> Bool) {
  while not is_done(@twin) {
    turn = routes.next_turn(@route, @twin)
    if turn != @held {
      if @held != :neither { @tab.key_up(routes.key_for(@held)) }
      if turn != :neither { @tab.key_down(routes.key_for(turn)) }
      @held = turn
    }

    wait(100ms)
    for _ in 0..24 {
      @twin.wind(turn)
      _ = @twin.tick()
    }
  }
}

fn Run.until_carrying(edit self, notes: [Errand]) { @until(game => game.notes.carried() == notes) }

fn Run.until_met(edit self, person: Person) {
  @until(game => game.residents[Int(person)].ticks_since_touch < 24)
}

fn Run.panel(self) -> List<Text> { @tab.texts(css(".errands p, .errands li")) }

// Who has this mark on the little map.
fn Run.marked(self, mark: Str) -> List<Text> {
  List.filled_by(@tab.count(css(".progress .{mark}")), index => {
    @tab.name_of(css(".progress :nth-child({index + 1} of .{mark})"))
  })
}

const later_senders: List<Text> = ["Mrs. Pereira", "Coach Amara", "Ms. Tanaka", "Rosa"]

fn Run.to_milo(edit self) {
  @until(game => game.status == :delivered)
  if @held != :neither { @tab.key_up(routes.key_for(@held)) }
  wait(2s)
}

// The open sheet's count, and then how each errand stands.
fn errands_on_sheet(tab: BrowserTab) -> List<Text> { tab.texts(css(".errand-list b")) }

// Where each envelope is on the open sheet's map.
fn envelopes(tab: BrowserTab) -> List<Text> {
  List.filled_by(tab.count(css(".delivery")), index => {
    tab.attribute(css(".report :nth-child({index + 1} of .delivery)"), "transform") else ""
  })
}

// This is only what a screen reader announces.
fn Run.news(self) -> Text { @tab.texts(css(".news[role=status]")).join("") }

test "the chef's note goes to Dev, the reply comes back, and starting over undoes it all" {
  set_time_limit(5m)
  var run = Run(routes.all_six)
  expect run.panel() == ["0 of 6"] and run.news() == ""
  first_senders = run.marked("sender")
  expect first_senders[0] == "Chef Bruno" and first_senders[1..] == later_senders
  expect run.marked("addressee") == []

  run.until_met(:bruno)
  expect run.panel() == ["0 of 6", "3B Dev"]
  expect run.news() == "Chef Bruno's note for Dev is on the marble."
  expect run.marked("sender") == later_senders and run.marked("addressee") == ["Dev"]

  // Dev has strolled from where he began, and his mark has gone with him.
  dev = run.twin.residents[Int(Person.dev)].spot
  expect dev != Person.dev.near
  expect run.tab.attribute(css(".addressee"), "transform") == "translate({dev.x()} 310) scale(5.5)"

  run.until_met(:dev)
  expect run.panel() == ["1 of 6", "4B Chef Bruno Climb the light well"]
  expect run.news()
    == "Dev reads Chef Bruno's note: “Less drum! My soufflé fell.” Dev's note for Chef Bruno is on the marble."

  run.until_met(:bruno)
  expect run.panel() == ["2 of 6"]
  expect run.news() == "Chef Bruno reads Dev's note: “Sorry! Can I beat your eggs?”"
  expect run.marked("sender") == later_senders and run.marked("addressee") == []

  run.tab.click("Pause")
  run.tab.click("Start over")
  expect run.panel() == ["0 of 6"] and run.news() == "" and run.marked("sender") == first_senders
}

test "an empty marble collects nothing from Dev or Mr. Lund" {
  set_time_limit(5m)
  var run = Run(routes.empty_handed)
  for person in [Person.dev, :lund] {
    run.until_met(person)
    expect run.panel() == ["0 of 6"] and run.news() == ""
  }

  run.tab.click("Pause")
  expect run.tab.texts(css(".errand-list li")) == [
    "Chef Bruno to Dev: waiting",
    "Dev to Chef Bruno: not written yet",
    "Mrs. Pereira to Mr. Lund: waiting",
    "Coach Amara to Dr. Okafor: waiting",
    "Ms. Tanaka to Rosa: waiting",
    "Rosa to Milo: waiting",
  ]
  expect envelopes(run.tab) == []
}

test "the reply takes the place of the chef's note, and Coach Amara finds the marble full" {
  set_time_limit(5m)
  var run = Run(routes.overloaded)
  run.until_met(:pereira)
  expect run.panel() == ["0 of 6", "3B Dev", "3A Mr. Lund"]
  run.until_met(:amara)
  expect run.panel() == ["1 of 6", "4B Chef Bruno Climb the light well", "3A Mr. Lund"]
  expect run.news() == "Coach Amara keeps a note for later: “The marble is full!”"

  run.tab.click("Pause")
  expect errands_on_sheet(run.tab)
    == ["1 of 6", "delivered", "on the marble", "on the marble", "waiting", "waiting", "waiting"]

  // That's just over Dev's drum.
  expect envelopes(run.tab) == ["translate(513 340) scale(2.6)"]
}

test "the page says which note a rescue lost, for seven seconds" {
  set_time_limit(5m)
  var run = Run(routes.stopped_at_devs)
  run.until(game => game.rescuers == [:dev])
  expect run.panel() == ["0 of 6", "3B Dev", "3A Mr. Lund"]
  run.until_carrying([:dev])
  expect run.panel() == ["1 of 6", "4B Chef Bruno Climb the light well"]
  expect run.marked("sender") == later_senders and run.marked("addressee") == ["Chef Bruno"]
  expect run.tab.has_text(css(".notice"), "Dev has the shortest walk")
  lifted = run.twin.ticks
  run.until(game => game.ticks >= lifted + 6 * 240)
  expect run.news()
    == [
      "Dev reads Chef Bruno's note: “Less drum! My soufflé fell.”",
      "Mrs. Pereira's note was lost, and has gone back.",
      "Dev's note for Chef Bruno is on the marble.",
    ].join(" ")
  wait(1s)
  expect run.news() == ""
}

test "Milo's sheet has only Rosa's note delivered, in his den, and so has his last map" {
  set_time_limit(5m)
  var run = Run(routes.one_for_milo)
  run.until_met(:rosa)
  expect run.panel() == ["0 of 6", "1B Dr. Okafor", "B Milo"]
  run.to_milo()
  expect run.news() == "Milo reads Rosa's note: “Empty your pockets, Milo!”"
  expect errands_on_sheet(run.tab) == [
    "1 of 6", "not delivered", "not delivered", "not delivered", "not delivered", "not delivered",
    "delivered",
  ]

  // His den is from 760 to 1180 across, and from 1070 to 1350 down.
  expect envelopes(run.tab) == ["translate(892 1325) scale(2.6)"]
  delivered = app.sheet(run.tab)
  run.tab.reload()
  expect app.last_map(run.tab) == delivered
}

test "all six errands make a record, which a later trip with one doesn't lower" {
  set_time_limit(10m)
  var run = Run(routes.all_six)
  run.until_met(:okafor)
  expect run.marked("sender") == ["Rosa"] and run.marked("addressee") == ["Rosa"]
  run.to_milo()
  expect errands_on_sheet(run.tab) == ["6 of 6"] + List<Text>.filled(6, "delivered")
  expect Set.of(envelopes(run.tab)).size == 6
  expect run.tab.texts(css(".records dd"))[0].ends_with(" · 6 errands")

  run.tab.click("Send another")
  wait(1600ms)
  run = Run { tab: run.tab, route: routes.one_for_milo, twin: routes.thrown() }
  run.to_milo()
  expect errands_on_sheet(run.tab)[0] == "1 of 6"
  expect run.tab.texts(css(".records dd"))[0].ends_with(" · 6 errands")
}

test "Mr. Lund is woken on one trip, and sending another puts him back beside his bed" {
  set_time_limit(10m)
  var run = Run(routes.all_six)
  run.until_met(:lund)
  expect run.panel() == ["3 of 6"]
  expect run.news() == "Mr. Lund reads Mrs. Pereira's note: “Your bedsocks are done, dear.”"
  run.to_milo()

  run.tab.click("Send another")
  wait(1600ms)
  run = Run { tab: run.tab, route: routes.past_the_sleeper, twin: routes.thrown() }
  run.until_met(:pereira)

  // The stairs' edge is at -150, and he's 310 in from it.
  expect run.marked("addressee") == ["Mr. Lund"]
  expect run.tab.attribute(css(".addressee"), "transform") == "translate(-460 460) scale(5.5)"
}

test "records from before there were errands are kept, and gain them when a trip reaches Milo" {
  set_time_limit(10m)
  tab = open_blank_tab()
  tab.store(:local, "records", `{"fewest_ticks":12000,"most_stickers":1}`)
  tab.store(:local, "last_map", app.kept_map)
  tab.visit("/")
  tab.click("Milo's last map")
  expect tab.texts(css(".figures dd"))
    == ["1:05", "3 of 20", "1 of 12", "Dev ×2, Otto", "0:50 · 1 sticker"]
  tab.click("Close")

  app.start(tab)
  var run = Run { tab, route: routes.two_in_80_seconds, twin: routes.thrown() }
  run.to_milo()
  figures = tab.texts(css(".figures dd"))
  expect figures[0] == "1:20" and figures[2] == "0 of 12" and errands_on_sheet(tab)[0] == "2 of 6"
  expect figures[4] == "0:50 · 1 sticker · 2 errands"
}

pub const phones = [(320, 568), (360, 640), (390, 700), (568, 320), (667, 375), (800, 370)]
pub const desktops = [(641, 561), (768, 1024), (1280, 720), (1920, 1080)]

// Every panel, and each of these other parts, has to be inside the window, apart from the others,
// and out of the marble's space.
pub fn check_panels(tab: BrowserTab, sizes: [(Int, Int)], parts: Str) {
  for (width, height) in sizes {
    tab.resize(width, height)
    wait(100ms)
    (from, to) = Camera { width: F64(width), height: F64(height) }.open_space()
    open = BoundingBox { x: from.x, y: from.y, width: to.x - from.x, height: to.y - from.y }
    panels = tab.bounding_boxes(css(".panel, .spin-controls > *, {parts}"))
    for index, panel in panels {
      expect panel.x >= 0.0 and panel.x + panel.width <= F64(width)
      expect panel.y >= 0.0 and panel.y + panel.height <= F64(height)
      expect not panel.overlaps(open) and not panels[..index].any(other => other.overlaps(panel))
    }

    expect not tab.overflows_horizontally(css(".panel, .notices"))
  }
}

test "the fullest panels, and on a phone the longest notices, keep apart, and off the marble" {
  set_time_limit(5m)
  tab = open_blank_tab()
  tab.add_touch_screen()
  tab.visit("/")
  app.start(tab)
  is_rescued = each(true, false)
  route = if is_rescued { routes.stopped_at_devs } else { routes.overloaded }
  var run = Run { tab, route, twin: routes.thrown() }
  run.until(game => game.notes.delivered_count() == 1)
  check_panels(tab, desktops, ".notice span")
  check_panels(tab, phones, ".notices span")
  expect run.news() != "" and run.panel().size == if is_rescued { 2 } else { 3 }
  expect tab.has_text(css(".notice"), "shortest walk") == is_rescued

  tab.resize(320, 568)
  tab.click("Pause")
  expect not tab.overflows_horizontally(css("dialog"))
}
