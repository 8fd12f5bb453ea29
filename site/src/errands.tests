// The errands, as the page tells of them.
import test_tabs { BrowserTab, css, open_blank_tab, wait }
import ./app
import ./layout
import ./rules/people { Person }
import ./rules/routes
import ./rules/units { ticks_per_second }
import ./run { Run }

with test_tabs

fn Run.panel(self) -> List<Text> { @tab.texts(css(".errands p, .errands li")) }

// Who has this mark on the little map.
fn Run.marked(self, mark: Str) -> List<Text> {
  List.filled_by(@tab.count(css(".progress .{mark}")), index => {
    @tab.name_of(css(".progress :nth-child({index + 1} of .{mark})"))
  })
}

const later_senders: List<Text> = ["Mrs. Pereira", "Coach Amara", "Ms. Tanaka", "Rosa"]

// Follows a route to its end, and waits for Milo's sheet.
fn Run.follow_to_milo(edit self, route: Str) {
  @follow(route, game => game.status == :delivered)
  @hold(:neither)
  wait(2s)
}

// The open sheet's count, and then how each errand stands.
fn errands_on_sheet(tab: BrowserTab) -> List<Text> { tab.texts(css(".errand-list b")) }

// Where each envelope is on the open sheet's map.
fn envelopes(tab: BrowserTab) -> List<Text> {
  List.filled_by(tab.count(css(".delivery")), index => {
    tab.attribute(css(".report :nth-child({index + 1} of .delivery)"), "transform") else ""
  })
}

// This is only what a screen reader announces.
fn Run.news(self) -> Text { @tab.texts(css(".news[role=status]")).join("") }

test "the chef's note goes to Dev, the reply comes back, and starting over undoes it all" {
  set_time_limit(5m)
  var run = Run()
  expect run.panel() == ["0 of 6"] and run.news() == ""
  first_senders = run.marked("sender")
  expect first_senders[0] == "Chef Bruno" and first_senders[1..] == later_senders
  expect run.marked("addressee") == []

  run.follow_to_meeting(routes.all_six, :bruno)
  expect run.panel() == ["0 of 6", "3B Dev"]
  expect run.news() == "Chef Bruno's note for Dev is on the marble."
  expect run.marked("sender") == later_senders and run.marked("addressee") == ["Dev"]

  // Dev has strolled from where he began, and his mark has gone with him.
  dev = run.twin.residents[Int(Person.dev)].spot
  expect dev != Person.dev.near
  expect run.tab.attribute(css(".addressee"), "transform") == "translate({dev.x()} 310) scale(5.5)"

  run.follow_to_meeting(routes.all_six, :dev)
  expect run.panel() == ["1 of 6", "4B Chef Bruno Climb the light well"]
  expect run.news()
    == "Dev reads Chef Bruno's note: “Less drum! My soufflé fell.” Dev's note for Chef Bruno is on the marble."

  run.follow_to_meeting(routes.all_six, :bruno)
  expect run.panel() == ["2 of 6"]
  expect run.news() == "Chef Bruno reads Dev's note: “Sorry! Can I beat your eggs?”"
  expect run.marked("sender") == later_senders and run.marked("addressee") == []

  run.tab.click("Pause")
  run.tab.click("Start over")
  expect run.panel() == ["0 of 6"] and run.news() == "" and run.marked("sender") == first_senders
}

test "an empty marble collects nothing from Dev or Mr. Lund" {
  set_time_limit(5m)
  var run = Run()
  for person in [Person.dev, :lund] {
    run.follow_to_meeting(routes.empty_handed, person)
    expect run.panel() == ["0 of 6"] and run.news() == ""
  }

  run.tab.click("Pause")
  expect run.tab.texts(css(".errand-list li")) == [
    "Chef Bruno to Dev: waiting",
    "Dev to Chef Bruno: not written yet",
    "Mrs. Pereira to Mr. Lund: waiting",
    "Coach Amara to Dr. Okafor: waiting",
    "Ms. Tanaka to Rosa: waiting",
    "Rosa to Milo: waiting",
  ]
  expect envelopes(run.tab) == []
}

test "the reply takes the place of the chef's note, and Coach Amara finds the marble full" {
  set_time_limit(5m)
  var run = Run()
  run.follow_to_meeting(routes.overloaded, :pereira)
  expect run.panel() == ["0 of 6", "3B Dev", "3A Mr. Lund"]
  run.follow_to_meeting(routes.overloaded, :amara)
  expect run.panel() == ["1 of 6", "4B Chef Bruno Climb the light well", "3A Mr. Lund"]
  expect run.news() == "Coach Amara keeps a note for later: “The marble is full!”"

  run.tab.click("Pause")
  expect errands_on_sheet(run.tab)
    == ["1 of 6", "delivered", "on the marble", "on the marble", "waiting", "waiting", "waiting"]

  // That's just over Dev's drum.
  expect envelopes(run.tab) == ["translate(513 340) scale(2.6)"]
}

test "the page says which note a rescue lost, for seven seconds" {
  set_time_limit(5m)
  var run = Run()
  run.follow(routes.stopped_at_devs, game => game.rescuers == [:dev])
  expect run.panel() == ["0 of 6", "3B Dev", "3A Mr. Lund"]
  run.follow(routes.stopped_at_devs, game => game.notes.carried() == [:dev])
  expect run.panel() == ["1 of 6", "4B Chef Bruno Climb the light well"]
  expect run.marked("sender") == later_senders and run.marked("addressee") == ["Chef Bruno"]
  expect run.tab.has_text(css(".notice"), "Dev has the shortest walk")
  lifted = run.twin.ticks
  run.follow(routes.stopped_at_devs, game => game.ticks >= lifted + 6 * ticks_per_second)
  expect run.news()
    == [
      "Dev reads Chef Bruno's note: “Less drum! My soufflé fell.”",
      "Mrs. Pereira's note was lost, and has gone back.",
      "Dev's note for Chef Bruno is on the marble.",
    ].join(" ")
  wait(1s)
  expect run.news() == ""
}

test "Milo's sheet has only Rosa's note delivered, in his den, and so has his last map" {
  set_time_limit(5m)
  var run = Run()
  run.follow_to_meeting(routes.one_for_milo, :rosa)
  expect run.panel() == ["0 of 6", "1B Dr. Okafor", "B Milo"]
  run.follow_to_milo(routes.one_for_milo)
  expect run.news() == "Milo reads Rosa's note: “Empty your pockets, Milo!”"
  expect errands_on_sheet(run.tab) == [
    "1 of 6", "not delivered", "not delivered", "not delivered", "not delivered", "not delivered",
    "delivered",
  ]

  // His den is from 760 to 1180 across, and from 1070 to 1350 down.
  expect envelopes(run.tab) == ["translate(892 1325) scale(2.6)"]
  delivered = app.sheet(run.tab)
  run.tab.reload()
  expect app.last_map(run.tab) == delivered
}

test "all six errands make a record, which a later trip with one doesn't lower" {
  set_time_limit(10m)
  var run = Run()
  run.follow_to_meeting(routes.all_six, :okafor)
  expect run.marked("sender") == ["Rosa"] and run.marked("addressee") == ["Rosa"]
  run.follow_to_milo(routes.all_six)
  expect errands_on_sheet(run.tab) == ["6 of 6"] + List<Text>.filled(6, "delivered")
  expect Set.of(envelopes(run.tab)).size == 6
  expect run.tab.texts(css(".records dd"))[0].ends_with(" · 6 errands")

  run.begin_by("Send another")
  run.follow_to_milo(routes.one_for_milo)
  expect errands_on_sheet(run.tab)[0] == "1 of 6"
  expect run.tab.texts(css(".records dd"))[0].ends_with(" · 6 errands")
}

test "Mr. Lund is woken on one trip, and sending another puts him back beside his bed" {
  set_time_limit(10m)
  var run = Run()
  run.follow_to_meeting(routes.all_six, :lund)
  expect run.panel() == ["3 of 6"]
  expect run.news() == "Mr. Lund reads Mrs. Pereira's note: “Your bedsocks are done, dear.”"
  run.follow_to_milo(routes.all_six)

  run.begin_by("Send another")
  run.follow_to_meeting(routes.past_the_sleeper, :pereira)

  // The stairs' edge is at -150, and he's 310 in from it.
  expect run.marked("addressee") == ["Mr. Lund"]
  expect run.tab.attribute(css(".addressee"), "transform") == "translate(-460 460) scale(5.5)"
}

test "records from before there were errands are kept, and gain them when a trip reaches Milo" {
  set_time_limit(10m)
  tab = open_blank_tab()
  tab.store(:local, "records", `{"fewest_ticks":12000,"most_stickers":1}`)
  tab.store(:local, "last_map", app.kept_map)
  tab.visit("/")
  tab.click("Milo's last map")
  expect tab.texts(css(".figures dd"))
    == ["1:05", "3 of 20", "1 of 12", "Dev ×2, Otto", "0:50 · 1 sticker"]
  tab.click("Close")

  var run = Run.in_tab(tab)
  run.follow_to_milo(routes.two_in_80_seconds)
  figures = tab.texts(css(".figures dd"))
  expect figures[0] == "1:20" and figures[2] == "0 of 12" and errands_on_sheet(tab)[0] == "2 of 6"
  expect figures[4] == "0:50 · 1 sticker · 2 errands"
}

test "the fullest panels, and on a phone the longest notices, keep apart, and off the marble" {
  set_time_limit(5m)
  tab = open_blank_tab()
  tab.add_touch_screen()
  tab.visit("/")
  var run = Run.in_tab(tab)
  is_rescued = each(true, false)
  route = if is_rescued { routes.stopped_at_devs } else { routes.overloaded }
  run.follow(route, game => game.notes.delivered_count() == 1)
  layout.check_panels(tab, layout.desktops, ".notice span")
  layout.check_panels(tab, layout.phones, ".notices span")
  expect run.news() != "" and run.panel().size == if is_rescued { 2 } else { 3 }
  expect tab.has_text(css(".notice"), "shortest walk") == is_rescued

  tab.resize(320, 568)
  tab.click("Pause")
  expect not tab.overflows_horizontally(css("dialog"))
}
