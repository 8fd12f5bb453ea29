import test_tabs { BrowserTab, TestColor, css, open_tab, wait }
import ../rules/drawn
import ../rules/game { dropped, sent_up_the_stairwell }
import ../rules/marble { Turn }
import ../rules/people { Person }
import ../rules/plan { Level, Room }
import ../rules/resident { Resident }
import ../rules/routes

with test_tabs

// A trip in a tab, beside a twin that says where everything should be on the canvas. At this size
// of window, a centimeter is a pixel.
type Viewing { tab: BrowserTab, game: Game = Game(), scene: Scene = Scene() }

// Begins a trip, waits for Juno's throw, and then holds each key for so many frames.
fn Viewing.new(moves: [(Turn, Int)]) -> Viewing {
  var viewing = Viewing { tab: open_tab("/") }
  viewing.tab.resize(640, 660)
  viewing.scene.resize(640, 660)
  viewing.tab.set_frame_rate(10)
  wait(300ms)
  viewing.begin_by("Send the marble")
  for (turn, frames) in moves {
    key = routes.key_for(turn)
    viewing.tab.key_down(key)
    for _ in 0..frames { viewing.pass_frame(turn: turn) }
    viewing.tab.key_up(key)
  }

  viewing
}

fn Viewing.begin_by(edit self, button: Str) {
  @game = Game()
  @scene.reset()
  @tab.click(button)
  for _ in 0..16 { @pass_frame() }
}

fn Viewing.pass_frame(edit self, turn: Turn = :neither) {
  wait(100ms)
  for _ in 0..24 {
    @game.wind(turn)
    _ = @game.tick()
  }

  @scene.advance(@game, 0.1)
}

fn Viewing.play_until(edit self, is_done: fn(Game) -> Bool) {
  while not is_done(@game) { @pass_frame() }
}

fn Viewing.follow_until(edit self, route: Str, is_done: fn(Game) -> Bool) {
  while not is_done(@game) {
    turn = routes.next_turn(route, @game)
    @tab.key_down(routes.key_for(turn))
    @pass_frame(turn: turn)
    @tab.key_up(routes.key_for(turn))
  }
}

fn Viewing.pixel_at(self, place: Point) -> TestColor {
  pixel = @scene.pixel_for(place)
  @tab.color_at(css("canvas"), pixel.x, pixel.y)
}

fn Viewing.color_at(self, place: Point) -> Text {
  color = @pixel_at(place)
  "#{color.r.hex(2)}{color.g.hex(2)}{color.b.hex(2)}"
}

// The color at so many centimeters in front of someone's feet, and above them.
fn Viewing.color_on(self, person: Person, ahead: Int, up: Int) -> Text {
  resident = @game.residents[Int(person)]
  (x, y) = (resident.spot.x() + resident.facing * ahead, resident.spot.y() - up)
  @color_at(Point { x: F64(x), y: F64(y) })
}

// The swirl covers some of it, at whatever angle it has come to.
fn Viewing.shows_marble(self) -> Bool {
  center = point(@game.marble.position)
  [-5.0, 5.0].any(x => @color_at(center + Point { x, y: 5 }) == ball.red)
}

fn chef(game: Game) -> Resident { game.residents[Int(Person.bruno)] }

const pan = "#6a5f78"

test "a tired chef lowers his pan and speaks up for as long as he rests" {
  set_time_limit(3m)
  var viewing = Viewing([])

  // This end of the bubble is beyond the reach of his shorter "And… flip!".
  viewing.follow_until(
    routes.tiring_the_chef,
    game => chef(game).flips == 2 and chef(game).ticks_since_touch > 100,
  )
  expect viewing.color_on(:bruno, 50, 87) == pan and viewing.color_on(:bruno, 25, 30) != pan
  expect viewing.color_on(:bruno, 80, 223) != pen.paper

  viewing.follow_until(routes.tiring_the_chef, game => chef(game).is_resting())
  expect viewing.color_on(:bruno, 80, 223) == pen.paper
  viewing.follow_until(routes.tiring_the_chef, game => chef(game).ticks_since_touch > 720)
  expect viewing.color_on(:bruno, 50, 87) != pan and viewing.color_on(:bruno, 25, 30) == pan
  expect viewing.color_on(:bruno, 80, 223) == pen.paper
}

fn dev(game: Game) -> Resident { game.residents[Int(Person.dev)] }

const devs_top = "#f08a3c"
const devs_legs = "#33466e"

test "Dev ducks through the hatch both ways, and carries the marble in front of his piano" {
  set_time_limit(3m)
  moves = [(Turn.clockwise, 20), (:neither, 12), (:clockwise, 32), (:neither, 19), (:clockwise, 26)]
  var viewing = Viewing(moves), crossings = Set<Int>()
  viewing.play_until(game => dev(game).spot.inward > 900)
  expect viewing.game.room() == Room { level: 1, part: :well }

  // He's seen under the wall, and never over any of it.
  while dev(viewing.game).spot.inward > 860 {
    for height in [124.0, 145.0] {
      expect viewing.color_at(Point { x: 1180, y: 450.0 - height }) == pen.ink
    }

    if viewing.color_at(Point { x: 1180, y: 410 }) == devs_top {
      crossings.add(dev(viewing.game).facing)
    }

    expect viewing.shows_marble()
    viewing.pass_frame()
  }

  expect crossings.keys() == [1, -1]
  expect viewing.color_on(:dev, -5, 75) == devs_top and viewing.color_on(:dev, 7, 54) == devs_legs
}

test "Juno's hand stays on the marble as she lifts it, carries it and turns" {
  set_time_limit(3m)
  var viewing = Viewing([(:clockwise, 1)]), sides = Set<Int>()
  viewing.play_until(game => game.status is :helped(help) and help.stage is :lifting(_))
  while viewing.game.status != :loose {
    marble = point(viewing.game.marble.position)
    sides.add(((marble.x - F64(viewing.game.residents[0].spot.x())) / 38.0).to_int_clamped())

    // This is her skin, with a third of white from the marble's glow, which varies across a pixel.
    hand = viewing.pixel_at(marble + Point { y: 16 })
    expect [hand.r - 219, hand.g - 176, hand.b - 147].all(it => it.abs() <= 8)
    expect viewing.shows_marble()
    viewing.pass_frame()
  }

  // It was seen at her feet, and then at arm's length on each side of her.
  expect sides.keys() == [0, -1, 1]
}

// This looks for the lower half of an envelope on each side of it.
fn Viewing.notes_on_marble(self) -> Int {
  center = point(@game.marble.position)
  [-33.0, 33.0].count(x => @color_at(center + Point { x, y: 3 }) == mail.manila)
}

test "senders and addressees are marked, and notes show beside the marble and are read out" {
  set_time_limit(5m)
  var viewing = Viewing([])
  viewing.follow_until(routes.overloaded, game => game.room() == Room { level: 1, part: :back })
  expect viewing.color_on(:bruno, 0, 204) == mail.manila and viewing.notes_on_marble() == 0

  viewing.follow_until(routes.overloaded, game => game.notes.carried() == [:bruno])
  expect [204, 242].all(up => viewing.color_on(:bruno, 0, up) != mail.manila)
  expect viewing.color_on(:dev, 0, 212) == mail.green
  expect viewing.notes_on_marble() == 1 and viewing.shows_marble()

  // This end of the bubble is beyond the reach of his shorter "Ba-dum!".
  viewing.follow_until(routes.overloaded, game => game.notes.delivered_count() == 1)
  expect viewing.color_on(:dev, 95, 223) == pen.paper
  expect [212, 250].all(up => viewing.color_on(:dev, 0, up) != mail.green)
  expect viewing.notes_on_marble() == 2 and viewing.shows_marble()

  // Her envelope rises clear of what she says.
  viewing.follow_until(
    routes.overloaded,
    game => game.residents[Int(Person.amara)].ticks_since_touch < 24,
  )
  expect viewing.color_on(:amara, 0, 242) == mail.manila
  expect viewing.color_on(:amara, 72, 223) == pen.paper
}

fn lund(game: Game) -> Resident { game.residents[Int(Person.lund)] }

// The middle of an open eye is dark, and a shut one is just a curve beneath that.
fn Viewing.lunds_open_eyes(self) -> Int {
  (spot, facing) = (lund(@game).spot, lund(@game).facing)
  [6, 16].count(ahead => {
    @pixel_at(Point { x: F64(spot.x() + facing * ahead), y: F64(spot.y()) - 142.5 }).r < 150
  })
}

// The heights at which there's ink, along the way that z's go from Mr. Lund's nightcap.
fn Viewing.snores(self) -> List<Int> {
  List
    .filled_by(15, step => 186 + 3 * step)
    .filter(up => @color_on(:lund, -28 - (up - 178) * 30 / 58, up) == pen.ink)
}

test "Mr. Lund wakes with a remark, and after starting over he's asleep under z's and the arrow" {
  set_time_limit(10m)
  var viewing = Viewing([])
  viewing.follow_until(routes.empty_handed, game => not lund(game).is_asleep)
  viewing.pass_frame()
  expect viewing.lunds_open_eyes() == 2

  // This end of the bubble is beyond the reach of his shorter "Five more minutes…".
  expect viewing.color_on(:lund, 112, 223) == pen.paper

  // His eyes stay open after the surprise, and there are no z's where the bubble was.
  viewing.follow_until(routes.empty_handed, game => lund(game).ticks_since_touch > 216)
  expect viewing.lunds_open_eyes() == 2
  viewing.follow_until(routes.empty_handed, game => lund(game).ticks_since_touch > 480)
  expect viewing.snores() == []

  viewing.tab.click("Pause")
  viewing.begin_by("Start over")
  viewing.follow_until(
    routes.past_the_sleeper,
    game => game.room() == Room { level: 4, part: :front },
  )
  first_snores = viewing.snores()
  viewing.follow_until(routes.past_the_sleeper, game => game.room().part == :landing)
  expect first_snores != [] and viewing.snores() != [] and viewing.snores() != first_snores
  expect viewing.lunds_open_eyes() == 0 and viewing.notes_on_marble() == 1
  for (ahead, up) in [(-11, 211), (11, 211), (0, 222), (0, 202)] {
    expect viewing.color_on(:lund, ahead, up) == mail.green
  }
}

// Whether there's ink where the outline was measured to be, on seven ways out from the middle of
// what someone holds. None goes straight back, where their hand is.
fn Viewing.shows_outline(self, holder: Resident) -> Bool {
  ways = [(-1.0, 1.5), (0.0, 1.0), (2.0, 1.0), (1.0, 0.0), (3.0, -1.0), (0.0, -1.0), (-1.0, -1.5)]
  dots = forecast.dots(@game.marble, @game.level, @game.ticks).map(point)
  ways.all(((ahead, down)) => {
    var place = point(holder.prop_position())
    while drawn.distance(holder, place) < 0.0 {
      place += Point { x: ahead * F64(holder.facing), y: down } / 20.0
    }

    // The forecast's dots are painted over it.
    if dots.any(dot => (dot.x - place.x).hypot(dot.y - place.y) < 4.5) { return true }
    pixel = @pixel_at(place)
    [pixel.r - 51, pixel.g - 36, pixel.b - 58].all(it => it.abs() <= 40)
  })
}

test "what each neighbor holds is outlined where it was measured to be" {
  set_time_limit(10m)
  var viewing = Viewing([]), unseen = Person.all.filter(it => it != :milo)
  while viewing.game.status != :delivered and not unseen.is_empty() {
    ticks = viewing.game.ticks
    viewing.follow_until(routes.all_six, game => game.ticks > ticks)
    unseen.retain(person => {
      holder = viewing.game.residents[Int(person)]
      way = point(holder.prop_position()) - viewing.scene.camera.center
      way.x.abs() > 280.0 or way.y.abs() > 290.0 or not viewing.shows_outline(holder)
    })
  }

  expect unseen == []
}

test "the marble is in the space between the panels on every frame of a trip" {
  set_time_limit(2m)
  (width, height) = each((320, 568), (390, 700), (568, 320), (800, 370), (641, 561), (1280, 720))
  route = each(routes.all_six, routes.stopped_at_devs)
  var game = Game(), scene = Scene()
  scene.resize(width, height)
  scene.reset()
  (from, to) = scene.camera.open_space()
  for _ in 0..60 * 60 {
    turn = if game.ticks < routes.first_tick { Turn.neither } else { routes.next_turn(route, game) }
    for _ in 0..4 {
      game.wind(turn)
      _ = game.tick()
    }

    scene.advance(game, 1.0 / 60.0)
    pixel = scene.pixel_for(point(game.marble.position))
    radius = 11.0 * scene.camera.zoom()
    expect from.x + radius < pixel.x < to.x - radius and from.y + radius < pixel.y < to.y - radius
  }
}

// A picture that has had time to settle on the marble.
fn settled_on(game: Game, width: Int, height: Int) -> Scene {
  var scene = Scene()
  scene.resize(width, height)
  scene.reset()
  for _ in 0..100 { scene.advance(game, 0.1) }
  scene
}

// Where in the window a place in the building is painted.
fn Scene.pixel_for(self, place: Point) -> Point {
  (place - @camera.center) * @camera.zoom() + Point { x: @camera.width, y: @camera.height } / 2.0
}

fn Scene.has_all_of_marble(self, game: Game) -> Bool {
  (pixel, radius) = (@pixel_for(point(game.marble.position)), 11.9 * @camera.zoom())
  radius <= pixel.x <= @camera.width - radius and radius <= pixel.y <= @camera.height - radius
}

test "on a desktop, a marble that Otto sends up the stairwell is in the window, up and down" {
  (width, height) = each((1280, 720), (1920, 1080))
  var game = sent_up_the_stairwell(each(850, 1100)), scene = settled_on(game, width, height)
  start = game.marble.position
  while game.marble.position.y <= start.y {
    for _ in 0..4 { _ = game.tick() }
    scene.advance(game, 1.0 / 60.0)
    expect scene.has_all_of_marble(game)
  }

  expect game.ticks > 2 * 240
}

type Pixels = Int where 1 <= it <= 8000
type Inward = Int where -300 <= it <= 1190
type Height = Int where -300 <= it <= 1650
data Frame { width: Pixels, height: Pixels, level: Level, inward: Inward, up: Height, ms: u8 }

test "wherever the marble goes and however the window changes, all of it is in every frame" (
  frames: List<Frame>,
) {
  var scene = Scene()
  scene.reset()
  for frame in frames {
    game = dropped(frame.level, frame.inward, frame.up)
    scene.resize(frame.width, frame.height)
    scene.advance(game, F64(frame.ms) / 1000.0)
    expect scene.has_all_of_marble(game)
  }
}

test "on a desktop, an ordinary bounce moves the picture by a sixth of its height at most" {
  (width, height) = each((641, 561), (1280, 720), (1920, 1080), (768, 1024))
  var game = dropped(0, 100, each(60, 260)), scene = settled_on(game, width, height)
  (top, first) = (point(game.marble.position).y, scene.camera.center.y)
  for _ in 0..4 * 60 {
    for _ in 0..4 { _ = game.tick() }
    scene.advance(game, 1.0 / 60.0)
    expect (scene.camera.center.y - first).abs() <= top.abs() / 6.0
  }
}
