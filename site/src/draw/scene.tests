import test_tabs { TestColor, css, open_tab }
import ../rules/drawn
import ../rules/game { dropped, sent_up_the_stairwell }
import ../rules/marble { Turn }
import ../rules/people { Person }
import ../rules/plan { Level, Room }
import ../rules/resident { Resident }
import ../rules/routes
import ../run { Run }

with test_tabs

// At this size of window, a centimeter is a pixel.
fn life_size() -> Run { Run.in_tab(open_tab("/"), width: 640, height: 660) }

fn Run.pixel_at(self, place: Point) -> TestColor {
  pixel = @scene.pixel_for(place)
  @tab.color_at(css("canvas"), pixel.x, pixel.y)
}

fn Run.color_at(self, place: Point) -> Text {
  color = @pixel_at(place)
  "#{color.r.hex(2)}{color.g.hex(2)}{color.b.hex(2)}"
}

// The color at so many centimeters in front of someone's feet, and above them.
fn Run.color_on(self, person: Person, ahead: Int, up: Int) -> Text {
  resident = @twin.residents[Int(person)]
  (x, y) = (resident.spot.x() + resident.facing * ahead, resident.spot.y() - up)
  @color_at(Point { x: F64(x), y: F64(y) })
}

// The swirl covers some of it, at whatever angle it has come to.
fn Run.shows_marble(self) -> Bool {
  center = point(@twin.marble.position)
  [-5.0, 5.0].any(x => @color_at(center + Point { x, y: 5 }) == ball.red)
}

fn chef(game: Game) -> Resident { game.residents[Int(Person.bruno)] }

const pan = "#6a5f78"

test "a tired chef lowers his pan and speaks up for as long as he rests" {
  set_time_limit(3m)
  var run = life_size()

  // This end of the bubble is beyond the reach of his shorter "And… flip!".
  run.follow(
    routes.tiring_the_chef,
    game => chef(game).flips == 2 and chef(game).ticks_since_touch > 100,
  )
  expect run.color_on(:bruno, 50, 87) == pan and run.color_on(:bruno, 25, 30) != pan
  expect run.color_on(:bruno, 80, 223) != pen.paper

  run.follow(routes.tiring_the_chef, game => chef(game).is_resting())
  expect run.color_on(:bruno, 80, 223) == pen.paper
  run.follow(routes.tiring_the_chef, game => chef(game).ticks_since_touch > 720)
  expect run.color_on(:bruno, 50, 87) != pan and run.color_on(:bruno, 25, 30) == pan
  expect run.color_on(:bruno, 80, 223) == pen.paper
}

fn dev(game: Game) -> Resident { game.residents[Int(Person.dev)] }

const devs_top = "#f08a3c"
const devs_legs = "#33466e"

test "Dev ducks through the hatch both ways, and carries the marble in front of his piano" {
  set_time_limit(3m)
  moves = [(Turn.clockwise, 20), (:neither, 12), (:clockwise, 32), (:neither, 19), (:clockwise, 26)]
  var run = life_size(), crossings = Set<Int>()
  for (turn, frames) in moves { run.play(turn, frames: frames) }
  run.play_until(game => dev(game).spot.inward > 900)
  expect run.twin.room() == Room { level: 1, part: :well }

  // He's seen under the wall, and never over any of it.
  while dev(run.twin).spot.inward > 860 {
    for height in [124.0, 145.0] {
      expect run.color_at(Point { x: 1180, y: 450.0 - height }) == pen.ink
    }

    if run.color_at(Point { x: 1180, y: 410 }) == devs_top { crossings.add(dev(run.twin).facing) }

    expect run.shows_marble()
    run.play(:neither)
  }

  expect crossings.keys() == [1, -1]
  expect run.color_on(:dev, -5, 75) == devs_top and run.color_on(:dev, 7, 54) == devs_legs
}

test "Juno's hand stays on the marble as she lifts it, carries it and turns" {
  set_time_limit(3m)
  var run = life_size(), sides = Set<Int>()
  run.play(:clockwise)
  run.play_until(game => game.status is :helped(help) and help.stage is :lifting(_))
  while run.twin.status != :loose {
    marble = point(run.twin.marble.position)
    sides.add(((marble.x - F64(run.twin.residents[0].spot.x())) / 38.0).to_int_clamped())

    // This is her skin, with a third of white from the marble's glow, which varies across a pixel.
    hand = run.pixel_at(marble + Point { y: 16 })
    expect [hand.r - 219, hand.g - 176, hand.b - 147].all(it => it.abs() <= 8)
    expect run.shows_marble()
    run.play(:neither)
  }

  // It was seen at her feet, and then at arm's length on each side of her.
  expect sides.keys() == [0, -1, 1]
}

// This looks for the lower half of an envelope on each side of it.
fn Run.notes_on_marble(self) -> Int {
  center = point(@twin.marble.position)
  [-33.0, 33.0].count(x => @color_at(center + Point { x, y: 3 }) == mail.manila)
}

test "senders and addressees are marked, and notes show beside the marble and are read out" {
  set_time_limit(5m)
  var run = life_size()
  run.follow(routes.overloaded, game => game.room() == Room { level: 1, part: :back })
  expect run.color_on(:bruno, 0, 204) == mail.manila and run.notes_on_marble() == 0

  run.follow(routes.overloaded, game => game.notes.carried() == [:bruno])
  expect [204, 242].all(up => run.color_on(:bruno, 0, up) != mail.manila)
  expect run.color_on(:dev, 0, 212) == mail.green
  expect run.notes_on_marble() == 1 and run.shows_marble()

  // This end of the bubble is beyond the reach of his shorter "Ba-dum!".
  run.follow(routes.overloaded, game => game.notes.delivered_count() == 1)
  expect run.color_on(:dev, 95, 223) == pen.paper
  expect [212, 250].all(up => run.color_on(:dev, 0, up) != mail.green)
  expect run.notes_on_marble() == 2 and run.shows_marble()

  // Her envelope rises clear of what she says.
  run.follow_to_meeting(routes.overloaded, :amara)
  expect run.color_on(:amara, 0, 242) == mail.manila
  expect run.color_on(:amara, 72, 223) == pen.paper
}

fn lund(game: Game) -> Resident { game.residents[Int(Person.lund)] }

// The middle of an open eye is dark, and a shut one is just a curve beneath that.
fn Run.lunds_open_eyes(self) -> Int {
  (spot, facing) = (lund(@twin).spot, lund(@twin).facing)
  [6, 16].count(ahead => {
    @pixel_at(Point { x: F64(spot.x() + facing * ahead), y: F64(spot.y()) - 142.5 }).r < 150
  })
}

// The heights at which there's ink, along the way that z's go from Mr. Lund's nightcap.
fn Run.snores(self) -> List<Int> {
  List
    .filled_by(15, step => 186 + 3 * step)
    .filter(up => @color_on(:lund, -28 - (up - 178) * 30 / 58, up) == pen.ink)
}

test "Mr. Lund wakes with a remark, and after starting over he's asleep under z's and the arrow" {
  set_time_limit(10m)
  var run = life_size()
  run.follow(routes.empty_handed, game => not lund(game).is_asleep)
  run.play(:neither)
  expect run.lunds_open_eyes() == 2

  // This end of the bubble is beyond the reach of his shorter "Five more minutes…".
  expect run.color_on(:lund, 112, 223) == pen.paper

  // His eyes stay open after the surprise, and there are no z's where the bubble was.
  run.follow(routes.empty_handed, game => lund(game).ticks_since_touch > 216)
  expect run.lunds_open_eyes() == 2
  run.follow(routes.empty_handed, game => lund(game).ticks_since_touch > 480)
  expect run.snores() == []

  run.tab.click("Pause")
  run.begin_by("Start over")
  run.follow(routes.past_the_sleeper, game => game.room() == Room { level: 4, part: :front })
  first_snores = run.snores()
  run.follow(routes.past_the_sleeper, game => game.room().part == :landing)
  expect first_snores != [] and run.snores() != [] and run.snores() != first_snores
  expect run.lunds_open_eyes() == 0 and run.notes_on_marble() == 1
  for (ahead, up) in [(-11, 211), (11, 211), (0, 222), (0, 202)] {
    expect run.color_on(:lund, ahead, up) == mail.green
  }
}

// Whether there's ink where the outline was measured to be, on seven ways out from the middle of
// what someone holds. None goes straight back, where their hand is.
fn Run.shows_outline(self, holder: Resident) -> Bool {
  ways = [(-1.0, 1.5), (0.0, 1.0), (2.0, 1.0), (1.0, 0.0), (3.0, -1.0), (0.0, -1.0), (-1.0, -1.5)]
  dots = forecast.dots(@twin.marble, @twin.level, @twin.ticks).map(point)
  ways.all(((ahead, down)) => {
    var place = point(holder.prop_position())
    while drawn.distance(holder, place) < 0.0 {
      place += Point { x: ahead * F64(holder.facing), y: down } / 20.0
    }

    // The forecast's dots are painted over it.
    if dots.any(dot => (dot.x - place.x).hypot(dot.y - place.y) < 4.5) { return true }
    pixel = @pixel_at(place)
    [pixel.r - 51, pixel.g - 36, pixel.b - 58].all(it => it.abs() <= 40)
  })
}

test "what each neighbor holds is outlined where it was measured to be" {
  set_time_limit(10m)
  var run = life_size(), unseen = Person.all.filter(it => it != :milo)
  while run.twin.status != :delivered and not unseen.is_empty() {
    run.play(routes.next_turn(routes.all_six, run.twin))
    unseen.retain(person => {
      holder = run.twin.residents[Int(person)]
      way = point(holder.prop_position()) - run.scene.camera.center
      way.x.abs() > 280.0 or way.y.abs() > 290.0 or not run.shows_outline(holder)
    })
  }

  expect unseen == []
}

test "the marble is in the space between the panels on every frame of a trip" {
  set_time_limit(2m)
  (width, height) = each((320, 568), (390, 700), (568, 320), (800, 370), (641, 561), (1280, 720))
  route = each(routes.all_six, routes.stopped_at_devs)
  var game = Game(), scene = Scene()
  scene.resize(width, height)
  scene.reset()
  (from, to) = scene.camera.open_space()
  for _ in 0..60 * 60 {
    for _ in 0..4 { _ = routes.follow(edit game, route) }
    scene.advance(game, 1.0 / 60.0)
    pixel = scene.pixel_for(point(game.marble.position))
    radius = 11.0 * scene.camera.zoom()
    expect from.x + radius < pixel.x < to.x - radius and from.y + radius < pixel.y < to.y - radius
  }
}

// A picture that has had time to settle on the marble.
fn settled_on(game: Game, width: Int, height: Int) -> Scene {
  var scene = Scene()
  scene.resize(width, height)
  scene.reset()
  for _ in 0..100 { scene.advance(game, 0.1) }
  scene
}

// Where in the window a place in the building is painted.
fn Scene.pixel_for(self, place: Point) -> Point {
  (place - @camera.center) * @camera.zoom() + Point { x: @camera.width, y: @camera.height } / 2.0
}

fn Scene.has_all_of_marble(self, game: Game) -> Bool {
  (pixel, radius) = (@pixel_for(point(game.marble.position)), 11.9 * @camera.zoom())
  radius <= pixel.x <= @camera.width - radius and radius <= pixel.y <= @camera.height - radius
}

test "on a desktop, a marble that Otto sends up the stairwell is in the window, up and down" {
  (width, height) = each((1280, 720), (1920, 1080))
  var game = sent_up_the_stairwell(each(850, 1100)), scene = settled_on(game, width, height)
  start = game.marble.position
  while game.marble.position.y <= start.y {
    for _ in 0..4 { _ = game.tick() }
    scene.advance(game, 1.0 / 60.0)
    expect scene.has_all_of_marble(game)
  }

  expect game.ticks > 2 * 240
}

type Pixels = Int where 1 <= it <= 8000
type Inward = Int where -300 <= it <= 1190
type Height = Int where -300 <= it <= 1650
data Frame { width: Pixels, height: Pixels, level: Level, inward: Inward, up: Height, ms: u8 }

test "wherever the marble goes and however the window changes, all of it is in every frame" (
  frames: List<Frame>,
) {
  var scene = Scene()
  scene.reset()
  for frame in frames {
    game = dropped(frame.level, frame.inward, frame.up)
    scene.resize(frame.width, frame.height)
    scene.advance(game, F64(frame.ms) / 1000.0)
    expect scene.has_all_of_marble(game)
  }
}

test "on a desktop, an ordinary bounce moves the picture by a sixth of its height at most" {
  (width, height) = each((641, 561), (1280, 720), (1920, 1080), (768, 1024))
  var game = dropped(0, 100, each(60, 260)), scene = settled_on(game, width, height)
  (top, first) = (point(game.marble.position).y, scene.camera.center.y)
  for _ in 0..4 * 60 {
    for _ in 0..4 { _ = game.tick() }
    scene.advance(game, 1.0 / 60.0)
    expect (scene.camera.center.y - first).abs() <= top.abs() / 6.0
  }
}
