// How the page tests play a trip: in a tab, and beside it in a twin that only the rules move.
import test_tabs { BrowserTab, css, open_tab, wait }
import ./draw/pen { Point, point }
import ./draw/scene { Scene }
import ./rules/game { Game }
import ./rules/marble { Turn }
import ./rules/people { Person }
import ./rules/plan { Room }
import ./rules/routes
import ./rules/units { ticks_per_second }

// Every frame has to be run, so the tests have few of them.
const frames_per_second = 10
const ticks_per_frame = ticks_per_second / frames_per_second

pub data Run {
  tab: BrowserTab,
  twin: Game = Game(),
  // The twin's picture, which says where on the canvas everything should be.
  scene: Scene = Scene(),
  // The rooms that the twin was in on any tick, since it can dip into one between two frames.
  rooms: Set<Room> = Set(),
  // The way that `hold` has a key down for.
  held: Turn = :neither,
}

// A trip on a phone, just after Juno's throw.
pub fn Run.new() -> Run { Run.in_tab(open_tab("/")) }

// The same, from a tab that's showing the welcome.
pub fn Run.in_tab(tab: BrowserTab, width: Int = 390, height: Int = 700) -> Run {
  var run = Run { tab }
  run.scene.resize(width, height)
  tab.resize(width, height)
  tab.set_frame_rate(frames_per_second)
  wait(300ms)
  run.begin_by("Send the marble")
  run
}

// Presses a button that begins a trip, and waits while Juno takes aim and throws.
pub fn Run.begin_by(edit self, button: Str) {
  @hold(:neither)
  @twin = Game()
  @scene.reset()
  @rooms = Set()
  @tab.click(button)
  @play_until(game => game.ticks == routes.first_tick)
}

// Lets a frame pass, in which the page's marble has to go just where the twin's is wound to. This
// presses nothing, so a test can try any key or button against it.
pub fn Run.keep_pace(edit self, turn: Turn) {
  wait(1s / frames_per_second)
  for _ in 0..ticks_per_frame {
    @twin.wind(turn)
    _ = @twin.tick()
    @rooms.add(@twin.room())
  }

  @scene.advance(@twin, 1.0 / F64(frames_per_second))
  expect shown_position(@tab) == point(@twin.marble.position)
}

fn shown_position(tab: BrowserTab) -> Point {
  [x, y] = ["cx", "cy"].filter_map(it => tab.attribute(css(".progress .marble"), it)?.to_float())
    else panic("the marble isn't on the little map")
  Point { x, y }
}

table key_for(turn: Turn) -> Str? {
  :counterclockwise => "left"
  :neither          => none
  :clockwise        => "right"
}

// Changes to the key for `turn`, or for neither lets go. It stays down until the next change.
pub fn Run.hold(edit self, turn: Turn) {
  if turn == @held { return }
  if key_for(@held) is some(key) { @tab.key_up(key) }
  if key_for(turn) is some(key) { @tab.key_down(key) }
  @held = turn
}

pub fn Run.play(edit self, turn: Turn, frames: Int = 1) {
  @hold(turn)
  for _ in 0..frames { @keep_pace(turn) }
}

// Leaves the keys alone.
pub fn Run.play_until(edit self, is_done: fn(Game) -> Bool) {
  while not is_done(@twin) { @play(:neither) }
}

pub fn Run.follow(edit self, route: Str, is_done: fn(Game) -> Bool) {
  while not is_done(@twin) { @play(routes.next_turn(route, @twin)) }
}

// Stops on the frame in which `person` touches the marble.
pub fn Run.follow_to_meeting(edit self, route: Str, person: Person) {
  @follow(route, game => game.residents[Int(person)].ticks_since_touch < ticks_per_frame)
}

// Looks at the page's arrow twice a second and holds its key, up to the frame of Milo's catch.
pub fn Run.follow_the_arrow(edit self) {
  for frame in 0..300 * frames_per_second {
    if frame % (frames_per_second / 2) == 0 {
      @hold(if @tab.has_text(css(".way-on"), "→") { :clockwise } else { :counterclockwise })
    }

    @keep_pace(@held)
    if @twin.status == :delivered { return @hold(:neither) }
  }

  panic("the marble never got to Milo")
}
