// The trip that's under way, and the loop that runs and paints it.
import browser
import ./controls
import ./draw/pen { Pen }
import ./draw/scene { Scene }
import ./rules/game { Event, Game }
import ./rules/streak { Streak }
import ./rules/units { ticks_per_second }
import ./saved
import ./sound
import ./words

const slow_motion = 0.6
const ticks_to_read_news = 7 * ticks_per_second

pub type Phase = ready | playing | paused | finished

pub var phase = Phase.ready
pub var trip = Game()
pub var notice = ""
var picture = Scene()

// What last happened to the notes, and on which tick.
var last_news = ""
var last_news_tick = 0
pub live news = if @trip.ticks < @last_news_tick + ticks_to_read_news { @last_news } else { "" }

var streak = Streak()
pub live is_circling = @streak.calls_for_hint(controls.turn)

// The part of a tick that the last frame left over.
var ticks_owed = 0.0

pub fn start() {
  @trip = Game()
  @notice = ""
  @last_news = ""
  @streak = Streak()
  @picture.reset()
  sound.wake()
  resume()
}

pub fn pause() {
  if @phase == :playing and @trip.status != :delivered { @phase = :paused }
}

// Keys may have been let go while a sheet, or another window, had the focus.
pub fn resume() {
  controls.release_all()
  @phase = :playing
}

pub fn put_away() { @phase = :ready }

// The catch stays on the screen for a moment before the map covers it.
task finish {
  run while @phase == :playing and @trip.status == :delivered

  await sleep(1.8s)
  @phase = :finished
}

task pause_when_away {
  loop {
    await Window.wait_for(["blur"])
    pause()
  }
}

pub fn animate(canvas: HTMLCanvasElement) {
  context = canvas.get_context("2d") else return
  var last_frame = await Window.next_frame()
  var painted: Phase? = none
  loop {
    now = await Window.next_frame()

    // A hidden tab gets no frames, so a long gap counts as a short one.
    seconds = min(now - last_frame, 100.0) / 1000.0
    last_frame = now

    // The camera has to know the window's size before it follows the marble.
    was_wiped = fit_to_window(canvas)
    if @phase == :playing {
      advance(if saved.settings.is_slow { seconds * slow_motion } else { seconds })
    }

    // Outside of play the picture is still, so it's painted only once.
    if @phase != :playing and painted == @phase and not was_wiped { continue }
    painted = @phase
    if @phase == :ready { @picture.reset() }
    @picture.draw(Pen { context }, @trip)
  }
}

fn advance(seconds: F64) {
  @ticks_owed += seconds * F64(ticks_per_second)
  while @ticks_owed >= 1.0 {
    @ticks_owed -= 1.0
    @trip.wind(controls.turn)
    for event in @trip.tick() { react_to(event) }
    @streak.watch(controls.turn, @trip)
  }

  @picture.advance(@trip, seconds)
}

fn react_to(event: Event) {
  if saved.settings.has_sound { sound.react_to(event) }
  @picture.react_to(event, @trip)
  match event {
    :stopped(rescuer, walk) => @notice = words.rescue_notice(rescuer, walk)
    :thrown => @notice = ""
    :passed_notes(items) => {
      @last_news = items.map(words.news).join(" ")
      @last_news_tick = @trip.ticks
    }
    :caught => {
      @notice = words.catch_notice
      saved.record_delivery(@trip.map())
    }
    else => return
  }
}

// Returns true if the canvas had to change its size, which wipes it.
fn fit_to_window(canvas: HTMLCanvasElement) -> Bool {
  (width, height) = Window.size()
  @picture.resize(width, height)
  density = min(window.device_pixel_ratio, 2.0)
  across = (F64(width) * density).to_int_clamped(1, 8192)
  down = (F64(height) * density).to_int_clamped(1, 8192)
  if canvas.width == across and canvas.height == down { return false }
  canvas.width = across
  canvas.height = down
  true
}
