// Paints a frame, from the back to the front.
import browser
import ../rules/forecast
import ../rules/game { Event, Game }
import ../rules/marble { top_spin }
import ./ball
import ./camera { Camera }
import ./effects { Effects }
import ./figures
import ./furnishings
import ./mail
import ./outdoors
import ./pen { Pen, Point, point }
import ./rooms
import ./stars
import ./structure

// What the picture remembers between frames. None of it affects the game.
pub type Scene {
  camera: Camera = Camera {},
  effects: Effects = Effects(),
  marble_angle: F64 = 0.0,
  seconds: F64 = 0.0,
}

pub fn Scene.new() -> Scene { Scene {} }

// Forgets everything but the window's size, and shows the whole block.
pub fn Scene.reset(edit self) {
  self = Scene { camera: Camera { width: @camera.width, height: @camera.height } }
  @camera.show_all()
}

pub fn Scene.advance(edit self, game: Game, seconds: F64) {
  @seconds += seconds
  @effects.advance(seconds)
  @camera.follow(point(game.marble.position), F64(game.marble_spot().y()), seconds)

  // At its true rate the swirl would strobe, and could seem to turn the wrong way.
  @marble_angle += F64(game.marble.motion.spin) / F64(top_spin) * 30.0 * seconds
}

pub fn Scene.react_to(edit self, event: Event, game: Game) { @effects.react_to(event, game) }

pub fn Scene.resize(edit self, width: Int, height: Int) {
  @camera.width = F64(max(width, 1))
  @camera.height = F64(max(height, 1))
}

pub fn Scene.draw(self, pen: Pen, game: Game) {
  zoom = @camera.zoom() * F64(pen.context.canvas.width) / @camera.width
  middle = Point { x: F64(pen.context.canvas.width), y: F64(pen.context.canvas.height) } / 2.0
  origin = middle - @camera.center * zoom
  pen.context.set_transform(zoom, 0, 0, zoom, origin.x, origin.y)

  seen = @camera.seen()
  outdoors.draw(pen, @camera)
  rooms.draw(pen, seen)
  structure.draw_stairs(pen, game.level)
  structure.draw_shell(pen, seen)
  furnishings.draw(pen, seen)
  for resident in game.residents {
    if figures.bounds(resident).overlaps(seen) { figures.draw(pen, resident, @seconds) }
  }

  if game.status is :helped(help) and help.stage is not :fetching(_) {
    figures.draw_reach(pen, game.residents[help.rescuer], point(game.marble.position))
  }

  for resident in game.residents {
    // A mark makes way for its owner's bubble.
    lift = Point { y: if @effects.is_speaking(resident) { 38 } else { 0 } }
    mail.draw_marks(pen, game.notes.marks(resident.person), figures.overhead(resident) - lift)
  }

  stars.draw(pen, game.stickers, @seconds)
  if game.status == :loose {
    ball.draw_forecast(pen, forecast.dots(game.marble, game.level, game.ticks))
  }

  @effects.draw(pen, game)
  ball.draw(pen, game.marble, @marble_angle, game.notes.carried().size)
}
