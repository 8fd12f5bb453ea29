// Which way the player is winding, by keys or by the two buttons, and which key pauses.
import icons { Icon }
import widgets/shortcuts
import ./rules/marble { Turn }

type Grip = key(code: Text) | pointer(id: Int)

var grips = Map<Grip, Turn>()

// The latest press wins, so that rolling from one key to the other has no gap.
pub live turn = @grips.values().last() else Turn.neither

table turn_of(code: Str) -> Turn? {
  "ArrowLeft" or "KeyA"  => :counterclockwise
  "ArrowRight" or "KeyD" => :clockwise
  else                   => none
}

pub fn press_key(event: KeyEvent) {
  way = turn_of(event.code) else return

  // Those are the browser's, as in Alt+Left for Back.
  if event.ctrl or event.alt or event.meta { return }
  event.prevent_default()
  @grips[:key(event.code)] = way
}

pub fn release_key(event: KeyEvent) { release(:key(event.code)) }

pub fn release_all() { @grips = Map() }

fn release(grip: Grip) { @grips.retain((held, _) => held != grip) }

const commands = [shortcuts.Command { id: 0, label: "Pause", keys: "p" }]

var listener = shortcuts.Listener()

pub fn is_pause_key(event: KeyEvent) -> Bool { @listener.press(event, commands) is not none }

pub view WindButton(way: Turn) {
  <button
    class="plain wind {way.name}"
    class.held={@turn == way}
    aria-label="Wind {way.name}"
    tabindex="-1"
    on.pointerdown={@grips[:pointer(event.id)] = way}
    // With this handler, the button hears the pointer let go even after it has slid off.
    on.pointermove={}
    on.pointerup={release(:pointer(event.id))}
    on.pointercancel={release(:pointer(event.id))}
    on.contextmenu.prevent={}
  >
    <Icon name={if way == :clockwise { icons.rotate_cw } else { icons.rotate_ccw }}/>
    <small>
      if way == :clockwise { "→ or D" } else { "← or A" }
    </small>
  </button>
}
