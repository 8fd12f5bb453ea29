import browser
import widgets/tooltips
import ./controls
import ./hud
import ./play
import ./rules/game { Game }
import ./saved
import ./sheets
import ./words

// Only the passing frames move the game on, or wind the marble, so no key or button can hurry them.
claim never uses Game.tick except [play.animate]
claim never uses Game.wind except [play.animate]

fn press_key(event: KeyEvent) {
  if play.phase != :playing { return }
  if not controls.is_pause_key(event) {
    controls.press_key(event)
  } else if not event.repeat {
    play.pause()
  }
}

view Page() {
  <main class="light" on.keydown={press_key(event)} on.keyup={controls.release_key(event)}>
    <canvas
      role="img"
      aria-label="An apartment block, cut open to show its rooms and the marble"
      on.mount={await play.animate(element)}
    ></canvas>
    if play.phase == :ready {
      <Welcome/>
    } else {
      <div class="top-left"><hud.Whereabouts/><hud.Errands/></div>
      <div class="notices">
        <p class="news" role="status">
          if not play.news.is_empty() { <span>{play.news}</span> }
        </p>
        <p class="notice" role="status">
          if not play.notice.is_empty() { <span>{play.notice}</span> }
        </p>
        <p class="hint" role="status">
          if play.is_circling { <span>{words.hint}</span> }
        </p>
      </div>
      <hud.Progress/>
      <hud.SpinControls/>
    }
    if play.phase == :paused { <sheets.Paused/> }
    if play.phase == :finished { <sheets.Delivered/> }
    <tooltips.Tooltips/>
  </main>
}

view Welcome() {
  var is_map_open = false

  <section class="panel welcome">
    <h1>"Backspin " <small>"on the Stairs"</small></h1>
    <p>
      "Juno lives on the top floor. Milo lives in the basement. She's sending him her best rubber marble, and all that you can change is its spin."
    </p>
    <ul>
      <li>
        "Hold " <kbd>"←"</kbd> " or " <kbd>"→"</kbd> ", or a round button, to wind it in midair."
      </li>
      <li>"The next bounce turns that spin into direction. The dots show where."</li>
      <li>"Spin toward a wall to kick up it."</li>
      <li>"Hurry down, or call on the neighbors and bring him their star stickers."</li>
      <li>"For errands, bounce off what a neighbor holds to collect or deliver a note."</li>
    </ul>
    <div class="choices">
      <button class="primary" autofocus on.click={play.start()}>"Send the marble"</button>
      if saved.last_map is not none {
        <button on.click={@is_map_open = true}>"Milo's last map"</button>
      }
    </div>
  </section>
  if @is_map_open and saved.last_map is some(map) {
    <sheets.LastMap map={map} on.close={@is_map_open = false}/>
  }
}
