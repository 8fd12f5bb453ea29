import browser
import ./controls
import ./hud
import ./play

view Page() {
  <main
    class="light"
    on.keydown={if play.phase == :playing { controls.press_key(event) }}
    on.keyup={controls.release_key(event)}
  >
    <canvas
      role="img"
      aria-label="An apartment block, cut open to show its rooms and the marble"
      on.mount={await play.animate(element)}
    ></canvas>
    if play.phase == :ready {
      <Welcome/>
    } else {
      <div class="top-left"><hud.Whereabouts/></div>
      <p class="notice" role="status">
        if not play.notice.is_empty() { <span>{play.notice}</span> }
      </p>
      <hud.SpinControls/>
    }
  </main>
}

view Welcome() {
  <section class="panel welcome">
    <h1>"Backspin " <small>"on the Stairs"</small></h1>
    <p>
      "Juno lives on the top floor. Milo lives in the basement. She's sending him her best rubber marble, and all that you can change is its spin."
    </p>
    <ul>
      <li>
        "Hold " <kbd>"←"</kbd> " or " <kbd>"→"</kbd> ", or a round button, to wind it in midair."
      </li>
      <li>"The next bounce turns that spin into direction."</li>
      <li>"Spin toward a wall to kick up it."</li>
    </ul>
    <button class="primary" autofocus on.click={play.start()}>"Send the marble"</button>
  </section>
}
