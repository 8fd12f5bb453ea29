// The sheets of paper that cover the game: for a pause, for the delivery, and for Milo's last map.
import extra/zoomable { Zoomable }
import widgets/dialog
import ./controls
import ./play
import ./route_map { Itinerary, RouteMap }
import ./rules/homes { homes }
import ./rules/stickers { Sticker }
import ./rules/tricks { Trick }
import ./rules/trip_map { TripMap }
import ./saved
import ./words

pub view Paused() {
  <dialog.Dialog
    class="letter light"
    aria-label="Paused"
    on.close={play.resume()}
    on.keydown={if controls.is_pause_key(event) and not event.repeat { play.resume() }}
  >
    <header>
      <h2>"The trip so far"</h2>
      <button on.click={play.start()}>"Start over"</button>
      <button class="primary" autofocus on.click={play.resume()}>"Keep going"</button>
    </header>
    <Report map={play.trip.map()}/>
  </dialog.Dialog>
}

pub view Delivered() {
  <dialog.AlertDialog class="letter light" aria-label="Delivered" on.close={play.put_away()}>
    <header>
      <h2>"For Milo, with love from Juno"</h2>
      <button class="primary" autofocus on.click={play.start()}>"Send another"</button>
    </header>
    <Report map={play.trip.map()}/>
  </dialog.AlertDialog>
}

pub view LastMap(map: TripMap, on.close) {
  <dialog.Dialog class="letter light" aria-label="Milo's last map" on.close={on.close()}>
    <header>
      <h2>"For Milo, with love from Juno"</h2>
      <button class="primary" autofocus on.click={on.close()}>"Close"</button>
    </header>
    <Report map={map}/>
  </dialog.Dialog>
}

view Report(map: TripMap) {
  live rooms = map.journal.rooms.count(room => room.is_in_apartment())

  <div class="report">
    <Zoomable label="Map">
      <RouteMap journal={map.journal} line={map.line} stickers={map.stickers}/>
    </Zoomable>
    <div>
      <Itinerary journal={map.journal}/>
      <Tricks done={map.tricks}/>
    </div>
    <dl class="figures">
      <div><dt>"Time"</dt><dd>{words.clock(map.ticks)}</dd></div>
      <div><dt>"Rooms"</dt><dd>"{@rooms} of {2 * homes.size}"</dd></div>
      <div><dt>"Stickers"</dt><dd>"{map.stickers.size} of {Sticker.all.size}"</dd></div>
      <div><dt>"Rescued by"</dt><dd>{words.rescuers(map.rescuers)}</dd></div>
      if saved.records.fewest_ticks is some(ticks) {
        <div class="records">
          <dt>"Your records"</dt>
          <dd>"{words.clock(ticks)} · {saved.records.most_stickers.with_noun("sticker")}"</dd>
        </div>
      }
    </dl>
  </div>
}

view Tricks(done: [Trick]) {
  <ul class="tricks" aria-label="Tricks">
    for trick in Trick.all {
      if done.has(trick) {
        <li class="done">"✓ {trick.title}"</li>
      } else {
        <li>"Try a {trick.title.lower_ascii()}"</li>
      }
    }
  </ul>
}
