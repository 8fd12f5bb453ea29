// The sheets of paper that cover the game: for a pause, for the delivery, and for Milo's last map.
import extra/zoomable { Zoomable }
import widgets/dialog
import ./controls
import ./play
import ./route_map { Itinerary, RouteMap }
import ./rules/errands { Errand, Notes }
import ./rules/homes { homes }
import ./rules/stickers { Sticker }
import ./rules/tricks { Trick }
import ./rules/trip_map { TripMap }
import ./saved
import ./words

pub view Paused() {
  <dialog.Dialog
    class="letter light"
    aria-label="Paused"
    on.close={play.resume()}
    on.keydown={if controls.is_pause_key(event) and not event.repeat { play.resume() }}
  >
    <header>
      <h2>"The trip so far"</h2>
      <button on.click={play.start()}>"Start over"</button>
      <button class="primary" autofocus on.click={play.resume()}>"Keep going"</button>
    </header>
    <Report map={play.trip.map()} is_trip_over={false}/>
  </dialog.Dialog>
}

// A stray click beside this one doesn't put it away, as it does the last map.
pub view Delivered() {
  <dialog.AlertDialog class="letter light" aria-label="Delivered" on.close={play.put_away()}>
    <ForMilo map={play.trip.map()} button="Send another" on.press={play.start()}/>
  </dialog.AlertDialog>
}

pub view LastMap(map: TripMap, on.close) {
  <dialog.Dialog class="letter light" aria-label="Milo's last map" on.close={on.close()}>
    <ForMilo map={map} button="Close" on.press={on.close()}/>
  </dialog.Dialog>
}

view ForMilo(map: TripMap, button: Str, on.press) {
  <header>
    <h2>"For Milo, with love from Juno"</h2>
    <button class="primary" autofocus on.click={on.press()}>{button}</button>
  </header>
  <Report map={map} is_trip_over={true}/>
}

view Report(map: TripMap, is_trip_over: Bool) {
  live rooms = map.journal.rooms.count(room => room.is_in_apartment())

  <div class="report">
    <Zoomable label="Map">
      <RouteMap journal={map.journal} line={map.line} stickers={map.stickers} notes={map.notes}/>
    </Zoomable>
    <div>
      <Itinerary journal={map.journal}/>
      <Tricks done={map.tricks}/>
    </div>
    if map.notes is some(notes) { <Errands notes={notes} is_trip_over={is_trip_over}/> }
    <dl class="figures">
      <div><dt>"Time"</dt><dd>{words.clock(map.ticks)}</dd></div>
      <div><dt>"Rooms"</dt><dd>"{@rooms} of {2 * homes.size}"</dd></div>
      <div><dt>"Stickers"</dt><dd>"{map.stickers.size} of {Sticker.all.size}"</dd></div>
      <div><dt>"Rescued by"</dt><dd>{words.rescuers(map.rescuers)}</dd></div>
      if saved.records.fewest_ticks is some(ticks) {
        <div class="records">
          <dt>"Your records"</dt>
          <dd>
            "{words.clock(ticks)} · {saved.records.most_stickers.with_noun("sticker")}"
            if saved.records.most_errands is some(count) { " · {count.with_noun("errand")}" }
          </dd>
        </div>
      }
    </dl>
  </div>
}

view Errands(notes: Notes, is_trip_over: Bool) {
  <section class="errand-list">
    <h3>"Errands " <b>"{notes.delivered_count()} of {Errand.all.size}"</b></h3>
    <ul>
      for errand in Errand.all {
        place = notes.place(errand)
        <li class.done={place is :delivered(_)}>
          "{errand.from.title} to {errand.to.title}: " <b>{words.progress(place, is_trip_over)}</b>
        </li>
      }
    </ul>
  </section>
}

view Tricks(done: [Trick]) {
  <ul class="tricks" aria-label="Tricks">
    for trick in Trick.all {
      if done.has(trick) {
        <li class="done">"✓ {trick.title}"</li>
      } else {
        <li>"Try a {trick.title.lower_ascii()}"</li>
      }
    }
  </ul>
}
