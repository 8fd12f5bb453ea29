// What's laid over the picture during a trip.
import icons { Icon }
import ./controls { WindButton }
import ./draw/pen { point }
import ./play
import ./route_map
import ./rules/errands { Errand }
import ./rules/homes
import ./rules/marble { top_spin }
import ./rules/stickers { Sticker }
import ./saved
import ./words

pub view Whereabouts() {
  live room = play.trip.room()

  <p class="panel whereabouts">
    if @room.is_in_apartment() { <b class="door">{homes.homes[@room.level].number}</b> }
    <span>{homes.room_name(@room)}</span>
  </p>
  <p class="panel way-on">
    if play.trip.way_to_milo() > 0 { "To Milo →" } else { "← To Milo" }
  </p>
  <p class="panel stickers">
    <Icon name={icons.star}/> "{play.trip.stickers.size} of {Sticker.all.size}"
  </p>
}

pub view Errands() {
  live delivered = play.trip.notes.delivered_count()
  live carried = play.trip.notes.carried()

  <section class="panel errands" aria-label="Errands">
    <p><Icon name={icons.mail}/> "{@delivered} of {Errand.all.size}"</p>
    <ul aria-label="Notes on the marble">
      for errand in @carried {
        <li>
          if homes.home_of(errand.to) is some(home) { <b class="door">{home.number}</b> }
          " {errand.to.title}"
          if errand == errands.reply { <small>"Climb the light well"</small> }
        </li>
      }
    </ul>
  </section>
}

pub view SpinControls() {
  live percent = (play.trip.marble.motion.spin * 100 / top_spin).clamp(-100, 100)

  <div class="spin-controls" class.idle={not play.trip.is_in_midair()}>
    <WindButton way={:counterclockwise}/>
    <div
      class="gauge"
      role="meter"
      aria-label="Clockwise spin"
      aria-valuemin="-100"
      aria-valuemax="100"
      aria-valuenow={@percent}
    >
      <i class="counterclockwise" style.width="{max(-@percent, 0) / 2}%"></i>
      <i class="clockwise" style.width="{max(@percent, 0) / 2}%"></i>
    </div>
    <WindButton way={:clockwise}/>
  </div>
}

pub view Progress() {
  live journal = play.trip.journal
  live here = point(play.trip.marble.position)

  <div class="panel progress">
    <route_map.Outline journal={@journal} label="Where the marble is in the block">
      <route_map.Marks notes={play.trip.notes} residents={play.trip.residents}/>
      <circle class="marble" cx={@here.x} cy={@here.y} r="55"/>
    </route_map.Outline>
    <Toolbar/>
  </div>
}

view Toolbar() {
  <div class="toolbar">
    <span role="timer">{words.clock(play.trip.ticks)}</span>
    <Tool
      label="Slow motion"
      aria-pressed={saved.settings.is_slow}
      on.click={saved.toggle_slow_motion()}
    >
      <Icon name={icons.snail}/>
    </Tool>
    <Tool label="Sound" aria-pressed={saved.settings.has_sound} on.click={saved.toggle_sound()}>
      <Icon name={if saved.settings.has_sound { icons.volume_2 } else { icons.volume_x }}/>
    </Tool>
    <Tool label="Pause" data-tip-keys="P" on.click={play.pause()}><Icon name={icons.pause}/></Tool>
  </div>
}

view Tool(label: Str, children: view(), ...button) {
  <button class="ghost icon" aria-label={label} data-tip={label} ...>children()</button>
}

expect Errand.all.filter_map(it => homes.home_of(it.to)?.number)
  == ["3B", "4B", "3A", "1B", "1A", "B"]
