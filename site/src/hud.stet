// What's laid over the picture during a trip.
import ./controls { WindButton }
import ./play
import ./rules/homes
import ./rules/marble { top_spin }

pub view Whereabouts() {
  live room = play.trip.room()

  <p class="panel whereabouts">
    if @room.is_in_apartment() { <b class="door">{homes.homes[@room.level].number}</b> }
    <span>{homes.room_name(@room)}</span>
  </p>
}

pub view SpinControls() {
  live percent = (play.trip.marble.motion.spin * 100 / top_spin).clamp(-100, 100)

  <div class="spin-controls">
    <WindButton way={:counterclockwise}/>
    <div
      class="gauge"
      role="meter"
      aria-label="Clockwise spin"
      aria-valuemin="-100"
      aria-valuemax="100"
      aria-valuenow={@percent}
    >
      <i class="counterclockwise" style.width="{max(-@percent, 0) / 2}%"></i>
      <i class="clockwise" style.width="{max(@percent, 0) / 2}%"></i>
    </div>
    <WindButton way={:clockwise}/>
  </div>
}
