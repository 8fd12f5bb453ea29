// The map of the rooms that the marble has visited.
import ./draw/mail
import ./draw/pen { Point, point }
import ./draw/rooms
import ./draw/stars
import ./rules/errands { Errand, Notes }
import ./rules/homes
import ./rules/journal { Journal }
import ./rules/plan { Room }
import ./rules/resident { Resident }
import ./rules/stickers { Sticker }
import ./rules/vector { Vector }

const every_room =
  List.filled_by(plan.basement + 1, level => plan.rooms_on(level)).flat_map(it => it)

const stairs = List
  .filled_by(plan.basement + 1, level => "{plan.x_at(level, 0)},{plan.floor_y(level)}")
  .join(" ")

const star = stars.corners.map(((x, y)) => "{x.to_fixed(1)},{y.to_fixed(1)}").join(" ")

const arrow = mail.arrow.map(((x, y)) => "{x},{y}").join(" ")

const envelope = envelope_path()

fn envelope_path() -> Text {
  (left, top) = (mail.envelope_corner.x, mail.envelope_corner.y)
  (width, height) = (mail.envelope_width, mail.envelope_height)
  "M{left} {top}h{width}v{height}h{-width}z M{left} {top}L0 {mail.flap_tip}L{-left} {top}"
}

// The rooms alone, with whatever else is to be drawn over them. Its units are centimeters.
pub view Outline(journal: Journal, label: Str, children: view()) {
  <svg class="map" viewBox="-1380 -320 2760 1710" role="img" aria-label={label}>
    <polyline class="stairs" points={stairs}/>
    for index, room in every_room key index {
      area = room.area()
      is_visited = journal.rooms.has(room)
      <rect
        class={if is_visited { "visited" } else { "unvisited" }}
        x={area.left + 5}
        y={area.top}
        width={area.right - area.left - 10}
        height={area.bottom - area.top}
        rx="18"
        fill={if is_visited { rooms.color_of(room) } else { "none" }}
      />
    }
    children()
  </svg>
}

// Who has a note waiting, and who has one coming, wherever they are now.
pub view Marks(notes: Notes, residents: [Resident]) {
  for resident in residents key resident.person {
    marks = notes.marks(resident.person)
    for index, mark in marks key mark {
      x = F64(resident.spot.x()) + 5.5 * mail.offset(index, marks)
      <g
        class={mark.name}
        transform="translate({x.to_fixed(0)} {resident.spot.y() - 140}) scale(5.5)"
      >
        <title>{resident.person.title}</title>
        if mark == :sender { <Envelope/> } else { <polygon points={arrow} fill={mail.green}/> }
      </g>
    }
  }
}

view Envelope() {
  <path d={envelope} fill={mail.manila}/>
}

pub view RouteMap(journal: Journal, line: [Vector], stickers: [Sticker], notes: Notes?) {
  live route = line.map(point).map(it => "{it.x.to_fixed(0)},{it.y.to_fixed(0)}").join(" ")

  <Outline journal={journal} label="A map of every room that the marble visited">
    <polyline class="trail" points={@route}/>
    for sticker in stickers {
      center = point(sticker.position())
      <polygon
        class="star"
        points={star}
        transform="translate({center.x.to_fixed(0)} {center.y.to_fixed(0)}) scale(2.2)"
      />
    }
    for index, room in journal.rooms key index {
      if room.is_in_apartment() {
        area = room.area()
        <text class="room-name" x={(area.left + area.right) / 2} y={area.top + 62}>
          {homes.room_name(room)}
        </text>
      }
    }
    for index, level in journal.apartments key level {
      <g class="order" transform="translate({plan.x_at(level, 120)} {plan.floor_y(level) - 218})">
        <circle r="46"/>
        <text>{index + 1}</text>
      </g>
    }
    for errand in Errand.all {
      if notes?.place(errand) is some(:delivered(at)) {
        <g
          class="delivery"
          transform="translate({point(at).x.to_fixed(0)} {point(at).y.to_fixed(0)}) scale(2.6)"
        >
          <Envelope/>
        </g>
      }
    }
    if line.last() is some(last) {
      <circle class="marble" cx={point(last).x} cy={point(last).y} r="24"/>
    }
  </Outline>
}

pub view Itinerary(journal: Journal) {
  <ol class="itinerary" aria-label="Apartments, in order of entry">
    for level in journal.apartments key level {
      home = homes.homes[level]
      <li><b class="door">{home.number}</b> " {home.tenant.title}"</li>
    }
  </ol>
}
