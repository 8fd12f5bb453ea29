// Where the marble has been.
import json { Json }
import ./plan { Level, Room }

pub type Journal { pub readonly rooms: List<Room>, pub readonly apartments: List<Level> }
  // allow(slow-guard): There are ten apartments, so a long list soon repeats one.
  claim every later in 0..@apartments.size {
    every earlier in 0..later { @apartments[earlier] != @apartments[later] }
  }
  // allow(slow-guard): There are at most 40 rooms, so a long list soon repeats one.
  claim every later in 0..@rooms.size {
    every earlier in 0..later { @rooms[earlier] != @rooms[later] }
  }

pub Journal is Json

pub fn Journal.new() -> Journal { Journal { rooms: [], apartments: [] } }

// A first visit goes on the end of a list, and nothing else changes one, so each is in order of
// entry.
pub spec fn follows(after: Journal, before: Journal, room: Room) -> Bool {
  is_new_apartment = room.part is :front | :back and not before.apartments.has(room.level)
  apartments = if is_new_apartment { before.apartments + [room.level] } else { before.apartments }
  rooms = if before.rooms.has(room) { before.rooms } else { before.rooms + [room] }
  after.apartments == apartments and after.rooms == rooms
}

pub fn Journal.enter(edit self, room: Room) {
  claim follows(self, old self, room)

  if not @rooms.has(room) { @rooms.push(room) }
  if room.is_in_apartment() and not @apartments.has(room.level) { @apartments.push(room.level) }
}

test "an apartment is listed when it's first entered, and not when its door is passed" {
  var journal = Journal()
  journal.enter(Room { level: 1, part: :landing })
  journal.enter(Room { level: 2, part: :landing })
  journal.enter(Room { level: 3, part: :front })
  journal.enter(Room { level: 3, part: :back })
  journal.enter(Room { level: 1, part: :well })
  expect journal.apartments == [3]
  journal.enter(Room { level: 1, part: :back })
  journal.enter(Room { level: 3, part: :front })
  expect journal.apartments == [3, 1] and journal.rooms.size == 6
}
