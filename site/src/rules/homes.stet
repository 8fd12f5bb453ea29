// The ten apartments, from the top of the block to the bottom.
import ./bounce { Material }
import ./plan { Room }

pub data Interior { name: Text, floor: Material }

pub data Home { number: Text, front: Interior, back: Interior }

pub const homes: List<Home> = [
  Home { number: "5A", front: room("Playroom", :wood), back: room("Juno's room", :wood) },
  Home { number: "4B", front: room("Dining room", :wood), back: room("Kitchen", :tile) },
  Home { number: "4A", front: room("Parlor", :wood), back: room("Sewing room", :wood) },
  Home { number: "3B", front: room("Record room", :wood), back: room("Music room", :wood) },
  Home { number: "3A", front: room("Bedroom", :wood), back: room("Bathroom", :tile) },
  Home { number: "2B", front: room("Trophy room", :wood), back: room("Gym", :wood) },
  Home { number: "2A", front: room("Potting room", :tile), back: room("Jungle", :tile) },
  Home { number: "1B", front: room("Library", :wood), back: room("Study", :wood) },
  Home { number: "1A", front: room("Workshop", :stone), back: room("Laundry", :tile) },
  Home { number: "B", front: room("Boiler room", :stone), back: room("Milo's den", :wood) },
]

fn room(name: Str, floor: Material) -> Interior { Interior { name, floor } }

pub fn interior(place: Room) -> read Interior? {
  match place.part {
    :front => homes[place.level].front
    :back => homes[place.level].back
    :landing | :well => none
  }
}

pub fn room_name(place: Room) -> Text {
  interior(place)?.name else if place.part == :well { "Light well" } else { "Stairs" }
}
