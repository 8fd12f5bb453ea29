// The ten apartments, from the top of the block to the bottom.
import ./bounce { Material }
import ./furniture { Kind, Piece }
import ./people { Person }
import ./plan { Room }

pub data Interior { name: Text, floor: Material, furniture: List<Piece> }

pub data Home { number: Text, tenant: Person, front: Interior, back: Interior }

pub const homes: List<Home> = [
  Home {
    number: "5A",
    tenant: :juno,
    front: room("Playroom", :wood, [(:rug, 110)]),
    back: room("Juno's room", :wood, [(:chest, 150), (:bed, 325)]),
  },
  Home {
    number: "4B",
    tenant: :bruno,
    front: room("Dining room", :wood, [(:dining_table, 250)]),
    back: room("Kitchen", :tile, [(:stove, 300)]),
  },
  Home {
    number: "4A",
    tenant: :pereira,
    front: room("Parlor", :wood, [(:rug, 130), (:sofa, 290)]),
    back: room("Sewing room", :wood, [(:rug, 240), (:dining_table, 240)]),
  },
  Home {
    number: "3B",
    tenant: :dev,
    front: room("Record room", :wood, [(:speaker, 160), (:speaker, 330)]),
    back: room("Music room", :wood, [(:piano, 240)]),
  },
  Home {
    number: "3A",
    tenant: :lund,
    front: room("Bedroom", :wood, [(:bed, 250)]),
    back: room("Bathroom", :tile, [(:bath, 230)]),
  },
  Home {
    number: "2B",
    tenant: :amara,
    front: room("Trophy room", :wood, [(:rug, 200), (:shelf, 270)]),
    back: room("Gym", :wood, [(:trampoline, 250)]),
  },
  Home {
    number: "2A",
    tenant: :tanaka,
    front: room("Potting room", :tile, [(:dining_table, 240)]),
    back: room("Jungle", :tile, [(:planter, 165), (:planter, 320)]),
  },
  Home {
    number: "1B",
    tenant: :okafor,
    front: room("Library", :wood, [(:books, 170), (:rug, 300)]),
    back: room("Study", :wood, [(:books, 150), (:shelf, 290)]),
  },
  Home {
    number: "1A",
    tenant: :rosa,
    front: room("Workshop", :stone, [(:dining_table, 200), (:chest, 340)]),
    back: room("Laundry", :tile, [(:washer, 170), (:washer, 305)]),
  },
  Home {
    number: "B",
    tenant: :milo,
    front: room("Boiler room", :stone, [(:boiler, 230)]),
    back: room("Milo's den", :wood, [(:rug, 170), (:sofa, 335)]),
  },
]

fn room(name: Str, floor: Material, pieces: [(Kind, Int)]) -> Interior {
  Interior { name, floor, furniture: pieces.map(((kind, at)) => Piece { kind, at }) }
}

pub fn home_of(tenant: Person) -> read Home? { homes.first_where(home => home.tenant == tenant) }

pub fn interior(place: Room) -> read Interior? {
  match place.part {
    :front => homes[place.level].front
    :back => homes[place.level].back
    :landing | :well => none
  }
}

pub fn room_name(place: Room) -> Text {
  interior(place)?.name else if place.part == :well { "Light well" } else { "Stairs" }
}
