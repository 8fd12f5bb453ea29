import ./journal { Journal }
import ./people { Person }
import ./stickers { Sticker }
import ./tricks { Trick }
import ./vector { Vector }

// All that a sheet shows of a trip.
pub data TripMap {
  journal: Journal,
  line: List<Vector>,
  stickers: List<Sticker>,
  tricks: List<Trick>,
  ticks: Size,
  rescuers: List<Person>,
}
