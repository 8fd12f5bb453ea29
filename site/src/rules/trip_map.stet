import json { Json }
import ./errands { Notes }
import ./journal { Journal }
import ./people { Person }
import ./stickers { Sticker }
import ./tricks { Trick }
import ./vector { Vector }

// All that a sheet shows of a trip. Only `notes` has a default, so part of a map is never read as
// one.
pub data TripMap {
  journal: Journal,
  line: List<Vector>,
  stickers: List<Sticker>,
  tricks: List<Trick>,
  ticks: Size,
  rescuers: List<Person>,
  // A map from before there were errands has none.
  notes: Notes? = none,
} where Set.of(stickers).size == stickers.size

TripMap is Json

// A map that's been kept reads back as just what it was.
pub proof fn reads_back(map: TripMap) { claim json.try_decode<TripMap>(json.encode(map)) == map }
