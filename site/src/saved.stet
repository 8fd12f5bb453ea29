// What's kept in the browser between visits.
import json { Json }
import storage
import ./rules/trip_map { TripMap }

pub data Settings { has_sound: Bool = true, is_slow: Bool = false }
Settings is Json

live stored_settings = storage.slot("settings", Settings {})
pub live settings = @stored_settings.value

pub fn toggle_sound() {
  @stored_settings.change(it => it.has_sound = not it.has_sound)
}

pub fn toggle_slow_motion() { @stored_settings.change(it => it.is_slow = not it.is_slow) }

// The records may come from different trips. Those from before there were errands have none for
// them.
pub data Records { fewest_ticks: Size? = none, most_stickers: Size = 0, most_errands: Size? = none }
Records is Json

live stored_records = storage.slot("records", Records {})
pub live records = @stored_records.value

// This has its own slot, so a map that can't be read or saved takes nothing else with it.
live stored_map = storage.slot<TripMap?>("last_map", none)
pub live last_map = @stored_map.value

pub fn record_delivery(map: TripMap) {
  @stored_records.change(
    it => it.include(map.ticks, map.stickers.size, map.notes?.delivered_count())
  )
  @stored_map.set(copy map)
}

fn Records.include(edit self, ticks: Size, stickers: Size, errands: Size?) {
  @fewest_ticks = min(ticks, @fewest_ticks else ticks)
  @most_stickers = max(stickers, @most_stickers)
  if errands is some(count) { @most_errands = max(count, @most_errands else count) }
}

test "each record keeps the best of any trip" {
  var best = Records {}
  for (ticks, stickers, errands) in [(900, 2, 4), (500, 1, 0), (700, 6, 1), (800, 3, 2)] {
    best.include(ticks, stickers, errands)
  }

  expect best == Records { fewest_ticks: 500, most_stickers: 6, most_errands: 4 }
}

test "a trip with no errands still sets their first record" {
  var best = Records { fewest_ticks: 500, most_stickers: 6 }
  best.include(900, 0, 0)
  expect best == Records { fewest_ticks: 500, most_stickers: 6, most_errands: 0 }
}
