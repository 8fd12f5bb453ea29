// What's kept in the browser between visits.
import json { Json }
import storage

pub data Settings { has_sound: Bool = true, is_slow: Bool = false }
Settings is Json

live stored_settings = storage.slot("settings", Settings {})
pub live settings = @stored_settings.value

pub fn toggle_sound() {
  @stored_settings.change(it => it.has_sound = not it.has_sound)
}

pub fn toggle_slow_motion() { @stored_settings.change(it => it.is_slow = not it.is_slow) }
