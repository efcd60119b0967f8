// The player's settings, which outlast a season.
import json { Json }
import storage

data Preferences { shows_meter: Bool = true, has_sound: Bool = false }
Preferences is Json

live saved = storage.slot("preferences", Preferences {})

pub live shows_meter = @saved.value.shows_meter
pub live has_sound = @saved.value.has_sound

pub fn toggle_meter() { @saved.change(it => it.shows_meter = not it.shows_meter) }

pub fn toggle_sound() { @saved.change(it => it.has_sound = not it.has_sound) }
