import storage

live kicks = storage.slot("kicks", true)
live sound = storage.slot("sound", true)

pub live wants_kicks = @kicks.value
pub live wants_sound = @sound.value

pub fn set_kicks(is_wanted: Bool) { @kicks.set(is_wanted) }

pub fn set_sound(is_wanted: Bool) { @sound.set(is_wanted) }
