import storage

live kicks = storage.slot("kicks", true)

pub live wants_kicks = @kicks.value

pub fn set_kicks(is_wanted: Bool) { @kicks.set(is_wanted) }
