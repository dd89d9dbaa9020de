// Why a state's settings read back as they were set.

part of state

proof fn sets_one(before: State, after: State, setting: Int, value: u64) {
  require identical(after.layout, before.layout)
  require 0 <= setting < before.slots.size, value <= before.slots[setting].max
  require after.stores_only(before.slots[setting].field, value, before)

  claim after.has_set(setting, value, before)

  place = before.slots[setting].field
  stored = before.effective.stored()
  field.writes_one(before.layout.fields, stored, setting, value)
  prove after.effective.stored()
    == stored.with_item_at(place.word, place.insert(stored[place.word], value))
}

pub proof fn masking_adds_no_bits(state: State) {
  require state.is_packed()

  claim field.has_no_stray_bits(state.layout.fields, state.effective.words)
}
