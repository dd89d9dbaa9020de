// The calls that a driver makes as it changes settings and draws.

import ./device { Device, OutOfRange, Setting }
import ./flat_table { FlatTable, Full }
import ./state { State }

// Numbers count up from 0 in the order that configurations are first interned, so they can index a
// list of whatever the driver prepares.
pub data Interned { number: u32, is_new: Bool }

// A device's current settings, and every configuration of them that has been interned.
pub type Interner { device: Device, state: State, configurations: FlatTable }

// Starts with each setting at its initial value, and nothing interned. Settings that are added to
// the device later aren't part of this interner.
pub fn Interner.new(take device: Device) -> Interner {
  state = State.new(device)
  Interner { device, configurations: FlatTable.new(state.layout.word_count), state }
}

// Changes one setting. If it's disabled, the value is kept for when it's enabled.
pub fn Interner.set(edit self, setting: Setting, value: u64) fails OutOfRange {
  if not @state.set(setting.index, value) {
    fail @device.settings[setting.index].out_of_range(value)
  }
}

// Returns the number of the current effective settings, giving them the next one if they're new.
pub fn Interner.intern(edit self) -> Interned fails Full {
  if @configurations.find(@state.effective.words, @hash()) is some(number) {
    return Interned { number, is_new: false }
  }

  Interned { number: @configurations.add(@state.effective.words, @hash()), is_new: true }
}

// The last value that a setting was given, even if it's disabled.
pub fn Interner.get(self, setting: Setting) -> u64 { @state.stored_value(setting.index) }

pub fn Interner.is_enabled(self, setting: Setting) -> Bool { @state.is_enabled(setting.index) }

// A setting's value if it's enabled, and 0 if it isn't.
pub fn Interner.effective(self, setting: Setting) -> u64 { @state.effective_value(setting.index) }

// A setting's effective value in a configuration that was interned earlier.
pub fn Interner.effective_in(self, number: u32, setting: Setting) -> u64 {
  require number < @size()

  field = @state.layout.placements[setting.index].field
  field.extract(@configurations.row(number)[field.word])
}

// How many configurations have been interned.
pub fn Interner.size(self) -> Size { @configurations.size }

// The running hash of the effective values. Different configurations can share one.
pub fn Interner.hash(self) -> u64 { @state.effective.hash }
