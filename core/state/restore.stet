// Goes back to the configuration in a row.

part of state

// Makes the effective words those of a configuration. The settings that are off there keep their
// stored values.
pub fn State.restore(edit self, row: [u64]) {
  proved require @is_sound() and @can_be_in(row)

  claim @is_sound() and @tracks_changes_from(old self)
  claim @effective_values() == @unpack(row) and @keeps_disabled(old self, row)
  claim never allocates
  claim terminates

  // Each case gets its own copy of the loop, so a device with only tables pays nothing for
  // switches.
  if @layout.switches.is_empty() {
    @restore_controllers(row, has_switches: false)
  } else {
    @restore_controllers(row, has_switches: true)
  }

  spec before = self

  // Nothing more can go on or off, so the rest is copied a word at a time.
  for at, word in row {
    invariant @has_merged(before, row, at) and @tracks_changes_from(before)

    cell = @effective.cells[at]
    @put_and_note(at, (cell.stored & ~cell.enabled) | word, cell.enabled)
  }

  proof merges_row(before, self, row)
}

// Conditions are about earlier settings, so by its turn a controller is on or off as it is in the
// row. One that's off is 0 in both, and so isn't given a value.
//
// Each one's switches are tested just once, in its turn. If each change were followed through, a
// later controller could go on and off once for every earlier one.
inline fn State.restore_controllers(edit self, row: [u64], has_switches: Bool) {
  proved require @is_sound() and @can_be_in(row) and has_switches != @layout.switches.is_empty()

  claim @is_sound() and @has_restored(old self, row, @layout.controllers.size)

  spec start = self
  var at: Size = @skip_ready(row, 0, has_switches)
  while at < @layout.controllers.size {
    invariant @is_steady() and @has_restored(start, row, at)
    decreases start.layout.controllers.size - at

    spec before = self
    setting = @layout.controllers[at]
    proof is_gated_as_row(self, row, at, setting)
    value = @value_in(row, setting)
    if value != @effective_value(setting) { @store_unsettled(setting, value) }
    proof restores_controller(start, before, self, row, at)

    spec written = self
    proof is_gated_as_row(self, row, at, setting)
    if has_switches { @test_switches(setting) }
    proof restores_switches(start, written, self, row, at)
    at = @skip_ready(row, at + 1, has_switches)
  }

  if has_switches { @stale.clear() }  // They've all had their turn.
  proof ends_settled(self, row)
}

// Passes the controllers that have the row's value, and have been tested with it, as most have. In
// its caller's loop, that would take half as long again.
fn State.skip_ready(self, row: [u64], from: Size, has_switches: Bool) -> Size {
  proved require @is_steady() and @can_be_in(row) and @has_controllers_of(row, from)
  proved require from <= @layout.controllers.size and has_switches != @layout.switches.is_empty()

  claim from <= result <= @layout.controllers.size and @has_controllers_of(row, result)

  for at in from..@layout.controllers.size {
    invariant @has_controllers_of(row, at)

    setting = @layout.controllers[at]
    value = @value_in(row, setting)
    if value != @effective_value(setting) { return at }
    if has_switches and value != @tested[setting].value { return at }
    proof skips_controller(self, row, at)
  }

  @layout.controllers.size
}

inline fn State.value_in(self, row: [u64], setting: Size) -> u64 {
  field = @slots[setting].field
  field.extract(row[field.word])
}
