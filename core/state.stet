// A device's current settings, packed, with the running hash of their effective values.
//
// This file stores and reads the values. A change can also put other settings on or off, through
// mask tables (state/tables.stet) or switches (state/switches.stet). A state is *settled* when
// every switch has been tested with its controller's effective value, as it always is between
// public calls.

part state/tables, state/switches, state/restore
part proofs/state, proofs/gates, proofs/switches, proofs/tested, proofs/restore

import ./answers { Difference }
import ./changes { Changes }
import ./device { Device }
import ./field { Field }
import ./hashed_words { HashedWords }
import ./kinds { Kind }
import ./layout { Layout }
import ./mask_tables { Linkage, Link }
import ./row_check
import ./span { Span }
import ./worklist { Worklist }

// All that a change usually reads about one setting. Bit n of `quiet` is set only if nothing goes
// on or off when the setting is given a value that leaves n on division by 64.
pub data Slot { field: Field, max: u64, quiet: u64, kind: u8 }
  where max <= u64.max_value() / field.unit

// A larger device's tables would take long to build, and wouldn't stay in the processor's cache.
const max_small_words = 64

pub type State {
  pub readonly layout: Layout,
  pub readonly slots: List<Slot>,
  cursors: List<Cursor>,  // One for each table.
  pub readonly effective: HashedWords,
  tested: List<Tested>,  // One for each setting.
  blockers: List<Int>,   // For each group, how many switches are holding it off.
  stale: Worklist,       // During a change, the settings whose switches have yet to be tested.
  pub readonly changes: Changes = :many,
  is_holding: ProofOnly<List<Bool>>,  // For each switch, whether it's counted in the blockers.
} where every slot in slots { slot.field.word < effective.cells.size }
  claim @layout.fields == field.pack(@layout.device.maxes())
  claim @effective.words.size == field.word_count(@layout.fields)
  claim @slots.size == @layout.fields.size
  claim every setting, slot in @slots {
    slot.field == @layout.fields[setting] and slot.max == @layout.device.settings[setting].max
  }

  claim every method {
    identical(@layout, old @layout) and @effective.cells.size == old @effective.cells.size
  }

  // A small state is never marked, and a large one makes no change without noting it.
  claim if @is_small() { @changes is :many }
  claim if not @is_small() {
    @layout.has_no_linkages() and every slot in @slots { slot.quiet == 0 }
  }

pub fn State.new(device: Device) -> State {
  claim identical(result.layout.device, device) and result.is_sound()
  claim result.changes is :many
  claim every index, setting in device.settings { result.stored_value(index) == setting.initial }

  fields = field.pack(device.maxes())
  word_count = field.word_count(fields)
  is_small = word_count <= max_small_words
  layout = Layout.new(device, fields, has_tables: is_small)
  var stored = List.filled(word_count, u64(0)), slots = List<Slot>()
  for index, setting in device.settings {
    invariant stored.size == word_count and slots.size == index
    invariant every at, slot in slots {
      slot.field == fields[at] and slot.max == device.settings[at].max
    }

    invariant every at, slot in slots { slot.kind == 0 and is_safely_quiet(layout, at, slot) }
    invariant is_small or every slot in slots { slot.quiet == 0 }
    invariant every at in 0..index { fields[at].read(stored) == device.settings[at].initial }
    invariant field.has_no_stray_bits(fields, stored)

    place = fields[index]
    spec before = stored
    stored[place.word] = place.insert(stored[place.word], setting.initial)
    proof field.writes_one(fields, before, index, setting.initial)
    quiet = if is_small and layout.reactions[index].is_inert() { u64.max_value() } else { 0 }
    slots.push(Slot { field: place, max: setting.max, quiet, kind: 0 })
  }

  spec initial = stored

  // Each table starts with its controllers at their first kinds.
  var effective = HashedWords.new(stored), cursors = List<Cursor>()
  blockers = List.filled(layout.groups.size, 0)
  spec kinds = slots.map(slot => slot.kind)
  proof all_open(Gates { layout, cursors, blockers, enabled: effective.enabled() })
  for done, table in layout.tables {
    invariant effective.stored() == initial and cursors.size == done
    invariant every at, cursor in cursors { layout.is_entry(at, kinds, cursor.at, cursor.mask) }
    invariant Gates { layout, cursors, blockers, enabled: effective.enabled() }.agree()

    spec before = Gates { layout, cursors, blockers, enabled: effective.enabled() }
    cursors.push(Cursor { at: table.start, mask: layout.masks[table.start] })
    effective.toggle(table.word, layout.masks[table.start])
    proof opens_table(
      before,
      Gates { layout, cursors, blockers, enabled: effective.enabled() },
      kinds,
    )
  }

  spec planned = layout
  var state = State {
    slots,
    cursors,
    effective,
    tested: List.filled(device.settings.size, Tested {}),
    is_holding: proof_only(List.filled(layout.switches.size, false)),
    blockers,
    stale: Worklist.new(device.settings.size),
    layout,
  }

  proof counts_nothing(state)
  proof starts_untested(state)

  for index, setting in device.settings {
    invariant identical(state.layout, planned) and state.effective.cells.size == word_count
    invariant state.changes is :many and state.is_tracking()
    invariant every at in 0..index { state.has_kind(at) }
    invariant field.has_no_stray_bits(fields, state.effective.stored())
    invariant every at, each in device.settings { state.stored_value(at) == each.initial }

    if state.layout.reactions[index].linkage is not none {
      state.store_and_settle(index, setting.initial)
    }
  }

  spec untested = state
  for index in 0..device.settings.size {
    invariant identical(state, State { ..untested, stale: state.stale })
    invariant every at in 0..index {
      planned.reactions[at].switches.is_empty() or state.stale.has(at)
    }

    if not state.layout.reactions[index].switches.is_empty() { state.stale.add(index) }
  }

  state.settle()
  state
}

pub fn State.is_small(self) -> Bool { @effective.words.size <= max_small_words }

pub fn State.stored_value(self, setting: Size) -> u64 {
  claim setting < @slots.size  // Any other setting panics.

  field = @slots[setting].field
  field.extract(@effective.cells[field.word].stored)
}

pub fn State.effective_value(self, setting: Size) -> u64 {
  claim setting < @slots.size  // Any other setting panics.

  field = @slots[setting].field
  field.extract(@effective.words[field.word])
}

pub fn State.is_enabled(self, setting: Size) -> Bool {
  field = @slots[setting].field
  (@effective.cells[field.word].enabled & field.mask()) != 0
}

// Returns false, and changes nothing, if the value is too large for the setting.
pub inline fn State.set_and_settle(edit self, setting: Size, value: u64) -> Bool {
  proved require @is_sound()

  claim result == (value <= @slots[setting].max)
  claim result or identical(self, old self)
  claim @tracks_changes_from(old self)
  claim never allocates
  claim terminates

  // However many settings go on or off, only this one's stored bits are written.
  spec field = (old @slots)[setting].field
  claim if result { @stores_only(field, value, old self) }
  claim if result { @has_set(setting, value, old self) }
  claim @is_sound()

  slot = @slots[setting]
  if value > slot.max { return false }

  if (slot.quiet >> Int(value % 64)) & 1 == 0 {
    @store_and_settle(setting, value)
  } else {
    word = slot.field.word
    spec before = self
    @effective.store(word, slot.field.insert(@effective.cells[word].stored, value))
    proof sets_one(before, self, setting, value)
    proof stays_settled(before, self, setting, value)
  }

  true
}

// Stores a value that may switch others on or off, or whose change has to be noted. This isn't
// inline, since it would push the usual case's values out of their registers.
fn State.store_and_settle(edit self, setting: Size, value: u64) {
  require setting < @slots.size and value <= @slots[setting].max
  proved require @is_tracking()

  claim @has_written(setting, value, old self)
  claim if (old self).is_settled() { @is_settled() }

  spec before = self
  @store_unsettled(setting, value)
  proof unsettles_followers(before, self, setting, value)
  if @layout.reactions[setting].has_tests() { @follow_switches(setting) }
  proof sets_one(before, self, setting, value)
}

fn State.put_and_note(edit self, word: Size, stored: u64, enabled: u64) {
  if stored & enabled != @effective.words[word] { @changes = @changes.including(u32(word)) }
  @effective.put(word, stored, enabled)
}

// Starts noting changes from here.
pub fn State.mark(edit self) {
  proved require not @is_small()

  @changes = :nothing
}

spec fn State.stores_same_as(self, before: State) -> Bool {
  @effective.cells.size == before.effective.cells.size
    and every at, cell in before.effective.cells { @effective.cells[at].stored == cell.stored }
}

pub spec fn State.stores_only(self, field: Field, value: u64, before: State) -> Bool {
  @effective.cells.size == before.effective.cells.size
    and every at, cell in before.effective.cells {
      @effective.cells[at].stored
        == if at == field.word { field.insert(cell.stored, value) } else { cell.stored }
    }
}

pub spec fn State.values(self) -> [u64] {
  range_list(0, @slots.size).map(setting => @stored_value(setting))
}

pub spec fn State.effective_values(self) -> [u64] { field.unpack(@layout.fields, @effective.words) }

// The setting reads back as it was set, and the others as they were.
pub spec fn State.has_set(self, setting: Int, value: u64, before: State) -> Bool {
  @slots.size == before.slots.size
    and (every other in 0..@slots.size {
      @stored_value(other) == if other == setting { value } else { before.stored_value(other) }
    })
    and (not before.is_packed() or @is_packed())
}

pub spec fn State.is_packed(self) -> Bool {
  field.has_no_stray_bits(@layout.fields, @effective.stored())
}

// The value is stored, its tables have been told, and the other settings' are as they were.
spec fn State.has_written(self, setting: Size, value: u64, before: State) -> Bool {
  setting < before.slots.size
    and @is_tracking()
    and @tracks_changes_from(before)
    and @stores_only(before.slots[setting].field, value, before)
    and @has_set(setting, value, before)
    and @has_kind(setting)
    and every other, slot in @slots { other == setting or slot.kind == before.slots[other].kind }
}

// What's true between calls, though not while a change is being followed through.
pub spec fn State.is_sound(self) -> Bool { @is_steady() and @is_settled() }

// All of that, except that some switches may have yet to be tested.
spec fn State.is_steady(self) -> Bool {
  @is_packed()
    and @is_tracking()
    and every setting, slot in @slots { @stored_value(setting) <= slot.max and @has_kind(setting) }
}

// No earlier change has been forgotten, and no new one has been missed.
pub spec fn State.tracks_changes_from(self, before: State) -> Bool {
  @effective.words.size == before.effective.words.size
    and (before.changes is not :many or @changes is :many)
    and every at, word in @effective.words {
      @changes.covers(at) or (not before.changes.covers(at) and word == before.effective.words[at])
    }
}
