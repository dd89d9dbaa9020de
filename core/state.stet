// A device's current settings, packed, with the running hash of their effective values.

import ./device { Device }
import ./field { Field }
import ./hashed_words { HashedWords }
import ./layout { Layout, Span }

// Which effective words have changed since a mark, including any that have since changed back.
pub type Changes = nothing | one(u32) | two(u32, u32) | many

fn Changes.including(self, word: u32) -> Changes {
  match self {
    :nothing => :one(word)
    :one(first) => if word == first { self } else { :two(min(first, word), max(first, word)) }
    :two(first, second) => if word == first or word == second { self } else { :many }
    :many => :many
  }
}

// All that `set` usually reads about one setting. Bit n of `quiet` is set only if nothing goes on
// or off when the setting is given a value that leaves n on division by 64.
pub data Slot { field: Field, max: u64, quiet: u64, kind: u8 }

// A larger device's tables would take long to build, and wouldn't stay in the processor's cache.
const max_small_words = 32

pub type State {
  layout: Layout,
  pub readonly slots: List<Slot>,
  cursors: List<Int>,  // For each table, the position of its current entry in the layout's masks.
  stored: List<u64>,  // What the caller last set, even in the settings that are disabled.
  disabled: List<u64>,  // The bits of the settings that are disabled.
  pub readonly effective: HashedWords,  // The stored bits that aren't disabled.
  is_holding: List<Bool>,  // For each switch, whether its condition holds.
  blockers: List<Int>,  // For each group, how many switches are holding it off.
  pub readonly changes: Changes = :many,
}

pub fn State.new(device: Device) -> State {
  fields = field.pack(device.settings.map(setting => setting.max))
  word_count = field.word_count(fields)
  layout = Layout.new(device, fields, has_tables: word_count <= max_small_words)
  var stored = List.filled(word_count, u64(0)), slots = List<Slot>()
  var cursors: List<Int> = layout.tables.map(table => table.start)
  for index, setting in device.settings {
    place = fields[index]
    stored[place.word] = place.insert(stored[place.word], setting.initial)
    reaction = layout.reactions[index]
    var slot = Slot { field: place, max: setting.max, quiet: 0, kind: 0 }
    if reaction.control is some(control) {
      kind = control.kind_of(setting.initial, setting.max)
      (slot.quiet, slot.kind) = (kind.quiet, kind.number)
      for link in control.links { cursors[link.table] += Int(kind.number) * link.stride }
    } else if reaction.switches.start == reaction.switches.end {
      slot.quiet = u64.max_value()
    }

    slots.push(slot)
  }

  var disabled = List.filled(word_count, u64(0))
  for at, table in layout.tables { disabled[table.word] |= layout.masks[cursors[at]] }

  var state = State {
    slots,
    cursors,
    effective: HashedWords.new(List.filled_by(word_count, at => stored[at] & ~disabled[at])),
    stored,
    disabled,
    is_holding: List.filled(layout.switches.size, false),
    blockers: List.filled(layout.groups.size, 0),
    layout,
  }

  state.settle(Span { start: 0, end: state.layout.switches.size })
  state
}

pub fn State.is_small(self) -> Bool { @effective.words.size <= max_small_words }

pub fn State.stored_value(self, setting: Size) -> u64 {
  field = @slots[setting].field
  field.extract(@stored[field.word])
}

pub fn State.effective_value(self, setting: Size) -> u64 {
  field = @slots[setting].field
  field.extract(@effective.words[field.word])
}

pub fn State.is_enabled(self, setting: Size) -> Bool {
  field = @slots[setting].field
  (@disabled[field.word] & field.mask) == 0
}

// Returns false, and changes nothing, if the value is too large for the setting.
pub fn State.set(edit self, setting: Size, value: u64) -> Bool {
  tested claim result == (value <= @slots[setting].max)
  tested claim result or identical(self, old self)
  tested claim @tracks_changes_from(old self)
  claim never allocates

  // However many settings go on or off, only this one's stored bits are written.
  spec field = (old @slots)[setting].field
  tested claim if result {
    @stored.size == old @stored.size and every at, before in old @stored {
      @stored[at] == if at == field.word { field.insert(before, value) } else { before }
    }
  }

  slot = @slots[setting]
  if value > slot.max { return false }

  word = slot.field.word
  @stored[word] = slot.field.insert(@stored[word], value)
  @refresh(word)
  if (slot.quiet >> Int(value % 64)) & 1 == 0 { @react(setting, value) }
  true
}

// Switches others on and off, for a setting that has just been given this value.
fn State.react(edit self, setting: Size, value: u64) {
  tested claim @tracks_changes_from(old self)

  if @layout.reactions[setting].control is some(control) {
    edit slot = @slots[setting]
    kind = control.kind_of(value, slot.max)
    step = Int(kind.number) - slot.kind
    (slot.quiet, slot.kind) = (kind.quiet, kind.number)
    for link in control.links {
      edit cursor = @cursors[link.table]
      before = @layout.masks[cursor]
      cursor += step * link.stride
      @disabled[link.word] ^= before ^ @layout.masks[cursor]
      put(edit @effective, edit @changes, link.word, @stored[link.word] & ~@disabled[link.word])
    }
  }

  switches = @layout.reactions[setting].switches
  if switches.start < switches.end { @settle(switches) }
}

// Tests some switches again, along with those that they affect in turn. A switch can only affect
// later ones, so a single pass is enough.
fn State.settle(edit self, switches: Span) {
  tested claim @tracks_changes_from(old self)

  var at = switches.start, end = switches.end
  while at < end {
    field = @layout.switches[at].field
    holds = @layout.switches[at].condition.holds_for(field.extract(@effective.words[field.word]))
    if holds != @is_holding[at] {
      @is_holding[at] = holds
      for member in 0..@layout.switches[at].groups.size {
        @count_blocker(@layout.switches[at].groups[member], if holds { 1 } else { -1 })
      }

      end = max(end, @layout.switches[at].followers_end)
    }

    at += 1
  }
}

fn State.count_blocker(edit self, index: Size, change: Int) {
  tested claim @tracks_changes_from(old self)

  was_off = @blockers[index] > 0
  @blockers[index] += change
  if was_off == (@blockers[index] > 0) { return }

  group = @layout.groups[index]
  @disabled[group.word] ^= group.mask
  @refresh(group.word)
}

fn State.refresh(edit self, word: Size) {
  tested claim @tracks_changes_from(old self)

  put(edit @effective, edit @changes, word, @stored[word] & ~@disabled[word])
}

fn put(edit effective: HashedWords, edit changes: Changes, word: Size, bits: u64) {
  if bits == effective.words[word] { return }
  effective.put(word, bits)
  changes = changes.including(u32(word))
}

// Starts counting changes from here.
pub fn State.mark(edit self) { @changes = :nothing }

pub spec fn Changes.covers(self, word: Int) -> Bool {
  match self {
    :nothing => false
    :one(first) => word == first
    :two(first, second) => word == first or word == second
    :many => true
  }
}

// No earlier change has been forgotten, and no new one has been missed.
pub spec fn State.tracks_changes_from(self, before: State) -> Bool {
  @effective.words.size == before.effective.words.size
    and (before.changes is not :many or @changes is :many)
    and every at, word in @effective.words {
      @changes.covers(at) or (not before.changes.covers(at) and word == before.effective.words[at])
    }
}
