// A device's current settings, packed, with the running hash of their effective values.

import ./device { Device }
import ./hashed_words { HashedWords }
import ./layout { Layout, Span }

// Which effective words have changed since a mark, including any that have since changed back.
pub type Changes = nothing | one(u32) | two(u32, u32) | many

fn Changes.including(self, word: u32) -> Changes {
  match self {
    :nothing => :one(word)
    :one(first) => if word == first { self } else { :two(min(first, word), max(first, word)) }
    :two(first, second) => if word == first or word == second { self } else { :many }
    :many => :many
  }
}

pub type State {
  pub readonly layout: Layout,
  stored: List<u64>,  // What the caller last set, even in the settings that are disabled.
  disabled: List<u64>,  // The bits of the settings that are disabled.
  pub readonly effective: HashedWords,  // The stored bits that aren't disabled.
  is_holding: List<Bool>,  // For each switch, whether its condition holds.
  blockers: List<Int>,  // For each group, how many switches are holding it off.
  pub readonly changes: Changes = :many,
}

pub fn State.new(device: Device) -> State {
  layout = Layout.new(device)
  var stored = List.filled(layout.word_count, u64(0))
  for index, setting in device.settings {
    field = layout.placements[index].field
    stored[field.word] = field.insert(stored[field.word], setting.initial)
  }

  var state = State {
    effective: HashedWords.new(stored),
    stored,
    disabled: List.filled(layout.word_count, u64(0)),
    is_holding: List.filled(layout.switches.size, false),
    blockers: List.filled(layout.groups.size, 0),
    layout,
  }

  state.settle(Span { start: 0, end: state.layout.switches.size })
  state
}

pub fn State.stored_value(self, setting: Size) -> u64 {
  field = @layout.placements[setting].field
  field.extract(@stored[field.word])
}

pub fn State.effective_value(self, setting: Size) -> u64 {
  field = @layout.placements[setting].field
  field.extract(@effective.words[field.word])
}

pub fn State.is_enabled(self, setting: Size) -> Bool {
  field = @layout.placements[setting].field
  (@disabled[field.word] & field.mask) == 0
}

// Returns false, and changes nothing, if the value is too large for the setting.
pub fn State.set(edit self, setting: Size, value: u64) -> Bool {
  claim result == (value <= @layout.placements[setting].max)
  claim result or identical(self, old self)
  claim @tracks_changes_from(old self)
  claim never allocates

  // However many settings go on or off, only this one's stored bits are written.
  spec field = (old @layout).placements[setting].field
  claim if result {
    @stored.size == old @stored.size and every at, before in old @stored {
      @stored[at] == if at == field.word { field.insert(before, value) } else { before }
    }
  }

  placement = @layout.placements[setting]
  if value > placement.max { return false }

  word = placement.field.word
  @stored[word] = placement.field.insert(@stored[word], value)
  @refresh(word)
  if placement.switches.start < placement.switches.end { @settle(placement.switches) }
  true
}

// Tests some switches again, along with those that they affect in turn. A switch can only affect
// later ones, so a single pass is enough.
fn State.settle(edit self, switches: Span) {
  claim @tracks_changes_from(old self)

  var at = switches.start, end = switches.end
  while at < end {
    field = @layout.switches[at].field
    holds = @layout.switches[at].condition.holds_for(field.extract(@effective.words[field.word]))
    if holds != @is_holding[at] {
      @is_holding[at] = holds
      for member in 0..@layout.switches[at].groups.size {
        @count_blocker(@layout.switches[at].groups[member], if holds { 1 } else { -1 })
      }

      end = max(end, @layout.switches[at].followers_end)
    }

    at += 1
  }
}

fn State.count_blocker(edit self, index: Size, change: Int) {
  claim @tracks_changes_from(old self)

  was_off = @blockers[index] > 0
  @blockers[index] += change
  if was_off == (@blockers[index] > 0) { return }

  group = @layout.groups[index]
  @disabled[group.word] ^= group.mask
  @refresh(group.word)
}

fn State.refresh(edit self, word: Size) {
  claim @tracks_changes_from(old self)

  bits = @stored[word] & ~@disabled[word]
  if bits == @effective.words[word] { return }
  @effective.put(word, bits)
  @changes = @changes.including(u32(word))
}

// Starts counting changes from here.
pub fn State.mark(edit self) { @changes = :nothing }

pub spec fn Changes.covers(self, word: Int) -> Bool {
  match self {
    :nothing => false
    :one(first) => word == first
    :two(first, second) => word == first or word == second
    :many => true
  }
}

// No earlier change has been forgotten, and no new one has been missed.
pub spec fn State.tracks_changes_from(self, before: State) -> Bool {
  @effective.words.size == before.effective.words.size
    and (before.changes is not :many or @changes is :many)
    and every at, word in @effective.words {
      @changes.covers(at) or (not before.changes.covers(at) and word == before.effective.words[at])
    }
}
