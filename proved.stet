// What a driver relies on across several calls, proved on functions that make those calls. Nothing
// runs them, and the package's users can't import them.

import ./core/interner { Interned, Interner }
import ./gfxstate { Setting }

pub type Call = set(Setting, u64) | draw

// A driver that carries on after a refusal.
fn play(edit state: Interner, calls: [Call]) {
  claim (old state).meanings().is_prefix_of(state.meanings())
  claim state.values().size == (old state).values().size
  claim every at, value in state.values() {
    value == (old state).values()[at] or is_set_in(calls, at)
  }

  spec before = state
  for call in calls {
    // No call changes what an earlier number stands for.
    invariant before.meanings().is_prefix_of(state.meanings())

    match call {
      :set(setting, value) => state.set(setting, value) catch _ { continue }
      :draw => _ = state.intern() catch _ { continue }
    }
  }
}

spec fn is_set_in(calls: [Call], position: Int) -> Bool {
  any call in calls { call is :set(setting, _) and setting.position() == position }
}

// A driver never draws with what it prepared for other settings, and never prepares the same ones
// twice, whatever it does between two draws.
pub fn draw_twice(edit state: Interner, between: [Call]) -> (Interned, Interned) {
  spec drawn = (old state).effective_values()

  claim if succeeds {
    (result.0.number == result.1.number) == (state.effective_values() == drawn)
  }

  claim if succeeds and state.effective_values() == drawn { not result.1.is_new }

  first = state.intern()
  play(edit state, between)
  (first, state.intern())
}

// Changing a disabled setting never makes a new configuration, or fails for want of a number.
pub fn change_disabled(edit state: Interner, setting: Setting, value: u64) -> Bool {
  claim succeeds and result

  before = state.intern() catch _ { return true }
  if state.is_enabled(setting) { return true }
  state.set(setting, value) catch _ { return true }
  state.intern() == Interned { number: before.number, is_new: false }
}

// However often a setting goes off and on, it comes back with the value that it was given.
pub fn come_back(edit state: Interner, setting: Setting, value: u64, later: [Call]) -> Bool {
  claim if succeeds and not is_set_in(later, setting.position()) { result }

  state.set(setting, value)
  play(edit state, later)
  not state.is_enabled(setting) or state.effective(setting) == value
}

// What a number stood for at its draw can be read back for good.
pub fn look_back(edit state: Interner, setting: Setting, later: [Call]) -> Bool {
  claim if succeeds { result }

  drawn = state.effective(setting)
  number = state.intern().number
  play(edit state, later)
  state.effective_in(number, setting) == drawn
}

// The hash doesn't depend on an interner's history, or on its conditions or disabled values. So
// it's the one that a new interner would work out from scratch.
pub proof fn hash_has_no_history(left: Interner, right: Interner) {
  require left.maxes() == right.maxes(), left.effective_values() == right.effective_values()

  claim left.hash() == right.hash()

  interner.packs_alike(left, right)
}
