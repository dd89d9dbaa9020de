// What a driver relies on across several calls, proved on functions that make those calls. Nothing
// runs them, and the package's users can't import them.

import ./core/interner { Interned, Interner, Loaded }
import ./core/piece
import ./gfxstate { Device, Setting }

pub type Call = set(Setting, u64) | go_back(Int) | draw

// A driver that carries on after a refusal.
fn play(edit state: Interner, calls: [Call]) {
  claim (old state).meanings().is_prefix_of(state.meanings())
  claim state.has_grown_from(old state)
  claim state.values().size == (old state).values().size
  claim every at, value in state.values() {
    value == (old state).values()[at] or is_set_in(calls, at, state)
  }

  spec before = state
  for call in calls {
    // No call changes what an earlier number stands for.
    invariant before.meanings().is_prefix_of(state.meanings())
    invariant state.has_grown_from(before)

    match call {
      :set(setting, value) => state.set(setting, value) catch _ { continue }
      :go_back(number) => state.go_back_to(number) catch _ { continue }
      :draw => _ = state.intern() catch _ { continue }
    }
  }
}

// Some call gives the setting a value, by setting it or by going back to a number where it's on.
spec fn is_set_in(calls: [Call], position: Int, state: Interner) -> Bool {
  any call in calls {
    match call {
      :set(setting, _) => setting.position() == position
      :go_back(number) => state.is_on_in(number, position)
      :draw => false
    }
  }
}

// A driver never draws with what it prepared for other settings, and never prepares the same ones
// twice, whatever it does between two draws.
pub fn draw_twice(edit state: Interner, between: [Call]) -> (Interned, Interned) {
  spec drawn = (old state).effective_values()

  claim if succeeds {
    (result.0.number == result.1.number) == (state.effective_values() == drawn)
  }

  claim if succeeds and state.effective_values() == drawn { not result.1.is_new }

  first = state.intern()
  play(edit state, between)
  (first, state.intern())
}

// Changing a disabled setting never makes a new configuration, or fails for want of a number.
pub fn change_disabled(edit state: Interner, setting: Setting, value: u64) -> Bool {
  claim succeeds and result

  before = state.intern() catch _ { return true }
  if state.is_enabled(setting) { return true }
  state.set(setting, value) catch _ { return true }
  state.intern() == Interned { number: before.number, is_new: false }
}

// However often a setting goes off and on, it comes back with the value that it was given.
pub fn come_back(edit state: Interner, setting: Setting, value: u64, later: [Call]) -> Bool {
  claim if succeeds and not is_set_in(later, setting.position(), state) { result }

  state.set(setting, value)
  play(edit state, later)
  not state.is_enabled(setting) or state.effective(setting) == value
}

// What a number stood for at its draw can be read back for good.
pub fn look_back(edit state: Interner, setting: Setting, later: [Call]) -> Bool {
  claim if succeeds { result }

  drawn = state.effective(setting)
  number = state.intern().number
  play(edit state, later)
  state.effective_in(number, setting) == drawn
}

// Any number below the size can be gone back to. Each setting then has the value that the number
// reads back, and a draw gives that number, even in a full table.
pub fn go_back_and_draw(edit state: Interner, number: u32, setting: Setting) -> Bool {
  claim succeeds == (number < old state.size())
  claim if succeeds { result }
  claim state.meanings() == (old state).meanings()

  state.go_back_to(number)
  state.effective(setting) == state.effective_in(number, setting)
    and state.intern() == Interned { number, is_new: false }
}

// Whatever a driver does after a draw, going back undoes it, as far as the next draw can tell.
pub fn interrupt(edit state: Interner, later: [Call]) -> Bool {
  claim succeeds and result

  number = (state.intern() catch _ { return true }).number
  play(edit state, later)
  state.go_back_to(number)
  state.intern() == Interned { number, is_new: false }
}

// The hash doesn't depend on an interner's history, or on its conditions or disabled values. So
// it's the one that a new interner would work out from scratch.
pub proof fn hash_has_no_history(left: Interner, right: Interner) {
  require left.maxes() == right.maxes(), left.effective_values() == right.effective_values()

  claim left.hash() == right.hash()

  interner.packs_alike(left, right)
}

// After some calls, a driver appends a piece to its file, or else replaces the file with one piece.
pub data Stretch { calls: List<Call>, is_rewritten: Bool }

// A driver's run. It loads whatever bytes it finds, cuts them to what was used, and then plays and
// saves. Returns its interner and its file.
fn run(device: Device, found: [u8], stretches: [Stretch]) -> (Interner, List<u8>) {
  claim succeeds and result.0.is_for(device) and result.0.is_saved_in(result.1, result.0.size())

  loaded = Interner.load(device, found)
  var file = copy found[..loaded.used], state = take loaded.interner
  for stretch in stretches {
    // The file always has all that the interner does.
    invariant state.is_saved_in(file, state.size())

    saved = state.size()
    spec before = state
    play(edit state, stretch.calls)
    proof interner.stays_saved(before, state, file)
    if stretch.is_rewritten {
      prove state.is_saved_in([], 0)
      file = state.save()
    } else {
      file.extend(state.save(saved))
    }
  }

  (state, file)
}

// However a table was split into pieces, the next run loads all of it, and each number stands for
// what it did. Whatever follows the pieces in the file can't change that.
pub fn relaunch(
  device: Device,
  found: [u8],
  stretches: [Stretch],
  later: Device,
  rest: [u8],
) -> (Interner, Loaded) {
  proved require device.is_like(later)

  claim succeeds and result.0.meanings().is_prefix_of(result.1.interner.meanings())
  claim if succeeds and rest.is_empty() {
    result.1.reason == :complete and result.1.interner.meanings() == result.0.meanings()
  }

  (state, file) = run(device, found, stretches)
  loaded = Interner.load(later, copy file + rest)
  proof interner.reloads(state, file, rest, loaded)
  (state, loaded)
}

pub type Damage = cut(size: Size) | change(at: Size, byte: u8, rest: List<u8>)

// If the next piece is cut short or has a byte changed, loading says so, and keeps just what came
// before it. That holds whichever interner saved the piece, and from whichever number.
pub fn crash(
  device: Device,
  found: [u8],
  stretches: [Stretch],
  other: Interner,
  from: Int,
  damage: Damage,
) -> ProofOnly<Bool> {
  claim succeeds and result

  var bad = other.save(from) catch _ { return proof_only(true) }
  spec good = bad
  match damage {
    :cut(size) => {
      if not 0 < size < bad.size { return proof_only(true) }
      bad.truncate(size)
      proof piece.shows_cut(good, size)
    }
    :change(at, byte, rest) => {
      if at >= bad.size or bad[at] == byte { return proof_only(true) }
      bad.extend(rest)
      bad[at] = byte
      proof piece.ignores_rest(good, rest)
      proof piece.shows_change(good + rest, at, byte)
    }
  }

  (state, file) = run(device, found, stretches)
  loaded = Interner.load(device, copy file + bad[..])
  proof interner.reloads(state, file, bad, loaded)
  proof_only(
    loaded.reason == :damaged
      and loaded.used == file.size
      and loaded.interner.meanings() == state.meanings()
  )
}
