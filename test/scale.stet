// Runs the package at sizes that are too large for its ordinary tests.
import gfxstate { Device, Interner, Setting }
import /support/draws { check_draw, fresh, known }

// Counts to a million in twenty of a hundred settings, and then back down. Then it goes back to
// each number.
fn many_configurations() {
  var device = Device.new(), digits = List<Setting>()
  for _ in 0..20 {
    digit = device.add("digit", max: 1)
    for _ in 0..4 {
      _ = device.add("follower", max: 15, initial: 9, off_when: [digit.equals(0)])
    }

    digits.push(digit)
  }

  var state = Interner.new(device)
  for is_new in [true, false] {
    for step in 0..1_000_000 {
      number = if is_new { step } else { 999_999 - step }
      for bit, digit in digits { state.set(digit, u64((number >> bit) & 1)) }
      check_draw(edit state, if is_new { fresh(number) } else { known(number) })
    }
  }

  for number in 0..1_000_000 {
    state.go_back_to(number)
    check_draw(edit state, known(number))
  }
}

// Cuts a long chain nearer and nearer to its head, mends it, and goes back to each cut.
fn many_settings() {
  var device = Device.new()
  var chain: List<Setting> = [device.add("head", max: 1, initial: 1)]
  for previous in 0..99_999 {
    chain.push(device.add("link", max: 1, initial: 1, off_when: [chain[previous].equals(0)]))
  }

  var state = Interner.new(device)
  check_draw(edit state, fresh(0))
  for cut in 1..=100 {
    state.set(chain[chain.size - cut * 1000], 0)
    check_draw(edit state, fresh(cut))
  }

  for cut in reverse 1..101 {
    state.set(chain[chain.size - cut * 1000], 1)
    check_draw(edit state, known(cut - 1))
  }

  for cut in reverse 0..101 {
    state.go_back_to(cut)
    check_draw(edit state, known(cut))
  }
}

fn main() {
  many_configurations()
  many_settings()
}
