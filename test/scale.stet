// Runs the package at sizes that are too large for its ordinary tests.
import gfxstate { Device, Interned, Interner, Setting }

fn draw(edit state: Interner, number: Int, is_new: Bool) {
  interned = state.intern()
  if interned != Interned { number: u32(number), is_new } {
    panic("configuration {number} came back as {interned}")
  }
}

// Counts to a million in twenty of a hundred settings, and then back down. Then it goes back to
// each number.
fn many_configurations() {
  var device = Device.new(), digits = List<Setting>()
  for _ in 0..20 {
    digit = device.add("digit", max: 1)
    for _ in 0..4 {
      _ = device.add("follower", max: 15, initial: 9, off_when: [digit.equals(0)])
    }

    digits.push(digit)
  }

  var state = Interner.new(device)
  for is_new in [true, false] {
    for step in 0..1_000_000 {
      number = if is_new { step } else { 999_999 - step }
      for bit, digit in digits { state.set(digit, u64((number >> bit) & 1)) }
      draw(edit state, number, is_new)
    }
  }

  for number in 0..1_000_000 {
    state.go_back_to(number)
    draw(edit state, number, is_new: false)
  }
}

// Cuts a long chain nearer and nearer to its head, mends it, and goes back to each cut.
fn many_settings() {
  var device = Device.new()
  var chain: List<Setting> = [device.add("head", max: 1, initial: 1)]
  for previous in 0..99_999 {
    chain.push(device.add("link", max: 1, initial: 1, off_when: [chain[previous].equals(0)]))
  }

  var state = Interner.new(device)
  draw(edit state, 0, is_new: true)
  for cut in 1..=100 {
    state.set(chain[chain.size - cut * 1000], 0)
    draw(edit state, cut, is_new: true)
  }

  for cut in reverse 1..101 {
    state.set(chain[chain.size - cut * 1000], 1)
    draw(edit state, cut - 1, is_new: false)
  }

  for cut in reverse 0..101 {
    state.go_back_to(cut)
    draw(edit state, cut, is_new: false)
  }
}

fn main() {
  many_configurations()
  many_settings()
}
