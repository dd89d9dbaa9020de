// What tests and scripts expect of a draw.
import gfxstate { Interned, Interner }

pub fn fresh(number: Int) -> Interned { Interned { number: u32(number), is_new: true } }
pub fn known(number: Int) -> Interned { Interned { number: u32(number), is_new: false } }

// Draws, and panics at any other answer. It's for scripts, which can't use `expect`.
pub fn check_draw(edit state: Interner, expected: Interned) {
  interned = state.intern()
  if interned != expected { panic("a draw gave {interned}, and not {expected}") }
}
