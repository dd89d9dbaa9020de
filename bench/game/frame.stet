// The commands that a driver gets for one frame. Settings are known here by their positions.
import gfxstate { Interned, Interner, Setting }

pub data Change { setting: u32, value: u32 }

// Each draw has the number of changes that come before it.
pub data Frame { changes: List<Change> = [], draws: List<u8> = [] }

// Goes through the draws in order, giving each the changes that come before it.
pub inline fn Frame.for_each_draw<E>(self, draw: fn([Change]) fails E) {
  var next = 0
  for count in @draws {
    draw(@changes[next..next + count])
    next += count
  }
}

// Makes the frame's changes and draws. After each draw, it passes on the answer and the interner.
pub inline fn Frame.replay(
  self,
  edit state: Interner,
  settings: [Setting],
  after_draw: fn(Interned, Interner),
) {
  @for_each_draw(changes => {
    for change in changes { state.set(settings[change.setting], change.value) }
    interned = state.intern()
    after_draw(interned, state)
  })
}
