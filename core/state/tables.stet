// Keeps each mask table at the entry for its controllers' kinds.

part of state

// A table's current entry, and its position in the layout's masks.
type Cursor { at: Int, mask: u64 }

// Moves one digit of the index, and returns the bits that go on or off.
inline fn Cursor.turn(edit self, link: Link, step: Int, masks: [u64]) -> u64 {
  before = @mask
  @at += step * link.stride
  @mask = masks[@at]
  before ^ @mask
}
