// Keeps each mask table at the entry for its controllers' kinds.

part of state

// A table's current entry, and its position in the layout's masks.
type Cursor { at: Int, mask: u64 }

// Moves one digit of the index, and returns the bits that go on or off.
inline fn Cursor.turn(edit self, link: Link, step: Int, masks: [u64]) -> u64 {
  before = @mask
  @at += step * link.stride
  @mask = masks[@at]
  before ^ @mask
}

// Stores a value and turns its tables, but tests no switch. The caller has to do that.
inline fn State.store_unsettled(edit self, setting: Size, value: u64) {
  proved require setting < @slots.size and value <= @slots[setting].max and @is_tracking()

  claim @has_written(setting, value, old self)
  claim @is_holding == old @is_holding and @blockers == old @blockers

  spec before = self
  field = @slots[setting].field
  cell = @effective.cells[field.word]
  stored = field.insert(cell.stored, value)
  linkage = @layout.reactions[setting].linkage else {
    @put_and_note(field.word, stored, cell.enabled)
    prove @effective.enabled() == before.effective.enabled()
    proof sets_one(before, self, setting, value)
    return
  }

  edit slot = @slots[setting]
  kind = linkage.kinds.get(value)
  step = Int(kind.number) - slot.kind
  (slot.quiet, slot.kind) = (kind.quiet, kind.number)

  spec turn = Turn { layout: @layout, setting, linkage, from: before.kinds(), kind: kind.number }
  proof starts_turn(before, turn, value, kind)

  var enabled = cell.enabled
  if linkage.own is some(own) {
    enabled ^= @cursors[own.table].turn(own, step, @layout.masks)
  }

  @effective.put(field.word, stored, enabled)
  proof turns_own(turn, before.gates(), @gates())

  // A value of the same kind leaves every entry as it is.
  if step == 0 {
    proof stays_put(turn, @gates())
  } else {
    spec written = @effective.stored()
    for done, link in linkage.links {
      invariant @effective.stored() == written and turn.has_reached(@gates(), done)

      spec earlier = @gates()
      @effective.toggle(link.word, @cursors[link.table].turn(link, step, @layout.masks))

      // Without these two steps, the proof takes a minute.
      prove link.is_for(setting, @layout.tables, @layout.strides)
      prove @gates()
        .is_toggled(earlier, link.word, earlier.mask(link.table) ^ @gates().mask(link.table))
      proof turns_link(turn, earlier, @gates(), done)
    }
  }

  prove @kinds() == turn.to()
  proof ends_turn(turn, @gates())
  proof sets_one(before, self, setting, value)
}
