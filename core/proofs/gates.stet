// Why the enabled bits always match the tables' cursors and the groups' counts.

part of state

// The parts of a state that decide which settings are enabled.
spec data Gates { layout: Layout, cursors: List<Cursor>, blockers: List<Int>, enabled: List<u64> }

spec fn State.gates(self) -> Gates {
  Gates { layout: @layout, cursors: @cursors, blockers: @blockers, enabled: @effective.enabled() }
}

spec fn State.kinds(self) -> [u8] { @slots.map(slot => slot.kind) }

spec fn Gates.mask(self, table: Int) -> u64 { @cursors.get(table)?.mask else 0 }
spec fn Gates.is_held(self, group: Int) -> Bool { (@blockers.get(group) else 0) > 0 }

spec fn Gates.is_blocked(self, setting: Int) -> Bool {
  place = @layout.fields.get(setting) else return false
  @mask(@layout.guide.table(setting)) & place.mask() != 0 or @is_held(@layout.wiring.group(setting))
}

spec fn Gates.agree(self) -> Bool {
  opaque

  every setting, place in @layout.fields {
    @enabled.get(place.word) is some(bits) and place.is_filled(bits, not @is_blocked(setting))
  }
}

// The cursors are at the entries for the slots' kinds, the counts are those of the switches as they
// were last tested, and the enabled bits follow from both.
spec fn State.is_tracking(self) -> Bool {
  @layout.guide.is_choice(@kinds())
    and @cursors.size == @layout.tables.size
    and (every table, cursor in @cursors {
      @layout.is_entry(table, @kinds(), cursor.at, cursor.mask)
    })
    and @is_counting()
    and are_tested(@layout, @tested, @is_holding)
    and every setting, slot in @slots { is_safely_quiet(@layout, setting, slot) }
}

// This much is true even partway through testing a setting's switches.
spec fn State.is_counting(self) -> Bool { @counts_agree() and @gates().agree() }

spec fn State.counts_agree(self) -> Bool {
  @is_holding.size == @layout.switches.size
    and @blockers.size == @layout.groups.size
    and every group, count in @blockers {
      count == tally(@layout, @is_holding, group, @is_holding.size)
    }
}

// How many times the first count switches are holding a group off.
spec fn tally(planned: Layout, is_holding: [Bool], group: Int, count: Int) -> Int {
  switch = planned.switches.get(count - 1) else return 0
  tally(planned, is_holding, group, count - 1)
    + if is_holding.get(count - 1) == true { switch.groups.count(held => held == group) } else { 0 }
}

spec fn State.has_counted(self, before: State, groups: [Size], change: Int) -> Bool {
  @blockers.size == before.blockers.size and every group, count in @blockers {
    count == before.blockers[group] + change * groups.count(held => held == group)
  }
}

spec fn is_safely_quiet(planned: Layout, setting: Int, slot: Slot) -> Bool {
  reaction = planned.reactions.get(setting) else return false
  if slot.quiet == 0 { return true }
  if reaction.linkage is none { return not reaction.has_tests() }
  planned.guide.sorting(setting).is_quiet_for(slot.quiet, slot.kind)
}

// One word's enabled bits are toggled, and the layout is the same.
spec fn Gates.is_toggled(self, before: Gates, word: Int, bits: u64) -> Bool {
  identical(@layout, before.layout)
    and 0 <= word < before.enabled.size
    and @enabled == before.enabled.with_item_at(word, before.enabled[word] ^ bits)
}

// One cursor has moved, and the bits that differ between its two masks are toggled.
spec fn Gates.is_turned(self, before: Gates, table: Int) -> Bool {
  0 <= table < @layout.tables.size
    and @is_toggled(before, @layout.tables[table].word, before.mask(table) ^ @mask(table))
    and @blockers == before.blockers
}

proof fn toggles(before: Gates, after: Gates, word: Int, bits: u64) {
  require before.agree(), after.is_toggled(before, word, bits)
  require every setting, place in before.layout.fields {
    is_changed = before.is_blocked(setting) != after.is_blocked(setting)
    if place.word == word { place.is_filled(bits, is_changed) } else { not is_changed }
  }

  claim after.agree()

  prove every setting, place in before.layout.fields {
    place.word != word
      or place.is_filled(before.enabled[word] ^ bits, not after.is_blocked(setting))
  } by {
    field.toggles_field(place, before.enabled[word], bits)
  }
}

proof fn turns_table(before: Gates, after: Gates, table: Int) {
  require before.agree(), after.is_turned(before, table)
  require every other: Int { other == table or after.mask(other) == before.mask(other) }
  require before.layout.is_owned(before.mask(table), table),
    before.layout.is_owned(after.mask(table), table)

  claim after.agree()

  word = before.layout.tables[table].word
  bits = before.mask(table) ^ after.mask(table)
  prove every setting, place in before.layout.fields {
    is_changed = before.is_blocked(setting) != after.is_blocked(setting)
    if place.word == word { place.is_filled(bits, is_changed) } else { not is_changed }
  } by {
    layout.has_owner(before.layout, setting)
    field.toggles_field(place, before.mask(table), after.mask(table))
  }

  toggles(before, after, word, bits)
}

spec fn Gates.differs_in_group(self, before: Gates, group: Int) -> Bool {
  identical(@layout, before.layout)
    and @cursors == before.cursors
    and @blockers.size == before.blockers.size
    and every other, count in @blockers { other == group or count == before.blockers[other] }
}

proof fn toggles_group(before: Gates, after: Gates, group: Int) {
  require before.agree(),
    after.differs_in_group(before, group),
    0 <= group < before.layout.groups.size
  require after.is_held(group) != before.is_held(group)

  spec word = before.layout.groups[group].word
  spec bits = before.layout.groups[group].mask

  require after.is_toggled(before, word, bits)

  claim after.agree()

  toggles(before, after, word, bits)
}

proof fn all_open(gates: Gates) {
  require gates.cursors.is_empty(), every count in gates.blockers { count == 0 }
  require every place in gates.layout.fields { gates.enabled.get(place.word) == u64.max_value() }

  claim gates.agree()
}

proof fn opens_table(before: Gates, after: Gates, kinds: List<u8>) {
  spec table = before.cursors.size

  require before.agree(), after.is_turned(before, table)
  require kinds.size == before.layout.fields.size, every kind in kinds { kind == 0 }
  require after.cursors.size == table + 1, before.cursors.is_prefix_of(after.cursors)
  require after.cursors[table].at == before.layout.tables[table].start
  require before.layout.masks.get(after.cursors[table].at) == after.mask(table)

  claim after.agree()
    and before.layout.is_entry(table, kinds, after.cursors[table].at, after.mask(table))

  layout.reads_entry(before.layout, table, kinds, after.cursors[table].at, after.mask(table))
  turns_table(before, after, table)
}

// A controller's change from one kind to another.
spec data Turn { layout: Layout, setting: Int, linkage: Linkage, from: List<u8>, kind: u8 }

spec fn Turn.to(self) -> [u8] {
  if 0 <= @setting < @from.size { @from.with_item_at(@setting, @kind) } else { @from }
}

spec fn Turn.is_sound(self) -> Bool {
  @layout.guide.is_linkage(@setting, @linkage, @layout.tables, @layout.strides)
    and @layout.guide.is_choice(@from)
    and @layout.guide.is_choice(@to())
}

// The cursors of its own table and its first few links have moved, and the others haven't.
spec fn Turn.has_reached(self, gates: Gates, done: Int) -> Bool {
  opaque

  gates.agree()
    and gates.cursors.size == @layout.tables.size
    and every table, cursor in gates.cursors {
      if @linkage.owns(table)
          or any at, link in @linkage.links { at < done and link.table == table } {
        @layout.is_entry(table, @to(), cursor.at, cursor.mask)
      } else {
        @layout.is_entry(table, @from, cursor.at, cursor.mask)
      }
    }
}

// What Cursor.turn does with a link.
spec fn Turn.follows(self, link: Link, before: Gates, after: Gates) -> Bool {
  identical(before.layout, @layout)
    and link.table < before.cursors.size
    and after.cursors.size == before.cursors.size
    and (every table, cursor in after.cursors {
      table == link.table or cursor == before.cursors[table]
    })
    and after.cursors[link.table].at
      == before.cursors[link.table].at
        + (Int(@kind) - Int(@from.get(@setting) else 0)) * link.stride
    and @layout.masks.get(after.cursors[link.table].at) == after.mask(link.table)
    and after.is_turned(before, link.table)
}

proof fn starts_turn(state: State, turn: Turn, value: u64, kind: Kind) {
  require state.is_tracking(), identical(turn.layout, state.layout), turn.from == state.kinds()
  require 0 <= turn.setting < state.slots.size, value <= state.slots[turn.setting].max
  require state.layout.reactions[turn.setting].linkage == turn.linkage, turn.kind == kind.number
  require turn.linkage.kinds.get(value) == kind

  spec sorting = state.layout.guide.sorting(turn.setting)

  claim turn.is_sound()
  claim sorting.is_of_kind(value, kind.number) and sorting.is_quiet_for(kind.quiet, kind.number)

  kinds.finds_kind(turn.linkage.kinds, sorting, value, kind)
}

proof fn moves_entry(turn: Turn, table: Int) {
  require turn.is_sound(), 0 <= table < turn.layout.tables.size

  spec strides = turn.layout.strides[table]

  claim mask_tables.dot(strides, turn.to())
    == mask_tables.dot(strides, turn.from)
      + (Int(turn.kind) - Int(turn.from[turn.setting])) * strides[turn.setting]

  mask_tables.dot_changes(strides, turn.from, strides, turn.to(), turn.setting, strides.size)
}

proof fn follows_link(turn: Turn, link: Link, before: Gates, after: Gates) {
  require turn.is_sound(), turn.follows(link, before, after), before.agree()
  require link.is_for(turn.setting, turn.layout.tables, turn.layout.strides)
  require turn.layout.is_entry(
    link.table,
    turn.from,
    before.cursors[link.table].at,
    before.mask(link.table),
  )

  claim after.agree()
  claim turn.layout.is_entry(
    link.table,
    turn.to(),
    after.cursors[link.table].at,
    after.mask(link.table),
  )

  moves_entry(turn, link.table)
  layout.reads_entry(
    turn.layout,
    link.table,
    turn.from,
    before.cursors[link.table].at,
    before.mask(link.table),
  )
  layout.reads_entry(
    turn.layout,
    link.table,
    turn.to(),
    after.cursors[link.table].at,
    after.mask(link.table),
  )
  turns_table(before, after, link.table)
}

proof fn turns_own(turn: Turn, before: Gates, after: Gates) {
  require turn.is_sound(), before.agree(), before.cursors.size == turn.layout.tables.size
  require every table, cursor in before.cursors {
    turn.layout.is_entry(table, turn.from, cursor.at, cursor.mask)
  }

  require if turn.linkage.own is some(own) {
    turn.follows(own, before, after)
  } else {
    identical(after, before)
  }

  claim turn.has_reached(after, 0)

  if turn.linkage.own is some(own) { follows_link(turn, own, before, after) }
}

proof fn turns_link(turn: Turn, before: Gates, after: Gates, done: Int) {
  require turn.is_sound(), turn.has_reached(before, done), 0 <= done < turn.linkage.links.size
  require turn.follows(turn.linkage.links[done], before, after)

  claim turn.has_reached(after, done + 1)

  follows_link(turn, turn.linkage.links[done], before, after)
}

proof fn stays_put(turn: Turn, gates: Gates) {
  require turn.has_reached(gates, 0), turn.from.get(turn.setting) == turn.kind

  claim turn.has_reached(gates, turn.linkage.links.size)
}

proof fn ends_turn(turn: Turn, gates: Gates) {
  require turn.is_sound(), turn.has_reached(gates, turn.linkage.links.size)

  claim gates.agree() and gates.cursors.size == turn.layout.tables.size
  claim every table, cursor in gates.cursors {
    turn.layout.is_entry(table, turn.to(), cursor.at, cursor.mask)
  }
}

proof fn tallies(planned: Layout, is_holding: [Bool], group: Int, count: Int) {
  require 0 <= count <= is_holding.size, is_holding.size == planned.switches.size

  claim tally(planned, is_holding, group, count) >= 0
  claim (tally(planned, is_holding, group, count) > 0) == any at in 0..count {
    is_holding[at] and any held in planned.switches[at].groups { held == group }
  }

  if count == 0 { return }
  tallies(planned, is_holding, group, count - 1)
}

proof fn tally_changes(planned: Layout, is_holding: [Bool], group: Int, at: Int, count: Int) {
  require 0 <= count <= is_holding.size,
    is_holding.size == planned.switches.size,
    0 <= at < is_holding.size

  spec times = if at < count { planned.switches[at].groups.count(held => held == group) } else { 0 }

  claim tally(planned, is_holding.with_item_at(at, not is_holding[at]), group, count)
    == tally(planned, is_holding, group, count) + if is_holding[at] { -times } else { times }

  if count > 0 { tally_changes(planned, is_holding, group, at, count - 1) }
}

proof fn counts_nothing(state: State) {
  require state.is_holding.size == state.layout.switches.size,
    every holds in state.is_holding { not holds }
  require state.blockers.size == state.layout.groups.size,
    every count in state.blockers { count == 0 }

  claim state.counts_agree()
}

proof fn keeps_counts(before: State, after: State, at: Int, holds: Bool) {
  require before.counts_agree(), identical(after.layout, before.layout)
  require 0 <= at < before.is_holding.size, holds != before.is_holding[at]
  require after.is_holding == before.is_holding.with_item_at(at, holds)
  require after.has_counted(before, before.layout.switches[at].groups, if holds { 1 } else { -1 })

  claim after.counts_agree()

  prove every group, count in after.blockers {
    count == tally(after.layout, after.is_holding, group, after.is_holding.size)
  } by {
    tally_changes(before.layout, before.is_holding, group, at, before.is_holding.size)
  }
}
