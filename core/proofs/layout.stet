// What a layout promises about its tables and switches.

part of layout

pub spec fn Layout.has_right_tables(self) -> Bool {
  @guide.is_sound()
    and @guide.are_tables(@tables, @strides, @masks)
    and @guide.has_tables(@tables)
    and every setting, reaction in @reactions {
      if reaction.linkage is some(linkage) {
        @guide.is_linkage(setting, linkage, @tables, @strides)
      } else {
        @guide.examples_of(setting).is_empty()
      }
    }
}

pub spec fn Layout.has_right_switches(self) -> Bool {
  spans = @reactions.map(reaction => reaction.switches)
  are_used(@switches, @device)
    and are_spanned(@switches, spans)
    and (every setting, reaction in @reactions {
      reaction.switches.is_empty() or every ancestor in ancestors_of(@guide.ancestors, setting) {
        ancestor < @reactions.size and @reactions[ancestor].followers.has(setting)
      }
    })
    and @wiring.group_of.size == @fields.size
    and @wiring.is_right(@device, @fields, @guide.ancestors, spans, @switches, @groups)
}

pub spec fn are_controllers(controllers: [Size], reactions: [Reaction]) -> Bool {
  (every at, setting in controllers {
    setting < reactions.size and every earlier in 0..at { controllers[earlier] < setting }
  }) and every setting, reaction in reactions { reaction.is_inert() or controllers.has(setting) }
}

spec fn is_used(device: Device, condition: Condition) -> Bool {
  any setting in device.settings { setting.off_when.has(condition) }
}

spec fn are_used(switches: [Switch], device: Device) -> Bool {
  every switch in switches { is_used(device, switch.condition) }
}

spec fn conditions_in(span: Span, switches: [Switch]) -> [Condition] {
  if span.end > switches.size {
    []
  } else {
    switches[span.start..span.end].map(switch => switch.condition)
  }
}

pub spec fn are_answers(
  found: [Answers],
  forks: [Fork],
  switches: [Switch],
  spans: [Span],
) -> Bool {
  answers.has_zero(forks) and found.size == spans.size and every setting, span in spans {
    answers.are_for(found[setting], conditions_in(span, switches), forks)
  }
}

// Each switch is in the span of its controller, and in no other.
spec fn are_spanned(switches: [Switch], spans: [Span]) -> Bool {
  (every at, switch in switches {
    spans.get(switch.condition.controller) is some(span) and span.has(at)
  })
    and every setting, span in spans {
      every at in span.start..span.end {
        at < switches.size and switches[at].condition.controller == setting
      }
    }
}

pub spec fn ancestors_of(ancestors: [List<Size>?], setting: Int) -> [Size] {
  if ancestors.get(setting) is some(some(above)) { above } else { [] }
}

spec fn finds_switches(switch_of: Map<Condition, Size>, switches: [Switch]) -> Bool {
  every condition, at in switch_of { at < switches.size and switches[at].condition == condition }
}

// Each setting's group, or -1 if it has none, and the switches that hold each group off.
pub spec data Wiring { group_of: List<Int>, holders: List<List<Size>> }

pub spec fn Wiring.group(self, setting: Int) -> Int { @group_of.get(setting) else -1 }

spec fn Wiring.is_right(
  self,
  device: Device,
  fields: [Field],
  ancestors: [List<Size>?],
  spans: [Span],
  switches: [Switch],
  groups: [Group],
) -> Bool {
  @group_of.size <= fields.size
    and fields.size == device.settings.size
    and spans.size == fields.size
    and @holders.size == groups.size
    and @has_masks(fields, groups)
    and @has_holders(switches)
    and @has_followers(groups)
    and every setting, group in @group_of {
      off_when = device.settings[setting].off_when
      if off_when.is_empty() or ancestors.get(setting) is some(some(_)) {
        group == -1
      } else {
        0 <= group < groups.size
          and groups[group].word == fields[setting].word
          and test_just(@holders[group], switches, off_when)
          and (spans[setting].is_empty() or groups[group].followers.has(setting))
      }
    }
}

// Of its word's settings, a group's mask has just its own.
pub spec fn Wiring.has_masks(self, fields: [Field], groups: [Group]) -> Bool {
  every number, group in groups {
    every setting, place in fields {
      place.word != group.word or place.is_filled(group.mask, @group(setting) == number)
    }
  }
}

// A group's followers are among its own settings.
spec fn Wiring.has_followers(self, groups: [Group]) -> Bool {
  every number, group in groups {
    every follower in group.followers { @group(follower) == number }
  }
}

spec fn Wiring.has_holders(self, switches: [Switch]) -> Bool {
  every at, switch in switches {
    (every group in switch.groups { group < @holders.size })
      and every group, holders in @holders { lists(switch.groups, group) == lists(holders, at) }
  }
}

// Unlike `has`, this takes a position in a spec's list, which may not fit an Int.
spec fn lists(numbers: [Size], number: Int) -> Bool {
  any each in numbers { each == number }
}

// These switches test all of these conditions, and no others.
spec fn test_just(holders: [Size], switches: [Switch], off_when: [Condition]) -> Bool {
  (every at in holders { at < switches.size and off_when.has(switches[at].condition) })
    and every condition in off_when {
      any at in holders { at < switches.size and switches[at].condition == condition }
    }
}

spec fn has_same_tests(after: [Switch], before: [Switch]) -> Bool {
  after.size == before.size
    and every at, switch in after { switch.condition == before[at].condition }
}

spec fn have_gained(after: [Switch], before: [Switch], holders: [Size], added: Size) -> Bool {
  has_same_tests(after, before) and every at, switch in after {
    every group: Size {
      switch.groups.has(group)
        == (before[at].groups.has(group) or (group == added and holders.has(at)))
    }
  }
}

proof fn adds_group(
  wiring: Wiring,
  device: Device,
  fields: [Field],
  ancestors: [List<Size>?],
  spans: [Span],
  switches: [Switch],
  groups: List<Group>,
  after: [Switch],
  holders: [Size],
  word: Size,
) {
  require wiring.is_right(device, fields, ancestors, spans, switches, groups)
  require groups.size <= Size.max_items(), have_gained(after, switches, holders, groups.size)

  spec wider = Wiring { ..wiring, holders: wiring.holders + [holders] }

  claim wider.is_right(
    device,
    fields,
    ancestors,
    spans,
    after,
    groups + [Group { word, mask: 0, followers: [] }],
  )
}

proof fn joins_group(
  wiring: Wiring,
  device: Device,
  fields: [Field],
  ancestors: [List<Size>?],
  spans: [Span],
  switches: [Switch],
  groups: [Group],
  joined: [Group],
  group: Int,
) {
  spec setting = wiring.group_of.size

  require wiring.is_right(device, fields, ancestors, spans, switches, groups),
    device.is_packed_in(fields)
  require setting < fields.size,
    0 <= group < groups.size,
    groups[group].word == fields[setting].word
  require not device.settings[setting].off_when.is_empty(),
    ancestors.get(setting) is not some(some(_))
  require test_just(wiring.holders[group], switches, device.settings[setting].off_when)
  require joined.size == groups.size, joined == groups.with_item_at(group, joined[group])
  require joined[group].word == groups[group].word,
    joined[group].mask == groups[group].mask | fields[setting].mask()
  require groups[group].followers.is_prefix_of(joined[group].followers),
    spans[setting].is_empty() or joined[group].followers.has(setting)
  require every follower in joined[group].followers {
    follower == setting or groups[group].followers.has(follower)
  }

  spec wider = Wiring { ..wiring, group_of: wiring.group_of + [group] }

  claim wider.is_right(device, fields, ancestors, spans, switches, joined)

  field.adds_field(fields, groups[group].mask, setting)
  prove wider.has_masks(fields, joined)
}

// What a layout's promises mean for a state that follows it.

// Of its word's settings, the mask has only whole ones from this table.
pub spec fn Layout.is_owned(self, mask: u64, table: Int) -> Bool {
  0 <= table < @tables.size and every setting, place in @fields {
    place.word != @tables[table].word
      or place.is_filled(mask, @guide.table(setting) == table and mask & place.mask() != 0)
  }
}

// A table's entry for these kinds.
pub spec fn Layout.is_entry(self, table: Int, kinds: [u8], at: Int, mask: u64) -> Bool {
  0 <= table < @tables.size
    and table < @strides.size
    and at == @tables[table].start + mask_tables.dot(@strides[table], kinds)
    and @masks.get(at) == mask
}

pub proof fn reads_entry(layout: Layout, table: Int, kinds: List<u8>, at: Int, mask: u64) {
  require layout.guide.is_choice(kinds), layout.is_entry(table, kinds, at, mask)

  claim layout.is_owned(mask, table)
  claim every setting, place in layout.fields {
    layout.guide.table(setting) != table
      or (mask & place.mask() != 0) == layout.guide.is_off(setting, kinds)
  }

  mask_tables.finds_entry(
    layout.guide,
    table,
    layout.tables[table],
    layout.strides[table],
    layout.masks,
    kinds,
  )
}

// A setting's bits are in the charge of its table, or of its group, or are always enabled.
pub proof fn has_owner(layout: Layout, setting: Int) {
  require 0 <= setting < layout.fields.size

  spec table = layout.guide.table(setting)
  spec group = layout.wiring.group(setting)
  spec word = layout.fields[setting].word

  claim table < 0
    or (group < 0 and table < layout.tables.size and layout.tables[table].word == word)
  claim group < 0 or (group < layout.groups.size and layout.groups[group].word == word)
  claim table >= 0 or group >= 0 or layout.device.settings[setting].off_when.is_empty()
}

// Whether a table has a setting off depends only on the kinds of the values above it.
pub proof fn table_depends_on(layout: Layout, setting: Int, left: [u64], right: [u64]) {
  require 0 <= setting < layout.fields.size, layout.guide.table(setting) >= 0
  require every input in ancestors_of(layout.guide.ancestors, setting) {
    layout.guide.examples_of(input).is_empty()
      or device.are_alike(
        layout.guide.sorting(input).conditions,
        left.get(input) else 0,
        right.get(input) else 0,
      )
  }

  claim layout.device.is_off(setting, layout.device.effective(left))
    == layout.device.is_off(setting, layout.device.effective(right))

  above = ancestors_of(layout.guide.ancestors, setting)
  device.depends_on_kinds(layout.device, layout.guide.conditions, above, left, right, setting)
}

pub proof fn tests_controller(layout: Layout, at: Int) {
  require 0 <= at < layout.switches.size

  spec condition = layout.switches[at].condition
  spec controller = condition.controller

  claim controller < layout.fields.size
  claim layout.reactions[controller].switches.has(at)
  claim every ancestor in ancestors_of(layout.guide.ancestors, controller) {
    ancestor < layout.reactions.size and layout.reactions[ancestor].followers.has(controller)
  }

  claim layout.reactions[controller].linkage is none
    or layout.guide.sorting(controller).conditions.has(condition)
  claim every group in layout.switches[at].groups { group < layout.groups.size }
}

// A setting's answer for a value says whether each of its switches holds.
pub proof fn reads_answer(layout: Layout, setting: Int, value: u64, at: Int) {
  require 0 <= setting < layout.reactions.size, layout.reactions[setting].switches.has(at)

  spec span = layout.reactions[setting].switches

  claim at < layout.switches.size and setting < layout.answers.size
  claim answers.says(layout.forks, layout.answers[setting].get(value), span.size(), at - span.start)
    == layout.switches[at].condition.holds_for(value)
}

// A group's switches test just the conditions of each of its settings.
pub proof fn group_has_conditions(layout: Layout, setting: Int) {
  require 0 <= setting < layout.fields.size, layout.wiring.group(setting) >= 0

  spec group = layout.wiring.group(setting)
  spec off_when = layout.device.settings[setting].off_when

  claim every switch in layout.switches {
    not switch.groups.has(group) or off_when.has(switch.condition)
  }

  claim every condition in off_when {
    any switch in layout.switches { switch.groups.has(group) and switch.condition == condition }
  }

  prove every at, switch in layout.switches {
    switch.groups.has(group) == layout.wiring.holders[group].has(at)
  }
}

// A setting's switches can only make later settings stale.
pub proof fn reaches_later(layout: Layout, setting: Int, at: Int) {
  require 0 <= setting < layout.reactions.size, layout.reactions[setting].switches.has(at)

  claim at < layout.switches.size and layout.switches[at].condition.controller == setting
  claim layout.leads_on(at)

  prove every group in layout.switches[at].groups {
    every follower in layout.groups[group].followers { setting < follower }
  } by {
    group_has_conditions(layout, follower)
  }
}

// These are some of the setting's switches.
pub spec fn Layout.has_switches(self, setting: Int, span: Span) -> Bool {
  @reactions.get(setting) is some(reaction)
    and reaction.switches.start <= span.start
    and span.end <= reaction.switches.end
    and span.end <= @switches.size
}

// The followers of this switch's groups all come after its controller.
pub spec fn Layout.leads_on(self, at: Int) -> Bool {
  @switches.get(at) is some(switch) and every group in switch.groups {
    group < @groups.size
      and every follower in @groups[group].followers { switch.condition.controller < follower }
  }
}

// Whether a table or a switch tests a condition, its controller is in the list.
pub proof fn lists_controllers(layout: Layout) {
  claim layout.device.is_controlled_by(layout.controllers)

  prove every setting in 0..layout.fields.size {
    layout.device.reads_only(setting, layout.controllers)
  } by {
    reads_controllers(layout, setting)
  }
}

proof fn reads_controllers(layout: Layout, setting: Int) {
  require 0 <= setting < layout.fields.size

  claim layout.device.reads_only(setting, layout.controllers)

  prove every condition in layout.device.settings[setting].off_when {
    not layout.reactions[condition.controller].is_inert()
  }
}
