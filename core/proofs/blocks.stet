// Why each table's index has every controller that its settings depend on.

part of mask_tables

// What the tables were made from. Each list is by setting, and is empty if there are no tables.
pub spec data Guide {
  device: Device,
  fields: List<Field>,
  conditions: List<Set<Condition>> = [],
  examples: List<List<u64>> = [],
  ancestors: List<List<Size>?> = [],
  table_of: List<Int> = [],  // It's -1 for a setting that's in no table.
}

pub spec fn Guide.table(self, setting: Int) -> Int { @table_of.get(setting) else -1 }

pub spec fn Guide.is_sound(self) -> Bool {
  are_ancestors(@device, @ancestors)
    and are_covered(@device, @ancestors, @table_of)
    and @examples.size == @ancestors.size
    and have_examples(@ancestors, @examples)
    and (@ancestors.is_empty()
      or (@ancestors.size == @device.settings.size and @device.is_listed_in(@conditions)))
}

pub spec fn MaskTables.is_for(self, device: Device, fields: [Field]) -> Bool {
  identical(@guide.device, device)
    and @guide.fields == fields
    and @guide.ancestors == @ancestors
    and @guide.is_sound()
    and @guide.are_tables(@tables, @strides, @masks)
    and (every at, linkage in @linkages { @guide.is_linkage(at, linkage, @tables, @strides) })
    and every at, examples in @guide.examples { examples.is_empty() or @linkages.has(at) }
}

spec fn is_rising(inputs: [Size]) -> Bool {
  every later in 0..inputs.size {
    every earlier in 0..later { inputs[earlier] < inputs[later] }
  }
}

spec fn is_union(both: [Size], left: [Size], right: [Size]) -> Bool {
  is_rising(both)
    and (every item in both { left.has(item) or right.has(item) })
    and (every item in left { both.has(item) })
    and every item in right { both.has(item) }
}

spec fn are_inputs(device: Device, inputs: [Size]) -> Bool {
  is_rising(inputs) and device.is_closed(inputs)
}

spec fn are_ancestors(device: Device, ancestors: [List<Size>?]) -> Bool {
  every setting, found in ancestors {
    if found is some(inputs) {
      are_inputs(device, inputs) and device.reads_only(setting, inputs)
    }
  }
}

// It has a linkage, or is already known to be above some setting.
spec fn is_listed(input: Size, ancestors: [List<Size>?], linkages: Map<Size, Linkage>) -> Bool {
  linkages.has(input) or any found in ancestors { found is some(inputs) and inputs.has(input) }
}

spec fn have_examples(ancestors: [List<Size>?], examples: [List<u64>]) -> Bool {
  every found in ancestors {
    if found is some(inputs) {
      every input in inputs { input < examples.size and not examples[input].is_empty() }
    }
  }
}

// A setting is in a table just when it has conditions, and its ancestors are listed.
spec fn are_covered(device: Device, ancestors: [List<Size>?], table_of: [Int]) -> Bool {
  ancestors.size == table_of.size <= device.settings.size and every setting, table in table_of {
    (table >= 0)
      == (ancestors[setting] is not none and not device.settings[setting].off_when.is_empty())
  }
}

// The block has just the settings of this table.
spec fn is_block(
  device: Device,
  fields: [Field],
  table_of: [Int],
  table: Int,
  block: Block,
) -> Bool {
  are_inputs(device, block.inputs)
    and (every setting, owner in table_of { owner != table or block.members.has(setting) })
    and every member in block.members {
      table_of.get(member) == table
        and member < fields.size
        and fields[member].word == block.word
        and device.reads_only(member, block.inputs)
    }
}

spec fn are_blocks(device: Device, fields: [Field], table_of: [Int], blocks: [Block]) -> Bool {
  (every table in table_of { table < blocks.size })
    and every table, block in blocks { is_block(device, fields, table_of, table, block) }
}

spec fn has_joined(after: [Block], before: [Block], at: Int, added: Block) -> Bool {
  if at == before.size { return after == before + [added] }
  0 <= at < before.size
    and after.size == before.size
    and (every other, block in before { other == at or after[other] == block })
    and before[at].word == added.word
    and after[at].word == added.word
    and after[at].members == before[at].members + added.members
    and is_union(after[at].inputs, before[at].inputs, added.inputs)
}

proof fn union_is_closed(device: Device, both: [Size], left: [Size], right: [Size]) {
  require is_union(both, left, right), device.is_closed(left)
  require every input in right {
    device.reads_only(input, left) or device.reads_only(input, right)
  }

  claim device.is_closed(both)
}

proof fn joins_block(
  device: Device,
  fields: [Field],
  table_of: [Int],
  before: [Block],
  after: [Block],
  at: Int,
  inputs: [Size],
) {
  spec setting = table_of.size

  require are_blocks(device, fields, table_of, before), setting < fields.size
  require are_inputs(device, inputs), device.reads_only(setting, inputs)
  require has_joined(after, before, at, Block {
    word: fields[setting].word,
    members: [setting],
    inputs,
  })

  claim are_blocks(device, fields, table_of + [at], after)
}
