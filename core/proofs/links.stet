// Why following a controller's links leads to the entries for its new kind.

part of mask_tables

// How far into a table the entry for these kinds is.
pub spec fn dot(strides: [u16], kinds: [u8]) -> Int { dot_up_to(strides, kinds, strides.size) }

spec fn dot_up_to(strides: [u16], kinds: [u8], count: Int) -> Int {
  if count <= 0 { return 0 }
  dot_up_to(strides, kinds, count - 1)
    + Int(strides.get(count - 1) else 0) * Int(kinds.get(count - 1) else 0)
}

// The table has the right mask for every choice of kinds.
pub spec fn Guide.is_table(self, number: Int, table: Table, strides: [u16], masks: [u64]) -> Bool {
  opaque

  every kinds: List<u8> {
    if @is_choice(kinds) {
      masks.get(table.start + dot(strides, kinds)) is some(mask)
        and @is_mask(mask, number, table.word, kinds)
    }
  }
}

pub spec fn Guide.are_tables(self, tables: [Table], strides: [List<u16>], masks: [u64]) -> Bool {
  strides.size == tables.size and every number, table in tables {
    strides[number].size == @fields.size and @is_table(number, table, strides[number], masks)
  }
}

// Each setting's table has been made, and is for its word.
pub spec fn Guide.has_tables(self, tables: [Table]) -> Bool {
  every setting, field in @fields {
    @table(setting) < 0 or (tables.get(@table(setting)) is some(table) and table.word == field.word)
  }
}

pub spec fn Guide.sorting(self, setting: Int) -> Sorting {
  Sorting {
    max: @device.settings.get(setting)?.max else 0,
    conditions: @conditions.get(setting) else Set(),
    examples: @examples_of(setting),
  }
}

pub spec fn Guide.is_linkage(
  self,
  setting: Int,
  linkage: Linkage,
  tables: [Table],
  strides: [List<u16>],
) -> Bool {
  0 <= setting < @fields.size
    and not @examples_of(setting).is_empty()
    and linkage.kinds.follow(@sorting(setting))
    and linkage.has_links(setting, @fields[setting].word, tables, strides)
}

pub spec fn Link.is_for(self, setting: Int, tables: [Table], strides: [List<u16>]) -> Bool {
  tables.get(@table) is some(table)
    and table.word == @word
    and strides.get(@table) is some(row)
    and row.get(setting) == @stride
}

// There's just one link to each table whose index has this setting in it.
pub spec fn Linkage.has_links(
  self,
  setting: Int,
  word: Int,
  tables: [Table],
  strides: [List<u16>],
) -> Bool {
  (if @own is some(own) { own.is_for(setting, tables, strides) and own.word == word } else { true })
    and (every at, link in @links {
      link.is_for(setting, tables, strides)
        and not @owns(link.table)
        and every earlier in 0..at { @links[earlier].table != link.table }
    })
    and every table, row in strides {
      row.get(setting) == 0 or @owns(table) or any link in @links { link.table == table }
    }
}

pub spec fn Linkage.owns(self, table: Int) -> Bool { @own is some(own) and own.table == table }

// It has gained a link with this stride, or else the stride is 0 and it's as it was.
spec fn Linkage.is_linked(
  self,
  before: Linkage,
  table: Int,
  word: Int,
  stride: u16,
  field: Field,
) -> Bool {
  if not identical(@kinds, before.kinds) { return false }
  if @own == before.own and @links == before.links { return stride == 0 }
  link = (if @own == before.own { @links.last() } else { @own }) else return false
  link.table == table
    and link.word == word
    and link.stride == stride
    and if @own == before.own {
      @links == before.links + [link]
    } else {
      before.own is none and @links == before.links and word == field.word
    }
}

pub proof fn dot_of_zeros(strides: [u16], kinds: [u8], count: Int) {
  require (every stride in strides { stride == 0 }) or every kind in kinds { kind == 0 }

  claim dot_up_to(strides, kinds, count) == 0
}

// Only one term differs.
pub proof fn dot_changes(
  strides: [u16],
  kinds: [u8],
  new_strides: [u16],
  new_kinds: [u8],
  at: Int,
  count: Int,
) {
  require 0 <= at < strides.size, count <= strides.size
  require kinds.size == strides.size,
    new_kinds.size == strides.size,
    new_strides.size == strides.size
  require every other in 0..strides.size {
    other == at or (new_strides[other] == strides[other] and new_kinds[other] == kinds[other])
  }

  spec change = Int(new_strides[at]) * Int(new_kinds[at]) - Int(strides[at]) * Int(kinds[at])

  claim dot_up_to(new_strides, new_kinds, count)
    == dot_up_to(strides, kinds, count) + if count > at { change } else { 0 }

  if count > 0 {
    dot_changes(strides, kinds, new_strides, new_kinds, at, count - 1)
  }
}

proof fn starts_entry(job: Job, kinds: [u8], effective: [u64]) {
  require job.is_sound(), job.guide.is_sound(), job.guide.is_choice(kinds)

  claim job.leads_to(kinds, 0, 0, effective)

  prove every member in job.block.members {
    not is_decided(job.guide.device, member, job.bound(0))
  } by {
    prove job.block.inputs.has(job.guide.device.settings[member].off_when[0].controller)
  }
}

proof fn fills_table(job: Job, table: Table, strides: [u16], masks: [u64]) {
  require table.word == job.block.word
  require every kinds: List<u8> {
    if job.guide.is_choice(kinds) {
      job.has_entry(masks, table.start + dot(strides, kinds), kinds)
    }
  }

  claim job.guide.is_table(job.table, table, strides, masks)
}

pub proof fn finds_entry(
  guide: Guide,
  number: Int,
  table: Table,
  strides: [u16],
  masks: [u64],
  kinds: List<u8>,
) {
  require guide.is_table(number, table, strides, masks), guide.is_choice(kinds)

  claim masks.get(table.start + dot(strides, kinds)) is some(mask)
    and guide.is_mask(mask, number, table.word, kinds)
}
