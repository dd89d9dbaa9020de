// Works out in advance which bits of a word are disabled, for every way that the settings above
// them can be set. A switch then costs one lookup for each word that it reaches, however deep that
// is.

part proofs/blocks, proofs/masks, proofs/links

import ./device { Condition, Device, are_alike }
import ./field { Field }
import ./kinds { Kinds, Sorting }

// This only decides what's worth a table. State tests the other conditions as it goes.
const max_entries = 1024

// A table's index has one digit for each controller above it, which is the kind of its stored
// value.
pub data Link { table: u32, word: u32, stride: u16 }

// How a controller is linked to the tables that have it in their index.
pub data Linkage {
  kinds: Kinds,
  own: Link? = none,       // One for the setting's own word, which is being hashed anyway.
  links: List<Link> = [],  // The rest.
}

// A table's word, and where its entries begin in MaskTables.masks.
pub data Table { word: Size, start: Size }

pub data MaskTables {
  // For each setting, the controllers above it, in order. It's none if no table covers the setting.
  ancestors: List<List<Size>?> = [],
  linkages: Map<Size, Linkage> = Map(),
  tables: List<Table> = [],
  masks: List<u64> = [],
  guide: ProofOnly<Guide>,

  // For each table, what a step in each setting's kind adds to its index.
  strides: ProofOnly<List<List<u16>>> = proof_only([]),
}

// Some settings in one word that will share a table, and all the controllers above them.
data Block { word: Size, members: List<Size>, inputs: List<Size> }

// No table covers any setting.
pub fn MaskTables.empty(device: Device, fields: [Field]) -> MaskTables {
  claim result.is_for(device, fields) and result.guide.has_tables(result.tables)
  claim result.linkages.is_empty()

  MaskTables { guide: proof_only(Guide { device, fields }) }
}

pub fn MaskTables.new(device: Device, fields: [Field], conditions: [Set<Condition>]) -> MaskTables {
  proved require device.is_packed_in(fields) and device.is_listed_in(conditions)

  claim result.is_for(device, fields) and result.guide.has_tables(result.tables)

  var ancestors = List<List<Size>?>(), linkages = Map<Size, Linkage>(), blocks = List<Block>()
  var examples = List.filled(device.settings.size, List<u64>())
  spec var table_of = List<Int>()
  for index, setting in device.settings {
    invariant ancestors.size == index
      and table_of.size == index
      and examples.size == device.settings.size
    invariant are_ancestors(device, ancestors) and are_covered(device, ancestors, table_of)
    invariant are_blocks(device, fields, table_of, blocks) and have_examples(ancestors, examples)
    invariant every at, each in examples { each.is_empty() != linkages.has(at) }
    invariant every at, linkage in linkages {
      at < index
        and linkage.own is none
        and linkage.links.is_empty()
        and linkage.kinds.follow(Sorting {
          max: device.settings[at].max,
          conditions: conditions[at],
          examples: examples[at],
        })
    }

    found = ancestors_through(device, index, ancestors, linkages)
    if found is some(inputs) and fits(inputs, examples) {
      ancestors.push(inputs)
      if inputs.is_empty() {
        spec table_of = table_of + [-1]
      } else {
        spec before = blocks
        _block = join(edit blocks, fields[index].word, index, inputs, examples)
        proof joins_block(device, fields, table_of, before, blocks, _block, inputs)
        spec table_of = table_of + [_block]
      }

      if conditions[index].is_empty() { continue }
      (kinds, one_of_each) = Kinds.new(setting.max, conditions[index]) else continue
      examples[index] = one_of_each
      linkages[index] = Linkage { kinds }
    } else {
      ancestors.push(none)
      spec table_of = table_of + [-1]
    }
  }

  guide: ProofOnly<Guide> =
    proof_only(Guide { device, fields, conditions, examples, ancestors, table_of })
  var made = MaskTables { ancestors, linkages, guide }
  for done, block in blocks {
    invariant made.is_for(device, fields)
      and identical(made.guide, guide)
      and made.tables.size == done
    invariant every at, table in made.tables { table.word == blocks[at].word }

    made.add_table(block, device, fields, examples)
  }

  made
}

// The controllers above a setting, unless one of them is no use to a table.
fn ancestors_through(
  device: Device,
  setting: Size,
  known: [List<Size>?],
  linkages: Map<Size, Linkage>,
) -> List<Size>? {
  proved require setting < device.settings.size and are_ancestors(device, known)

  claim if result is some(ancestors) {
    are_inputs(device, ancestors)
      and device.reads_only(setting, ancestors)
      and ancestors.is_empty() == device.settings[setting].off_when.is_empty()
  }

  claim if result is some(ancestors) {
    every input in ancestors { is_listed(input, known, linkages) }
  }

  var ancestors = List<Size>()
  for done, condition in device.settings[setting].off_when {
    invariant every earlier in device.settings[setting].off_when[..done] {
      ancestors.has(earlier.controller)
    }

    if not linkages.has(condition.controller) { return none }
    above = try known[condition.controller]
    with_above = union(ancestors, above)
    proof union_is_closed(device, with_above, ancestors, above)
    prove device.reads_only(condition.controller, with_above)
    ancestors = union(with_above, [condition.controller])
  }

  ancestors
}

fn union(left: [Size], right: [Size]) -> List<Size> {
  claim is_union(result, left, right)

  var both = copy left
  both.extend(right)
  both.sort()
  both.dedup()
  both
}

// A controller with one kind counts as two, so that a table has only a few inputs.
fn fits(inputs: [Size], examples: [List<u64>]) -> Bool {
  var entries = 1
  for input in inputs {
    entries *= max(examples[input].size, 2)
    if entries > max_entries { return false }
  }

  true
}

// Puts a setting in one of its word's blocks, or in a new one if none has room for its inputs.
// Returns which block that was.
fn join(
  edit blocks: List<Block>,
  word: Size,
  setting: Size,
  inputs: [Size],
  examples: [List<u64>],
) -> Size {
  claim has_joined(blocks, old blocks, result, Block { word, members: [setting], inputs })

  for at in reverse 0..blocks.size {
    edit block = blocks[at]
    if block.word != word { break }
    joined = union(block.inputs, inputs)
    if fits(joined, examples) {
      block.members.push(setting)
      block.inputs = joined
      return at
    }
  }

  blocks.push(Block { word, members: [setting], inputs })
  blocks.size - 1
}

// One digit of a table's index, with the members whose state is known once it has been chosen.
data Digit { input: Size, examples: List<u64>, decided: List<Size> }

fn last_controller(device: Device, setting: Size) -> Size? {
  claim every input: Size {
    (result == input)
      == (is_decided(device, setting, input + 1) and not is_decided(device, setting, input))
  }

  device.settings[setting].off_when.map(condition => condition.controller).max()
}

fn digits_of(block: Block, device: Device, examples: [List<u64>]) -> List<Digit> {
  claim are_digits(result, block, device, examples)

  block.inputs.map(input => Digit {
    input,
    examples: examples[input],
    decided: block.members.filter(member => last_controller(device, member) == input),
  })
}

fn MaskTables.add_table(
  edit self,
  block: Block,
  device: Device,
  fields: [Field],
  examples: [List<u64>],
) {
  proved require @is_for(device, fields) and device.is_packed_in(fields)
  proved require @guide.examples == examples
  proved require is_block(device, fields, @guide.table_of, @tables.size, block)

  claim @is_for(device, fields) and identical(@guide, old @guide)
  claim (old @tables).is_prefix_of(@tables) and @tables.size == old @tables.size + 1
  claim @tables[@tables.size - 1].word == block.word

  spec before = self
  digits = digits_of(block, device, examples)
  job: ProofOnly<Job> = proof_only(Job { guide: @guide, table: @tables.size, block, digits })
  strides = link_inputs(edit @linkages, digits, @tables.size, block.word, fields)
  @strides = proof_only(@strides + [strides])
  @tables.push(Table { word: block.word, start: @masks.size })
  var effective = List.filled(device.settings.size, u64(0))
  spec blank = effective
  prove every digit in digits { not digit.examples.is_empty() }
  add_masks(edit @masks, digits, 0, 0, edit effective, device, fields, job)
  prove every kinds: List<u8> {
    if @guide.is_choice(kinds) {
      job.has_entry(@masks, before.masks.size + dot(strides, kinds), kinds)
    }
  } by {
    starts_entry(job, kinds, blank)
  }

  proof fills_table(job, @tables[job.table], strides, @masks)
  prove every at, linkage in @linkages { @guide.is_linkage(at, linkage, @tables, @strides) }
}

// Tells each digit's controller how far a change of kind moves this table's index.
fn link_inputs(
  edit linkages: Map<Size, Linkage>,
  digits: [Digit],
  table: Size,
  word: Size,
  fields: [Field],
) -> ProofOnly<List<u16>> {
  proved require is_rising(digits.map(digit => digit.input))

  claim result.size == fields.size
  claim every kinds: List<u8> {
    kinds.size != fields.size or dot(result, kinds) == offset(digits, 0, kinds)
  }

  claim every digit in digits { linkages.has(digit.input) }
  claim every at: Size { linkages.has(at) == (old linkages).has(at) }
  claim every at, linkage in linkages {
    if at < fields.size {
      linkage.is_linked((old linkages)[at], table, word, result[at], fields[at])
    }
  }

  var entries = 1
  spec before = linkages
  spec var strides = List.filled(fields.size, u16(0))
  prove every kinds: List<u8> { dot(strides, kinds) == 0 } by {
    dot_of_zeros(strides, kinds, strides.size)
  }

  for done, digit in reverse digits {
    invariant strides.size == fields.size and entries == entry_count(digits, done)
    invariant every kinds: List<u8> {
      kinds.size != fields.size or dot(strides, kinds) == offset(digits, done, kinds)
    }

    invariant every later in done..digits.size { before.has(digits[later].input) }
    invariant every at: Size { linkages.has(at) == before.has(at) }
    invariant every at, stride in strides {
      stride == 0 or (done < digits.size and digits[done].input <= at)
    }

    invariant every at, linkage in linkages {
      identical(linkage, before[at]) or (done < digits.size and digits[done].input <= at)
    }

    invariant every at, linkage in linkages {
      if at < fields.size {
        linkage.is_linked(before[at], table, word, strides[at], fields[at])
      }
    }

    input = digit.input
    is_own_word = word == fields[input].word
    prove done + 1 == digits.size or input < digits[done + 1].input by {
      prove digits.map(each => each.input)[done] == input
      prove done + 1 == digits.size
        or digits.map(each => each.input)[done + 1] == digits[done + 1].input
    }

    edit linkage = linkages.get(input) else panic("every input has a linkage")
    link = Link { table: u32(table), word: u32(word), stride: u16(entries) }
    if linkage.own is none and is_own_word { linkage.own = link } else { linkage.links.push(link) }

    spec earlier = strides
    spec strides = strides.with_item_at(input, link.stride)
    prove every kinds: List<u8> {
      kinds.size != fields.size
        or dot(strides, kinds) == dot(earlier, kinds) + entries * kinds[input]
    } by {
      dot_changes(earlier, kinds, strides, kinds, input, strides.size)
    }

    entries *= digit.examples.size
  }

  proof_only(strides)
}

// Adds a mask for each choice of the digits from `depth` on, given the bits that are off already.
fn add_masks(
  edit masks: List<u64>,
  digits: [Digit],
  depth: Size,
  off: u64,
  edit effective: [u64],
  device: Device,
  fields: [Field],
  job: ProofOnly<Job>,
) {
  // `fits` counts each digit as at least two entries.
  require depth <= digits.size and digits.size < max_entries.bit_width()
  proved require job.is_for(digits, device, fields) and effective.size == fields.size
  decreases digits.size - depth

  claim (old masks).is_prefix_of(masks)
    and masks.size == old masks.size + entry_count(digits, depth)
  claim effective.size == old effective.size
  claim every at, value in effective { at >= job.bound(depth) or value == (old effective)[at] }
  claim every kinds: List<u8> {
    if job.leads_to(kinds, depth, off, old effective) {
      job.has_entry(masks, old masks.size + offset(digits, depth, kinds), kinds)
    }
  }

  if depth == digits.size {
    masks.push(off)
    return
  }

  digit = digits[depth]
  is_disabled = is_off(device, digit.input, effective)
  spec start = masks
  spec given = effective
  proof has_digit(job, depth)
  for kind, example in digit.examples {
    invariant start.is_prefix_of(masks)
      and masks.size == start.size + kind * entry_count(digits, depth + 1)

    // Deeper calls leave stale values behind, but only for later inputs.
    invariant every at, value in effective { at >= digit.input or value == given[at] }

    // The entries for this digit's earlier kinds are all in place.
    invariant every kinds: List<u8> {
      if job.leads_to(kinds, depth, off, given) and kinds[digit.input] < kind {
        job.has_entry(masks, start.size + offset(digits, depth, kinds), kinds)
      }
    }

    effective[digit.input] = if is_disabled { 0 } else { example }
    mask = with_disabled(off, digit.decided, effective, device, fields, proof_only(job.block.word))
    spec chosen = effective
    add_masks(edit masks, digits, depth + 1, mask, edit effective, device, fields, job)
    prove every kinds: List<u8> {
      if job.leads_to(kinds, depth, off, given) and kinds[digit.input] <= kind {
        job.has_entry(masks, start.size + offset(digits, depth, kinds), kinds)
      }
    } by {
      if kinds[digit.input] == kind { takes_digit(job, kinds, depth, off, given, mask, chosen) }
    }
  }
}

// Adds the bits of those members that are off. They're all in one word.
fn with_disabled(
  off: u64,
  members: [Size],
  effective: [u64],
  device: Device,
  fields: [Field],
  word: ProofOnly<Int>,
) -> u64 {
  proved require device.is_packed_in(fields)
  proved require every member in members { member < fields.size and fields[member].word == word }

  claim adds_disabled(result, off, members, effective, device, fields, word)

  var mask = off
  for member in members {
    proof field.adds_field(fields, mask, member)
    if is_off(device, member, effective) { mask |= fields[member].mask() }
  }

  mask
}

fn is_off(device: Device, setting: Size, effective: [u64]) -> Bool {
  claim result == device.is_off(setting, effective)

  device.settings[setting].off_when.any(
    condition => condition.holds_for(effective[condition.controller])
  )
}
