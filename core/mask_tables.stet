// Works out in advance which bits of a word are disabled, for every way that the settings above
// them can be set. A switch then costs one lookup for each word that it reaches, however deep that
// is.

part proofs/kinds, proofs/blocks

import ./device { Condition, Device, are_alike }
import ./field { Field }

// These only decide what's worth a table. State tests the other conditions as it goes.
const max_entries = 1024
const max_named_values = 64

// Values that a controller's conditions can't tell apart are of one kind. Bit n of `quiet` is set
// only if every value that leaves n when it's divided by 64 is of this kind.
pub data Kind { number: u8, quiet: u64 }

// A table's index has one digit for each controller above it, which is the kind of its stored
// value.
pub data Link { table: u32, word: u32, stride: u16 }

// What a setting does to the tables. The samples are all of its values if it has at most 64.
// Otherwise they're those that its conditions name, and last one that stands for the rest.
pub data Control {
  samples: List<u64>,
  kinds: List<Kind>,
  own: Link? = none,       // One for the setting's own word, which is being hashed anyway.
  links: List<Link> = [],  // The rest.
}

pub inline fn Control.kind_of(self, value: u64, max: u64) -> Kind {
  claim @kinds.get(sample_for(@samples, value, max)) == result

  @kinds[if max < 64 { Int(value) } else { @samples.find(value) else @samples.size - 1 }]
}

// Also returns one value of each kind. Kinds are numbered in the order that they first appear.
fn Control.new(max: u64, conditions: Set<Condition>) -> (Control, List<u64>)? {
  claim if result is some((control, examples)) {
    control.own is none
      and control.links.is_empty()
      and not examples.is_empty()
      and sorts_values(control.samples, control.kinds, Sorting { max, conditions, examples })
  }

  named = conditions.keys().flat_map(condition => condition.values)
  if named.size > max_named_values { return none }
  prove names_all(named, conditions)

  var samples = List.filled_by(Int(min(max, 64)) + 1, value => u64(value))
  if max >= 64 {
    samples = named + [samples.first_where(value => not named.has(value)) else panic("65 samples")]
  }

  (numbers, examples) = number_kinds(samples, conditions)
  quiet = if max < 64 {
    quiet_when_sampled(numbers, examples.size)
  } else {
    List.filled_by(examples.size, number => if number == numbers[named.size] {
      unnamed_bits(named)
    } else {
      0
    })
  }

  kinds = numbers.map(number => Kind { number, quiet: quiet[number] })
  spec sorting = Sorting { max, conditions, examples }
  proof if max < 64 {
    sorts_few_values(samples, kinds, sorting)
  } else {
    sorts_many_values(named, samples, kinds, sorting)
  }

  (Control { samples, kinds }, examples)
}

// Returns each sample's kind, and one sample of each kind.
fn number_kinds(samples: [u64], conditions: Set<Condition>) -> (List<u8>, List<u64>) {
  claim result.0.size == samples.size
  claim every at, number in result.0 {
    number < result.1.size and are_alike(conditions, samples[at], result.1[number])
  }

  listed = conditions.keys()
  var number_of = Map<List<Bool>, u8>(), numbers = List<u8>(), examples = List<u64>()
  for done, sample in samples {
    invariant numbers.size == done
    invariant every answers, number in number_of {
      number < examples.size
        and answers == listed.map(condition => condition.holds_for(examples[number]))
    }

    invariant every at, number in numbers {
      number < examples.size and are_alike(conditions, samples[at], examples[number])
    }

    answers = listed.map(condition => condition.holds_for(sample))
    number = number_of.get_or_insert(answers, u8(examples.size))
    if number == examples.size { examples.push(sample) }
    proof same_answers(conditions, listed, sample, examples[number])
    numbers.push(number)
  }

  (numbers, examples)
}

// For each kind, a bit for each of its values, given the kind of every value.
fn quiet_when_sampled(numbers: [u8], kind_count: Size) -> List<u64> {
  require numbers.size <= 64

  claim result.size == kind_count
  claim every number, bits in result {
    every value in 0..numbers.size { not has_bit(bits, value) or numbers[value] == number }
  }

  var quiet = List.filled(kind_count, u64(0))
  proof zero_has_no_bits()
  for value, number in numbers {
    invariant quiet.size == kind_count
    invariant every kind, bits in quiet {
      every other in 0..numbers.size { not has_bit(bits, other) or numbers[other] == kind }
    }

    spec before = quiet
    quiet[number] |= u64(1) << value
    proof set_bit_if(before[number], value, true)
  }

  quiet
}

// A bit for each remainder that no named value leaves when it's divided by 64.
fn unnamed_bits(named: [u64]) -> u64 {
  claim every value in named { not has_bit(result, Int(value % 64)) }

  var bits: u64 = 0
  for done, value in named {
    invariant every earlier in named[..done] { has_bit(bits, Int(earlier % 64)) }

    proof set_bit_if(bits, Int(value % 64), true)
    bits |= u64(1) << Int(value % 64)
  }

  prove every at in 0..64 { has_bit(~bits, at) != has_bit(bits, at) }
  ~bits
}

// A table's word, and where its entries begin in MaskTables.masks.
pub data Table { word: Size, start: Size }

pub data MaskTables {
  // For each setting, the controllers above it, in order. It's none if no table covers the setting.
  ancestors: List<List<Size>?> = [],
  controls: Map<Size, Control> = Map(),
  tables: List<Table> = [],
  masks: List<u64> = [],
  guide: ProofOnly<Guide>,
}

// Some settings in one word that will share a table, and all the controllers above them.
data Block { word: Size, members: List<Size>, inputs: List<Size> }

// No table covers any setting.
pub fn MaskTables.empty(device: Device, fields: [Field]) -> MaskTables {
  claim result.is_for(device, fields) and result.controls.is_empty()

  MaskTables { guide: proof_only(Guide { device, fields }) }
}

pub fn MaskTables.new(device: Device, fields: [Field], conditions: [Set<Condition>]) -> MaskTables {
  proved require device.is_packed_in(fields) and device.is_listed_in(conditions)

  claim result.is_for(device, fields)

  var ancestors = List<List<Size>?>(), controls = Map<Size, Control>(), blocks = List<Block>()
  var examples = List.filled(device.settings.size, List<u64>())
  spec var table_of = List<Int>()
  for index, setting in device.settings {
    invariant ancestors.size == index
      and table_of.size == index
      and examples.size == device.settings.size
    invariant are_ancestors(device, ancestors) and are_covered(device, ancestors, table_of)
    invariant are_blocks(device, fields, table_of, blocks)
    invariant every at, each in examples { each.is_empty() != controls.has(at) }
    invariant every at, control in controls {
      at < index
        and control.own is none
        and control.links.is_empty()
        and sorts_values(control.samples, control.kinds, Sorting {
          max: device.settings[at].max,
          conditions: conditions[at],
          examples: examples[at],
        })
    }

    found = ancestors_through(device, index, ancestors, controls)
    if found is some(inputs) and fits(inputs, examples) {
      ancestors.push(inputs)
      if inputs.is_empty() {
        proof leaves_blocks(device, fields, table_of, blocks)
        spec table_of = table_of + [-1]
      } else {
        spec before = blocks
        _block = join(edit blocks, fields[index].word, index, inputs, examples)
        proof joins_block(device, fields, table_of, before, blocks, _block, inputs)
        spec table_of = table_of + [_block]
      }

      if conditions[index].is_empty() { continue }
      (control, one_of_each) = Control.new(setting.max, conditions[index]) else continue
      examples[index] = one_of_each
      controls[index] = control
    } else {
      ancestors.push(none)
      proof leaves_blocks(device, fields, table_of, blocks)
      spec table_of = table_of + [-1]
    }
  }

  guide: ProofOnly<Guide> =
    proof_only(Guide { device, fields, conditions, examples, ancestors, table_of })
  var made = MaskTables { ancestors, controls, guide }
  for block in blocks { made.add_table(block, device, fields, examples) }

  made
}

// The controllers above a setting, unless one of them is no use to a table.
fn ancestors_through(
  device: Device,
  setting: Size,
  known: [List<Size>?],
  controls: Map<Size, Control>,
) -> List<Size>? {
  proved require setting < device.settings.size and are_ancestors(device, known)

  claim if result is some(ancestors) {
    are_inputs(device, ancestors)
      and device.reads_only(setting, ancestors)
      and ancestors.is_empty() == device.settings[setting].off_when.is_empty()
  }

  var ancestors = List<Size>()
  for done, condition in device.settings[setting].off_when {
    invariant are_inputs(device, ancestors) and ancestors.is_empty() == (done == 0)
    invariant every earlier in device.settings[setting].off_when[..done] {
      ancestors.has(earlier.controller)
    }

    if not controls.has(condition.controller) { return none }
    above = try known[condition.controller]
    with_above = union(ancestors, above)
    proof union_is_closed(device, with_above, ancestors, above)
    prove device.reads_only(condition.controller, with_above)
    ancestors = union(with_above, [condition.controller])
    proof union_is_closed(device, ancestors, with_above, [condition.controller])
    prove ancestors.has(condition.controller)
  }

  ancestors
}

fn union(left: [Size], right: [Size]) -> List<Size> {
  claim is_union(result, left, right)

  var both = copy left
  both.extend(right)
  both.sort()
  both.dedup()
  both
}

// A controller with one kind counts as two, so that a table has only a few inputs.
fn fits(inputs: [Size], examples: [List<u64>]) -> Bool {
  var entries = 1
  for input in inputs {
    entries *= max(examples[input].size, 2)
    if entries > max_entries { return false }
  }

  true
}

// Puts a setting in one of its word's blocks, or in a new one if none has room for its inputs.
// Returns which block that was.
fn join(
  edit blocks: List<Block>,
  word: Size,
  setting: Size,
  inputs: [Size],
  examples: [List<u64>],
) -> Size {
  claim has_joined(blocks, old blocks, result, Block { word, members: [setting], inputs })

  for at in reverse 0..blocks.size {
    edit block = blocks[at]
    if block.word != word { break }
    joined = union(block.inputs, inputs)
    if fits(joined, examples) {
      block.members.push(setting)
      block.inputs = joined
      return at
    }
  }

  blocks.push(Block { word, members: [setting], inputs })
  blocks.size - 1
}

// One digit of a table's index, with the members whose state is known once it has been chosen.
data Digit { input: Size, examples: List<u64>, decided: List<Size> }

fn last_controller(device: Device, setting: Size) -> Size? {
  device.settings[setting].off_when.map(condition => condition.controller).max()
}

fn MaskTables.add_table(
  edit self,
  block: Block,
  device: Device,
  fields: [Field],
  examples: [List<u64>],
) {
  digits = block.inputs.map(input => Digit {
    input,
    examples: examples[input],
    decided: block.members.filter(member => last_controller(device, member) == input),
  })

  var entries = 1
  for digit in reverse digits {
    input = digit.input
    edit control = @controls.get(input) else panic("every input has a control")
    link = Link { table: u32(@tables.size), word: u32(block.word), stride: u16(entries) }
    if control.own is none and block.word == fields[input].word {
      control.own = link
    } else {
      control.links.push(link)
    }

    entries *= digit.examples.size
  }

  @tables.push(Table { word: block.word, start: @masks.size })
  var effective = List.filled(device.settings.size, u64(0))
  @add_masks(digits, 0, edit effective, device, fields)
}

// Adds a mask for each choice of the remaining digits, given the bits that are off already.
fn MaskTables.add_masks(
  edit self,
  digits: [Digit],
  off: u64,
  edit effective: [u64],
  device: Device,
  fields: [Field],
) {
  require digits.size < max_entries.bit_width()  // `fits` counts each as at least two entries.
  decreases digits.size

  [digit, ..] = digits else {
    @masks.push(off)
    return
  }

  is_disabled = is_off(device, digit.input, effective)
  for example in digit.examples {
    effective[digit.input] = if is_disabled { 0 } else { example }
    var mask = off
    for member in digit.decided {
      if is_off(device, member, effective) { mask |= fields[member].mask() }
    }

    @add_masks(digits[1..], mask, edit effective, device, fields)
  }
}

fn is_off(device: Device, setting: Size, effective: [u64]) -> Bool {
  device.settings[setting].off_when.any(
    condition => condition.holds_for(effective[condition.controller])
  )
}
