// Why each entry of a table masks just the settings that the rule for conditions switches off.

part of mask_tables

// A kind for each setting. It's 0 for one that has no linkage.
pub spec fn Guide.is_choice(self, kinds: [u8]) -> Bool {
  kinds.size == @fields.size
    and every setting, kind in kinds { kind == 0 or kind < @examples_of(setting).size }
}

pub spec fn Guide.examples_of(self, setting: Int) -> [u64] { @examples.get(setting) else [] }

// The examples of these kinds.
pub spec fn Guide.values(self, kinds: [u8]) -> [u64] {
  range_list(0, kinds.size).map(setting => @examples_of(setting).get(kinds[setting]) else 0)
}

pub spec fn Guide.is_off(self, setting: Int, kinds: [u8]) -> Bool {
  @device.is_off(setting, @device.effective(@values(kinds)))
}

// Of its word's settings, the mask has those that are in this table and are off.
pub spec fn Guide.is_mask(self, mask: u64, table: Int, word: Int, kinds: [u8]) -> Bool {
  every setting, field in @fields {
    field.word != word
      or field.is_filled(mask, @table(setting) == table and @is_off(setting, kinds))
  }
}

// The table that's being filled.
spec data Job { guide: Guide, table: Int, block: Block, digits: List<Digit> }

spec fn Job.is_for(self, digits: [Digit], device: Device, fields: [Field]) -> Bool {
  @digits == digits and identical(@guide.device, device) and @guide.fields == fields and @is_sound()
}

spec fn Job.is_sound(self) -> Bool {
  @guide.device.is_packed_in(@guide.fields)
    and @table >= 0
    and is_block(@guide.device, @guide.fields, @guide.table_of, @table, @block)
    and are_digits(@digits, @block, @guide.device, @guide.examples)
    and every digit in @digits { not digit.examples.is_empty() }
}

// All of the setting's controllers come before the bound.
spec fn is_decided(device: Device, setting: Int, bound: Int) -> Bool {
  0 <= setting < device.settings.size
    and every condition in device.settings[setting].off_when { condition.controller < bound }
}

spec fn are_digits(digits: [Digit], block: Block, device: Device, examples: [List<u64>]) -> Bool {
  digits.size == block.inputs.size and every at, digit in digits {
    digit.input == block.inputs[at]
      and examples.get(digit.input) == digit.examples
      and (every member in digit.decided { block.members.has(member) })
      and every member in block.members {
        digit.decided.has(member)
          == (is_decided(device, member, digit.input + 1)
            and not is_decided(device, member, digit.input))
      }
  }
}

// The first input that hasn't been chosen at this depth.
spec fn Job.bound(self, depth: Int) -> Int {
  if @digits.get(depth) is some(digit) { digit.input } else { @guide.fields.size }
}

spec fn entry_count(digits: [Digit], depth: Int) -> Int {
  decreases digits.size - depth

  if digits.get(depth) is some(digit) {
    digit.examples.size * entry_count(digits, depth + 1)
  } else {
    1
  }
}

// What the digits from this depth on add to an entry's position.
spec fn offset(digits: [Digit], depth: Int, kinds: [u8]) -> Int {
  decreases digits.size - depth

  digit = digits.get(depth) else return 0
  (kinds.get(digit.input) else 0) * entry_count(digits, depth + 1)
    + offset(digits, depth + 1, kinds)
}

// What has been worked out by this depth is right for these kinds.
spec fn Job.leads_to(self, kinds: [u8], depth: Int, off: u64, effective: [u64]) -> Bool {
  @guide.is_choice(kinds)
    and @agrees(kinds, @bound(depth), effective)
    and @has_decided(kinds, @bound(depth), off)
}

spec fn Job.agrees(self, kinds: [u8], bound: Int, effective: [u64]) -> Bool {
  opaque

  every input in @block.inputs {
    input >= bound
      or effective.get(input) == @guide.device.effective(@guide.values(kinds)).get(input)
  }
}

spec fn Job.has_decided(self, kinds: [u8], bound: Int, off: u64) -> Bool {
  opaque

  every setting, field in @guide.fields {
    field.word != @block.word
      or field.is_filled(
        off,
        @guide.table(setting) == @table
          and is_decided(@guide.device, setting, bound)
          and @guide.is_off(setting, kinds),
      )
  }
}

spec fn Job.has_entry(self, masks: [u64], at: Int, kinds: [u8]) -> Bool {
  opaque

  masks.get(at) is some(mask) and @guide.is_mask(mask, @table, @block.word, kinds)
}

spec fn adds_disabled(
  after: u64,
  before: u64,
  members: [Size],
  effective: [u64],
  device: Device,
  fields: [Field],
  word: Int,
) -> Bool {
  every setting, field in fields {
    field.word != word
      or after & field.mask()
        == if members.has(setting) and device.is_off(setting, effective) {
          field.mask()
        } else {
          before & field.mask()
        }
  }
}

proof fn has_digit(job: Job, depth: Int) {
  require job.is_sound(), 0 <= depth < job.digits.size

  spec digit = job.digits[depth]

  claim job.block.inputs.has(digit.input) and job.guide.examples_of(digit.input) == digit.examples
  claim digit.input < job.bound(depth + 1) and digit.input < job.guide.fields.size
  claim every input in job.block.inputs { input <= digit.input or job.bound(depth + 1) <= input }
  claim every member in digit.decided {
    member < job.guide.fields.size and job.guide.fields[member].word == job.block.word
  }
}

// A setting whose controllers have been chosen is off just when the rule says so.
proof fn decides(job: Job, kinds: [u8], bound: Int, effective: [u64], setting: Int) {
  require job.agrees(kinds, bound, effective),
    job.guide.device.reads_only(setting, job.block.inputs)
  require is_decided(job.guide.device, setting, bound)

  claim job.guide.device.is_off(setting, effective) == job.guide.is_off(setting, kinds)
}

proof fn takes_digit(
  job: Job,
  kinds: [u8],
  depth: Int,
  off: u64,
  given: [u64],
  mask: u64,
  chosen: [u64],
) {
  require job.is_sound(), 0 <= depth < job.digits.size, job.leads_to(kinds, depth, off, given)

  spec digit = job.digits[depth]
  spec described = job.guide.device

  require digit.input < kinds.size, kinds[digit.input] < digit.examples.size
  require chosen.size == given.size, chosen.size == kinds.size
  require every at, value in chosen { at >= digit.input or value == given[at] }
  require chosen[digit.input]
    == if described.is_off(digit.input, given) { 0 } else { digit.examples[kinds[digit.input]] }
  require adds_disabled(
    mask, off, digit.decided, chosen, described, job.guide.fields, job.block.word,
  )

  claim job.leads_to(kinds, depth + 1, mask, chosen)

  bound = job.bound(depth + 1)
  prove job.agrees(kinds, bound, chosen) by {
    decides(job, kinds, digit.input, given, digit.input)
    device.effective_fits(described, job.guide.values(kinds))
  }

  decides_members(job, kinds, depth, off, mask, chosen)
}

proof fn decides_members(job: Job, kinds: [u8], depth: Int, off: u64, mask: u64, chosen: [u64]) {
  require job.is_sound(), 0 <= depth < job.digits.size

  spec digit = job.digits[depth]
  spec described = job.guide.device
  spec bound = job.bound(depth + 1)

  require job.has_decided(kinds, digit.input, off), job.agrees(kinds, bound, chosen)
  require adds_disabled(
    mask, off, digit.decided, chosen, described, job.guide.fields, job.block.word,
  )

  claim job.has_decided(kinds, bound, mask)

  prove every setting in 0..job.guide.fields.size {
    (job.guide.table(setting) == job.table) == job.block.members.has(setting)
  }

  prove every member in job.block.members {
    is_decided(described, member, bound)
      == (is_decided(described, member, digit.input) or digit.decided.has(member))
  } by {
    prove is_decided(described, member, bound) == is_decided(described, member, digit.input + 1)
  }

  prove every member in digit.decided {
    described.is_off(member, chosen) == job.guide.is_off(member, kinds)
  } by {
    decides(job, kinds, bound, chosen, member)
  }
}
