// The calls that a driver makes as it changes settings and draws.
//
// The claims on Interner and its public methods are promises to the driver, except for those under
// a comment that begins "For proofs". Those, and the claims of private methods, are steps towards
// them.

part proofs/interner

import ./device { Device, OutOfRange, Setting }
import ./field
import ./fingerprint { Fingerprint }
import ./flat_table { FlatTable, Full }
import ./guesses { Guesses }
import ./hashed_words
import ./loader { Reader, StopReason }
import ./piece { Header }
import ./row_check { RowCheck }
import ./state { State }
import ./transitions { Transition, Transitions }

// Numbers count up from 0 in the order that configurations are first interned, so they can index a
// list of whatever the driver prepares.
pub data Interned { number: u32, is_new: Bool }

// How many calls of intern found a known configuration in each way: because no effective value had
// changed, by a remembered transition, or by probing the table.
pub data Hits { unchanged: Int = 0, by_transition: Int = 0, by_probe: Int = 0 }

spec fn Hits.total(self) -> Int { @unchanged + @by_transition + @by_probe }

// The interner has the configurations in the first `used` bytes.
pub data Loaded { interner: Interner, used: Size, reason: StopReason }

const default_transition_slots = 32_768

// A guess takes 4 bytes and one slot. An exact transition takes 40, so this makes its slots 5 each.
const slots_per_exact_transition = 8

// A piece can begin at any number from 0 to the table's size, and this isn't one of them.
pub data NoSuchNumber { number: Int, size: Size }

pub NoSuchNumber is Shown {
  fn text(self) -> Text {
    "can't save from number {@number} of a table whose size is {@size}"
  }
}

// No configuration has this number, since it's negative or isn't below the table's size.
pub data NotInterned { number: Int, size: Size }

pub NotInterned is Shown {
  fn text(self) -> Text {
    "can't go back to number {@number} of a table whose size is {@size}"
  }
}

// A device's current settings, and every configuration of them that has been interned.
//
// A small device guesses where a transition leads, and compares that whole row. Its state is never
// marked, so it spends nothing on noting changes. A large one's rows take too long to compare, so
// it notes its changes and remembers exact transitions.
pub type Interner {
  device: Device,
  fingerprint: Fingerprint,  // Kept so that a save takes no longer on a device with many settings.
  state: State,
  configurations: FlatTable,
  guesses: Guesses,
  transitions: Transitions,
  last: u32 = 0,  // The number that intern last returned, and so the one at any mark.
  last_hash: u64 = 0,
  pub readonly hits: Hits = Hits {},
} where configurations.width == state.effective.words.size
  // A number keeps its meaning for good.
  claim every pub method {
    identical(@device, old @device) and (old self).meanings().is_prefix_of(@meanings())
  }

  // For proofs: the same of the packed rows, which saving goes by, and the limit on them stays put.
  claim every pub method {
    @has_grown_from(old self) and @configurations.max_size == old @configurations.max_size
  }

  // For proofs: the parts are all for one device, and the state is settled.
  claim identical(@state.layout.device, @device) and @state.is_sound()
  claim fingerprint.is_of(@fingerprint, @device)

  // For proofs: the effective values differ from the last configuration only in the noted words.
  claim @state.changes is :many or @last < @configurations.size
  claim every at, word in @state.effective.words {
    @state.changes.covers(at) or word == @configurations.known[@last][at]
  }

  // For proofs: each row is indexed by the hash that the running one will be when it comes again.
  claim @configurations.is_hashed_by(hashed_words.hash_of)

  // For proofs: each row is a configuration that the device can be in.
  claim every row in @configurations.known {
    row_check.is_configuration(@device, @state.layout.fields, row)
  }

  // For proofs: every remembered transition is true.
  claim every entry in @transitions.entries {
    entry.transition.from == u32.max_value()
      or leads_to(@configurations, entry.transition, entry.to)
  }

// Starts with each setting at its initial value, and nothing interned. Settings that are added to
// the device later aren't part of this interner. At most transition_slots transitions are
// remembered, which affects only speed and memory.
pub fn Interner.new(
  take device: Device,
  transition_slots: Size = default_transition_slots,
) -> Interner {
  claim identical(result.device, old device) and result.size() == 0 and result.hits == Hits {}
  claim result.configurations.max_size == (1 << 32) - 1
  claim every index, setting in result.device.settings { result.values()[index] == setting.initial }

  state = State.new(device)
  Interner {
    fingerprint: fingerprint.of(device),
    device,
    configurations: FlatTable.new(state.effective.words.size),
    guesses: Guesses.new(if state.is_small() { transition_slots } else { 0 }),
    transitions: Transitions.new(
      if state.is_small() { 0 } else { transition_slots.ceil_div(slots_per_exact_transition) }
    ),
    state,
  }
}

// Makes a new interner that already has the configurations in some saved pieces, laid end to end.
// It keeps every piece before the first bad one, and nothing from there on.
pub fn Interner.load(
  take device: Device,
  bytes: [u8],
  transition_slots: Size = default_transition_slots,
) -> Loaded {
  claim identical(result.interner.device, old device) and result.interner.hits == Hits {}
  claim result.interner.configurations.max_size == (1 << 32) - 1
  claim every index, setting in result.interner.device.settings {
    result.interner.values()[index] == setting.initial
  }

  // It keeps what the rule for loading says, and the bytes that it used hold just that.
  claim result.is_read_from(bytes)
  claim result.used <= bytes.size
    and result.interner.is_saved_in(bytes[..result.used], result.interner.size())

  check = RowCheck.new(device)
  var interner = Interner.new(device, transition_slots)
  (used, reason) =
    loader.add_pieces(edit interner.configurations, bytes, check, interner.fingerprint)
  Loaded { interner, used, reason }
}

// Changes one setting. If it's disabled, the value is kept for when it's enabled.
pub inline fn Interner.set(edit self, setting: Setting, value: u64) fails OutOfRange {
  claim fails == (value > @device.settings[setting.index].max)
  claim if fails { identical(self, old self) }

  // Whatever goes on or off, every setting has the last value that it was given.
  claim if succeeds {
    @values() == (old self).values().with_item_at(setting.index, value)
  }

  // A disabled setting makes no difference to the configuration.
  claim if (old self).is_off(setting.index) { @effective_values() == (old self).effective_values() }
  claim @meanings() == (old self).meanings() and @hits == old @hits

  // Following the change through the switches always ends.
  claim terminates

  spec before = self
  if not @state.set_and_settle(setting.index, value) {
    fail @device.settings[setting.index].out_of_range(value)
  }

  prove @values() == before.values().with_item_at(setting.index, value)
  proof if before.is_off(setting.index) {
    device.ignores_disabled(@device, before.values(), setting.index, value)
  }
}

// Makes a number's configuration the current one, without drawing. A setting that's disabled there
// keeps its value for when it's enabled.
pub fn Interner.go_back_to(edit self, number: Int) fails NotInterned {
  claim succeeds == (0 <= number < old @size())
  claim if fails { identical(self, old self) }
  claim if succeeds { @effective_values() == @meanings()[number] }

  // No value is lost from a setting that ends up disabled.
  claim every setting, value in @values() {
    if @is_off(setting) { value == (old self).values()[setting] }
  }

  // It isn't a draw, and changes nothing but the current settings.
  claim identical(self, Interner { ..old self, state: @state })
  claim @meanings() == (old self).meanings()
  claim terminates

  if number < 0 or number >= @size() { fail NotInterned { number, size: @size() } }

  @state.restore(@configurations.row(u32(number)))
  proof state.follows_rule(@state)
}

// Returns the number of the current effective settings, giving them the next one if they're new.
pub inline fn Interner.intern(edit self) -> Interned fails Full {
  claim identical(@state.effective, old @state.effective) and @values() == (old self).values()

  // Two configurations have the same number exactly when their effective settings agree, however
  // that number was found.
  claim if succeeds { result.number < @size() }
  claim if succeeds {
    every number, meaning in @meanings() {
      (number == result.number) == (meaning == @effective_values())
    }
  }

  spec is_known = (old self).meanings().has((old self).effective_values())
  claim if succeeds { result.is_new == not is_known }
  claim fails == (not is_known and old @size() == old @configurations.max_size)

  claim if succeeds and result.is_new {
    result.number == old @size() and @size() == old @size() + 1
  } else {
    @size() == old @size()
  }

  claim @hits.total() == old @hits.total() + Int(succeeds and not result.is_new)

  proof words_decide_meaning(self)
  interned = @find_or_add()
  proof words_decide_meaning(self)
  interned
}

inline fn Interner.find_or_add(edit self) -> Interned fails Full {
  claim if succeeds { @has_answered(result, old self) } else { @has_refused(old self) }

  if not @state.is_small() { return @intern_large() }

  // Whether anything has changed is hard to predict, so this doesn't branch on it.
  hash = @hash()
  is_unchanged = hash == @last_hash
  guess = @guesses.guess(@last_hash, hash)
  number = if is_unchanged { @last } else { guess }
  if not @configurations.matches(number, @state.effective.words) { return @correct_guess() }

  @hits.unchanged += Int(is_unchanged)
  @hits.by_transition += Int(not is_unchanged)
  (@last, @last_hash) = (number, hash)
  Interned { number, is_new: false }
}

fn Interner.correct_guess(edit self) -> Interned fails Full {
  claim if succeeds { @has_answered(result, old self) } else { @has_refused(old self) }

  interned = @probe()
  @guesses.remember(@last_hash, @hash(), interned.number)
  (@last, @last_hash) = (interned.number, @hash())
  interned
}

fn Interner.intern_large(edit self) -> Interned fails Full {
  proved require not @state.is_small()

  claim if succeeds { @has_answered(result, old self) } else { @has_refused(old self) }

  interned = match @state.changes {
    :nothing => {
      // Without this step, the proof only just passes.
      prove @last < @size() and @configurations.known[@last] == @state.effective.words
      @hits.unchanged += 1
      Interned { number: @last, is_new: false }
    }
    :one(word) => @follow(word, word)
    :two(first, second) => @follow(first, second)
    :many => @probe()
  }

  @last = interned.number
  @state.mark()
  interned
}

// Interns a configuration that differs from the last in just these words.
fn Interner.follow(edit self, first: u32, second: u32) -> Interned fails Full {
  proved require @state.changes == :two(first, second)
    or (@state.changes == :one(first) and second == first)

  claim if succeeds { @has_answered(result, old self) } else { @has_refused(old self) }

  words = [@state.effective.words[first], @state.effective.words[second]]
  transition = Transition { from: @last, positions: [first, second], words }
  if @transitions.follow(transition, @hash()) is some(number) {
    // Without this step, the proof takes half a minute.
    prove number < @size() and @configurations.known[number] == @state.effective.words
    @hits.by_transition += 1
    return Interned { number, is_new: false }
  }

  interned = @probe()
  @transitions.offer(transition, @hash(), interned.number)
  interned
}

fn Interner.probe(edit self) -> Interned fails Full {
  claim identical(self, Interner { ..old self, configurations: @configurations, hits: @hits })
  claim if succeeds { @has_answered(result, old self) } else { @has_refused(old self) }

  if @configurations.find(@state.effective.words, @hash()) is some(number) {
    @hits.by_probe += 1
    return Interned { number, is_new: false }
  }

  proof is_in_configuration(@state)
  Interned {
    number: @configurations.add(@state.effective.words, @hash(), hashed_words.hash_of),
    is_new: true,
  }
}

// Returns a piece, which holds every configuration from this number on. To add to the pieces that
// have been saved or loaded, save from the size that the table had then.
pub fn Interner.save(self, from: Int = 0) -> List<u8> fails NoSuchNumber {
  claim succeeds == (0 <= from <= @size())
  claim if succeeds {
    result.size <= (@size() - from) * @configurations.width * 8 + 64
  }

  // For proofs: the result is one whole piece, which proved.stet goes on to damage.
  claim if succeeds {
    piece.parse(result) is some(contents) and contents.size == result.size
  }

  // Adding it to a file of the earlier configurations makes a file of them all.
  claim if succeeds {
    every file: List<u8> {
      if @is_saved_in(file, from) { @is_saved_in(file + result, @size()) }
    }
  }

  if from < 0 or from > @size() { fail NoSuchNumber { number: from, size: @size() } }

  header = Header {
    first: u32(from),
    count: u32(@size() - from),
    width: u64(@configurations.width),
    fingerprint: @fingerprint,
  }

  bytes = piece.write(header, @configurations.rows_from(from))
  prove every file: List<u8> {
    if @is_saved_in(file, from) { @is_saved_in(file + bytes, @size()) }
  } by {
    if @is_saved_in(file, from) { completes_file(self, file, bytes, from) }
  }

  bytes
}

// The last value that a setting was given, even if it's disabled.
pub fn Interner.get(self, setting: Setting) -> u64 {
  claim result == @values()[setting.index]

  @state.stored_value(setting.index)
}

pub fn Interner.is_enabled(self, setting: Setting) -> Bool {
  claim result == not @is_off(setting.index)

  proof state.follows_rule(@state)
  @state.is_enabled(setting.index)
}

// A setting's value if it's enabled, and 0 if it isn't.
pub fn Interner.effective(self, setting: Setting) -> u64 {
  claim result == @effective_values()[setting.index]
  claim result == if @is_off(setting.index) { 0 } else { @values()[setting.index] }

  proof state.follows_rule(@state)
  proof device.effective_fits(@device, @values())
  @state.effective_value(setting.index)
}

// A setting's effective value in a configuration that was interned earlier.
pub fn Interner.effective_in(self, number: u32, setting: Setting) -> u64 {
  require number < @size()

  claim result == @meanings()[number][setting.index]

  field = @state.slots[setting.index].field
  field.extract(@configurations.row(number)[field.word])
}

// How many configurations have been interned.
pub fn Interner.size(self) -> Size { @configurations.size }

// The running hash of the effective values. Different configurations can share one.
pub fn Interner.hash(self) -> u64 {
  claim result == hashed_words.hash_of(@state.effective.words)

  @state.effective.hash()
}

pub spec fn Interner.maxes(self) -> [u64] { @device.maxes() }

// The last value that each setting was given.
pub spec fn Interner.values(self) -> [u64] { @state.values() }

// These two are worked out from those values and the device's conditions alone.
pub spec fn Interner.effective_values(self) -> [u64] { @device.effective(@values()) }

pub spec fn Interner.is_off(self, setting: Int) -> Bool {
  @device.is_off(setting, @effective_values())
}

// The effective values that each number stands for.
pub spec fn Interner.meanings(self) -> [[u64]] {
  @configurations.known.map(row => field.unpack(@state.layout.fields, row))
}

// The number has been given out, and the setting is enabled in its configuration.
pub spec fn Interner.is_on_in(self, number: Int, setting: Int) -> Bool {
  @meanings().get(number) is some(meaning) and not @device.is_off(setting, meaning)
}

// The meanings, packed.
spec fn Interner.rows(self) -> [[u64]] { @configurations.known }

spec fn Interner.reader(self) -> Reader {
  Reader {
    device: @device,
    fields: @state.layout.fields,
    width: @configurations.width,
    fingerprint: @fingerprint[..],
  }
}

// The file is nothing but good pieces, and holds just this interner's first few configurations.
pub spec fn Interner.is_saved_in(self, file: [u8], count: Int) -> Bool {
  0 <= count <= @rows().size and @reader().finds(file, @rows()[..count])
}

pub spec fn Interner.is_for(self, other: Device) -> Bool { identical(@device, other) }

// This is what the rule for loading gives for these bytes.
pub spec fn Loaded.is_read_from(self, bytes: [u8]) -> Bool {
  outcome = @interner.reader().outcome(bytes, [])
  @interner.rows() == outcome.rows
    and @reason == outcome.reason
    and @used == bytes.size - outcome.unused
}
