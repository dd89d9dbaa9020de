# gfxstate

A Stet package that gives each distinct drawing configuration one small number. Describe a device's
settings and which ones switch others off, change them one at a time, and ask for the number before
each draw. Configurations get the same number exactly when their effective settings agree.

Add it to your project with `stet add PATH/TO/THIS/FOLDER local/gfxstate`, and then:

```stet
import local/gfxstate { Device, Interner }

fn draw(edit state: Interner) {
  interned = state.intern()
  Console.print("{if interned.is_new { "prepare" } else { "reuse" }} {interned.number}")
}

fn main() {
  var device = Device.new()
  blend = device.add("blend", max: 1)
  factor = device.add("blend factor", max: 18, initial: 1, off_when: [blend.equals(0)])

  var state = Interner.new(device)
  draw(edit state)  // prepare 0

  state.set(factor, 6)  // Blending is off, so this makes no difference yet.
  draw(edit state)  // reuse 0

  state.set(blend, 1)  // The factor comes back as 6.
  draw(edit state)  // prepare 1
}
```

demo/main.stet is a toy driver to start from: `stet build demo/main.stet -o tmp/demo && tmp/demo`.

## Calls

| Call | What it does |
|-|-|
| `device.add(name, max, initial, off_when)` | Adds a setting that goes from 0 to `max`, which is any u64. It starts at `initial` (0 by default), and is disabled while any condition in `off_when` holds. |
| `setting.equals(value)`, `.is_one_of(values)`, `.is_none_of(values)` | Make a condition on that setting's effective value. |
| `Interner.new(device, transition_slots)` | Makes an empty table, with room to remember at most that many transitions (32,768 by default, and 0 for none). |
| `set(setting, value)` | Changes a setting, whether or not it's enabled. |
| `intern()` | Returns the current configuration's `number`, and whether it `is_new`. Numbers count up from 0. |
| `get(setting)`, `is_enabled(setting)` | Return the last value that was set, and whether it counts. |
| `effective(setting)` | Returns that value, or 0 if the setting is disabled. |
| `effective_in(number, setting)` | The same, in a configuration that has been interned. Any other number panics. |
| `size()`, `hash()`, `hits` | The count of configurations, the running hash, and counts of how known configurations were found. |

- **A disabled setting counts as 0 in other settings' conditions,** so make 0 mean "off". If `blend`
  above were itself switched off, the factor would go off with it.
- `add` and `set` fail with `OutOfRange` for a value over a setting's `max`, and change nothing.
  `intern` fails with `Full` if it needs a new number after 2^32 - 1 configurations.
- Use a `Setting` only with the device that returned it, and that device's interners. Anywhere else
  it means the setting in the same position, or panics if there's none.
- The hash has no secret key. Values that are chosen to collide slow the table down, but can't make
  it wrong.

## How it works

Settings are packed into 64-bit words in the order that they're added, with the disabled ones masked
out. The hash is the XOR of one term for each word, so a change swaps one term. A switch costs one
more for each other word that it reaches, so add the settings that it controls right after it.

`intern` first tries a cache of transitions, and otherwise probes a flat table and compares the
packed words. The rest depends on the device's size.

- **Up to 64 words,** or about a thousand small settings. `Interner.new` works out in tables which
  bits each way of setting the switches disables. The cache only guesses a number, which is checked
  against its row, so the usual `set` and `intern` have no branch that's hard to predict. A setting
  with more than about ten controllers above it has no table, and is handled as in a larger device.
- **Larger.** A change tests the conditions on that setting, and on each one that goes on or off.
  If no effective value has changed, `intern` returns the last number. The cache holds whole changes
  of one or two words, so that a hit reads no row. It has an entry for every eight slots, and favors
  those that are used often.

A transition slot takes 4 or 5 bytes, and `Interner.new` allocates them all at once. A configuration
takes its packed words and 5 to 9 bytes of index, and is never removed.

## Speed

Build a benchmark with `stet build FILE -o tmp/bench`. These are the best times seen for a draw and
its changes, on one core of a shared Xeon, where other runs took up to twice as long.

bench/game/main.stet replays 5,000 frames of 20,000 draws on a device of 100 settings, with about
three calls of `set` for each draw. A scene uses about 5,000 configurations, and there are 199,477 in
the end. A draw takes **33 ns**, of which about 8 ns is the driver's own loop. The program peaks at
13.4 MB, of which the packed configurations are 9.6 MB.

bench/main.stet makes one or two random changes before each draw, and repeats its frame exactly.

| Configurations | Interner | With no transition slots | Rehashing every setting for a Map |
|-:|-:|-:|-:|
| 1,099 | 13 ns | 13 ns | 150 ns |
| 11,924 | 20 ns | 27 ns | 164 ns |
| 576,781 | 46 ns | 43 ns | 212 ns |

bench/unusual.stet makes one change before each draw, on other kinds of device. These times are from
a slower machine, so multiply those above by about 1.5 to compare them.

| Settings | A draw | `Interner.new` |
|-|-:|-:|
| 3 | 12 ns | 0.005 ms |
| 100, deep or in no order | 19 ns | 0.2 ms |
| 1,000 | 37 ns | 2.1 ms |
| 2,000 | 55 ns | 0.5 ms |
| 100,000 | 440 ns | 47 ms |

## What's proved, and what's tested

These are proved for every device, of any size and with any conditions, and for any order of calls:
- **Two configurations get the same number exactly when their effective settings agree,** whatever
  hashes collide, and whether the number came from the table or from a remembered transition.
- A number is reported as new exactly when its configuration hasn't been interned before, and it's
  then the next in order. `effective_in` gives that configuration's values from then on.
- A setting is disabled exactly while one of its conditions holds for the effective values, with a
  disabled setting counting as 0. That covers the mask tables, the shortcut in `set` and the switches.
- **Changing a disabled setting never makes a new configuration.** Every setting keeps its initial
  value or the last one that it was given, and that's its effective value whenever it's enabled.
- **The running hash equals one computed from scratch.** Two interners whose settings have the same
  sizes, order and effective values have the same hash, whatever their conditions and histories.
- `add` and `set` refuse just the values that are over a setting's `max`, including those that a
  condition names, and then change nothing. `intern` fails just when it needs a new number and has
  given out 2^32 - 1. It never changes a setting.
- The three counts in `hits` add up to the calls of `intern` that found a known configuration.

To check what those mean, read the claims in core/interner.stet and proved.stet, and the rule for
conditions at the end of core/device.stet. The rest, with core/proofs/, only serves to prove them.

**The proofs stop at calls that return or fail.** They don't show that a call never panics or always
ends. Indexes, sums and conversions that aren't proved safe are checked at run time, and so is the use
of a number or a setting's position that doesn't exist. Nothing notices a `Setting` from another
device if this one has a setting in the same position.

These are only tested:
- That valid calls don't panic or hang, and that a change takes no longer for unrelated settings that
  were added in between (test/switch_cost.stet). Nothing is proved about time.
- That hashes are the same as in earlier versions (tests/saved_hashes.tests). The proofs would accept
  another packing or another mixing function.
- That hashes are well spread over the table, that a repeated transition is found in the cache, and
  which count in `hits` goes up.
- The name and numbers in an `OutOfRange`, and the text of each failure.

The tests compare the package with a plain model on a game's frames, on generated devices of up to
1,000 settings (tests/model.tests), and on each side of the limits of 64 words, 64 named values and
1,024 table entries (tests/limits.tests). They force hashes to collide, fill an interner whose limit
has been lowered, and run a million configurations and a device of 100,000 settings (test/scale.stet).
