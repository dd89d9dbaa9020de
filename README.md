# gfxstate

A Stet package that gives each distinct drawing configuration one small number. Describe a device's
settings and which ones switch others off, change them one at a time, and ask for the number before
each draw. Configurations get the same number exactly when their effective settings agree.

Add it to your project with `stet add PATH/TO/THIS/FOLDER local/gfxstate`, and then:

```stet
import local/gfxstate { Device, Interner }

fn draw(edit state: Interner) {
  interned = state.intern()
  Console.print("{if interned.is_new { "prepare" } else { "reuse" }} {interned.number}")
}

fn main() {
  var device = Device.new()
  blend = device.add("blend", max: 1)
  factor = device.add("blend factor", max: 18, initial: 1, off_when: [blend.equals(0)])

  var state = Interner.new(device)
  draw(edit state)  // prepare 0

  state.set(factor, 6)  // Blending is off, so this makes no difference yet.
  draw(edit state)  // reuse 0

  state.set(blend, 1)  // The factor comes back as 6.
  draw(edit state)  // prepare 1
}
```

demo/main.stet is a toy driver to start from: `stet build demo/main.stet -o tmp/demo && tmp/demo`.

## Going back to a number

`go_back_to` makes a number's configuration the current one. Any number below `size()` will do, even
one that was loaded and hasn't been drawn in this run. It isn't a draw, so `size()`, `hits` and what
`save` returns stay as they were. To carry on from the example above:

```stet
  scene = state.intern().number  // 1
  state.set(factor, 2)
  draw(edit state)  // prepare 2

  state.go_back_to(scene)  // The factor is 6 again.
  draw(edit state)  // reuse 1
```

**A setting that's disabled in that configuration keeps the last value that it was given,** since a
number stands only for effective values. So if a blit changes a setting that the scene has disabled,
going back to the scene doesn't undo that, and the blit's value returns when the setting is enabled.

## Keeping the numbers from one run to the next

`save` returns a *piece*, which holds the configurations from some number on, and `Interner.load`
takes any number of pieces, end to end. The package touches no files. This driver, which is
demo/saving.stet, loads, draws, and appends what's new after each frame:

```stet
import local/gfxstate { Device, Interner }
import io

fn main() {
  var device = Device.new()
  shader = device.add("shader", max: 0xffff)

  var cache = io.open_appender("configurations.bin")
  loaded = Interner.load(device, cache.file.read_all())
  match loaded.reason {
    :complete => {}
    :another_device => Log.line("the cache is for another device, so nothing will be saved")
    :damaged | :out_of_sequence => {
      Log.line("dropping the end of the cache: {loaded.reason}")
      cache.cut_to(loaded.used)  // What's appended after a bad piece would never be loaded.
    }
  }

  var state = take loaded.interner
  for number in 0..state.size() {
    Console.print("prepare {number} ahead, with shader {state.effective_in(u32(number), shader)}")
  }

  for frame in [[7, 9], [9, 4]] {
    saved = state.size()
    for object in frame {
      state.set(shader, u64(object))
      interned = state.intern()
      Console.print("{if interned.is_new { "prepare" } else { "reuse" }} {interned.number}")
    }

    if loaded.reason != :another_device and state.size() > saved {
      cache.add(state.save(from: saved))
    }
  }
}
```

**Give each device, and each new description of it, a file of its own.** The bytes can't tell an
upgrade from a second device, so this driver leaves another device's file as it is, and draws on
without saving. Like any program that edits a file, it has to name it in its package.stet.

Loading keeps every piece before the first bad one, and nothing from there on. Its `reason` is
`:complete` if all the bytes were used, and otherwise the first of these that fits the bad piece:

| Reason | The piece |
|-|-|
| `:damaged` | Is cut short, fails a checksum, or isn't a piece at all. |
| `:another_device` | Was saved with other names, maximums or conditions, or with them in another order. Initial values may differ. |
| `:out_of_sequence` | Doesn't begin at the count of configurations loaded so far. |
| `:damaged` | Repeats a configuration, or holds one that this device can't be in. |

- **Numbers from the loaded `size()` on will be given out again,** perhaps for other settings. So
  discard any pipelines that you stored under them, even if loading was complete.
- A piece that's cut short, or has any one byte changed, is always noticed. Other accidental damage,
  such as a torn piece with more bytes after it, has to get past a CRC-64, which about one case in
  2^64 does. Devices are told apart by 192 bits of a SHA-256 digest.
- Nothing notices that whole pieces are missing from the end. Nor does it notice a deliberate change,
  or a piece from another table of the same device, if that passes all four tests.
- A piece takes its configurations' packed words and 57 bytes. It's the same on every machine, and
  later versions will load it. core/piece.stet gives the format.

## Calls

| Call | What it does |
|-|-|
| `device.add(name, max, initial, off_when)` | Adds a setting that goes from 0 to `max`, which is any u64. It starts at `initial` (0 by default), and is disabled while any condition in `off_when` holds. |
| `setting.equals(value)`, `.is_one_of(values)`, `.is_none_of(values)` | Make a condition on that setting's effective value. |
| `Interner.new(device, transition_slots)` | Makes an empty table, with room to remember at most that many transitions (32,768 by default, and 0 for none). |
| `set(setting, value)` | Changes a setting, whether or not it's enabled. |
| `intern()` | Returns the current configuration's `number`, and whether it `is_new`. Numbers count up from 0. |
| `go_back_to(number)` | Gives each setting that's enabled in that number's configuration the value that it has there. The others go off, and keep their values. |
| `get(setting)`, `is_enabled(setting)` | Return the last value that was set, and whether it counts. |
| `effective(setting)` | Returns that value, or 0 if the setting is disabled. |
| `effective_in(number, setting)` | The same, in a configuration that has been interned. Any other number panics. |
| `size()`, `hash()`, `hits` | The count of configurations, the running hash, and counts of how known configurations were found. |
| `save(from)` | Returns a piece with the configurations from that number on (0 by default). Current values, transitions and hits aren't saved. |
| `Interner.load(device, bytes, transition_slots)` | Returns an `interner`, how many bytes it `used`, and the `reason` that it stopped. The interner is like a new one, except that it knows the loaded configurations. |

- **A disabled setting counts as 0 in other settings' conditions,** so make 0 mean "off". If `blend`
  above were itself switched off, the factor would go off with it.
- `add` and `set` fail with `OutOfRange` for a value over a setting's `max`, and change nothing.
  `intern` fails with `Full` if it needs a new number after 2^32 - 1 configurations. `save` fails with
  `NoSuchNumber` unless `from` is between 0 and `size()`. `go_back_to` fails with `NotInterned`, which
  has the `number` and the `size`, unless the number is from 0 to `size() - 1`, and changes nothing.
- Use a `Setting` only with the device that returned it, and that device's interners. Anywhere else
  it means the setting in the same position, or panics if there's none.
- The hash has no secret key. Values that are chosen to collide slow the table down, but can't make
  it wrong.

## How it works

Settings are packed into 64-bit words in the order that they're added, with the disabled ones masked
out. The hash is the XOR of one term for each word, so a change swaps one term. A switch costs one
more for each other word that it reaches, so add the settings that it controls right after it.

`intern` first tries a cache of transitions, and otherwise probes a flat table and compares the
packed words. The rest depends on the device's size.

- **Up to 64 words,** or about a thousand small settings. `Interner.new` works out in tables which
  bits each way of setting the switches disables. The cache only guesses a number, which is checked
  against its row, so the usual `set` and `intern` have no branch that's hard to predict. A setting
  has no table if it has more than about ten controllers above it, or one whose conditions tell more
  than 256 kinds of value apart. It's then handled as in a larger device.
- **Larger.** A change looks up which conditions begin or cease to hold, and visits just those. It
  does the same for each controller that goes on or off. If no effective value has changed, `intern`
  returns the last number. The cache holds whole changes of one or two words, so that a hit reads no
  row. It has an entry for every eight slots, and favors those that are used often.

Either way, a change's time goes with the settings that it switches on or off, however many values
the conditions list. **There are two limits to that.** A condition that begins or ceases to hold
costs 5 to 10 ns even if its setting stays off for another reason. And where there are tables, a new
kind of value costs 2 or 3 ns for each one that the controller reaches, whether or not anything there
goes on or off. A word usually has one table, or one for every ten or so of its controllers.

`go_back_to` sets, in order, those settings that conditions name and that differ, and then copies
the rest a word at a time. It visits each condition at most once.

A transition slot takes 4 or 5 bytes, and `Interner.new` allocates them all at once. A configuration
takes its packed words and 5 to 9 bytes of index, and is never removed.

## Speed

Build a benchmark with `stet build FILE -o tmp/bench`. These are the best times seen for a draw and
its changes, on one core of a shared Xeon, where other runs took up to twice as long.

bench/game/main.stet replays 5,000 frames of 20,000 draws on a device of 100 settings, with about
three calls of `set` for each draw. A scene uses about 5,000 configurations, and there are 199,477 in
the end. A draw takes **33 ns**, of which about 8 ns is the driver's own loop. The program peaks at
13.6 MB, of which the packed configurations are 9.6 MB.

bench/main.stet makes one or two random changes before each draw, and repeats its frame exactly.

| Configurations | Interner | With no transition slots | Rehashing every setting for a Map |
|-:|-:|-:|-:|
| 1,099 | 13 ns | 13 ns | 150 ns |
| 11,924 | 20 ns | 27 ns | 164 ns |
| 576,781 | 46 ns | 43 ns | 212 ns |

bench/unusual.stet makes one change before each draw, on other kinds of device. These times are from
a slower machine, so multiply those above by about 1.5 to compare them.

| Settings | A draw | `Interner.new` |
|-|-:|-:|
| 3 | 12 ns | 0.005 ms |
| 100, deep or in no order | 19 ns | 0.2 ms |
| 1,000 | 37 ns | 2.1 ms |
| 2,000 | 55 ns | 0.5 ms |
| 100,000 | 440 ns | 47 ms |

With one option for each shader, a draw that changes the shader takes about 30 ns for 64 or 65 shaders,
90 ns for 1,000 and 180 ns for 5,000. `Interner.new` pays for that, with up to 1 µs for each value
that the conditions list, so four million of them take nearly 3 s.

On that slower machine, saving the 3,100 configurations of a scene's first frame takes under 0.2 ms,
however many came before. Loading all 199,477 from 5,000 pieces, which are 9.9 MB, takes under 0.1 s.
So does loading 10 MB for a device with 40,000 conditions.

Loading costs what `Interner.new` does, and then tests each configuration a word at a time. It skips
a word's controllers if neither it nor any word that they reach differs from the configuration
before. It also skips those whose values switch nothing off. **Each other controller costs 2 to 10 ns
for each word that it reaches.** That's the limit: if forty controllers each switch something off in
half of 64 words, 10 MB take 0.2 s, and four hundred would take ten times as long.

bench/going_back.stet goes back to configurations of the game's device, without drawing. By hand is
`set` and `effective_in` for every setting.

| Configurations | `go_back_to` | By hand |
|-|-:|-:|
| A frame's, in the order of its draws | 61 ns | 314 ns |
| A frame's, in no order | 107 ns | 352 ns |
| With every value random | 231 ns | 472 ns |

At worst, going back takes time in step with the size of the device. On a chain of 100,000 settings,
where any change can flip all the later ones, it takes about 5 ms.

## What's proved, and what's tested

These are proved for every device, of any size and with any conditions, and for any order of calls:
- **Two configurations get the same number exactly when their effective settings agree,** whatever
  hashes collide, and whether the number came from the table or from a remembered transition.
- A number is reported as new exactly when its configuration hasn't been interned or loaded before,
  and it's then the next in order. `effective_in` gives that configuration's values from then on.
- A setting is disabled exactly while one of its conditions holds for the effective values, with a
  disabled setting counting as 0.
- **Changing a disabled setting never makes a new configuration.**
- An enabled setting has the last value that it was given, or else its initial one. Only `set`, and
  going back to a number where the setting is enabled, give it a value.
- **The running hash equals one computed from scratch.** Two interners whose settings have the same
  maximums, order and effective values have the same hash, whatever their conditions and histories.
- `add` and `set` refuse just the values that are over a setting's `max`, including those that a
  condition names, and then change nothing. `intern` fails just when it needs a new number and has
  given out 2^32 - 1. It never changes a setting.
- The three counts in `hits` add up to the calls of `intern` that found a known configuration.
- **`set` always ends,** however far a change has to be followed through the switches.
- **After going back to a number, the effective settings are exactly those that it stands for, and a
  draw gives that number,** not new. A setting that's disabled there keeps its last value.
- **Going back never adds a configuration or changes what a number stands for.** It changes nothing
  but the current settings, and always ends. It refuses just the numbers that are negative or aren't
  below `size()`, and then changes nothing.
- **After saving and loading, every number stands for the effective settings that it did,** however
  the table was split into pieces, over any number of runs, and whatever the initial values are.
- All that was saved is loaded, whatever bytes follow it, **if the driver keeps its file in order.** It
  has to be the only writer, cut the file to `used` after loading, and begin each piece at the number
  where the last one ended. It may also replace the whole file with a piece from 0.
- If a file ends partway through a piece, or a piece has any one byte changed, loading says that it's
  damaged, and keeps just the pieces before it.
- For any bytes, loading keeps the pieces before the first bad one, and gives the first reason that
  fits. It knows another device only by its digest, and it's only tested that those differ.
- **Whatever the bytes, reading them never panics and always ends.** Before it looks at them, `load`
  sets itself up for the device, and it's only tested that this doesn't panic or hang.
- A loaded interner keeps every rule above. It starts with its initial values, and no hits.
- `save` refuses just the numbers outside 0 to `size()`, and adds at most 64 bytes to the packed words.

To check what those mean, read the claims in core/interner.stet and proved.stet, the rule for
conditions at the end of core/device.stet, and the rule for loading at the end of core/loader.stet.
The rest, with core/proofs/, only serves to prove them. In a project that has added the package,
`stet prove deps` proves them all, and `stet release` proves those that your program depends on.

**Except where they say so, the proofs stop at calls that return or fail.** They don't show that a
call never panics or always ends. Indexes, sums and conversions that aren't proved safe are checked at
run time, and so is the use of a number or a setting's position that doesn't exist. Nothing notices a
`Setting` from another device if this one has a setting in the same position.

These are only tested:
- That a program which adds the package can be released. slow/release.sh tries the two programs
  above, and one that makes every call. It takes minutes, so run it by hand after changing a proof.
- That valid calls otherwise don't panic or hang, and that a change takes no longer for unrelated
  settings that were added in between (test/switch_cost.stet), and little longer for long lists of
  values (test/listed_values.stet). Nothing is proved about time or memory.
- That a save takes no longer after many configurations, and that a load isn't slowed much by many
  pieces or long conditions (test/saving.stet), or by many conditions (test/many_conditions.stet), or
  at all by a false count (tests/forged_pieces.tests).
- That going back on the game's device is quicker than doing it by hand, and on long chains is quicker
  than making the interner (test/going_back.stet).
- That pieces saved by an earlier version still load, and that a piece's bytes depend on nothing but
  the device, its first number and its configurations (tests/saved_pieces.tests). The proofs are about
  saving and loading with the same version.
- That hashes are the same as in earlier versions (tests/saved_hashes.tests). The proofs would accept
  another packing or another mixing function.
- That hashes are well spread over the table, that a repeated transition is found in the cache, and
  which count in `hits` goes up.
- The name and numbers in an `OutOfRange`, a `NoSuchNumber` or a `NotInterned`, and the text of each
  failure.

The tests compare the package with a plain model on a game's frames, on generated devices of up to
1,000 settings (tests/model.tests), and on each side of the limits of 64 words, 256 kinds of value and
1,024 table entries (tests/limits.tests). They force hashes to collide, fill an interner whose limit
has been lowered, and run a million configurations and a device of 100,000 settings (test/scale.stet).
They also save and load generated devices across crashes, and replay 300 of the game's frames after
loading them. They go back to numbers between changes and after loading, and to every number of those
300 frames.
