# gfxstate

Before each draw, a graphics driver has to know whether it has already prepared a pipeline for the
current settings, though only one or two of its hundred have changed. This Stet package answers that
in a few tens of nanoseconds. It gives each distinct configuration one small number, and says whether
that number is new.

## Using it

Add it to your project with `stet add PATH/TO/THIS/FOLDER local/gfxstate`. Describe your settings in a
`Device`, and make an `Interner` from it. Call `set` as settings change, and `intern` before each draw.

```stet
import local/gfxstate { Device, Interner }

fn draw(edit state: Interner) {
  interned = state.intern()
  Console.print("{if interned.is_new { "prepare" } else { "reuse" }} {interned.number}")
}

fn main() {
  var device = Device.new()
  blend = device.add("blend", max: 1)
  factor = device.add("blend factor", max: 18, initial: 1, off_when: [blend.equals(0)])

  var state = Interner.new(device)
  draw(edit state)  // prepare 0

  state.set(factor, 6)  // Blending is off, so this makes no difference yet.
  draw(edit state)  // reuse 0

  state.set(blend, 1)  // The factor comes back as 6.
  draw(edit state)  // prepare 1

  state.go_back_to(0)  // Blending is off again.
  draw(edit state)  // reuse 0
}
```

A setting is *disabled* while any of its `off_when` conditions holds. Each condition tests one earlier
setting, which is called a *controller*. A setting's *effective value* is the last value that it was
given, or 0 while it's disabled, and a *configuration* is the effective values of all the settings.

demo/main.stet is a toy driver to start from: `stet build demo/main.stet -o tmp/demo && tmp/demo`.

| Call | What it does |
|-|-|
| `device.add(name, max, initial, off_when)` | Adds a setting that goes from 0 to `max`, which is any u64. It starts at `initial` (0 by default). |
| `setting.equals(value)`, `.is_one_of(values)`, `.is_none_of(values)` | Make a condition on that setting's effective value. |
| `Interner.new(device, transition_slots)` | Makes an interner that knows no configurations. For speed, it remembers up to that many *transitions* from one draw to the next (32,768 by default, and 0 for none). |
| `set(setting, value)` | Changes a setting, whether or not it's enabled. |
| `intern()` | Returns the current configuration's `number`, and whether it `is_new`. Numbers count up from 0, and the steps between two draws use none. |
| `go_back_to(number)` | Makes that number's configuration the current one, even if it was loaded and hasn't been drawn in this run. It isn't a draw. |
| `get(setting)`, `is_enabled(setting)`, `effective(setting)` | Return the setting's last value, whether it's enabled, and its effective value. |
| `effective_in(number, setting)` | Returns its effective value in that number's configuration. It panics if the number hasn't been given out. |
| `size()`, `hash()` | Return the count of configurations, and the running hash of the effective values. |
| `hits` | Counts the draws that found a known configuration, as `unchanged`, `by_transition` or `by_probe` (a search). |
| `save(from)` | Returns a *piece*, which is the bytes of the configurations from that number on (0 by default). Current values, transitions and hits aren't saved. |
| `Interner.load(device, bytes, transition_slots)` | Reads pieces that are laid end to end. It returns a new `interner` that knows their configurations, how many bytes it `used`, and the `reason` that it stopped. |

`add` and `set` fail with `OutOfRange` for a value over a setting's `max`, even one that a condition
names. `go_back_to` fails with `NotInterned` unless the number is from 0 to `size() - 1`, and `save`
with `NoSuchNumber` unless it's from 0 to `size()`. `intern` fails with `Full` if it needs a new number
after giving out 2^32 - 1.

- **Make 0 mean "off",** since a disabled setting counts as 0 in other settings' conditions. If `blend`
  above were itself disabled, the factor would be too.
- **Use a `Setting` only with its own device, or one like it.** Anywhere else it means the setting in
  the same position, or panics if there's none.
- **Use a number only with its own interner,** or one that's loaded from it, since numbers depend on the
  order of the draws.
- **Going back leaves alone the settings that are disabled in that configuration.** So if a blit changes
  one that the scene has disabled, going back to the scene doesn't undo that, and the blit's value
  returns when the setting is enabled.

### Keeping the numbers from one run to the next

The package touches no files. demo/saving.stet is a driver that loads its file, draws, and appends a
piece after each frame. Like any program that edits a file, a copy of it has to name that file in its
package.stet. A driver that saves has these duties:

- **Keep the file in order.** Be its only writer, cut it to `used` after loading, and begin each piece at
  the number where the last one ended. You may also replace the whole file with a piece from 0.
- **Give each device, and each new description of it, a file of its own.** The bytes can't tell an
  upgrade from a second device, so the demo leaves another device's file uncut, and doesn't save.
- **Discard any pipelines that you stored under numbers from the loaded `size()` on,** even if loading
  was complete. Those numbers will be given out again, perhaps for other settings.

Loading keeps every piece before the first bad one, and nothing from there on. Its `reason` is
`:complete` if all the bytes were used, and otherwise the first of these that fits the bad piece:

| Reason | The piece |
|-|-|
| `:damaged` | Is cut short, fails a checksum, or isn't a piece at all. |
| `:another_device` | Was saved with other names, maximums or conditions, or with them in another order. Initial values may differ. |
| `:out_of_sequence` | Doesn't begin at the count of configurations loaded so far. |
| `:damaged` | Repeats a configuration, or holds one that this device can't be in. |

Accidental damage has to get past a CRC-64, and devices are told apart by 192 bits of a SHA-256 digest.
**Nothing notices that whole pieces are missing from the end.** Nor does it notice a deliberate change,
or a piece from another interner of the same device, if that passes all four tests. A piece is the same
on every machine, and later versions will load it. core/piece.stet gives the format.

## What's proved

These hold for every device, of any size and with any conditions, and for any order of calls:
- **Two configurations get the same number exactly when their effective values agree,** whatever hashes
  collide, and whether or not a transition was remembered.
- A number is reported as new exactly when its configuration hasn't been interned or loaded before,
  and it's then the next in order. `effective_in` gives that configuration's values from then on.
- A setting is disabled exactly while one of its conditions holds for the effective values.
  **Changing a disabled setting never makes a new configuration.**
- An enabled setting has the last value that it was given, or else its initial one. Only `set`, and
  going back to a number where the setting is enabled, give it a value.
- **The running hash equals one computed from scratch.** It depends only on the settings' maximums,
  order and effective values.
- **After going back to a number, the effective values are exactly those that it stands for, and a draw
  gives that number,** not new. Going back changes nothing but the current settings.
- Calls fail in just the cases given above. When `add`, `set` or `go_back_to` fails, it changes nothing,
  and `intern` never changes a setting. `set` and `go_back_to` always end.
- The three counts in `hits` add up to the calls of `intern` that found a known configuration.
- **If the driver keeps its file in order, all that was saved is loaded, and every number stands for what
  it did.** That's so however it was split into pieces, over any number of runs, whatever bytes follow
  it, and whatever the initial values are.
- For any bytes, loading keeps the pieces before the first bad one, and gives the first reason that fits.
  A piece is always found damaged if the file ends partway through it, or if any one byte is changed.
  **Reading the bytes never panics and always ends.**
- A loaded interner keeps every rule above. It starts with its initial values, and no hits.

To check what those mean, read the claims in proved.stet, and those on the public calls in
core/interner.stet and core/device.stet, passing over any that are marked "For proofs". The rule for
conditions is near the end of core/device.stet, and the rule for loading ends core/loader.stet. In your
project, `stet prove deps` proves them all, and `stet release` proves those that you depend on.

## What's only tested

**Except where they say so, the proofs stop at calls that return or fail.** Indexes, sums and
conversions that aren't proved safe are checked at run time. So these are only tested:
- Valid calls don't otherwise panic or hang, and nor does `load` as it sets itself up for a device. The
  tests compare the package with a plain model on a game's frames and on generated devices, and run a
  million configurations and 100,000 settings.
- Times grow as the next section says (test/). Nothing is proved about speed or the amount of memory.
- Hashes and pieces are the same as in earlier versions, and a piece depends only on the device, its
  first number and its configurations (tests/saved_hashes.tests, tests/saved_pieces.tests).
- Different devices have different digests, and hashes are well spread.
- A repeated transition is remembered, and the right count in `hits` goes up.
- A failure has the right name, numbers and text.
- A program that adds the package can be released (slow/release.sh).

## Speed, memory and limits

These are the best times seen on one core of a shared AMD EPYC. Other runs took up to half as long
again. Build a benchmark with `stet build FILE -o tmp/bench`.

| Benchmark | What's timed | Time |
|-|-|-:|
| bench/game/main.stet | A game's draw and about three changes, with 100 settings and up to 199,477 configurations | 35 ns |
| bench/main.stet | A draw and one or two changes, with 100 settings and 1,099 configurations | 15 ns |
| | The same without the package, by rehashing every setting for a Map | 128 ns |
| bench/unusual.stet | A draw and one change, with 1,000 settings | 25 ns |
| | The same with 100,000 settings | 220 ns |
| | `Interner.new`, with 100 settings | 0.1 ms |
| | The same with 100,000 settings | 34 ms |
| bench/going_back.stet | Going back to one of the game's configurations, in no order | 110 ns |
| | The same by calling `set` for every setting | 510 ns |

- **A change's time goes with the settings that it enables or disables,** however many values the
  conditions list. There are two exceptions. A condition that begins or ceases to hold takes time even if
  its setting stays disabled for another reason. And a change that any condition can tell visits all the
  mask tables (see below) that its controller reaches, whether or not anything there changes.
- **Going back** takes at worst time in step with the size of the device, which is under 2 ms for a
  chain of 100,000 settings.
- **`Interner.new`** takes up to 2 µs for each value that the conditions list, so four million of them
  can take 7 s.
- **Saving** takes time only for the configurations in the piece.
- **Loading** costs what `Interner.new` does, and then time for each byte. The game's 10 MB take 35 ms.
  It's slower if many controllers each disable settings all over the device. With forty of those, 10 MB
  take 110 ms, and the time grows in step with their count.
- **The hash has no secret key.** Values that are chosen to collide, even in a saved file, slow the
  interner down, but can't make it wrong.

Settings are packed into 64-bit *words*. A configuration takes its words and 5 to 9 bytes more, and is
never removed. A piece takes its configurations' words and 57 bytes. A transition slot takes 4 or 5
bytes, and `Interner.new` allocates them all. The game peaks at 13.6 MB, of which 9.6 MB is those words.

On a device of up to 64 words, `Interner.new` also builds *mask tables*, which say what's disabled for
each way of setting the controllers. Each takes up to 8 KB, and at worst every setting needs its own.
**So 4,000 flags, each under a different 10 of 40 controllers, take about 40 MB before any draw.**

## How it works

Settings are packed in the order that they're added, with the disabled ones masked out. A
configuration's words are its *row*. The hash is the XOR of one term for each word, so a change swaps one
term for each word that it reaches. That makes it quickest to add settings right after their controller.

`intern` first tries the remembered transitions, and then searches a hash index of the rows
(core/flat_table.stet). On a device of up to 64 words, a transition only guesses a number, which is
checked against its row. A larger device's rows take too long to compare, so it remembers whole changes
of one or two words, with room for one in every eight slots.

There are two ways to find what a change enables or disables:
- **Mask tables** (core/mask_tables.stet). Values that a controller's conditions can't tell apart are of
  one *kind*. A mask table gives a word's disabled bits for each combination of its controllers' kinds.
  A word usually has one, or one for every ten or so of its controllers. None covers a setting that would
  need more than 1,024 combinations, or that's under a controller with more than 256 kinds.
- **Switches** (core/state/switches.stet). A *switch* is a condition that no mask table covers, and that's
  tested as its controller changes. A change visits just the switches that begin or cease to hold, and
  then does the same for each controller that they enable or disable.

`go_back_to` sets the controllers that differ, in order, and then copies the rest a word at a time.
AGENTS.md says where the tests belong.
