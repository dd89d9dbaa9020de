# Reviews

## 2027-01-08, at aca9752, with stet 20270105-b000e3838

One bug was found, in using the package from another project. No call gave a wrong answer or panicked.

### Bug: a program that adds the package as README.md says can't be released

**Input.** Beside a checkout of this project named gfxstate:

```sh
stet new caller tool && cd caller
stet add ../gfxstate local/gfxstate
rm -r src/main.tests src/rules.stet test
# Replace src/main.stet with README.md's first example.
stet release
```

**Right answer.** It releases out/main. SPEC.md asks for "a package that other programs import", and
this is README.md's own example, with no claim or `must` line of its own.

**What it did.** It exits with 1, and builds nothing:

```
release: FAILED: 4 claims aren't proved (deps/local.gfxstate/core/flat_table.stet:159,
deps/local.gfxstate/core/proofs/field.stet:130, deps/local.gfxstate/core/proofs/layout.stet:180 and 1 more).
```

The fourth is core/proofs/layout.stet:222.
- It failed alike in three new projects, and with a `main` that only adds one setting and draws once.
  The caller's `stet prove` reports the same four, with or without `--thorough`.
- The caller's `stet build` works, and its `stet prove deps` proves all 369 claims, though the release
  still fails after that. The starter releases if the package is added but not imported.
- Inside this project, `stet prove`, `stet release` and `stet release demo/main.stet` all pass.
- It's older than going back. A caller's release also fails at aff295e, 8b089f0 and 1ccf8d1.

### For the owner to decide

README.md or NOTES.md names each of these gaps, and each could hurt a user.
1. **Going back doesn't undo a change to a setting that's disabled there** (the open question in
   NOTES.md). With blend off, set factor to 6 and draw the scene. Set blend to 1 and factor to 2, and
   draw a blit. Go back to the scene and set blend to 1: the factor is 2, and the draw gives the blit's
   number. Going back to the blit's number and then the scene's loses the 6 too, with no call of `set`.
2. **Going back can take quadratic time.** Take one-bit settings, each off when the one before is 1.
   Draw, set them all to 1, and go back to 0. That takes 0.08 ms for 100 settings, 8 ms for 1,000 and
   9 s for 30,000, where `set` by hand from the last to the first takes 2 ms. It isn't counted as a bug,
   since no real device has such a chain.
3. **Values that collide can look ordinary.** Give the nth 64-bit setting the handle
   n × 0x9e3779b97f4a7c15, the usual Fibonacci hash of an id, counting from 1. Swap each pair in turn,
   draw, and swap it back. Every configuration has the same hash. The numbers are right, but it takes
   97 ms for 100 settings and 64 s for 300, against 2 ms and 85 ms with the plain ids. This pattern was
   picked after reading the code, and other uses of such handles were quick.
4. **A piece from another table of the same device can load as `:complete`.** One table draws shaders
   1, 2, 3 and another 11, 12, 13. The first's numbers 0 and 1, and then the second's piece from 2, load
   with number 2 as shader 13. A pipeline that the first stored under 2 is then used for the wrong shader.
5. **Whole pieces that are missing from the end load as `:complete`,** and their numbers are given to
   other settings. A driver that keeps its stored pipelines past the loaded `size()` draws wrongly.
6. **A `Setting` from another device** changes the one in its position: setting another device's "cull"
   turned "blend" on. The owner has already accepted this, and that values are trusted not to collide.

### What else was tried

All of it ran from a separate project that imports the package.
- 30,000 generated devices of 1 to 300 settings, with 400 steps each, against a newly written model.
  The steps were sets, draws, going back to good and bad numbers, saves, and loads after a torn piece.
  They had maximums of 0, 62 to 65 and 2^64 - 1, empty, repeated and 65-value conditions, chains, widths
  around 64 words, and 0 to 32,768 transition slots.
- Twenty tables of a million patterned configurations, each saved, loaded and gone back to in full, at
  about a second or less each. Also 4,096 settings, most with ten controllers.
- Every cut of a piece followed by nothing, zeros, newlines or the piece again, every change of one
  byte, a piece stored as another's values, and the least and greatest Int as a number.
- README.md's examples, which print what it says. The one that saves also ran on a file that was cut,
  doubled, changed or behind a link, and eight times at once.

In this project's own benchmarks, going back took 54 to 218 ns against 431 to 540 by hand, and a draw
took 30 ns, as it did before going back was added.

## 2027-01-08, second review, at 6adee3b, with stet 20270105-b000e3838

No new bug was found. **The release bug above is still there,** with the same four claims.

### For the owner to decide

These are in addition to the six above.

7. **Draws get about ten times slower once the conditions on one setting name more than 64 values.**
   Give each of n shaders a one-bit option with `off_when: [shader.is_none_of([k])]`, and set the shader
   and one other setting before each draw. A draw takes about 40 ns for 64 shaders, 0.4 µs for 65, 4.6 µs
   for 1,000 and 22 µs for 5,000, and about as long if the shader is set to the value that it has.
   Twenty options that each list half of 64 shaders take 0.8 µs, on a device of just 22 settings.
   README.md names this limit only among its tests, and "How it
   works" gives only ten controllers as a reason for a small device to have no table.
8. **README.md's saving example erases a whole cache that's for another device.** Fill
   configurations.bin, and run the example with the shader's `max` changed to 0xfffff. It logs "dropping
   the end of the cache: another_device", and a good file of 207,528 bytes is replaced by one of 138.
   That suits an upgrade, but two devices that share the file would wipe each other's numbers in turn.

### What was tried

All of it ran from a separate project that imports the package.
- 2,000 generated devices of up to 260 settings, with 300 steps each, against a new model. The steps
  included copying an interner and later returning to the copy, and names were empty, repeated or not
  ASCII. Plain, `--dev`, `--min`, `--no-avx512`, JavaScript and Wasm builds all gave the same numbers,
  hashes and saved bytes. An aarch64 build compiled but wasn't run, and the Mac and Windows runtimes
  weren't installed.
- A piece of 4.6 GB (9 million configurations of 64 words), a million of 65 words, and 80 million of one
  word. Each was saved, loaded, gone back to in full, and refused with a bit changed in three places.
- Devices of 100 to 40,000 settings in plain, development, debug, JavaScript and Wasm builds, and in a
  caller's tests. None made a draw's time grow in step with the device.
- README.md's saving example, with 3,000 frames, 50 times each: killed while drawing, stopped by a limit
  on the file's size, and with its file replaced while in use. Every number that was loaded afterwards
  had kept its meaning.
- Floats, pointers, single bits and five other patterns, swapped among 9, 64 and 65 settings. Only one,
  made to suit the hash, collided at all (at most 11 times in a table). A repeated frame of 500 draws was found
  without probing at least nine times in ten.
- 200 tasks that draw and go back on one shared interner.
- Going back between all zeros and nearly everything switched on, on the game's device, as after a blit.
  It took about 0.4 µs, against 1.2 µs by hand.
