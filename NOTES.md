# Notes

## Rules that must always hold
1. Two configurations get the same number exactly when their effective settings agree, however they
   were reached, whatever hashes collide, and whether or not a transition was remembered.
2. A number keeps its meaning for good, through going back and through saving and loading in any
   pieces. Only a draw gives out a number, and it's reported as new just once, or never if it was loaded.
3. Changing a disabled setting never creates a new configuration, and a setting that's enabled again
   has the last value that it was given.
4. The running hash always equals one computed from scratch.
5. After going back to a number, the effective settings are exactly those that it stands for, and a
   draw gives that number. Only the settings that are enabled there are given values.
6. Whatever bytes it's given, loading never crashes, and its interner keeps every rule that a new one
   does. It keeps every piece before the first bad one, and nothing from there on. A piece that's cut
   short or has any one byte changed is damaged.
7. A piece's bytes depend only on the device, its first number and its configurations. They're the
   same on every machine, and later versions must load them.
8. A change always ends, and its time goes with the settings that it switches on or off, however many
   values are listed. Going back takes at worst time in step with the size of the device. Loading's
   goes with the size of the device and of the bytes, and not with their product. README.md gives the
   limits.
9. A program that uses the package as README.md shows can be released, with no step, option or proof
   of its own.
10. demo/saving.stet never changes a file in which it meets another device's piece, even after
    pieces of its own.

## Other rules
- Names appear in failures and tell saved devices apart. They needn't be unique.
- A condition's values are saved as they're written, so `is_one_of([1, 2])`, `is_one_of([2, 1])` and
  `is_one_of([1, 2, 2])` make different saved devices, though `equals(1)` and `is_one_of([1])` don't.
- An interner has the settings that its device had when the interner was made.
- `hits` depends on the cache, so its three counts can shift between versions, though their sum can't.
  On a device of up to 64 words, a value that's changed and changed back counts as unchanged.
- The draw after going back is counted in `hits` as if the settings had been changed by `set`.
- A piece with no configurations is checked like any other, so it can be for another device or out of
  sequence.
- A piece in a format that this version doesn't know is damaged.
