# Notes

## Open questions
None.

## Rules that must always hold
1. Configurations whose effective settings differ never share a number, even if their hashes collide.
2. Configurations whose effective settings agree get the same number, however they were reached.
3. A number keeps its meaning for good, and is reported as new exactly once, or never if it was loaded.
4. Changing a disabled setting never creates a new configuration.
5. A setting that's enabled again has the last value that it was given. Going back to a number gives
   values to just the settings that are enabled in its configuration.
6. The running hash always equals one computed from scratch.
7. A remembered transition gives the same number that the table would.
8. Following a change through the switches always ends.
9. After saving and loading, every number that's kept stands for exactly the effective settings that
   it stood for before, however the table was split into pieces.
10. Whatever bytes it's given, loading never crashes, and its interner keeps every rule that a new
    one does.
11. Loading keeps every piece before the first bad one, and nothing from there on. A piece that's cut
    short or has any one byte changed is damaged.
12. A piece's bytes depend only on the device, its first number and its configurations. They're the
    same on every machine, and later versions must load them.
13. After going back to a number, the effective settings are exactly those that it stands for, and a
    draw gives that number.
14. Going back never adds a configuration, and never changes what a number stands for.
15. A program that uses the package as README.md shows can be released, with no step, option or proof
    of its own.
16. The saving example never changes a file in which it meets another device's piece, even after
    pieces of its own.
17. A change's time goes with the settings that it switches on or off, however many values are listed.
    Loading's goes with the size of the device and of the bytes, and not with their product. README.md
    gives the limits of both.
18. Going back takes at worst time in step with the size of the device.

## Other rules
- A configuration gets a number only when it's interned, so the steps between two draws use none.
- A condition is about one earlier setting, so settings can't switch each other off in a circle, and
  it can't take two together to switch a third off.
- A condition that names a value over its setting's `max` is refused when it's given to `add`.
- A `Setting` from another device goes unnoticed, so that like devices can share settings.
- Values, saved ones included, are trusted not to be chosen to collide.
- Names appear in failures and tell saved devices apart. They needn't be unique.
- A condition's values count in the order that they're written, so `is_one_of([1, 2])` and
  `is_one_of([2, 1])` make different saved devices, though `equals(1)` and `is_one_of([1])` don't.
- An interner has the settings that its device had when the interner was made.
- Numbers belong to one interner and those that are loaded from it, since they depend on the order in
  which it met configurations.
- `hits` depends on the cache, so its three counts can shift between versions, though their sum can't.
  On a device of up to 64 words, a value that's changed and changed back counts as unchanged.
- Going back counts no hit. The next draw is counted as if the settings had been changed by `set`.
- `hash()` depends only on the settings' sizes, order and effective values, and is the same from one
  version to the next, in case a caller has saved it.
- Saving from a negative number is refused, as it is from one over the table's size.
- A piece with no configurations is checked like any other, so it can be for another device or out of
  sequence.
- Bytes that aren't a piece of a format that this version knows are damaged.
