# Notes

## Open questions
- **Should a setting from another device be refused?** Here it silently means the setting in the same
  position, so setting one device's "blend" can change another's "cull", and a condition on it
  tests "cull". The alternative is to stamp each `Setting` with a hash of its declaration, and panic
  on a mismatch. That costs a comparison in each `set`, and stops similar devices sharing settings.
- **Can values come from someone hostile?** Here they're trusted. 40,000 configurations that are
  chosen to collide take 5 s to intern, and twice as many take four times as long. The alternative
  is a secret key, which would change `hash()`, and a limit on configurations, which are never freed.
- **What does a disabled setting do to the settings that it controls?** SPEC.md doesn't say. Here it
  counts as 0. So disabling "blend" also disables the factors that "blend = 0" switches off, while
  disabling "logic op" brings back the blending that "logic op = 1" switched off. The alternative,
  disabling everything below it, would give one number to configurations that blend differently.
  The price is that a factor that's off only for "blend op = min" stays on when "blend op" is
  disabled, and makes new configurations, unless it's given the condition "blend = 0" as well.
- **Can settings switch each other off in a circle?** Not here, since a circle can have two answers
  or none. A setting's conditions can name only the settings that were added before it.
- **Can it take two settings together to switch a third off?** Not here. A condition is about one
  setting, and any one of a setting's conditions switches it off.

## Rules that must always hold
1. Configurations whose effective settings differ never share a number, even if their hashes collide.
2. Configurations whose effective settings agree get the same number, however they were reached.
3. A number keeps its meaning for good, and is reported as new exactly once.
4. Changing a disabled setting never creates a new configuration.
5. A setting that's enabled again has the last value that it was given.
6. The running hash always equals one computed from scratch.
7. A remembered transition gives the same number that the table would.

## Other rules
- A configuration gets a number only when it's interned, so the steps between two draws use none.
- A condition that names a value over its setting's `max` is refused when it's given to `add`.
- Names appear only in failures, and needn't be unique.
- An interner has the settings that its device had when the interner was made.
- Numbers belong to one interner, since they depend on the order in which it met configurations.
- `hits` depends on the cache, so its three counts can shift between versions, though their sum can't.
  On a device of up to 64 words, a value that's changed and changed back counts as unchanged.
- `hash()` depends only on the settings' sizes, order and effective values, and is the same from one
  version to the next, in case a caller has saved it.
