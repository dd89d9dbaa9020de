#!/bin/sh
# Releases drivers from projects of their own, which add the package as README.md says. A driver's
# release proves the package's claims again, without proofs/, so it can fail where this project's
# passes. It takes some minutes, so run it by hand after changing a claim or a proof.
set -eu

package=$(cd "$(dirname "$0")/.." && pwd)
work=$(mktemp -d)
trap 'rm -rf "$work"' EXIT

readme_example() {
  awk '/^```/ { if (is_inside) exit; is_inside = 1; next } is_inside' "$package/README.md"
}

# Releases the program on standard input, runs it, and compares what it prints with the given lines.
release() {
  name=$1
  shift
  stet new "$work/$name" tool < /dev/null
  cd "$work/$name"
  rm -r src/main.tests src/rules.stet test
  cat > src/main.stet
  stet add "$package" local/gfxstate
  if grep -q '^import io' src/main.stet; then stet needs src/main.stet --fix; fi  # For its own file.
  stet release --fresh  # A driver's machine has none of this one's proofs in its cache.
  out/main > printed
  printf '%s\n' "$@" | diff - printed
}

readme_example | release first "prepare 0" "reuse 0" "prepare 1" "reuse 0"
sed 's|^import gfxstate|import local/gfxstate|' "$package/demo/saving.stet" |
  release saving "prepare 0" "prepare 1" "reuse 1" "prepare 2"

# Which claims a release proves depends on the calls that it makes, so this one makes them all.
release every_call "3 1" "true 6 6 1" "complete true 1" <<'END'
import local/gfxstate { Device, Interner }

fn main() {
  var device = Device.new()
  blend = device.add("blend", max: 1, initial: 1)
  factor = device.add("factor", max: 18, initial: 6, off_when: [blend.equals(0)])
  _ = device.add("color", max: 255, off_when: [factor.is_one_of([0]), factor.is_none_of([6, 7])])

  var state = Interner.new(device, transition_slots: 16)
  for value in [6, 1, 2, 2] {
    state.set(factor, u64(value))
    _ = state.intern()
  }

  Console.print("{state.size()} {state.hits.unchanged}")
  state.go_back_to(0)
  values = "{state.get(factor)} {state.effective(factor)} {state.effective_in(1, factor)}"
  Console.print("{state.is_enabled(factor)} {values}")

  var loaded = Interner.load(device, state.save())
  is_same = loaded.interner.hash() == state.hash()
  loaded.interner.go_back_to(1)
  Console.print("{loaded.reason} {is_same} {loaded.interner.intern().number}")
}
END

echo "Every driver was released."
