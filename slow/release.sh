#!/bin/sh
# Releases drivers from projects of their own, which add the package as README.md says. A driver's
# release proves the package's claims again, without proofs/, so it can fail where this project's
# passes. It takes a few minutes, so run it by hand after changing a claim or a proof.
set -eu

package=$(cd "$(dirname "$0")/.." && pwd)
work=$(mktemp -d)
trap 'rm -rf "$work"' EXIT

# Prints README.md's nth example.
example() {
  awk -v wanted="$1" '/^```/ { if (is_inside) exit; is_inside = /stet/ && ++seen == wanted; next }
    is_inside' "$package/README.md"
}

# Releases the program on standard input, runs it, and compares what it prints with the given lines.
release() {
  name=$1
  shift
  stet new "$work/$name" tool < /dev/null
  cd "$work/$name"
  rm -r src/main.tests src/rules.stet test
  cat > src/main.stet
  stet add "$package" local/gfxstate
  stet release
  out/main > printed
  printf '%s\n' "$@" | diff - printed
}

example 1 | release first "prepare 0" "reuse 0" "prepare 1"
echo "Every driver was released."
