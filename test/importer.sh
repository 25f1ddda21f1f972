#!/bin/sh
# Adds the package to a new program, whose author has to be able to release it.
set -eu
package=$PWD
work=$(mktemp -d)
trap 'rm -rf "$work"' EXIT

cd "$work"
stet new app tool empty
cd app
rm -f src/*.tests
stet add "$package" local/ebbheap

# README.md's example mustn't be left with the package's proofs, as happens if a `pub` function has
# a `proved require`.
sed -n '/^```stet/,/^```$/p' "$package/README.md" | grep -v '^```' > src/main.stet
stet prove
test "$(stet run)" = "4096 bytes returned
hello"

# A program that has to prove its guards can allocate.
cat > src/main.stet <<'END'
must only panic explicitly

import local/ebbheap { EbbHeap }

fn main() {
  var heap = EbbHeap.new(4096)
  notes = heap.label("notes")
  _ = heap.allocate(5, notes)
}
END
stet prove
