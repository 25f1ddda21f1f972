#!/bin/sh
# Adds the package to a new program, which is README.md's example. Its author mustn't be left with
# the package's proofs, as happens if a `pub` function has a `proved require`.
set -eu
package=$PWD
work=$(mktemp -d)
trap 'rm -rf "$work"' EXIT

cd "$work"
stet new app tool empty
cd app
rm -f src/*.tests
stet add "$package" local/ebbheap
sed -n '/^```stet/,/^```$/p' "$package/README.md" | grep -v '^```' > src/main.stet
stet prove
test "$(stet run)" = "4096 bytes returned
hello"
