#!/bin/sh
# Adds the package to a new program that writes to its blocks, and has proofs of its own. It has to
# prove with no helper, invariant or step for the heap's sake.
set -eu
package=$PWD
work=$(mktemp -d)
trap 'rm -rf "$work"' EXIT

cd "$work"
stet new app tool empty
cd app
rm -f src/*.tests
stet add "$package" local/ebbheap

cat > src/main.stet <<'END'
import local/ebbheap { Block, EbbHeap }

fn paint_all(edit heap: EbbHeap, blocks: [Block]) -> Size {
  claim if succeeds { result == blocks.size }

  for block in blocks {
    edit bytes = heap.bytes(block)
    for i in 0..bytes.size { bytes[i] = u8.wrap(i) }
  }
  blocks.size
}

fn main() {
  var heap = EbbHeap.new(4096)
  heap.add_segment(List.filled(4096, u8(0)))
  tiles = heap.label("tiles")
  blocks = [heap.allocate(5, tiles), heap.allocate(9, tiles)]
  Console.print("{paint_all(edit heap, blocks)}")
  for block in blocks { Console.print("{heap.bytes(block).map(byte => Int(byte))}") }
}
END
stet prove --thorough
test "$(stet run)" = "2
[0, 1, 2, 3, 4]
[0, 1, 2, 3, 4, 5, 6, 7, 8]"
