#!/bin/sh
# Adds the package to a new program that writes to its blocks, and has proofs of its own. It has to
# prove with no helper, invariant or step for the heap's sake.
set -eu
. test/support/new_app.sh

cat > src/main.stet <<'END'
import local/ebbheap { Block, EbbHeap }

fn paint_all(edit heap: EbbHeap, blocks: [Block]) -> Size {
  claim if succeeds { result == blocks.size }

  for block in blocks {
    for i in 0..heap.bytes(block).size { heap.write(block, i, [u8.wrap(i)]) }
  }
  blocks.size
}

fn main() {
  var heap = EbbHeap.new(4096)
  heap.add_segment(List.filled(4096, u8(0)))
  tiles = heap.label("tiles")
  blocks = [heap.allocate(5, tiles), heap.allocate(9, tiles)]
  Console.print("{paint_all(edit heap, blocks)}")
  for block in blocks { Console.print("{heap.bytes(block).map(byte => Int(byte))}") }
}
END
stet prove --thorough
test "$(stet run)" = "2
[0, 1, 2, 3, 4]
[0, 1, 2, 3, 4, 5, 6, 7, 8]"

cat > src/main.stet <<'END'
import local/ebbheap { Block, EbbHeap, Label }

fn write_often(edit heap: EbbHeap, first: Block, second: Block, label: Label) -> Int {
  claim if succeeds { result == 20 }

  heap.write(first, 0, "a")
  heap.write(second, 1, "b")
  heap.write(first, 2, "c")
  heap.write(second, 3, "d")
  heap.write(first, 4, "e")
  third = heap.allocate(32, label)
  heap.write(third, 5, "f")
  heap.write(first, 6, "g")
  heap.write(second, 7, "h")
  heap.write(third, 8, "i")
  heap.write(first, 9, "j")
  moved = heap.relocate(first)
  heap.write(second, 10, "k")
  heap.write(third, 11, "l")
  heap.write(moved, 12, "m")
  heap.write(second, 13, "n")
  heap.write(third, 14, "o")
  heap.free(second)
  heap.write(third, 15, "p")
  heap.write(moved, 16, "q")
  heap.write(third, 17, "r")
  heap.write(moved, 18, "s")
  heap.write(third, 19, "t")
  for block in [moved, third] {
    for y in 0..4 {
      for x in 0..8 { heap.write(block, y * 8 + x, [u8(x)]) }
    }
  }

  20
}

fn main() {
  var heap = EbbHeap.new(4096)
  heap.add_segment(List.filled(4096, u8(0)))
  tiles = heap.label("tiles")
  first = heap.allocate(32, tiles)
  second = heap.allocate(32, tiles)
  Console.print("{write_often(edit heap, first, second, tiles)}")
}
END
stet prove --thorough
test "$(stet run)" = 20
