#!/bin/sh
# Adds the package to a new program, whose author has to be able to release it.
set -eu
. test/support/new_app.sh

# Prints the nth program in README.md.
example() {
  awk -v n="$1" '/^```$/ { inside = 0 } inside; /^```stet/ { inside = (++seen == n) }' "$package/README.md"
}

# README.md's examples mustn't be left with the package's proofs, as happens if a `pub` function has
# a `proved require`.
example 1 > src/main.stet
stet prove
test "$(stet run)" = "4096 bytes returned
hello"

example 2 > src/main.stet
stet prove
test "$(stet run)" = "8 segments returned
segment 0 is pinned by gpu"

# README.md's way of passing a segment on doesn't copy it.
example 3 > src/main.stet
cat > src/main.tests <<'END'
import sim

test "a segment that's passed on isn't copied" {
  size = each(1 << 20, 1 << 24)
  count = each(1, 3)
  var heap = EbbHeap.new(size, 0), other = EbbHeap.new(size, 1)
  for _ in 0..count { heap.add_segment(List.filled(size, u8(1))) }
  expect heap.shrink_to(0) == :on_target
  expect sim.bytes_allocated(() => pass_on(edit heap, edit other)) < size / 16
  expect heap.held_bytes() == 0 and other.held_bytes() == count * size
}
END
stet test
rm src/main.tests
test "$(stet run)" = "4096 bytes passed on"

# A program that has to prove its guards can make every call, knowing nothing of its arguments. So
# no `require` may ask for what a caller can't test.
cat > src/main.stet <<'END'
must only panic explicitly

import local/ebbheap { Block, EbbHeap, Label, Placement, SegmentId }

fn lend(edit heap: EbbHeap, take memory: List<u8>) -> SegmentId {
  if memory.size != heap.segment_size { panic("the host lends whole segments") }
  heap.add_segment(memory)
}

fn make(edit heap: EbbHeap, label: Label) -> Block { heap.allocate(heap.max_block_size(), label) }

fn scribble(edit heap: EbbHeap, blocks: [Block], at: Int, contents: [u8]) {
  for block in blocks {
    heap.write(block, at, contents)
    for i in 0..heap.bytes(block).size {
      for byte in contents { heap.write(block, i, [byte]) }
    }
  }
}

fn use_block(edit heap: EbbHeap, block: Block, size: Size) {
  heap.resize(block, size)
  _ = (heap.has(block), heap.should_move(block), heap.segment_of(block), block.offset())
  moved = heap.relocate(block)
  heap.free(moved)
}

fn use_pins(edit heap: EbbHeap, block: Block, size: Size, label: Label, placement: Placement) {
  _ = heap.allocate(size, label, placement)
  heap.pin(block)
  _ = (heap.is_pinned(block), heap.pinned_segments())
  heap.unpin(block)
}

fn use_segment(edit heap: EbbHeap, id: SegmentId) {
  _ = (heap.is_draining(id), heap.used_bytes_in(id), heap.held_bytes(), heap.segments())
  heap.drain(id)
  heap.cancel_drain(id)
  _ = heap.shrink_to(heap.used_bytes())
  _ = heap.progress()
  _ = heap.take_emptied()
}

fn main() {
  var heap = EbbHeap.new(4096)
  id = lend(edit heap, List.filled(4096, u8(0)))
  notes = heap.label("notes")
  block = make(edit heap, notes)
  scribble(edit heap, [block], 1, "ink")
  for placement in Placement.all { use_pins(edit heap, block, 16, notes, placement) }
  use_block(edit heap, block, 16)
  use_segment(edit heap, id)
}
END
stet prove

# A program with a claim can make several writes in a row. test/writer.sh has harder ones.
cat > src/main.stet <<'END'
import local/ebbheap { Block, EbbHeap }

fn paint(edit heap: EbbHeap, tile: Block) -> Int {
  claim if succeeds { result == 16 }

  for y in 0..4 {
    for x in 0..4 { heap.write(tile, y * 4 + x, [u8(x)]) }
  }

  16
}

fn main() {
  var heap = EbbHeap.new(4096)
  heap.add_segment(List.filled(4096, u8(0)))
  tiles = heap.label("tiles")
  first = heap.allocate(16, tiles)
  second = heap.allocate(16, tiles)
  Console.print("{paint(edit heap, first)} {paint(edit heap, second)}")
  heap.write(second, 0, copy heap.bytes(first))
  heap.write(first, 0, [u8(0); 16])
  Console.print("{heap.bytes(second)[3]}")
}
END
stet prove --thorough

# It can pin and unpin in loops too, and rely on what a pin means.
cat > src/main.stet <<'END'
import local/ebbheap { Block, EbbHeap, Label }

fn lend_out(edit heap: EbbHeap, blocks: [Block], label: Label) -> Block {
  claim if succeeds { heap.is_pinned(result) and not heap.should_move(result) }

  for block in blocks {
    was_loose = heap.pin(block)
    for i in 0..heap.bytes(block).size {
      scratch = heap.allocate(1, label, :kept_apart)
      heap.pin(scratch)
      heap.write(block, i, "x")
      heap.free(scratch)
    }

    if was_loose and heap.is_pinned(block) { heap.unpin(block) }
  }

  lent = heap.allocate(16, label, :pinned)
  heap.write(lent, 0, "x")
  _ = heap.shrink_to(0)
  lent
}

fn main() {
  var heap = EbbHeap.new(4096)
  for _ in 0..2 { heap.add_segment(List.filled(4096, u8(0))) }
  tiles = heap.label("tiles")
  blocks = [heap.allocate(5, tiles), heap.allocate(9, tiles)]
  _ = lend_out(edit heap, blocks, tiles)
  for block in blocks { _ = heap.relocate(block) }
  Console.print("{heap.pinned_segments().size} {heap.take_emptied().size}")
}
END
stet prove --thorough
test "$(stet run)" = "1 1"

# It can grow and trim a block in a loop, and rely on its size and its pin.
cat > src/main.stet <<'END'
import local/ebbheap { Block, EbbHeap }

fn fill(edit heap: EbbHeap, line: Block, words: [Str], width: Size) {
  claim if succeeds { heap.bytes(line).size == width and heap.is_pinned(line) }

  for word in words {
    end = heap.bytes(line).size
    heap.resize(line, end + word.size)
    heap.write(line, end, word)
  }

  heap.pin(line)
  heap.resize(line, width)
}

fn main() {
  var heap = EbbHeap.new(4096)
  heap.add_segment(List.filled(4096, u8(0)))
  lines = heap.label("lines")
  line = heap.allocate(0, lines)
  fill(edit heap, line, ["the tide ", "goes out ", "and in"], 17)
  Console.print(heap.bytes(line).utf8_lossy())
}
END
stet prove --thorough
test "$(stet run)" = "the tide goes out"
