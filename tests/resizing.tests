import ebbheap { Holder, OutsideBlock, StaleBlock }
import ./helpers { block_holding, draining, heap_of, one_block_each, reused_heap, scene }
import ./scenes { dirty_memory }

test "a trimmed block keeps its first bytes, and the rest is free at once" {
  var heap = heap_of(1, 256)
  label = heap.label("words")
  block = heap.allocate(100, label)
  heap.write(block, 0, "hello world")
  expect heap.used_bytes() == 128

  heap.resize(block, 5)
  expect heap.bytes(block) == "hello" and heap.used_bytes() == 32
  expect heap.write(block, 5, "x") fails OutsideBlock {}
  expect heap.allocate(208, label).offset() == 48
}

test "a block can grow to fill its segment, and be trimmed to nothing" {
  var heap = heap_of(1, 256)
  label = heap.label("words")
  block = block_holding(edit heap, "hello")
  heap.resize(block, 240)
  heap.write(block, 239, "x")
  expect heap.bytes(block).starts_with("hello") and heap.used_bytes() == 256
  expect heap.allocate(0, label) fails :no_room

  whole = copy heap.bytes(block)
  expect heap.resize(block, each(241, 1 << 32, 1 << 56)) fails :too_large
  expect heap.bytes(block) == whole and heap.used_bytes() == 256
  heap.resize(block, 240)
  expect heap.bytes(block) == whole and heap.used_bytes() == 256

  heap.resize(block, 0)
  expect heap.has(block) and heap.used_bytes() == 32
}

test "a block grows into its padding, but not into its neighbor" {
  var heap = heap_of(1, 256)
  first = block_holding(edit heap, "hello")
  second = block_holding(edit heap, "world")
  heap.resize(first, 16)
  expect heap.resize(first, 17) fails :no_room
  expect heap.held_bytes() - heap.used_bytes() == 192
  expect heap.bytes(first).size == 16 and heap.bytes(second) == "world"
}

test "added bytes aren't wiped" {
  var heap = heap_of(1, 256)
  block = block_holding(edit heap, "hello")
  heap.resize(block, 200)
  expect heap.bytes(block)[5..16] == dirty_memory(11)
  expect heap.bytes(block)[100..] == dirty_memory(100)
}

test "a block grows into the gap after it, and not the one before" {
  var heap = heap_of(1, 256)
  label = heap.label("quarters")
  blocks = List.filled_by(4, _ => heap.allocate(48, label))
  heap.free(blocks[0])
  heap.free(blocks[2])
  expect heap.resize(blocks[1], 113) fails :no_room
  for (size, used) in [(112, 192), (96, 176), (112, 192)] {
    heap.resize(blocks[1], size)
    expect heap.used_bytes() == used and blocks[1].offset() == 80
  }

  heap.free(blocks[1])
  heap.free(blocks[3])
  expect heap.allocate(240, label).offset() == 16
}

test "a resized block keeps its pin, and what it gives up is in a pinned segment" {
  var heap = heap_of(1, 256)
  gpu = heap.label("gpu")
  block = heap.allocate(5, gpu, :pinned)
  heap.resize(block, 100)
  expect heap.is_pinned(block)
  expect heap.pinned_segments().flat_map(pinned => pinned.holders)
    == [Holder { label: "gpu", blocks: 1, bytes: 100 }]

  heap.resize(block, 20)
  expect heap.allocate(16, gpu, :kept_apart) fails :no_room
  expect heap.allocate(16, gpu, :pinned).offset() == 64
}

test "neither a freed handle nor another heap's resizes a block" {
  var ours = reused_heap(0)
  theirs = reused_heap(1)
  expect ours.heap.resize(each(ours.freed, theirs.heir), each(0, 5, 241)) fails StaleBlock {}
  expect ours.heap.bytes(ours.heir) == "hello"
}

test "a shrink goes by a block's new size" {
  var s = one_block_each([160, 160])
  expect s.heap.shrink_to(256) == :over_by(256) and draining(s).is_empty()

  contents = List.filled_by(160, n => u8(n))
  s.heap.write(s.blocks[1], 0, contents)
  s.heap.resize(s.blocks[1], 64)
  expect s.heap.shrink_to(256) == :on_target
  expect s.move_all() == [0, 0]
  expect s.heap.bytes(s.blocks[1]) == contents[..64] and s.blocks[1].offset() == 192
  expect s.heap.take_emptied().map(back => back.segment.number) == [1]
}

test "a block doesn't grow into space that's reserved for another" {
  var s = scene(["a...", "b..."])
  s.heap.drain(s.segments[0])
  expect s.heap.resize(s.blocks[1], 17) fails :no_room
  s.heap.cancel_drain(s.segments[0])
  s.heap.resize(s.blocks[1], 112)
}

test "a shrink can reserve the space that a pinned block would grow into" {
  var s = one_block_each([5, 5])
  s.heap.pin(s.blocks[0])
  expect s.heap.shrink_to(256) == :on_target and draining(s) == [1]
  s.heap.resize(s.blocks[0], 16)
  expect s.heap.resize(s.blocks[0], 17) fails :no_room

  s.heap.free(s.blocks[1])
  s.heap.resize(s.blocks[0], 240)
  expect s.heap.take_emptied().map(back => back.segment.number) == [1]
}

test "trimming a block that should move frees reserved space, and none in its own segment" {
  var s = scene(["aaa.", "b..."])
  s.heap.drain(s.segments[0])
  s.heap.resize(s.blocks[0], 5)
  expect s.advice() == [true, false]
  expect s.heap.progress().held_open.flat_map(held => held.holders)
    == [Holder { label: "a", blocks: 1, bytes: 5 }]
  expect s.has_room_for(2)
  expect not s.has_room_for(3)
  expect s.move_all() == [1, 1]
  expect s.heap.bytes(s.blocks[0]) == "aaaaa" and s.heap.take_emptied().size == 1
}

test "a block that should move grows only as far as space can be reserved for it" {
  var s = scene(["a...", "bb.."])
  s.heap.drain(s.segments[0])
  expect s.heap.resize(s.blocks[0], 49) fails :no_room
  expect s.heap.bytes(s.blocks[0]).size == 16 and s.has_room_for(1)

  s.heap.resize(s.blocks[0], 48)
  s.heap.write(s.blocks[0], 16, "z".repeat(32))
  expect not s.has_room_for(1)
  expect s.move_all() == [1, 1]
  expect s.heap.bytes(s.blocks[0]) == "a".repeat(16) + "z".repeat(32)
}

test "reserved space that's hemmed in moves to the shortest gap that fits the new size" {
  var s = scene(["a.....", "bbbbb.", "cc....", "ddd..."])
  if each(false, true) { s.heap.pin(s.blocks[3]) }
  s.heap.drain(s.segments[0])  // The best fit for a is beside b.
  s.heap.resize(s.blocks[0], 48)
  s.heap.resize(s.blocks[1], 176)
  expect s.move_all() == [3, 1, 2, 3]
  expect s.heap.bytes(s.blocks[0]).size == 48
    and s.heap.bytes(s.blocks[0]).starts_with("a".repeat(16))
}

test "reserved space can grow into the gaps on both its sides" {
  var s = scene(["a....", "bbc.."])
  s.heap.drain(s.segments[0])
  s.heap.free(s.blocks.remove(2))
  expect s.heap.resize(s.blocks[0], 81) fails :no_room
  s.heap.resize(s.blocks[0], 80)
  expect s.move_all() == [1, 1] and s.blocks[0].offset() == 80
}

test "a block that's hemmed in gets no more reserved space" {
  var s = scene(["ab..", "...."])
  s.heap.drain(s.segments[0])
  expect s.heap.resize(s.blocks[0], 48) fails :no_room
  expect s.has_room_for(2)
}

test "a block keeps its handle and its new size when its drain is canceled" {
  var s = scene(["a...", "bbb.", "...."])
  s.heap.drain(s.segments[0])
  s.heap.resize(s.blocks[0], 48)
  s.heap.cancel_drain(s.segments[0])
  expect s.heap.bytes(s.blocks[0]).size == 48 and s.has_room_for(4)

  label = s.heap.label("next")
  next = s.heap.allocate(48, label)
  expect s.heap.segment_of(next) == s.segments[0] and next.offset() == 80
}

// If each resize visited the segment's blocks, this would be far over a test's time limit.
test "resizing stays quick among very many blocks, even for a segment's only pin" {
  count = 250_000
  var heap = heap_of(1, 64 * count)
  label = heap.label("crowd")
  blocks = List.filled_by(count, _ => heap.allocate(48, label))
  heap.pin(blocks[0])
  for block in blocks {
    heap.resize(block, 16)
    for size in [48, 16] { heap.resize(blocks[0], size) }
  }

  expect heap.used_bytes() == 32 * count
}

// So would this, if finding space again visited the heap's segments or its gaps.
test "blocks that should move grow quickly among very many segments" {
  count = 50_000
  var heap = heap_of(2 * count, 96)
  label = heap.label("crowd")
  blocks = List.filled_by(2 * count, _ => heap.allocate(80, label))
  for block in blocks[count..] { heap.resize(block, 48) }
  for block in blocks[..count] {
    heap.resize(block, 16)
    heap.drain(heap.segment_of(block))
    expect heap.resize(block, 80) fails :no_room
  }

  for _ in 0..count { heap.add_segment(dirty_memory(96)) }
  for block in blocks[..count] { heap.resize(block, 80) }
  for block in blocks[..count] { _ = heap.relocate(block) }
  expect heap.take_emptied().size == count
}
