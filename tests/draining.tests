import ebbheap { StaleBlock }
import ./helpers { heap_of, scene }
import ./scenes { dirty_memory }

test "a block stays until its owner asks, and then moves with its bytes" {
  var s = scene([".a..", "bb.."])
  [a, b] = copy s.blocks else panic("two blocks are drawn")
  s.heap.drain(s.segments[0])
  expect s.advice() == [true, false] and s.heap.segment_of(a) == s.segments[0]

  // What's written after the drain has started is moved too.
  s.heap.write(a, 0, "A")
  moved = s.heap.relocate(a)
  expect s.heap.bytes(moved) == "Aaaaaaaaaaaaaaaa" and s.heap.segment_of(moved) == s.segments[1]
  expect not s.heap.should_move(moved) and not s.heap.should_move(a)
  expect s.heap.relocate(a) fails StaleBlock {}
  expect s.heap.relocate(b) == b
}

test "a new block gets neither a draining segment nor reserved space" {
  var s = scene(["ab..", "cc.."])
  s.heap.drain(s.segments[0])
  s.heap.drain(s.segments[0])  // Asking again reserves no more.
  expect not s.has_room_for(1)
  expect s.move_all() == [1, 1, 1]
  expect not s.has_room_for(1)
}

test "enough free bytes in gaps that are too short don't start a drain" {
  var s = scene(["aa....", ".b.c.d"])
  expect s.heap.drain(s.segments[0]) fails :no_room
  expect not s.heap.is_draining(s.segments[0]) and not s.advice().has(true)
  expect s.has_room_for(4)
}

test "a drain that's refused partway keeps nothing reserved" {
  var s = scene(["aabb", "c..."])
  expect s.heap.drain(s.segments[0]) fails :no_room
  expect s.has_room_for(3)
}

test "small blocks don't take the gap that a large one needs" {
  var s = scene(["aabbccc.", "...d...."])
  s.heap.drain(s.segments[0])
  expect s.move_all() == [1, 1, 1, 1]
}

test "space reserved in a segment is found again when that drains too" {
  var s = scene(["a...", "bbb.", "...."])
  s.heap.drain(s.segments[0])  // The best fit for a is beside b.
  s.heap.drain(s.segments[1])
  expect s.heap.drain(s.segments[2]) fails :no_room
  expect s.move_all() == [2, 2]
}

test "freeing a block that should move lets go of its reserved space" {
  var s = scene(["aa..", "bb.."])
  s.heap.drain(s.segments[0])
  s.heap.free(s.blocks[0])
  expect s.has_room_for(2)
  expect not s.has_room_for(3)
}

test "a canceled drain opens its segment, and keeps handles good" {
  var s = scene(["aabb", "...."])
  s.heap.drain(s.segments[0])
  s.blocks[0] = s.heap.relocate(s.blocks[0])
  expect s.heap.cancel_drain(s.segments[0])
  expect not s.heap.cancel_drain(s.segments[0])
  expect s.move_all() == [1, 0]
  s.heap.free(s.blocks[0])
  expect s.has_room_for(4)
}

test "a handle stays stale when its block comes back to the same place" {
  var s = scene(["a", "."])
  first = s.blocks[0]
  s.heap.drain(s.segments[0])
  expect s.move_all() == [1]
  s.heap.cancel_drain(s.segments[0])
  s.heap.drain(s.segments[1])
  expect s.move_all() == [0]
  expect not s.heap.has(first)
}

// If each answer visited the segment's blocks, this would be far over a test's time limit.
test "advice stays quick in a draining segment with very many blocks" {
  count = 250_000
  var heap = heap_of(1, 32 * count)
  label = heap.label("crowd")
  blocks = List.filled_by(count, _ => heap.allocate(16, label))
  heap.add_segment(dirty_memory(32 * count))
  heap.drain(heap.segment_of(blocks[0]))
  for _ in 0..10 { expect blocks.all(block => heap.should_move(block)) }
}

// So would this, if each answer visited the heap's segments, its gaps or its labels.
test "advice stays quick among very many segments and labels" {
  count = 100_000
  var heap = heap_of(2 * count, 32)
  blocks = List.filled_by(2 * count, n => {
    label = heap.label("owner {n}")
    heap.allocate(16, label)
  })

  // There are then as many draining segments as full, reserved, free and returned ones.
  added = List.filled_by(3 * count, _ => heap.add_segment(dirty_memory(32)))
  for id in added[..count] { heap.drain(id) }
  for block in blocks[..count] { heap.drain(heap.segment_of(block)) }
  expect heap.take_emptied().size == count
  for _ in 0..10 {
    expect every n, block in blocks { heap.should_move(block) == (n < count) }
  }
}
