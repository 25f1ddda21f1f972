import ebbheap { OutsideBlock, StaleBlock }
import ./helpers { heap_of }
import ./scenes { dirty_memory }

test "a block has the size that was asked for, and keeps its bytes" {
  var heap = heap_of(1, 256)
  label = heap.label("words")
  first = heap.allocate(5, label)
  empty = heap.allocate(0, label)
  second = heap.allocate(16, label)
  heap.write(first, 0, "hello")
  heap.write(second, 0, [u8(7); 16])
  expect heap.bytes(empty).size == 0

  heap.free(empty)
  expect heap.bytes(first) == "hello" and heap.bytes(second) == [u8(7); 16]
}

test "a write changes part of one block, and nothing through a freed handle" {
  var heap = heap_of(1, 256)
  label = heap.label("words")
  first = heap.allocate(5, label)
  second = heap.allocate(5, label)
  heap.write(first, 0, "hello")
  heap.write(second, 0, "world")
  heap.write(first, 1, "EL")
  expect heap.bytes(first) == "hELlo" and heap.bytes(second) == "world"

  heap.free(first)
  heir = heap.allocate(5, label)
  expect heir.offset() == first.offset()
  heap.write(heir, 0, "again")
  expect heap.write(first, each(0, 9), "stale") fails StaleBlock {}
  expect heap.bytes(heir) == "again"
}

test "a write that doesn't lie within its block writes nothing" {
  var heap = heap_of(1, 256)
  label = heap.label("words")
  block = heap.allocate(5, label)
  heap.write(block, 0, "hello")
  heap.write(block, 5, "")
  at = each(Int.min_value(), -1, 4, 5, 1 << 32, Int.max_value())
  expect heap.write(block, at, "xy") fails OutsideBlock {}
  expect heap.write(block, 6, "") fails OutsideBlock {}
  expect heap.bytes(block) == "hello"
}

// If each write visited the whole block, this would be far over a test's time limit.
test "a small write stays quick in a very large block" {
  var heap = heap_of(1, 16 << 20)
  label = heap.label("large")
  block = heap.allocate(heap.max_block_size(), label)
  for at in 0..heap.max_block_size() by 16 { heap.write(block, at, "x") }
  expect heap.bytes(block).count(byte => byte == 'x') == heap.max_block_size() / 16
}

test "a name always has the same label" {
  var heap = heap_of(0, 32)
  first = heap.label("a")
  expect heap.label("b") != first
  expect heap.label("a") == first
}

test "the largest block fills a segment" {
  size = each(32, 48, 4096)
  var heap = heap_of(1, size)
  label = heap.label("large")
  expect heap.allocate(each(size - 15, 1 << 32, 1 << 56), label) fails :too_large
  _ = heap.allocate(size - 16, label)
  expect heap.allocate(0, label) fails :no_room

  added = heap.add_segment(dirty_memory(size))
  block = heap.allocate(0, label)
  expect heap.segment_of(block) == added and "{added}" == "segment 1"
}

test "freed neighbors merge, in any order" {
  var heap = heap_of(1, 192)
  label = heap.label("thirds")
  var blocks = List.filled_by(3, _ => heap.allocate(48, label))
  heap.free(blocks.remove(each(0..3)))
  heap.free(blocks.remove(each(0..2)))
  expect heap.allocate(176, label) fails :no_room
  heap.free(blocks[0])
  expect heap.allocate(176, label).offset() == 16
}

test "a freed handle doesn't reach the block that takes its place" {
  var heap = heap_of(1, 64)
  label = heap.label("reused")
  freed = heap.allocate(8, label)
  heap.free(freed)
  heir = heap.allocate(8, label)
  expect heir.offset() == freed.offset()
  expect heap.bytes(freed) fails StaleBlock {}
  expect heap.segment_of(freed) fails StaleBlock {}
  expect heap.free(freed) fails StaleBlock {}
  expect heap.has(heir) and not heap.has(freed)
}

test "data that looks like a header doesn't revive a freed handle" {
  var heap = heap_of(1, 128)
  label = heap.label("forger")
  first = heap.allocate(16, label)
  second = heap.allocate(16, label)
  heap.free(first)
  heap.free(second)

  // This covers the second block's header, and writes its serial number back there.
  whole = heap.allocate(112, label)
  heap.write(whole, second.offset() - 8 - whole.offset(), u64(1).le_bytes())
  expect not heap.has(second)
}
