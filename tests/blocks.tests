import ebbheap { StaleBlock }
import ./helpers { dirty_memory, heap_of }

test "a block has the size that was asked for, and keeps its bytes" {
  var heap = heap_of(1, 256)
  label = heap.label("words")
  first = heap.allocate(5, label)
  empty = heap.allocate(0, label)
  second = heap.allocate(16, label)
  heap.bytes(first).copy_from("hello")
  heap.bytes(second).fill(7)
  expect heap.bytes(empty).size == 0

  heap.free(empty)
  expect heap.bytes(first) == "hello" and heap.bytes(second) == [u8(7); 16]
}

test "a name always has the same label" {
  var heap = heap_of(0, 32)
  first = heap.label("a")
  expect heap.label("b") != first
  expect heap.label("a") == first
}

test "the largest block fills a segment" {
  size = each(32, 48, 4096)
  var heap = heap_of(1, size)
  label = heap.label("large")
  expect heap.allocate(each(size - 15, 1 << 32, 1 << 56), label) fails :too_large
  _ = heap.allocate(size - 16, label)
  expect heap.allocate(0, label) fails :no_room

  added = heap.add_segment(dirty_memory(size))
  block = heap.allocate(0, label)
  expect heap.segment_of(block) == added and "{added}" == "segment 1"
}

test "freed neighbors merge, in any order" {
  var heap = heap_of(1, 192)
  label = heap.label("thirds")
  var blocks = List.filled_by(3, _ => heap.allocate(48, label))
  heap.free(blocks.remove(each(0..3)))
  heap.free(blocks.remove(each(0..2)))
  expect heap.allocate(176, label) fails :no_room
  heap.free(blocks[0])
  expect heap.allocate(176, label).offset() == 16
}

test "a freed handle doesn't reach the block that takes its place" {
  var heap = heap_of(1, 64)
  label = heap.label("reused")
  freed = heap.allocate(8, label)
  heap.free(freed)
  heir = heap.allocate(8, label)
  expect heir.offset() == freed.offset()
  expect heap.bytes(freed) fails StaleBlock {}
  expect heap.segment_of(freed) fails StaleBlock {}
  expect heap.free(freed) fails StaleBlock {}
  expect heap.has(heir) and not heap.has(freed)
}

test "data that looks like a header doesn't revive a freed handle" {
  var heap = heap_of(1, 128)
  label = heap.label("forger")
  first = heap.allocate(16, label)
  second = heap.allocate(16, label)
  heap.free(first)
  heap.free(second)

  // This covers the second block's header, and writes its serial number back there.
  whole = heap.allocate(112, label)
  heap.bytes(whole).store_le64(second.offset() - 8 - whole.offset(), 1)
  expect not heap.has(second)
}
