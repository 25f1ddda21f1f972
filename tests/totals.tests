import ebbheap { EbbHeap }
import ./helpers { heap_of }
import ./scenes { dirty_memory }

// If either total visited the segments, or the records of those that have gone back, this would be
// far over its time limit.
test "the totals stay quick, however many segments the heap has or once had" {
  set_time_limit(60s)
  gib = 1 << 30
  var heap = EbbHeap.new(4096)
  while heap.held_bytes() < gib { heap.add_segment(dirty_memory(4096)) }
  expect heap.segments().size == 262_144
  expect heap.shrink_to(4096) == :on_target and heap.held_bytes() == gib
  _ = heap.take_emptied()
  expect heap.held_bytes() == 4096

  label = heap.label("brief")
  for _ in 0..1_000_000 {
    block = heap.allocate(5, label)
    expect heap.used_bytes() == 32
    heap.free(block)
  }
}

// So would this, if an answer visited the blocks, labels, reserved space or draining segments.
test "the totals stay quick among very many blocks that should move" {
  set_time_limit(60s)
  total = 200_000 * 32
  count = each(1, 200_000)
  var heap = heap_of(count, total / count)
  for n in 0..200_000 {
    label = heap.label("owner {n}")
    _ = heap.allocate(16, label)
  }

  full = heap.segments()
  for id in full {
    heap.add_segment(dirty_memory(heap.segment_size))
    heap.drain(id)
  }

  for n in 0..1_000_000 {
    expect heap.held_bytes() == 2 * total and heap.used_bytes() == total
    expect heap.used_bytes_in(full[n % count]) == heap.segment_size
  }
}
