import ebbheap { EbbHeap }
import ./helpers { dirty_memory }

// If either total visited the segments, or the records of those that have gone back, this would be
// far over its time limit.
test "the totals stay quick, however many segments the heap has or once had" {
  set_time_limit(60s)
  gib = 1 << 30
  var heap = EbbHeap.new(4096)
  while heap.held_bytes() < gib { heap.add_segment(dirty_memory(4096)) }
  expect heap.segments().size == 262_144
  expect heap.shrink_to(4096) == :on_target and heap.held_bytes() == gib
  _ = heap.take_emptied()
  expect heap.held_bytes() == 4096

  label = heap.label("brief")
  for _ in 0..1_000_000 {
    block = heap.allocate(5, label)
    expect heap.used_bytes() == 32
    heap.free(block)
  }
}
