import ebbheap { EbbHeap, SegmentSize }

// A host's memory may hold anything, so this isn't zeros.
pub fn dirty_memory(size: Size) -> List<u8> { List.filled(size, u8(0xff)) }

pub fn heap_of(count: Size, segment_size: SegmentSize) -> EbbHeap {
  var heap = EbbHeap.new(segment_size)
  for _ in 0..count { heap.add_segment(dirty_memory(segment_size)) }
  heap
}
