import ebbheap { AllocateError, DrainError, EbbHeap, OutsideBlock, ShouldMove }
import ./scenes { dirty_memory }

test "a segment prints as its number, without its heap's id" {
  var heap = EbbHeap.new(256, id: 7)
  first = heap.add_segment(dirty_memory(256))
  expect "{first}" == "segment 0"
}

test "a failure prints as its reason" {
  expect "{AllocateError.too_large}"
    == "the block and its header are larger than the heap's segment_size"
  expect "{DrainError.no_room}" == "no space was found in other segments for the segment's blocks"
  expect "{DrainError.unknown_segment}" == "the segment isn't in this heap"
  expect "{DrainError.pinned}" == "the segment holds a pinned block"
  expect "{OutsideBlock {}}" == "the write doesn't lie within the block"
  expect "{ShouldMove {}}" == "the block is in a draining segment, so it can't be pinned"
}
