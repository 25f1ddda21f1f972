import ebbheap { Block, EbbHeap, HeapId, Label, SegmentId, StaleBlock }
import sim
import ./scenes { dirty_memory }

// Any two of these are laid out alike, so that only their ids can tell them apart.
data Twin { heap: EbbHeap, segment: SegmentId, label: Label, block: Block }

fn twin(id: HeapId, word: Str) -> Twin {
  var heap = EbbHeap.new(256, id)
  segment = heap.add_segment(dirty_memory(256))
  label = heap.label("words")
  block = heap.allocate(5, label)
  heap.write(block, 0, word)
  Twin { heap, segment, label, block }
}

expect EbbHeap.new(256).id == 0

test "a handle has the size that README.md gives" {
  block = twin(0, "hello").block
  expect sim.bytes_allocated(() => { _ = List.filled(1000, block) }) == 24 * 1000
}

test "heaps with different ids have no handle, label or segment id in common" {
  first = twin(0, "hello")
  second = twin(each(1, 256, 65_535), "world")
  expect first.block != second.block
  expect first.label != second.label
  expect first.segment != second.segment
}

test "another heap's handle is treated as a stale one" {
  our_id: HeapId = each(0, 65_535)
  var ours = twin(our_id, "hello")
  theirs = twin(65_535 - our_id, "world")
  expect ours.heap.free(theirs.block) fails StaleBlock {}
  expect not ours.heap.has(theirs.block)
  expect ours.heap.relocate(theirs.block) fails StaleBlock {}
  expect ours.heap.segment_of(theirs.block) fails StaleBlock {}
  expect ours.heap.bytes(theirs.block) fails StaleBlock {}
  expect ours.heap.write(theirs.block, 0, "wrong") fails StaleBlock {}
  expect ours.heap.bytes(ours.block) == "hello" and theirs.heap.bytes(theirs.block) == "world"
}

test "another heap's segment id is treated as a returned segment's" {
  theirs = twin(0, "hello")
  var ours = twin(65_535, "world")
  ours.heap.add_segment(dirty_memory(256))
  expect ours.heap.drain(theirs.segment) fails :unknown_segment
  expect not ours.heap.is_draining(ours.segment)

  ours.heap.drain(ours.segment)
  expect ours.heap.should_move(ours.block) and not ours.heap.should_move(theirs.block)
  expect ours.heap.relocate(theirs.block) fails StaleBlock {}
  expect not ours.heap.is_draining(theirs.segment)
  expect not ours.heap.cancel_drain(theirs.segment)
  expect ours.heap.used_bytes_in(theirs.segment) is none
  expect ours.heap.drain(theirs.segment) fails :unknown_segment
  expect ours.heap.is_draining(ours.segment)

  moved = ours.heap.relocate(ours.block)
  expect ours.heap.bytes(moved) == "world"
  expect ours.heap.take_emptied().map(back => back.segment) == [ours.segment]
}

const stale_message = "the block has been freed or replaced, or is another heap's"

fn refusal_to_free(edit heap: EbbHeap, block: Block) -> Text? {
  heap.free(block) catch e { return "{e}" }
  none
}

test "StaleBlock's message is true of each way that a handle can be stale" {
  var ours = twin(0, "hello"), theirs = twin(1, "world")
  expect refusal_to_free(edit theirs.heap, ours.block) == stale_message

  ours.heap.add_segment(dirty_memory(256))
  ours.heap.drain(ours.segment)
  moved = ours.heap.relocate(ours.block)
  expect refusal_to_free(edit ours.heap, ours.block) == stale_message

  ours.heap.free(moved)
  expect refusal_to_free(edit ours.heap, moved) == stale_message
}
