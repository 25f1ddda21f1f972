// Claims about several calls. They're on functions that nothing runs, and that make those calls as
// any owner would.
import ./ebbheap { Block, EbbHeap, SegmentId }

// I read back what I wrote, and the rest of my block is as it was.
pub fn write_is_kept(edit heap: EbbHeap, mine: Block, at: Int, contents: [u8]) {
  spec end = at + contents.size

  claim succeeds == ((old heap).has(mine) and 0 <= at and end <= (old heap).bytes(mine).size)
  claim if succeeds {
    was = (old heap).bytes(mine)
    heap.bytes(mine) == was[..at] + contents + was[end..]
  }

  heap.write(mine, at, contents)
}

// Whether or not a resize succeeds, my block is where it was with the bytes that it keeps, and no
// other block has changed. A block's offset is in its handle.
pub fn resize_harms_no_block(edit heap: EbbHeap, mine: Block, size: Size, other: Block) {
  require heap.has(mine) and heap.has(other)
  spec kept = min(size, (old heap).bytes(mine).size)

  claim heap.bytes(mine)[..kept] == (old heap).bytes(mine)[..kept]
  claim other == mine or heap.bytes(other) == (old heap).bytes(other)
  claim heap.segment_of(other).number == (old heap).segment_of(other).number
  claim heap.is_pinned(other) == (old heap).is_pinned(other)

  heap.resize(mine, size)
}

// I can always trim my block, even if it should move. It then moves with just the bytes that are
// left.
pub fn trimmed_block_can_move(edit heap: EbbHeap, mine: Block, size: Size) -> Block {
  claim if (old heap).has(mine) and size <= (old heap).bytes(mine).size {
    succeeds and heap.bytes(result) == (old heap).bytes(mine)[..size]
  }

  heap.resize(mine, size)
  heap.relocate(mine)
}

// Whatever has been done to the heap, my pinned block isn't in a draining segment, and I'm not
// advised to move it.
pub proof fn pinned_block_isnt_asked_to_move(heap: EbbHeap, mine: Block) {
  require heap.is_pinned(mine)
  claim not heap.is_draining(heap.segment_of(mine)) and not heap.should_move(mine)
}

// Whatever has been done to the heap, no space stays reserved for a block that needn't move.
pub proof fn no_reservation_is_left_over(heap: EbbHeap) { claim heap.reserves_only_for_moves() }

// The host has my block's address. It's still good after a shrink, even if I relocate the block.
pub fn pinned_block_outlasts_a_shrink(edit heap: EbbHeap, mine: Block, target: Size) {
  claim succeeds == ((old heap).has(mine) and not (old heap).should_move(mine))
  claim if succeeds {
    heap.is_pinned(mine) and heap.bytes(mine) == (old heap).bytes(mine)
  }

  claim if succeeds {
    heap.segment_of(mine).number == (old heap).segment_of(mine).number
  }

  heap.pin(mine)
  _ = heap.shrink_to(target)
  _ = heap.relocate(mine)
  _ = heap.take_emptied()
}

// Below, `maker` may be a heap as it was at any time, and a heap's id never changes. So these also
// cover a handle that has since been freed, and a segment that has since been returned.

// A handle is stale in every heap with another id.
pub proof fn handle_is_stale_elsewhere(maker: EbbHeap, other: EbbHeap, block: Block) {
  require maker.id != other.id and maker.has(block)
  claim not other.has(block)
}

// A segment is unknown to every heap with another id.
pub proof fn segment_is_unknown_elsewhere(maker: EbbHeap, other: EbbHeap, id: SegmentId) {
  require maker.id != other.id and maker.segments().has(id)
  claim not other.segments().has(id)
  claim not other.is_draining(id) and other.used_bytes_in(id) is none
}

// Heaps with different ids never make equal labels.
pub fn labels_differ(edit maker: EbbHeap, name: Str, edit other: EbbHeap, other_name: Str) -> Bool {
  claim if maker.id != other.id { result }

  maker.label(name) != other.label(other_name)
}

// Given a label from a heap with another id, `allocate` neither returns nor fails.
pub fn label_is_refused_elsewhere(edit maker: EbbHeap, name: Str, edit other: EbbHeap, size: Size) {
  claim maker.id == other.id

  _ = other.allocate(size, maker.label(name))
}
