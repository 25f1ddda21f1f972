// Builds heaps whose blocks are at chosen places. This isn't a .tests file, so that
// bench/scaling.stet can use it too.
import ebbheap { Block, EbbHeap, SegmentId, SegmentSize }
import random

// A host's memory may hold anything, so this isn't zeros.
pub fn dirty_memory(size: Size) -> List<u8> { List.filled(size, u8(0xff)) }

// A heap, with its segments and its blocks in the order that they were added.
pub data Scene { heap: EbbHeap, segments: List<SegmentId>, blocks: List<Block> }

// Whether a new block would fit that takes this many characters of a picture, of 32 bytes each.
pub fn Scene.has_room_for(edit self, width: Int) -> Bool {
  label = @heap.label("probe")
  probe = @heap.allocate(32 * width - 16, label) catch :no_room { return false }
  @heap.free(probe)
  true
}

// Relocates every block, and returns the number of the segment that each is then in.
pub fn Scene.move_all(edit self) -> List<Int> {
  for edit block in @blocks { block = @heap.relocate(block) }
  @blocks.map(block => @heap.segment_of(block).number)
}

pub fn Scene.advice(self) -> List<Bool> { @blocks.map(block => @heap.should_move(block)) }

// A heap that's being filled from end to end. A filler is a block that holds the place of a gap.
pub type Layout { pub heap: EbbHeap, kept: List<Block> = [], fillers: List<Block> = [] }

pub fn Layout.new(segment_size: SegmentSize) -> Layout {
  Layout { heap: EbbHeap.new(segment_size) }
}

pub fn Layout.add_segment(edit self) { @heap.add_segment(dirty_memory(@heap.segment_size)) }

pub fn Layout.add_block(
  edit self,
  size: Size,
  is_kept: Bool,
  name: Str = "laid out",
) -> ignorable Block {
  label = @heap.label(name)
  block = @heap.allocate(size, label)
  @record(block, is_kept)
  block
}

fn Layout.record(edit self, block: Block, is_kept: Bool) {
  if is_kept { @kept.push(block) } else { @fillers.push(block) }
}

// Of equal gaps, the last to be freed is used first. So this decides whether the oldest segment or
// the newest is given the others' rooms.
pub type Freeing = oldest_first | newest_first

pub fn Layout.free_fillers(take self, freeing: Freeing = :oldest_first) -> Scene {
  if freeing is :newest_first { @fillers.reverse() }
  for filler in @fillers { @heap.free(filler) }
  Scene { segments: @heap.segments(), heap: take @heap, blocks: take @kept }
}

// Some segments that are filled with blocks of one size, of which a share is kept at random.
pub data Fill { segments: Size, block_size: Size, share_kept: F64 }

pub fn filled_in_turn(segment_size: SegmentSize, fills: [Fill], edit rng: random.Rng) -> Scene {
  var layout = Layout.new(segment_size)
  label = layout.heap.label("filled")
  for fill in fills {
    for _ in 0..fill.segments { layout.add_segment() }
    loop {
      block = layout.heap.allocate(fill.block_size, label) catch :no_room { break }
      layout.record(block, is_kept: rng.chance(fill.share_kept))
    }
  }

  layout.free_fillers()
}
