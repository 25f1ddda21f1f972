import ebbheap { Block, EbbHeap, SegmentId, SegmentSize }

// A host's memory may hold anything, so this isn't zeros.
pub fn dirty_memory(size: Size) -> List<u8> { List.filled(size, u8(0xff)) }

pub fn heap_of(count: Size, segment_size: SegmentSize) -> EbbHeap {
  var heap = EbbHeap.new(segment_size)
  for _ in 0..count { heap.add_segment(dirty_memory(segment_size)) }
  heap
}

// Takes the last emptied segment, and lends its very memory again.
pub fn lend_again(edit heap: EbbHeap) -> SegmentId {
  var emptied = heap.take_emptied()
  back = emptied.pop() else panic("a segment has been emptied")
  heap.add_segment(take back.memory)
}

pub data Scene { heap: EbbHeap, segments: List<SegmentId>, blocks: List<Block> }

// Builds a heap from a picture of each segment, with a character for every 32 bytes. A run of one
// letter is a block with that label and filled with that letter, and dots are free. The blocks are
// listed in the order they're drawn.
pub fn scene(pictures: [Str]) -> Scene {
  var heap = EbbHeap.new(32 * pictures[0].size)
  var segments = List<SegmentId>(), blocks = List<Block>(), fillers = List<Block>()
  for picture in pictures {
    segments.push(heap.add_segment(dirty_memory(heap.segment_size)))
    for run in picture.bytes.chunks_by(letter => letter) {
      label = heap.label("{Char(run[0])}")
      block = heap.allocate(32 * run.size - 16, label)
      heap.write(block, 0, List.filled(heap.bytes(block).size, run[0]))
      if run[0] == '.' { fillers.push(block) } else { blocks.push(block) }
    }
  }

  for filler in fillers { heap.free(filler) }
  Scene { heap, segments, blocks }
}

// Builds a heap whose segments have 256 bytes, and each begin with one block of the given size.
pub fn one_block_each(sizes: [Size]) -> Scene {
  var heap = EbbHeap.new(256), blocks = List<Block>(), fillers = List<Block>()
  label = heap.label("first")
  for size in sizes {
    heap.add_segment(dirty_memory(256))
    blocks.push(heap.allocate(size, label))
    fillers.push(heap.allocate(256 - 32 - size.round_up(16), label))
  }

  for filler in fillers { heap.free(filler) }
  Scene { segments: heap.segments(), heap, blocks }
}

// Its gaps are 224, 192 and 128 bytes long.
pub fn usual_heap() -> Scene { one_block_each([16, 48, 112]) }

// Whether a new block would fit that takes this many characters of a picture.
pub fn Scene.has_room_for(edit self, width: Int) -> Bool {
  label = @heap.label("probe")
  probe = @heap.allocate(32 * width - 16, label) catch :no_room { return false }
  @heap.free(probe)
  true
}

// Relocates every block, and returns the number of the segment that each is then in.
pub fn Scene.move_all(edit self) -> List<Int> {
  for edit block in @blocks { block = @heap.relocate(block) }
  @blocks.map(block => @heap.segment_of(block).number)
}

pub fn Scene.advice(self) -> List<Bool> { @blocks.map(block => @heap.should_move(block)) }

pub fn draining(s: Scene) -> List<Int> {
  s.segments.filter(id => s.heap.is_draining(id)).map(id => id.number)
}

pub fn still_open(s: Scene) -> List<Int> {
  s.heap.segments().filter(id => not s.heap.is_draining(id)).map(id => id.number)
}
