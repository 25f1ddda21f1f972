import ebbheap { Block, EbbHeap, HeapId, SegmentId, SegmentSize }
import ./scenes { Layout, Scene, dirty_memory }

pub fn heap_of(count: Size, segment_size: SegmentSize, id: HeapId = 0) -> EbbHeap {
  var heap = EbbHeap.new(segment_size, id)
  for _ in 0..count { heap.add_segment(dirty_memory(segment_size)) }
  heap
}

pub fn block_holding(edit heap: EbbHeap, word: Str) -> Block {
  label = heap.label("words")
  block = heap.allocate(word.size, label)
  heap.write(block, 0, word)
  block
}

// A heap in which a block was freed, and its heir, which holds "hello", took its place.
// Any two of these are alike, so one's heir has the place and serial number of the other's.
pub data Reused { heap: EbbHeap, freed: Block, heir: Block }

pub fn reused_heap(id: HeapId, was_pinned: Bool = false) -> Reused {
  var heap = heap_of(1, 256, id)
  freed = block_holding(edit heap, "first")
  if was_pinned { heap.pin(freed) }
  heap.free(freed)
  heir = block_holding(edit heap, "hello")
  expect heir.offset() == freed.offset()
  Reused { heap, freed, heir }
}

// Takes the last emptied segment, and lends its very memory again.
pub fn lend_again(edit heap: EbbHeap) -> SegmentId {
  var emptied = heap.take_emptied()
  back = emptied.pop() else panic("a segment has been emptied")
  heap.add_segment(take back.memory)
}

// Builds a heap from a picture of each segment, with a character for every 32 bytes. A run of one
// letter is a block with that label and filled with that letter, and dots are free. The blocks are
// listed in the order they're drawn.
pub fn scene(pictures: [Str]) -> Scene {
  var layout = Layout.new(32 * pictures[0].size)
  for picture in pictures {
    layout.add_segment()
    for run in picture.bytes.chunks_by(letter => letter) {
      size = 32 * run.size - 16
      block = layout.add_block(size, is_kept: run[0] != '.', name: "{Char(run[0])}")
      layout.heap.write(block, 0, List.filled(size, run[0]))
    }
  }

  layout.free_fillers()
}

// Builds a heap whose segments each begin with one block of the given size.
pub fn one_block_each(sizes: [Size], segment_size: SegmentSize = 256) -> Scene {
  var layout = Layout.new(segment_size)
  for size in sizes {
    layout.add_segment()
    layout.add_block(size, is_kept: true)
    layout.add_block(segment_size - 32 - size.round_up(16), is_kept: false)
  }

  layout.free_fillers()
}

// Its gaps are 224, 192 and 128 bytes long.
pub fn usual_heap() -> Scene { one_block_each([16, 48, 112]) }

pub fn draining(s: Scene) -> List<Int> {
  s.segments.filter(id => s.heap.is_draining(id)).map(id => id.number)
}

pub fn still_open(s: Scene) -> List<Int> {
  s.heap.segments().filter(id => not s.heap.is_draining(id)).map(id => id.number)
}
