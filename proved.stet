// `bytes` lends a place, so it can't have claims of its own. They're on this function, which
// nothing runs, and which writes as any owner would.
import ./ebbheap { Block, EbbHeap }

// I read back what I wrote, and my write reaches no other block.
pub fn write_is_kept(edit heap: EbbHeap, mine: Block, contents: [u8]) {
  claim fails == not (old heap).has(mine)
  claim if succeeds { heap.bytes(mine) == contents }
  claim every other: Block { other == mine or heap.keeps(old heap, other) }
  claim every other: Block { heap.has_expired(other) == (old heap).has_expired(other) }
  claim every other: Block {
    heap.is_holding_open(other) == (old heap).is_holding_open(other)
  }

  heap.bytes(mine).copy_from(contents)
}
