// Claims about several calls. They're on functions that nothing runs, and that make those calls as
// any owner would.
import ./ebbheap { Block, EbbHeap }

// I read back what I wrote, and the rest of my block is as it was.
pub fn write_is_kept(edit heap: EbbHeap, mine: Block, at: Int, contents: [u8]) {
  spec end = at + contents.size

  claim succeeds == ((old heap).has(mine) and 0 <= at and end <= (old heap).bytes(mine).size)
  claim if succeeds {
    was = (old heap).bytes(mine)
    heap.bytes(mine) == was[..at] + contents + was[end..]
  }

  heap.write(mine, at, contents)
}
