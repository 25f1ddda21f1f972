# ebbheap
A heap that can give memory back, for a plug-in whose host wants some returned. The host lends it segments of one size. Told to shrink, the heap picks the sparsest segments, reserves space elsewhere for their blocks and stops allocating in them. Owners move their own blocks when it suits them, and each segment that empties can go back to the host.

Add it with `stet add PATH/TO/THIS/FOLDER local/ebbheap`.

```stet
import local/ebbheap { EbbHeap }

fn main() {
  var heap = EbbHeap.new(4096)
  for _ in 0..2 { heap.add_segment(List.filled(4096, u8(0))) }

  // Leave a small block in each segment.
  notes = heap.label("notes")
  var blocks = [heap.allocate(5, notes)].list()
  filler = heap.allocate(4040, notes)
  blocks.push(heap.allocate(500, notes))
  heap.free(filler)
  heap.bytes(blocks[0]).copy_from("hello")

  if heap.shrink_to(4096) is :over_by(bytes) { Console.print("{bytes} bytes can't be spared") }
  for edit block in blocks {
    if heap.should_move(block) { block = heap.relocate(block) }
  }

  for returned in heap.take_emptied() { Console.print("{returned.memory.size} bytes returned") }
  Console.print(heap.bytes(blocks[0]).utf8_lossy())
}
```
This prints `4096 bytes returned` and `hello`. In demo/main.stet, a busy owner holds a segment open for a while. Build and run it with `stet build demo/main.stet -o tmp/demo && tmp/demo`.

| Call | What it does |
|-|-|
| `add_segment(memory)` | Lends the heap a segment, at any time. |
| `label(name)` | Returns the label for an owner or a kind of block. |
| `allocate(size, label)` | Makes a block in the shortest gap that fits, or fails with `:no_room` or `:too_large`. |
| `free(block)` | Frees a block. |
| `bytes(block)` | Returns its bytes, to read or edit. |
| `has(block)` | Says whether a handle is still good. Calls that need a good one fail with `StaleBlock`. |
| `shrink_to(bytes)` | Starts draining sparse segments, and returns `:on_target` or `:over_by(bytes)`. |
| `should_move(block)` | Says, in constant time, whether a block is holding a draining segment open. |
| `relocate(block)` | Copies such a block to its reserved space and returns the replacement. The old handle goes stale. |
| `progress()` | Lists the emptied segments, and the labels of the blocks that hold the others open. |
| `take_emptied()` | Takes the emptied segments out, with their memory. |
| `drain(id)`, `cancel_drain(id)` | Start and stop the drain of a segment that you choose, as when an owner can't move. |
| `segments()`, `is_draining(id)`, `held_bytes()`, `used_bytes()`, `used_bytes_in(id)` | Say what the heap holds. |
| `segment_of(block)`, `block.offset()` | Say where a block is. |

A segment's size is a multiple of 16, from 32 bytes to just under 4 GiB. A block takes a 16-byte header and its size rounded up to 16, or 32 bytes at least, so `max_block_size()` is a segment less 16. Outside the segments, the heap keeps its labels, a 12 KB index, and for each segment a small record and a bitmap of 1/128 its size. Neither new blocks nor returned segments are wiped. Use a handle, a label or an id only with the heap that made it.

## What's proved, and what isn't
Proved:
- `relocate` changes nothing unless `should_move` is true of the block.
- `free` and `relocate` fail just when `has` is false. That `has` knows every stale handle is only tested.
- An `allocate`, `free` or `relocate` that fails changes nothing.
- Those three and `should_move` take no memory from the system.

Checked on every call, with a panic: a segment that's returned has no live block, and a replacement's segment is open.

Only tested, by examples and against a model (ebbheap.tests): blocks keep their places and bytes until their owners ask, new blocks stay out of draining segments, every block that should move has space reserved, and the advice and the reports are right. The best fit is tested against a plain list, and the choice of segments by examples. `should_move` takes constant time because it has no loop and no search. That isn't proved, but a test asks it of a quarter of a million blocks in one segment.
## Speed
The work in `allocate` and `free` doesn't grow with the number of blocks. `shrink_to`, `drain`, `cancel_drain` and `progress` visit the blocks of the segments concerned, and use scratch lists for one segment's blocks at a time.

`stet build bench/main.stet -o tmp/bench && tmp/bench 1024 1048576 256` fills 1 GiB with 7 million blocks, frees nine in ten at random and shrinks the heap. On a small virtual machine, `shrink_to` took 0.5 s, the moves took 0.2 s, and 916 of the 1,024 segments were returned. A free and an allocation took about 70 ns together in a 1 MiB heap, and 640 ns at random places in the 1 GiB one.
