# ebbheap
ebbheap is a memory allocator for Stet that can give memory back. It's meant for a plug-in that borrows its memory from a host program, and is sometimes asked to return some of it.

That's hard for an ordinary heap, because a few blocks are left in each piece of memory, and only the plug-in knows where it keeps its references to them. So this heap chooses the pieces to empty, finds space elsewhere for their blocks, and tells you which blocks are worth moving. You move each one when it suits you, and no block ever moves unless you ask.

## How it works
The host lends the heap its memory in **segments**, which are lists of bytes that all have the same size. The heap cuts them into **blocks**. You reach a block through its **handle**, and give it a **label**, so that a report can say whose it is. A run of free space in a segment is a **gap**, and a block has to fit in a single gap.

A segment starts out **open**, which means that new blocks can go in it. To **drain** a segment is to empty it, so that it can go back to the host. The heap first **reserves** space in the open segments for each block that's in it. The segment is then **draining**, and takes no new blocks. It no longer counts as an open segment, but the reports say that its remaining blocks *hold it open*, since they keep it from going back. Once they've all been moved or freed, it's **emptied**.

Moving a block gives you a **replacement**, which has the same bytes and a new handle. The old handle is then **stale**, as a freed block's is, and the heap refuses it.

## Giving memory back
Add the package to your program with `stet add PATH/TO/THIS/FOLDER local/ebbheap`. Giving memory back then takes three steps, which are numbered in this program. To try it, save it as src/main.stet and use `stet run`.

```stet
import local/ebbheap { EbbHeap }

fn main() {
  var heap = EbbHeap.new(4096)
  for _ in 0..2 { heap.add_segment(List.filled(4096, u8(0))) }

  // Leave a small block in each segment.
  notes = heap.label("notes")
  var blocks = [heap.allocate(5, notes)].list()
  filler = heap.allocate(4040, notes)
  blocks.push(heap.allocate(500, notes))
  heap.free(filler)
  heap.write(blocks[0], 0, "hello")

  // 1. Ask the heap to shrink to one segment. It starts to drain the one that holds less.
  if heap.shrink_to(4096) is :over_by(bytes) { Console.print("{bytes} bytes can't be spared") }

  // 2. Go through your own handles, and move the blocks that the heap advises you to.
  for edit block in blocks {
    if heap.should_move(block) { block = heap.relocate(block) }
  }

  // 3. Take the emptied segments, whose memory can now go back to the host.
  for returned in heap.take_emptied() { Console.print("{returned.memory.size} bytes returned") }
  Console.print(heap.bytes(blocks[0]).utf8_lossy())
}
```
This prints `4096 bytes returned` and `hello`. In demo/main.stet, a busy owner holds a segment open for a while. Build and run it with `stet build demo/main.stet -o tmp/demo && tmp/demo`.

## The calls
| Call | What it does |
|-|-|
| `EbbHeap.new(segment_size, id)` | Makes a heap with no segments. Its id is a `u16`, from 0 to 65,535, and is 0 if you leave it out. |
| `add_segment(memory)` | Lends the heap a segment, at any time. Memory of the wrong size panics. |
| `label(name)` | Returns the label for an owner or a kind of block. |
| `allocate(size, label, placement)` | Makes a block, or fails with `:no_room` or `:too_large`. If you leave `placement` out and pin nothing, it gets the shortest gap that fits. |
| `free(block)` | Frees a block. |
| `resize(block, size)` | Changes a block's size where it is, or fails with `:no_room` or `:too_large`. See [Resizing](#resizing). |
| `bytes(block)` | Returns its bytes, to read. |
| `write(block, at, contents)` | Overwrites its bytes from offset `at` on. If they don't all lie within the block, it fails with `OutsideBlock`. |
| `has(block)` | Says whether a handle is still good. Calls that need a good one fail with `StaleBlock`. |
| `pin(block)`, `unpin(block)`, `is_pinned(block)`, `pinned_segments()` | Deal with blocks that can't move. See [Pinned blocks](#pinned-blocks). |
| `shrink_to(bytes)` | Starts draining segments until the open ones come to at most this size, and returns `:on_target`. If it falls short, it drains what it can and returns `:over_by(bytes)`. See [Which segments drain](#which-segments-drain). |
| `should_move(block)` | Says, in constant time, whether a block is holding a draining segment open. |
| `relocate(block)` | Copies such a block to its reserved space and returns the replacement. The old handle goes stale. |
| `progress()` | Lists the emptied segments, and the labels of the blocks that hold the others open. |
| `take_emptied()` | Takes the emptied segments out, with their memory. [Passing a segment on](#passing-a-segment-on) shows how not to copy it. |
| `drain(id)`, `cancel_drain(id)` | Start and stop the drain of a segment that you choose. `drain` fails with `:no_room`, `:pinned` or `:unknown_segment`. |
| `segments()`, `is_draining(id)`, `held_bytes()`, `used_bytes()`, `used_bytes_in(id)` | Say what the heap holds. All but `segments` take constant time. |
| `segment_of(block)`, `block.offset()` | Say where a block is. |

## Limits
A segment's size is a multiple of 16, from 32 bytes to just under 4 GiB. A block takes a 16-byte header and its size rounded up to 16, or 32 bytes at least, so `max_block_size()` is a segment less 16. Outside the segments, the heap keeps its labels, two 12 KB indexes of gaps, and for each segment a small record and a bitmap of 1/128 its size. Neither new blocks nor returned segments are wiped. A handle takes 24 bytes, though an optimized build may pack it into fewer.

If you keep several heaps, give each its own id. A heap treats a handle from one with another id as stale, and its segment id as a returned segment's, and `allocate` panics on its label. **Heaps with the same id aren't told apart,** so one may take the other's handle, label or segment id for its own. That includes any two that were made without an id.

## Which segments drain
`shrink_to` drains the sparsest segments first, which are those whose blocks take up the fewest bytes. Of two equals it takes the older, and it passes over any segment that holds a [pinned block](#pinned-blocks). **If that falls short, it works out what would go if those with the most gaps drained first, and does that instead if it's more.** The segments that then stay have their free space in few pieces, which large blocks can use. Either way it drains no more than the target needs, and falls short only if `drain` would refuse every segment that's left.

That isn't the best packing:
- Only those two orders are tried, so draining by hand may still give back more.
- A drain that was already under way is never stopped. So an earlier, milder shrink can use up the segments that a later one would have kept. Ask for all that you want at once, or cancel those drains first.
- Asking for more doesn't always get as much, since the target affects where space is looked for. With large blocks, `shrink_to(0)` can keep a segment that a milder target would return, or the other way round.

## Resizing
`resize` trims a block or adds to its end, so you can allocate a buffer before you know its length. The block keeps its handle, place, label and pin, and its bytes up to the smaller of the two sizes. Added bytes aren't wiped. It then takes up as much as a new block of that size would.

- Trimming always succeeds, even to no bytes, and what it gives up is free at once.
- A block grows into its own padding, and then into the gap that directly follows it. If those are too short, the call fails with `:no_room`, however much is free elsewhere. Space that's reserved for another block's move isn't a gap.
- A block that should move still should, and the space that's reserved for it is resized too. If that can't grow where it is, it's given up for the shortest gap that then fits. **If there would be none, the call fails with `:no_room` although a gap follows the block,** since the move must never fail. Lend a segment or cancel the drain, and ask again.
- A size over `max_block_size()` fails with `:too_large`. That and `:no_room` are an `AllocateError`, as they are from `allocate`. A stale handle fails with `StaleBlock`, whatever the size.

## Pinned blocks
Pin a block that can't move, as when the host has its address. A segment is *pinned* while it holds a pinned block, and then it can't drain: `drain` fails with `:pinned`, and `shrink_to` passes over it and counts it among those that stay open. So a few scattered pins can hold a whole heap open. To keep them together in a heap that grows on demand, allocate them `:pinned` and everything else `:kept_apart`, and borrow a segment on each `:no_room`.

```stet
import local/ebbheap { Block, EbbHeap, Label, Placement }

fn allocate_or_grow(edit heap: EbbHeap, size: Size, label: Label, placement: Placement) -> Block {
  heap.allocate(size, label, placement) catch :no_room {
    heap.add_segment(List.filled(heap.segment_size, u8(0)))
    heap.allocate(size, label, placement)
  }
}

fn main() {
  var heap = EbbHeap.new(4096), drafts = List<Block>()
  gpu = heap.label("gpu")
  notes = heap.label("notes")
  for _ in 0..8 {
    _ = allocate_or_grow(edit heap, 100, gpu, :pinned)
    drafts.push(allocate_or_grow(edit heap, 3900, notes, :kept_apart))
  }

  for draft in drafts { heap.free(draft) }
  _ = heap.shrink_to(0)
  Console.print("{heap.take_emptied().size} segments returned")
  for pinned in heap.pinned_segments() {
    for holder in pinned.holders { Console.print("{pinned.segment} is pinned by {holder.label}") }
  }
}
```
This prints `8 segments returned` and `segment 0 is pinned by gpu`.

| Placement | The gap that a new block gets, of those in open segments |
|-|-|
| `:ordinary`, the default | The shortest that fits in an unpinned segment, or else the shortest that fits in a pinned one. |
| `:kept_apart` | The shortest that fits in an unpinned segment, and no other. This isn't remembered, so the block's replacement may land in a pinned segment, and its own segment may be pinned later. |
| `:pinned` | The shortest that fits in a pinned segment, or else the longest in an unpinned one, so that later pinned blocks can join it. The block is pinned from the start. |

- `pin` and `unpin` leave a block where it is, and return whether they changed anything. Pins don't nest. Both fail with `StaleBlock` on a stale handle, of which `is_pinned` is false.
- `pin` fails with `ShouldMove` if the block is in a draining segment. Relocate it and pin the replacement, or cancel the drain first.
- You can write to a pinned block as usual, and freeing it ends its pin. A segment that loses its last pin is like any other, but doesn't start to drain until you ask.
- A replacement gets the shortest gap that fits, whether or not that's in a pinned segment, and isn't pinned.
- `pinned_segments()` lists the pinned segments in order of number. Each has the labels of its pinned blocks, in order, with their count and bytes.

## Passing a segment on
**Taking a returned segment out of its list by index copies its memory, with no warning.** So `other.add_segment(heap.take_emptied()[0].memory)` lends the other heap a copy, and drops the host's memory. Loop over the list with `take`, which moves each segment out of it, and don't use `returned.memory` again once you've passed it on.

```stet
import local/ebbheap { EbbHeap }

fn pass_on(edit heap: EbbHeap, edit other: EbbHeap) {
  emptied = heap.take_emptied()
  for returned in take emptied { other.add_segment(returned.memory) }
}

fn main() {
  var heap = EbbHeap.new(4096, 0), other = EbbHeap.new(4096, 1)
  heap.add_segment(List.filled(4096, u8(0)))
  _ = heap.shrink_to(0)
  pass_on(edit heap, edit other)
  Console.print("{other.held_bytes()} bytes passed on")
}
```
This prints `4096 bytes passed on`.

## What's proved, and what isn't
Stet's compiler proves the rules in this list. They hold down to the segments' bytes, for any order of calls, and whatever is written in the blocks.
- **A block stays put.** It keeps its place in its segment, its label and its bytes until its owner frees it, relocates it, resizes it or writes to it.
- **A write changes just the bytes that it covers.** `bytes` then reads what was written, and the rest of the block and every other block are as they were. `write` fails just when the handle is stale or the bytes don't lie within the block. It always ends, and never panics.
- **A resize moves no block, and changes no byte that's kept.** The block then has the size that was asked for, with its handle, place, label and pin, and every other block is as it was. Asking for the size that it has changes nothing.
- **A trim is never refused,** nor is growing into the block's padding. A block in an open segment can also grow into the gap after it, up to `max_block_size()`, and no block grows past that gap. It's only tested that this gap includes all the free space that directly follows the block.
- **Nothing lands in a draining segment.** A new block has the size and label that were asked for, and is in an open segment. So is a replacement, which has the old block's bytes and label.
- **An advised move succeeds.** Every block in a draining segment has space of its own reserved in an open one, and the advice stands until the block goes or a drain is canceled. `relocate` fails only on a stale handle, always ends, and can panic only if the heap runs out of its 64-bit serial numbers.
- **No space stays reserved for a block that needn't move.**
- **The advice is exact.** `should_move` is true just of the live blocks in draining segments, and never panics. `relocate` replaces just those, and otherwise changes nothing.
- **A pinned block is never in a draining segment,** so it's never advised to move. `drain` fails with `:pinned` just when the segment holds a pinned block, and then changes nothing.
- **A block is pinned from when you ask until you unpin or free it,** and at no other time. `pin` fails just on a stale handle or a block that should move, and `unpin` just on a stale handle. Each returns whether it changed anything.
- **A block that's kept apart doesn't land in a pinned segment** when it's allocated.
- **Only empty segments go back.** `take_emptied` returns just the draining segments that have no live block, each with its own bytes, and the heap lets go of just those.
- **A report leaves nothing out.** `progress` lists just the draining segments: as emptied if they have no live block, and otherwise as held open, with the label of each block in them. `pinned_segments` lists just the segments that hold a pinned block, with the label of each such block.
- **The totals are exact.** `held_bytes` is the size of all the segments' memory, and `used_bytes` is what the live blocks take up, with their headers and padding.
- **A freed or replaced handle stays stale.** `has` is false of it for good, and `bytes`, `write`, `resize`, `free`, `relocate` and `segment_of` fail with `StaleBlock` just when `has` is false.
- **Heaps with different ids keep apart.** One's handle is stale in the other, and one's segment is unknown there, so `drain` and `cancel_drain` refuse it and change nothing. Their labels are never equal, and `allocate` never accepts the other's.
- **A call on a block changes nothing if it fails, and takes no memory from the system.** That covers `allocate`, `write`, `resize`, `free`, `relocate`, `pin`, `unpin`, `should_move` and `is_pinned`.
- **Other drains are left alone.** `drain` and `cancel_drain` start or stop only the drain that you name. `shrink_to` never stops one, and `resize` never starts or stops one.

The claims are in ebbheap.stet and proved.stet, in words that meaning.stet defines. The lemmas are in proofs/.

**Where the proofs stop.** Except for `has`, `write`, `should_move`, `is_pinned` and `relocate`, they cover the calls that return, and don't rule out a panic or an endless loop. They don't say that free space is ever found, so a heap that refused every new block or drain would meet them. Nor do they cover a block's address: they don't say that `block.offset()` is right, or that a segment stays in the very memory that was lent.

**Some rules are checked on every call,** which panics if one is broken. Lent memory has to be the right size, and a label has to have this heap's id and be in range. The proofs rely on a few checks too: that a gap that's found is long enough, that one that leaves an index is where that index's order says, that a segment is in the right state to be closed, drained or reopened, that one that's returned is a single gap, and that a resize gets the reserved space that it has just found.

**The remaining rules are only tested.** The *model* below is a test that runs the heap beside a plain record of what it has promised, and a *drawn* heap is one that's built at random. To check everything, run `stet prove --thorough` and then `stet test --thorough --scripts`, which needs about 4.5 GiB.

| Rule | Test |
|-|-|
| The other calls end without a panic. A block gets the gap that its placement calls for, and is refused only if there's none. Free neighbors merge into one gap. A block's bytes start at `block.offset()`. A report names no label that has no block there, and `pinned_segments` leaves out unpinned blocks. Only `take_emptied` lets a segment go. Counts of blocks and bytes, the order of lists, a label's name and `shrink_to`'s result are right. | The model (ebbheap.tests), and a plain list of gaps (gaps.tests) |
| A replacement gets the shortest gap that fits, in a pinned segment or not. | Drawn heaps (tests/placing.tests and tests/pinning.tests) |
| A block that should move, and could grow where it is, is refused only if no open segment has space for its new size, counting what's reserved for it. What a trim gives up is free at once. | The model, and drawn heaps (tests/resizing.tests) |
| The sparsest unpinned segments are tried first, the older of two equals, and no more drain than the target needs. | An exact answer for blocks of one size (tests/shrinking.tests). With mixed sizes, the model lets a segment be passed over if its blocks might not have fitted. |
| Other segments drain only if the sparsest fall short, and then more go. A heap that was filled with one size after another gives back nearly as much as by hand. | The model, drawn heaps (tests/mixed_sizes.tests) and heaps of up to 1 GiB (test/scaling.sh) |
| `shrink_to` falls short only if `drain` would refuse every segment that's left. | The model, and drawn heaps whose blocks fit only tightly (tests/shrinking.tests) |
| `held_bytes` and `used_bytes` take constant time. Each reads a running total. | They're asked among 262,144 segments, once those have gone back, and among 200,000 blocks and labels (tests/totals.tests). |
| `should_move` takes constant time. It has no loop and no search. | It's asked among 250,000 blocks in one segment, and among 500,000 segments and 200,000 labels (tests/draining.tests). |
| `is_pinned` takes constant time. Of the calls that pin, unpin, allocate and free, only a segment's first pin and its last visit its blocks. | They're made among 250,000 blocks in one segment, and among 200,000 segments (tests/pinning.tests). |
| A resize's time doesn't grow with the number of blocks or segments. | It's made among 250,000 blocks in one segment, and among 150,000 segments (tests/resizing.tests). |
| `shrink_to` costs about as much as a visit to the blocks. | Heaps of up to 4,000 segments and 4.4 GiB, some of them drawn, timed against `progress` (test/scaling.sh) |
| Lent memory is never copied on its way in or out. | What `add_segment` and `take_emptied` ask the system for is counted (tests/lending.tests), and so is what `pass_on` above does (test/importer.sh). |
| A write's time doesn't grow with the rest of its block. | A million small writes to a block of 16 MiB (tests/blocks.tests) |
| A program that has claims, or must only panic explicitly, can write, resize, pin and unpin as often as it likes with no proof step for the heap's sake. No call lends part of the heap to edit, which the compiler checks. | Programs that import the package (test/writer.sh and test/importer.sh) |

## Speed
**Calls on one block stay quick in a large heap.** The work in `allocate`, `resize`, `free`, `pin` and `unpin` doesn't grow with the number of blocks or segments. The exception is a call that gives a segment its first pin, or takes its last, which visits that segment's blocks and the space that's reserved in it. So pinning and unpinning a segment's only pinned block pays for that each time.

**Write a run of bytes in one call where you can,** since each `write` checks its handle. `contents` can't borrow from the same heap, so pass `copy heap.bytes(other)`, or go through an array to take no memory from the system.

**Calls on whole segments cost more.** `shrink_to`, `drain`, `cancel_drain`, `progress` and `pinned_segments` visit the blocks of the segments concerned, and take scratch memory from the system to list one segment's blocks at a time. `shrink_to`, `progress`, `pinned_segments` and `take_emptied` also sort a list of all the segments.

**Ask for a target in one call, and not a segment at a time.** Space that's reserved in a segment has to be found again if that one drains too, and a single `shrink_to` avoids most of that. A shrink is slower if the sparsest segments fall short, since it then judges the other order too, with a scratch count of the gaps of each length. One that changes its order takes about three times as long as one that doesn't.

`stet build bench/main.stet -o tmp/bench && tmp/bench 1024 1048576 256` fills 1 GiB with 7 million blocks, frees nine in ten at random and shrinks the heap. On a small virtual machine, `shrink_to` took 0.5 s, the moves took 0.2 s, and 916 of the 1,024 segments were returned. A free and an allocation took about 70 ns together in a 1 MiB heap, and 640 ns at random places in the 1 GiB one.
