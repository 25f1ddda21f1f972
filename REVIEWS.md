# Reviews

## 2027-01-08, at d76bf84
**No bug was found.**

### What was tried
- 11 million random steps through the public calls, with segments of 32 bytes to 256 KiB, against a new model that works out the gaps from the handles alone. It checked bytes, placement, resizing, pins, stale handles, the reports' bytes and `shrink_to`'s result. Whenever a block in an open segment was refused space that looked free, a replacement then landed there.
- Segments of 4 GiB less 16 bytes: resizing at each edge and past 2^32, writing at the extreme offsets, and growing a draining block to the limit and then moving it.
- `shrink_to` on 1,000 and 8,000 segments of 64 KiB, with six mixes of sizes, one of them all ties, after freeing 5% to 98% of the blocks or trimming them all. The slowest took 1.1 s.
- An importer with claims, which must only panic explicitly, that resizes twenty times in a row, in nested loops, and through a record and a list of heaps. It proved with no steps.

### For the owner to decide
Each of these was seen, and none breaks a rule as it's written.

1. **A block in a draining segment can be refused the gap after it.** This is the open question in NOTES.md. Two segments of 256 bytes begin with blocks of 208 and 5 bytes. After `shrink_to(256)`, resizing the second to 17 fails with `:no_room`, though a gap of 224 bytes follows it.
2. **A shrink can take the space that a pinned block would grow into,** and such a block can't move to grow. Two segments of 256 bytes each begin with a block of 5, and the first is pinned. After `shrink_to(256)`, resizing it to 17 fails with `:no_room`, though it's the only block in its segment. No call shows where space is reserved.
3. **Two heaps that were made without an id take each other's handles, and `resize` can now lose data that way.** Each has a first block of 100 bytes. Resizing the first heap's to 0 through the second heap silently trims the second's own. That limit was accepted before there was a `resize`.
4. **`StaleBlock`'s message is untrue of another heap's handle.** It says "the block has been freed or replaced" while the block is live in its own heap, which could send someone looking for the wrong mistake.
5. **Two costs that README.md names can be large.** Among 250,000 blocks in one segment, allocating and freeing its only pinned block 1,000 times took 4.4 s, against 0.07 ms with another pin held. Shrinking 8,000 nearly empty segments one at a time took 2.3 s, against 11 ms in one call, and grows as the square.

### What's called proved
In a scratch copy, two slips left all 469 claims proved. The tests catch both, and README.md now says that these are only tested.
- `Segment.resize` doesn't tell the next chunk that it follows a gap. A trimmed block whose neighbor is then freed can't grow into that space, though README.md called it proved that a block can grow whenever the gap after it is long enough.
- `Block.offset` leaves out the header, so that the host would be given the wrong address.

## 2027-01-08, a second look, at 59c3bae
**One bug was found, of speed.** No wrong answer, lost data or panic was seen.

### The bug
**Keeping a heap within a budget takes minutes, where it should take a second or two.** This lends 1 GiB in segments of the size that README.md uses:
```stet
var heap = EbbHeap.new(4096)
while heap.held_bytes() < 262144 * 4096 { heap.add_segment(List.filled(4096, u8(1))) }
```
It should take about as long as lending the same segments in a counted loop. Asking what the heap holds is how a plug-in would decide whether to borrow more, and README.md's list of the calls that visit blocks or segments has neither `held_bytes` nor `used_bytes`. With `stet build`, the time grew at least as the square.

Giving the memory back doesn't help. The last column is the same heap after `shrink_to(4096)` and `take_emptied()`, when it has one segment. Each round allocates 5 bytes, calls `used_bytes` and frees the block.

| Lent | In a counted loop | Asking `held_bytes` | 10,000 rounds, with one segment left |
|-|-|-|-|
| 64 MiB | 0.01 s | 0.06 s | 0.06 s |
| 256 MiB | 0.06 s | 3.8 s | 1.5 s |
| 1 GiB | 0.15 s | 80 s | 6.1 s |
| 2 GiB | 2.0 s | 350 s | 14 s |

### What was tried
- How much a shrink gives back, and how fast: 32 heaps of 1 GiB with eight mixes of sizes, against milder targets and the fewest segments that could hold the blocks, and about 50 heaps filled first with one size and then with another, in segments of 1 and 16 MiB.
- 1.1 million shrinks of small heaps, each against a twin that was drained by hand, sparsest first. The sparsest segment drained whenever it did in the twin, and asking twice changed neither the answer nor the report. In 351, the twin met a target that the shrink missed, which NOTES.md allows.
- 1.2 million random steps, with empty, odd and look-alike label names, the highest heap id, and returned memory lent again unwiped. The optimized, development, JavaScript and WebAssembly builds gave the same answers.
- The ticket's promise to programs that never resize. Without its resizes, that run gave the same answers at 49d199f, and bench/main.stet's times were alike.
- README.md's two programs, which print what it says, and the demo.

### For the owner to decide
Each of these was seen. The first two are gaps that NOTES.md or README.md names.

1. **"The sparsest drains first" can keep 14 times the memory that's needed, on a plain load.** With segments of 1 MiB, fill 512 with blocks of 16 bytes and then 512 with blocks of 4,096. Free 95% of the small ones and 99% of the large at random, which leaves 31 MiB in use. Shrinks to 0, 64, 128, 256 and 400 MiB each leave 440 segments open. Calling `drain` on each segment, oldest first, leaves 31. So the host is told that 376 MiB can't be spared for a target of 64, when it can.
2. **A single shrink can cost far more than a visit to the blocks.** This layout was built to show it. With segments of 4 MiB, 960 each hold 1,023 blocks of 16 bytes, 4,096 apart from the start, 160 each begin with six blocks of 4,080, and one begins with a block of 25,584. `shrink_to(0)` took 10.5 s, which is 88 times as long as `progress`, where bench/scaling.stet allows 50. A like heap with nine of those blocks to a segment took 0.3 s, and one with segments of 8 MiB took 21 s.
3. **`other.add_segment(heap.take_emptied()[0].memory)` silently copies the segment,** so the host's own memory is dropped. The copy is the caller's, by the language's rules, but README.md doesn't warn of it, and tests/shrinking.tests is written that way. `for back in heap.take_emptied() { other.add_segment(back.memory) }` doesn't copy.
