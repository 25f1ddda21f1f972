# Reviews

## 2027-01-08, at d76bf84
**No bug was found.**

### What was tried
- 11 million random steps through the public calls, with segments of 32 bytes to 256 KiB, against a new model that works out the gaps from the handles alone. It checked bytes, placement, resizing, pins, stale handles, the reports' bytes and `shrink_to`'s result. Whenever a block in an open segment was refused space that looked free, a replacement then landed there.
- Segments of 4 GiB less 16 bytes: resizing at each edge and past 2^32, writing at the extreme offsets, and growing a draining block to the limit and then moving it.
- `shrink_to` on 1,000 and 8,000 segments of 64 KiB, with six mixes of sizes, one of them all ties, after freeing 5% to 98% of the blocks or trimming them all. The slowest took 1.1 s.
- An importer with claims, which must only panic explicitly, that resizes twenty times in a row, in nested loops, and through a record and a list of heaps. It proved with no steps.

### For the owner to decide
Each of these was seen, and none breaks a rule as it's written.

1. **A block in a draining segment can be refused the gap after it.** This is the open question in NOTES.md. Two segments of 256 bytes begin with blocks of 208 and 5 bytes. After `shrink_to(256)`, resizing the second to 17 fails with `:no_room`, though a gap of 224 bytes follows it.
2. **A shrink can take the space that a pinned block would grow into,** and such a block can't move to grow. Two segments of 256 bytes each begin with a block of 5, and the first is pinned. After `shrink_to(256)`, resizing it to 17 fails with `:no_room`, though it's the only block in its segment. No call shows where space is reserved.
3. **Two heaps that were made without an id take each other's handles, and `resize` can now lose data that way.** Each has a first block of 100 bytes. Resizing the first heap's to 0 through the second heap silently trims the second's own. That limit was accepted before there was a `resize`.
4. **`StaleBlock`'s message is untrue of another heap's handle.** It says "the block has been freed or replaced" while the block is live in its own heap, which could send someone looking for the wrong mistake.
5. **Two costs that README.md names can be large.** Among 250,000 blocks in one segment, allocating and freeing its only pinned block 1,000 times took 4.4 s, against 0.07 ms with another pin held. Shrinking 8,000 nearly empty segments one at a time took 2.3 s, against 11 ms in one call, and grows as the square.

### What's called proved
In a scratch copy, two slips left all 469 claims proved. The tests catch both, and README.md now says that these are only tested.
- `Segment.resize` doesn't tell the next chunk that it follows a gap. A trimmed block whose neighbor is then freed can't grow into that space, though README.md called it proved that a block can grow whenever the gap after it is long enough.
- `Block.offset` leaves out the header, so that the host would be given the wrong address.
