# Notes

## Open questions
- **Which comes first, a quick shrink or one that drains the same segments as it used to?** Taken to be the quick one. A shrink that keeps finding the same space again goes on in the same order, but reserves that space elsewhere. If blocks only just fit, another segment could then be refused. No heap has been found where that happens.

## Rules that must always hold
1. My block stays where it is, with the bytes that I wrote, until I ask to move it, free it or trim those bytes off.
2. Neither a new block nor a replacement lands in a draining segment.
3. A segment starts draining only once every block in it has space elsewhere, so a move that I was advised to make never fails, however long I wait.
4. A segment goes back to the host only when it holds no live bytes.
5. Asking whether a block should move takes constant time, and the answer is yes just when the block is holding a draining segment open.
6. A progress report lists every emptied segment, and the label of every block that holds another open.
7. A handle that I've freed or replaced never reaches anybody's bytes.
8. Writing to my blocks never leaves me to prove anything about the heap's insides, and no write reaches past its block's end.
9. A handle, label or segment id never reads or changes anything in a heap with another id.
10. The memory that the host lends is never copied on its way in or out.
11. A pinned block is never in a draining segment, so I'm never advised to move it.
12. A block is pinned from when I ask until I unpin or free it, and at no other time.
13. Pinning, unpinning, allocating, resizing and freeing take no memory from the system, change nothing when they fail, and leave me nothing to prove about the heap's insides.
14. Resizing never moves my block, and never changes the bytes that it keeps, or any other block's.
15. Making my block smaller always succeeds.
16. No space stays reserved for a block that needn't move.
17. The heap tells me exactly what it holds and what it uses, in constant time.

## Other rules
- The region is equal-sized buffers that the host lends one at a time, and gets back one at a time. So a block can't be larger than a segment, whose size the caller chooses.
- If a shrink can be met only in part, the heap drains what it can, and says how far short that leaves it.
- Space that was found for a block stays found. It's reserved, and a new block, or another that's growing, is refused sooner than take it.
- Reserved space counts among the blocks of a segment that a first pin or a last unpinning may visit.
- Space is looked for one segment at a time, largest block first, each in the shortest gap that fits. So a drain can be refused although some cleverer packing exists.
- A shrink prefers space in the segments that are to stay. While the sparsest are draining first, a block that fits in none of them gets space in the least sparse of the others that has it, which may then have to stay too.
- A shrink falls short of its target only if `drain` would refuse every segment that's still open.
- A segment's sparseness counts its live blocks, and not the space reserved in it. Of two that are equally sparse, the older drains first.
- When those with the most gaps drain first, the sparser of two with equally many drains first, and then the older. An empty segment may then stay open: of `..aaa..`, `..bbb..` and an empty one, a shrink returns the first two.
- Asking for more needn't always get as much, since the target affects where space is looked for.
- A shrink may choose a segment whose drain was canceled.
- A segment with space reserved in it can drain too, once that space has been found again elsewhere.
- Segments that are already draining count toward a target. A higher target doesn't cancel their drains.
- An empty segment is returned only if it's draining. It stays in the progress report until it's taken.
- A block of no bytes holds its segment open like any other.
- Unpinning a block in a draining segment doesn't fail. It says that nothing changed.
- A segment with space reserved in it can be pinned, and the replacements still land there.
- A new block is ordinary, kept apart or pinned, and never two of those. One that's larger than a segment can hold fails with `:too_large`, whichever it is.
- Relocating a block that needn't move returns the same handle.
- A block in a draining segment grows only if space for its new size can be reserved.
- A resize never starts or cancels a drain, and never moves the space that's reserved for another block.
- A write through a stale handle fails with `StaleBlock`, whatever its offset. A write of no bytes may be at any offset from 0 to the block's size.
- Another heap's label panics in `allocate` even if the block is too large or there's no room for it.
- A segment id prints as its number alone, without its heap's id.
- Lending memory of the wrong size is the caller's bug, and panics.
