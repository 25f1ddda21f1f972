# Notes

## Rules that must always hold
1. My block stays where it is until I ask to move it or free it, even when it's resized. Its bytes change only when I write to them or trim them off, and trimming always succeeds.
2. Neither a new block nor a replacement lands in a draining segment.
3. A segment starts draining only once every block in it has space reserved elsewhere, so a move that I was advised to make never fails, however long I wait. No space stays reserved for a block that needn't move.
4. A segment goes back to the host only when it holds no live bytes.
5. Asking whether a block should move takes constant time, and the answer is yes just when the block is holding a draining segment open.
6. A progress report lists every emptied segment, and the label of every block that holds another open.
7. A handle reaches only its own block's bytes, and none once I've freed or replaced it. A handle, label or segment id never reads or changes anything in a heap with another id.
8. Allocating, writing, resizing, pinning, unpinning and freeing take no memory from the system, change nothing when they fail, and leave me nothing to prove about the heap's insides.
9. The memory that the host lends is never copied on its way in or out.
10. A block is pinned from when I ask until I unpin or free it, and at no other time. While it's pinned, it's never in a draining segment, so I'm never advised to move it.
11. The heap tells me exactly what it holds and what it uses, in constant time.

## Other rules

### Finding space for a drain
- Space is looked for one segment at a time, largest block first, each in the shortest gap that fits. So a drain can be refused although some cleverer packing exists.
- A new block is refused sooner than take space that's reserved, and a resize never moves the space that's reserved for another block.
- A segment with space reserved in it can drain too, once that space has been found again elsewhere. It can also be pinned, and the replacements then still land there.

### Shrinking
- A segment's sparseness counts its live blocks, and not the space reserved in it.
- A shrink prefers space in the segments that are to stay. While the sparsest are draining first, a block that fits in none of them gets space in the least sparse of the others that has it, which may then have to stay too.
- When those with the most gaps drain first, the sparser of two with equally many drains first, and then the older. An empty segment may then stay open: of `..aaa..`, `..bbb..` and an empty one, a shrink returns the first two.
- Segments that are already draining count toward a target.
- A shrink may choose a segment whose drain was canceled.

### Returning segments
- An emptied segment stays in the progress report until it's taken or its drain is canceled.
- A block of no bytes holds its segment open like any other.

### Single calls
- Unpinning a block in a draining segment doesn't fail. It says that nothing changed.
- A new block that's larger than a segment can hold fails with `:too_large`, whatever its placement.
- Relocating a block that needn't move returns the same handle.
- A write through a stale handle fails with `StaleBlock`, whatever its offset. A write of no bytes may be at any offset from 0 to the block's size.
- Another heap's label panics in `allocate` even if the block is too large or there's no room for it.
- A segment id prints as its number alone, without its heap's id.
