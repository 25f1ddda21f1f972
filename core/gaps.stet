// An index of gaps that finds the shortest one that fits, in a time that doesn't depend on how many
// there are.
//
// Gaps are sorted into bins by span, and two levels of bitmap say which bins are in use. Under
// 2 KiB, each span has its own bin. From there on, each power of two is cut into 64 bins, and a bin
// is a digital search tree on the rest of the span's bits. Without the trees, a search would either
// miss a gap that fits or have to scan its bin. Gaps of one span form a chain, and only the chain's
// head is in the tree.
//
// The links are kept inside the gaps, so the index never allocates.
import ./address { Address, nowhere }
import ./segment { Link, Offset, Segment, granule, min_span }

const row_bits = 6
const row_size = 1 << row_bits
const row_count = 23  // This is enough for any Offset.
const bin_count = row_count * row_size
const min_tree_span = 2 * row_size * granule

// A place that points to the head of a chain.
type Slot = root(Int) | child(Address, Link)

pub type Gaps {
  rows_in_use: u64 = 0,
  bins_in_use: [u64; row_count] = [0; row_count],
  roots: List<Address>,
}

pub fn Gaps.new() -> Gaps { Gaps { roots: List.filled(bin_count, nowhere) } }

// Adds a gap, unless it's too short for any block.
pub inline fn Gaps.add(edit self, edit segments: [Segment], gap: Address, span: Offset) {
  if span < min_span { return }

  slot = @slot_for(segments, span)
  head = @head(segments, slot)
  set_link(edit segments, gap, :next, head)
  set_link(edit segments, gap, :previous, nowhere)
  if head != nowhere { set_link(edit segments, head, :previous, gap) }
  if span >= min_tree_span { adopt_children(edit segments, gap, head) }
  @set_head(edit segments, slot, gap)
}

// Undoes `add`, and has to be given the same span.
pub inline fn Gaps.remove(edit self, edit segments: [Segment], gap: Address, span: Offset) {
  if span < min_span { return }

  next = link(segments, gap, :next)
  previous = link(segments, gap, :previous)
  if next != nowhere { set_link(edit segments, next, :previous, previous) }
  if previous != nowhere {
    set_link(edit segments, previous, :next, next)
    return
  }

  // Any gap from below this one has the bits that lead to its place in the tree.
  var heir = next
  if span >= min_tree_span {
    if heir == nowhere { heir = detach_leaf(edit segments, gap) }
    if heir != nowhere { adopt_children(edit segments, heir, gap) }
  }

  slot = @slot_for(segments, span)
  @set_head(edit segments, slot, heir)
}

// Returns a shortest gap of at least this span.
pub inline fn Gaps.best_fit(self, segments: [Segment], span: Offset) -> Address? {
  var first_bin = bin_of(span)
  if span >= min_tree_span {
    if best_in_tree(segments, @roots[first_bin], span) is some(gap) { return gap }
    first_bin += 1
  }

  bin = try @bin_in_use_from(first_bin)
  if bin < bin_of(min_tree_span) { @roots[bin] } else { shortest_in_tree(segments, @roots[bin]) }
}

// The bin that holds this span covers 2^depth spans, so its tree is at most that deep.
inline fn tree_depth(span: Offset) -> Int { max(u64(span / granule).bit_width() - row_bits - 1, 0) }

inline fn bin_of(span: Offset) -> Int {
  depth = tree_depth(span)
  depth * row_size + ((span / granule) >> depth)
}

inline fn Gaps.bin_in_use_from(self, bin: Int) -> Int? {
  if bin == bin_count { return none }

  row = bin / row_size
  later_bins = @bins_in_use[row] >> (bin % row_size)
  if later_bins != 0 { return bin + later_bins.trailing_zeros() }

  later_rows = @rows_in_use >> (row + 1)
  if later_rows == 0 { return none }
  next_row = row + 1 + later_rows.trailing_zeros()
  next_row * row_size + @bins_in_use[next_row].trailing_zeros()
}

// Finds the slot that has this span's chain, or the empty one where that would go.
inline fn Gaps.slot_for(self, segments: [Segment], span: Offset) -> Slot {
  var slot = Slot.root(bin_of(span))
  for level in reverse 0..tree_depth(span) {
    node = @head(segments, slot)
    if node == nowhere or span_of(segments, node) == span { break }
    slot = :child(node, side_for(span, level))
  }

  slot
}

inline fn side_for(span: Offset, level: Int) -> Link {
  if (((span / granule) >> level) & 1) == 0 { :low } else { :high }
}

inline fn Gaps.head(self, segments: [Segment], slot: Slot) -> Address {
  match slot {
    :root(bin) => @roots[bin]
    :child(parent, side) => link(segments, parent, side)
  }
}

inline fn Gaps.set_head(edit self, edit segments: [Segment], slot: Slot, head: Address) {
  match slot {
    :root(bin) => @set_root(bin, head)
    :child(parent, side) => set_link(edit segments, parent, side, head)
  }
}

inline fn Gaps.set_root(edit self, bin: Int, root: Address) {
  @roots[bin] = root
  row = bin / row_size
  bit = u64(1) << (bin % row_size)
  if root == nowhere {
    @bins_in_use[row] &= ~bit
    if @bins_in_use[row] == 0 { @rows_in_use &= ~(u64(1) << row) }
  } else {
    @bins_in_use[row] |= bit
    @rows_in_use |= u64(1) << row
  }
}

// The best gap is either on the span's own path, or the shortest in the last subtree of longer gaps
// that the path passes by.
fn best_in_tree(segments: [Segment], root: Address, span: Offset) -> Address? {
  var best = nowhere, longer = nowhere, node = root, level = tree_depth(span)
  while node != nowhere {
    found = span_of(segments, node)
    if found == span { return node }
    if found > span { best = shorter(segments, best, node) }

    level -= 1
    side = side_for(span, level)
    high = link(segments, node, :high)
    if side is :low and high != nowhere { longer = high }
    node = link(segments, node, side)
  }

  if longer != nowhere {
    best = shorter(segments, best, shortest_in_tree(segments, longer))
  }

  if best == nowhere { none } else { best }
}

inline fn shortest_in_tree(segments: [Segment], root: Address) -> Address {
  var best = root, node = root
  while lowest_side(segments, node) is some(side) {
    node = link(segments, node, side)
    best = shorter(segments, best, node)
  }

  best
}

inline fn shorter(segments: [Segment], best: Address, gap: Address) -> Address {
  if best == nowhere or span_of(segments, gap) < span_of(segments, best) { gap } else { best }
}

// Returns the side that has the node's shorter descendants, or none for a leaf.
inline fn lowest_side(segments: [Segment], node: Address) -> Link? {
  if link(segments, node, :low) != nowhere { return :low }
  if link(segments, node, :high) != nowhere { return :high }
  none
}

// Takes a leaf from below a node, or returns nowhere if the node is a leaf itself.
inline fn detach_leaf(edit segments: [Segment], node: Address) -> Address {
  var parent = node, side = lowest_side(segments, node) else return nowhere
  var leaf = link(segments, parent, side)
  while lowest_side(segments, leaf) is some(lower) {
    (parent, side) = (leaf, lower)
    leaf = link(segments, parent, side)
  }

  set_link(edit segments, parent, side, nowhere)
  leaf
}

// Gives a gap the children of the node that it replaces, which may be nowhere.
inline fn adopt_children(edit segments: [Segment], gap: Address, replaced: Address) {
  low = if replaced == nowhere { nowhere } else { link(segments, replaced, :low) }
  high = if replaced == nowhere { nowhere } else { link(segments, replaced, :high) }
  set_link(edit segments, gap, :low, low)
  set_link(edit segments, gap, :high, high)
}

inline fn span_of(segments: [Segment], gap: Address) -> Offset {
  segments[gap.index()].size(gap.offset())
}

inline fn link(segments: [Segment], gap: Address, which: Link) -> Address {
  Address(segments[gap.index()].link(gap.offset(), which))
}

inline fn set_link(edit segments: [Segment], gap: Address, which: Link, to: Address) {
  segments[gap.index()].set_link(gap.offset(), which, u64(to))
}
