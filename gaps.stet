// An index of gaps that finds the shortest one that fits, or the longest, in a time that doesn't
// depend on how many there are.
//
// Gaps are sorted into bins by span, and two levels of bitmap say which bins are in use. Under
// 2 KiB, each span has its own bin. From there on, each power of two is cut into 64 bins, and a bin
// is a digital search tree on the rest of the span's bits. Without the trees, a search would either
// miss a gap that fits or have to scan its bin. Gaps of one span form a chain, and only the chain's
// head is in the tree.
//
// The links are kept inside the gaps, so the index never allocates.
part proofs/gaps

import ./address { Address, chunk_at, nowhere }
import ./segment { Link, Offset, Segment, granule, min_span }

const row_bits = 6
const row_size = 1 << row_bits
const row_count = 23  // This is enough for any Offset.
const bin_count = row_count * row_size
const min_tree_span = 2 * row_size * granule

// A place that points to the head of a chain.
type Slot = root(Int) | child(Address, Link)

pub type Gaps {
  rows_in_use: u64 = 0,
  bins_in_use: [u64; row_count] = [0; row_count],
  roots: List<Address>,
  listed: ProofOnly<SpecSet<Address>> = proof_only(SpecSet<Address>()),
}

internal fn Gaps.new() -> Gaps {
  claim result.is_sound([]) and every gap: Address { not result.has(gap) }

  Gaps { roots: List.filled(bin_count, nowhere) }
}

// Adds a gap, unless it's too short for any block.
internal inline fn Gaps.add(edit self, edit segments: [Segment], gap: Address, span: Offset) {
  proved require @is_sound(segments)
  proved require span < min_span or (chunk_at(segments, gap).is_gap_of(span) and not @has(gap))
  claim @is_sound(segments) and differ_only_in_links(old segments, segments)
  claim @leaves_others_alone(segments, old self, old segments)
  claim every other: Address {
    @has(other) == ((old self).has(other) or (other == gap and span >= min_span))
  }

  if span < min_span { return }

  slot = @slot_for(segments, span)
  head = @head(segments, slot)
  proof {
    address.nowhere_has_no_chunk(segments)
    listed_gap_is_chained(self, segments, head)
    prove every other: Slot { @target(segments, other) != gap }
  }

  @chain(edit segments, gap, head)
  spec chained = segments
  if span >= min_tree_span { adopt_children(edit segments, gap, head) }
  spec listing = self
  @set_head(edit segments, slot, gap)
  proof children_dont_matter(listing, chained, self, segments)
  proof replacing_a_head(old self, old segments, self, segments, slot, gap)
}

// Undoes `add`, and has to be given the same span.
internal inline fn Gaps.remove(edit self, edit segments: [Segment], gap: Address, span: Offset) {
  proved require @is_sound(segments)
  proved require span < min_span or (chunk_at(segments, gap).is_gap_of(span) and @has(gap))
  claim @is_sound(segments) and differ_only_in_links(old segments, segments)
  claim @leaves_others_alone(segments, old self, old segments)
  claim every other: Address {
    @has(other) == ((old self).has(other) and (other != gap or span < min_span))
  }

  if span < min_span { return }

  if link(segments, gap, :previous) == nowhere {
    @remove_head(edit segments, gap, span)
  } else {
    @unchain(edit segments, gap)
    prove every slot: Slot {
      @target(segments, slot) == (old self).target(old segments, slot)
    }
  }
}

inline fn Gaps.remove_head(edit self, edit segments: [Segment], gap: Address, span: Offset) {
  proved require @is_sound(segments)
    and @is_head(segments, gap)
    and chunk_at(segments, gap).size == span
  claim @is_sound(segments) and differ_only_in_links(old segments, segments)
  claim @leaves_others_alone(segments, old self, old segments)
  claim every other: Address { @has(other) == ((old self).has(other) and other != gap) }

  proof listed_gap_is_chained(self, segments, gap)

  // Any gap from below this one has the bits that lead to its place in the tree.
  var heir = link(segments, gap, :next)
  prove if heir != nowhere {
    every other: Slot { @target(segments, other) != heir }
  }

  if heir == nowhere and span >= min_tree_span { heir = @detach_leaf(edit segments, gap) }

  // The trees aren't proved to be in order. If one weren't, a link to this gap could be left in it,
  // and would later lead a write into somebody's block.
  slot = @slot_for(segments, span)
  if @head(segments, slot) != gap { panic("a chain's head is always in the slot for its span") }

  spec detached = segments
  proof listed_gap_is_chained(self, segments, heir)
  proof listed_gap_is_chained(self, segments, nowhere)
  @unchain(edit segments, gap)
  spec (listing, unchained) = (self, segments)
  if heir != nowhere and span >= min_tree_span { adopt_children(edit segments, heir, gap) }
  @set_head(edit segments, slot, heir)
  proof children_dont_matter(listing, unchained, self, segments)
  proof replacing_a_head(old self, detached, self, segments, slot, heir)
}

// Puts a gap in front of a chain's head, which may be nowhere.
inline fn Gaps.chain(edit self, edit segments: [Segment], gap: Address, head: Address) {
  proved require @is_sound(segments) and not @has(gap) and gap != nowhere
  proved require chunk_at(segments, gap).kind == :gap and chunk_at(segments, gap).size >= min_span
  proved require head == nowhere
    or (@is_head(segments, head) and is_long(segments, head) == is_long(segments, gap))
  claim @is_rechained(segments, old self, old segments)
  claim every other: Address { @has(other) == (other == gap or (old self).has(other)) }
  claim every other: Address {
    @is_head(segments, other)
      == (other == gap or (other != head and (old self).is_head(old segments, other)))
  }

  set_link(edit segments, gap, :next, head)
  set_link(edit segments, gap, :previous, nowhere)
  if head != nowhere { set_link(edit segments, head, :previous, gap) }
  @listed = proof_only(@listed.with_key(gap))
  prove every other: Address {
    if @has(other) { @is_chained(segments, other) }
  }
}

inline fn Gaps.unchain(edit self, edit segments: [Segment], gap: Address) {
  proved require @is_sound(segments) and @has(gap)
  claim @is_rechained(segments, old self, old segments)
  claim every other: Address { @has(other) == (other != gap and (old self).has(other)) }
  claim every other: Address {
    is_next = other == link_of(old segments, gap, :next)
    if @has(other) {
      @is_head(segments, other)
        == (old self).is_head(old segments, if is_next { gap } else { other })
    }
  }

  next = link(segments, gap, :next)
  previous = link(segments, gap, :previous)
  proof { listed_gap_is_chained(self, segments, gap) }

  if next != nowhere { set_link(edit segments, next, :previous, previous) }
  if previous != nowhere { set_link(edit segments, previous, :next, next) }
  @listed = proof_only(@listed.without(gap))
  prove every other: Address {
    if @has(other) { @is_chained(segments, other) }
  } by {
    listed_gap_is_chained(old self, old segments, other)
  }
}

// Returns a shortest gap of at least this span.
internal inline fn Gaps.best_fit(self, segments: [Segment], span: Offset) -> Address? {
  proved require @is_sound(segments)
  claim if result is some(gap) { @has(gap) }

  proof trees_have_only_nodes(self, segments)
  var first_bin = bin_of(span)
  if span >= min_tree_span {
    proof slot_has_a_head(self, segments, :root(first_bin))
    if @best_in_tree(segments, @roots[first_bin], span) is some(gap) { return gap }
    first_bin += 1
  }

  bin = try @bin_in_use_from(first_bin)
  proof slot_has_a_head(self, segments, :root(bin))
  if bin < bin_of(min_tree_span) { @roots[bin] } else { @shortest_in_tree(segments, @roots[bin]) }
}

// Returns a longest gap, if that has at least this span.
internal fn Gaps.longest_fit(self, segments: [Segment], span: Offset) -> Address? {
  proved require @is_sound(segments)
  claim if result is some(gap) { @has(gap) }

  bin = try @last_bin_in_use()
  proof trees_have_only_nodes(self, segments)
  proof slot_has_a_head(self, segments, :root(bin))
  root = @roots[bin]
  longest = if bin < bin_of(min_tree_span) { root } else { @longest_in_tree(segments, root) }
  if span_of(segments, longest) >= span { longest } else { none }
}

// The bin that holds this span covers 2^depth spans, so its tree is at most that deep.
inline fn tree_depth(span: Offset) -> Int {
  if span < min_tree_span { 0 } else { u64(span / granule).bit_width() - row_bits - 1 }
}

inline fn bin_of(span: Offset) -> Int {
  claim 0 <= result < bin_count and (result >= 2 * row_size) == (span >= min_tree_span)

  // The general case would give the same bin, but this saves 5% of a free and an allocation.
  if span < min_tree_span { return span / granule }
  depth = tree_depth(span)
  depth * row_size + ((span / granule) >> depth)
}

inline fn Gaps.bin_in_use_from(self, bin: Int) -> Int? {
  proved require @has_true_bitmaps() and bin >= 0
  claim if result is some(found) { 0 <= found < @roots.size and @roots[found] != nowhere }

  if bin == bin_count { return none }

  row = bin / row_size
  later_bins = @bins_in_use[row] >> (bin % row_size)
  if later_bins != 0 { return bin + later_bins.trailing_zeros() }

  later_rows = @rows_in_use >> (row + 1)
  if later_rows == 0 { return none }
  next_row = row + 1 + later_rows.trailing_zeros()
  next_row * row_size + @bins_in_use[next_row].trailing_zeros()
}

inline fn Gaps.last_bin_in_use(self) -> Int? {
  proved require @has_true_bitmaps()
  claim if result is some(found) { 0 <= found < @roots.size and @roots[found] != nowhere }

  if @rows_in_use == 0 { return none }
  row = @rows_in_use.bit_width() - 1
  row * row_size + @bins_in_use[row].bit_width() - 1
}

// Finds the slot that has this span's chain, or the empty one where that would go.
inline fn Gaps.slot_for(self, segments: [Segment], span: Offset) -> Slot {
  proved require @is_sound(segments)
  claim @is_slot(segments, result) and result.is_in_tree() == (span >= min_tree_span)
  claim if result is :child(parent, _) { chunk_at(segments, parent).kind == :gap }

  var slot = Slot.root(bin_of(span))
  for level in reverse 0..tree_depth(span) {
    invariant @is_slot(segments, slot) and slot.is_in_tree() == (span >= min_tree_span)

    node = @head(segments, slot)
    proof slot_has_a_head(self, segments, slot)
    if node == nowhere or span_of(segments, node) == span { break }
    slot = :child(node, side_for(span, level))
  }

  slot
}

inline fn side_for(span: Offset, level: Int) -> Link {
  if (((span / granule) >> level) & 1) == 0 { :low } else { :high }
}

inline fn Gaps.head(self, segments: [Segment], slot: Slot) -> Address {
  proved require @is_sound(segments) and @is_slot(segments, slot)
  claim result == @target(segments, slot)

  match slot {
    :root(bin) => @roots[bin]
    :child(parent, side) => link(segments, parent, side)
  }
}

inline fn Gaps.set_head(edit self, edit segments: [Segment], slot: Slot, head: Address) {
  proved require address.are_sound(segments) and @has_true_bitmaps()
  proved require if slot is :child(parent, side) { chunk_at(segments, parent).has_link(side) }
  claim address.are_sound(segments) and differ_only_in_links(old segments, segments)
  claim @has_true_bitmaps() and identical(@listed, old @listed) and @roots.size == old @roots.size
  claim every bin in 0..@roots.size {
    @roots[bin] == if slot == :root(bin) { head } else { (old @roots)[bin] }
  }

  claim every gap: Address {
    every which: Link {
      link_of(segments, gap, which)
        == if slot == :child(gap, which) { head } else { link_of(old segments, gap, which) }
    }
  }

  match slot {
    :root(bin) => @set_root(bin, head)
    :child(parent, side) => set_link(edit segments, parent, side, head)
  }
}

inline fn Gaps.set_root(edit self, bin: Int, root: Address) {
  proved require @has_true_bitmaps()
  claim @has_true_bitmaps() and identical(@listed, old @listed)
  claim @roots == (old @roots).with_item_at(bin, root)

  @roots[bin] = root
  row = bin / row_size
  bit = u64(1) << (bin % row_size)
  if root == nowhere {
    @bins_in_use[row] &= ~bit
    if @bins_in_use[row] == 0 { @rows_in_use &= ~(u64(1) << row) }
  } else {
    @bins_in_use[row] |= bit
    @rows_in_use |= u64(1) << row
  }
}

// The best gap is either on the span's own path, or the shortest in the last subtree of longer gaps
// that the path passes by.
fn Gaps.best_in_tree(self, segments: [Segment], root: Address, span: Offset) -> Address? {
  proved require @nodes_lead_to_nodes(segments) and (root == nowhere or @is_node(segments, root))
  claim if result is some(gap) { @has(gap) }

  var best = nowhere, longer = nowhere, node = root, level = tree_depth(span)
  while node != nowhere {
    invariant node == nowhere or @is_node(segments, node)
    invariant best == nowhere or @has(best)

    found = span_of(segments, node)
    if found == span { return node }
    if found > span { best = shorter(segments, best, node) }

    level -= 1
    side = side_for(span, level)
    high = link(segments, node, :high)
    if side is :low and high != nowhere { longer = high }
    node = link(segments, node, side)
  }

  if longer != nowhere {
    best = shorter(segments, best, @shortest_in_tree(segments, longer))
  }

  if best == nowhere { none } else { best }
}

inline fn Gaps.shortest_in_tree(self, segments: [Segment], root: Address) -> Address {
  proved require @nodes_lead_to_nodes(segments) and @is_node(segments, root)
  claim @has(result)

  var best = root, node = root
  while lowest_side(segments, node) is some(side) {
    invariant @is_node(segments, node) and @has(best)

    node = link(segments, node, side)
    best = shorter(segments, best, node)
  }

  best
}

inline fn Gaps.longest_in_tree(self, segments: [Segment], root: Address) -> Address {
  proved require @nodes_lead_to_nodes(segments) and @is_node(segments, root)
  claim @has(result)

  var best = root, node = root
  while node != nowhere {
    invariant (node == nowhere or @is_node(segments, node)) and @has(best)

    if span_of(segments, node) > span_of(segments, best) { best = node }
    high = link(segments, node, :high)
    node = if high != nowhere { high } else { link(segments, node, :low) }
  }

  best
}

internal inline fn shorter(segments: [Segment], best: Address, gap: Address) -> Address {
  if best == nowhere or span_of(segments, gap) < span_of(segments, best) { gap } else { best }
}

// Returns the side that has the node's shorter descendants, or none for a leaf.
inline fn lowest_side(segments: [Segment], node: Address) -> Link? {
  if link(segments, node, :low) != nowhere { return :low }
  if link(segments, node, :high) != nowhere { return :high }
  none
}

// Takes a leaf from below a node, or returns nowhere if the node is a leaf itself.
inline fn Gaps.detach_leaf(self, edit segments: [Segment], node: Address) -> Address {
  proved require @is_sound(segments) and @is_node(segments, node)
  claim @is_sound(segments) and differ_only_in_children(old segments, segments)
  claim @leaves_others_alone(segments, self, old segments)
  claim if result != nowhere {
    @is_node(segments, result)
      and link_of(segments, result, :low) == nowhere
      and link_of(segments, result, :high) == nowhere
      and every slot: Slot { @target(segments, slot) != result }
  }

  proof trees_have_only_nodes(self, segments)
  var parent = node, side = lowest_side(segments, node) else return nowhere
  var leaf = link(segments, parent, side)
  while lowest_side(segments, leaf) is some(lower) {
    invariant @is_slot(segments, :child(parent, side)) and @is_node(segments, leaf)

    (parent, side) = (leaf, lower)
    leaf = link(segments, parent, side)
  }

  set_link(edit segments, parent, side, nowhere)
  proof {
    cut = Slot.child(parent, side)
    prove @target(old segments, cut) == leaf
    prove every slot: Slot {
      @target(segments, slot) == if slot == cut { nowhere } else { @target(old segments, slot) }
    }

    children_dont_matter(self, old segments, self, segments)
  }

  leaf
}

// Gives a gap the children of the node that it replaces, which may be nowhere.
inline fn adopt_children(edit segments: [Segment], gap: Address, replaced: Address) {
  proved require address.are_sound(segments) and chunk_at(segments, gap).has_link(:high)
  proved require replaced == nowhere or chunk_at(segments, replaced).has_link(:high)
  claim address.are_sound(segments) and differ_only_in_links(old segments, segments)
  claim every other: Address {
    every which: Link {
      link_of(segments, other, which)
        == if other != gap or which is :next | :previous {
          link_of(old segments, other, which)
        } else if replaced != nowhere {
          link_of(old segments, replaced, which)
        } else {
          nowhere
        }
    }
  }

  low = if replaced == nowhere { nowhere } else { link(segments, replaced, :low) }
  high = if replaced == nowhere { nowhere } else { link(segments, replaced, :high) }
  set_link(edit segments, gap, :low, low)
  set_link(edit segments, gap, :high, high)
}

inline fn span_of(segments: [Segment], gap: Address) -> Offset {
  segments[gap.index()].size(gap.offset())
}

inline fn link(segments: [Segment], gap: Address, which: Link) -> Address {
  claim if chunk_at(segments, gap).has_link(which) { result == link_of(segments, gap, which) }

  Address(segments[gap.index()].link(gap.offset(), which))
}

inline fn set_link(edit segments: [Segment], gap: Address, which: Link, to: Address) {
  proved require address.are_sound(segments) and chunk_at(segments, gap).has_link(which)
  claim address.are_sound(segments) and differ_only_in_links(old segments, segments)
  claim every other: Address {
    every each: Link {
      link_of(segments, other, each)
        == if other == gap and each == which { to } else { link_of(old segments, other, each) }
    }
  }

  segments[gap.index()].set_link(gap.offset(), which, u64(to))
}
