// The index writes to wherever its links lead, so these rules say that they lead only to listed
// gaps. They don't say that the trees are in order. That's only tested.
part of gaps

pub spec fn Gaps.has(self, gap: Address) -> Bool { @listed.has(gap) }

pub spec fn Gaps.is_sound(self, segments: [Segment]) -> Bool {
  address.are_sound(segments)
    and @has_true_bitmaps()
    and @has_sound_chains(segments)
    and @has_sound_slots(segments)
}

// Only links have changed, and only those of gaps.
pub spec fn differ_only_in_links(before: [Segment], after: [Segment]) -> Bool {
  address.have_same_states(before, after)
    and address.have_same_totals(before, after)
    and every chunk: Address {
      (was, now) = (chunk_at(before, chunk), chunk_at(after, chunk))
      if was.kind == :gap { now.is_gap_of(was.size) } else { now == was }
    }
}

spec fn link_of(segments: [Segment], gap: Address, which: Link) -> Address {
  opaque
  Address(chunk_at(segments, gap).link(which))
}

spec fn is_long(segments: [Segment], gap: Address) -> Bool {
  chunk_at(segments, gap).size >= min_tree_span
}

spec fn Gaps.has_true_bitmaps(self) -> Bool { bitmaps_are_true(@rows_in_use, @bins_in_use, @roots) }

spec fn bitmaps_are_true(rows: u64, bins: [u64; row_count], roots: [Address]) -> Bool {
  opaque
  roots.size == bin_count
    and (every row in 0..64 {
      if has_bit(rows, row) { row < row_count and bins[row] != 0 }
    })
    and every row in 0..row_count {
      every bit in 0..row_size {
        if has_bit(bins[row], bit) { roots[row * row_size + bit] != nowhere }
      }
    }
}

// The gap's neighbors in its chain are listed, and link back to it.
spec fn Gaps.is_chained(self, segments: [Segment], gap: Address) -> Bool {
  (next, previous) = (link_of(segments, gap, :next), link_of(segments, gap, :previous))
  gap != nowhere
    and chunk_at(segments, gap).kind == :gap
    and chunk_at(segments, gap).size >= min_span
    and (previous == nowhere or (@has(previous) and link_of(segments, previous, :next) == gap))
    and (next == nowhere
      or (@has(next)
        and link_of(segments, next, :previous) == gap
        and is_long(segments, next) == is_long(segments, gap)))
}

spec fn Gaps.has_sound_chains(self, segments: [Segment]) -> Bool {
  opaque
  every gap: Address {
    if @has(gap) { @is_chained(segments, gap) }
  }
}

spec fn Gaps.is_head(self, segments: [Segment], gap: Address) -> Bool {
  @has(gap) and link_of(segments, gap, :previous) == nowhere
}

spec fn Gaps.is_node(self, segments: [Segment], gap: Address) -> Bool {
  @is_head(segments, gap) and is_long(segments, gap)
}

spec fn Gaps.is_slot(self, segments: [Segment], slot: Slot) -> Bool {
  match slot {
    :root(bin) => 0 <= bin < @roots.size
    :child(parent, side) => @is_node(segments, parent) and side is :low | :high
  }
}

spec fn Slot.is_in_tree(self) -> Bool {
  match self {
    :root(bin) => bin >= 2 * row_size
    :child(_, _) => true
  }
}

// What a slot points to. One that isn't in use points nowhere, whatever its bytes hold.
spec fn Gaps.target(self, segments: [Segment], slot: Slot) -> Address {
  opaque
  if not @is_slot(segments, slot) { return nowhere }
  match slot {
    :root(bin) => @roots[bin]
    :child(parent, side) => link_of(segments, parent, side)
  }
}

spec fn Gaps.suits(self, segments: [Segment], slot: Slot, head: Address) -> Bool {
  @is_head(segments, head)
    and is_long(segments, head) == slot.is_in_tree()
    and not (slot is :child(parent, _) and parent == head)
}

// Each slot points to a head of the right sort, and no two point to the same one.
spec fn Gaps.has_sound_slots(self, segments: [Segment]) -> Bool {
  opaque
  every slot: Slot {
    head = @target(segments, slot)
    if head != nowhere {
      @suits(segments, slot, head)
        and every other: Slot { other == slot or @target(segments, other) != head }
    }
  }
}

// A gap that's listed neither before nor after keeps its links, which may be another index's.
pub spec fn Gaps.leaves_others_alone(
  self,
  segments: [Segment],
  was: Gaps,
  before: [Segment],
) -> Bool {
  every gap: Address {
    every which: Link {
      @has(gap) or was.has(gap) or link_of(segments, gap, which) == link_of(before, gap, which)
    }
  }
}

// Only the chains have changed, and they're sound again. The slots may not be.
spec fn Gaps.is_rechained(self, segments: [Segment], was: Gaps, before: [Segment]) -> Bool {
  address.are_sound(segments)
    and differ_only_in_links(before, segments)
    and @has_sound_chains(segments)
    and @has_true_bitmaps()
    and @roots == was.roots
    and @leaves_others_alone(segments, was, before)
    and have_same_link(before, segments, :low)
    and have_same_link(before, segments, :high)
}

spec fn differ_only_in_children(before: [Segment], after: [Segment]) -> Bool {
  differ_only_in_links(before, after)
    and have_same_link(before, after, :next)
    and have_same_link(before, after, :previous)
}

spec fn have_same_link(before: [Segment], after: [Segment], which: Link) -> Bool {
  every gap: Address { link_of(after, gap, which) == link_of(before, gap, which) }
}

proof fn children_dont_matter(was: Gaps, before: [Segment], now: Gaps, after: [Segment]) {
  require was.has_sound_chains(before) and identical(now.listed, was.listed)
  require differ_only_in_children(before, after)
  claim now.has_sound_chains(after)
}

proof fn listed_gap_is_chained(gaps: Gaps, segments: [Segment], gap: Address) {
  require gaps.has_sound_chains(segments)
  claim if gaps.has(gap) { gaps.is_chained(segments, gap) }
}

proof fn slot_has_a_head(gaps: Gaps, segments: [Segment], slot: Slot) {
  spec head = gaps.target(segments, slot)

  require gaps.is_sound(segments)

  claim head == nowhere or gaps.suits(segments, slot, head)
}

// What a search of a tree relies on.
spec fn Gaps.nodes_lead_to_nodes(self, segments: [Segment]) -> Bool {
  every node: Address {
    if @is_node(segments, node) {
      (low, high) = (link_of(segments, node, :low), link_of(segments, node, :high))
      node != nowhere
        and chunk_at(segments, node).kind == :gap
        and (low == nowhere or @is_node(segments, low))
        and (high == nowhere or @is_node(segments, high))
    }
  }
}

proof fn trees_have_only_nodes(gaps: Gaps, segments: [Segment]) {
  require gaps.is_sound(segments)
  claim gaps.nodes_lead_to_nodes(segments)

  prove every node: Address {
    if gaps.is_node(segments, node) {
      (low, high) = (link_of(segments, node, :low), link_of(segments, node, :high))
      node != nowhere
        and chunk_at(segments, node).kind == :gap
        and (low == nowhere or gaps.is_node(segments, low))
        and (high == nowhere or gaps.is_node(segments, high))
    }
  } by {
    slot_has_a_head(gaps, segments, :child(node, :low))
    slot_has_a_head(gaps, segments, :child(node, :high))
  }
}

// An heir has taken a head's slot and its children. Either of the two may be nowhere.
proof fn replacing_a_head(
  was: Gaps,
  before: [Segment],
  now: Gaps,
  after: [Segment],
  slot: Slot,
  heir: Address,
) {
  spec head = was.target(before, slot)

  require was.has_sound_slots(before) and was.is_slot(before, slot)
  require not was.has(nowhere) and not now.has(nowhere)
  require every gap: Address { is_long(after, gap) == is_long(before, gap) }
  require every gap: Address {
    gap == heir or now.is_head(after, gap) == (gap != head and was.is_head(before, gap))
  }

  require if heir != nowhere {
    now.suits(after, slot, heir) and every other: Slot { was.target(before, other) != heir }
  }

  require now.roots.size == was.roots.size
  require every bin in 0..now.roots.size {
    now.roots[bin] == if slot == :root(bin) { heir } else { was.roots[bin] }
  }

  require every node: Address {
    every side: Link {
      if side is :low | :high and now.is_node(after, node) {
        link_of(after, node, side)
          == if slot == :child(node, side) {
            heir
          } else if node != heir {
            link_of(before, node, side)
          } else if head != nowhere {
            link_of(before, head, side)
          } else {
            nowhere
          }
      }
    }
  }

  claim now.has_sound_slots(after)

  prove every other: Slot {
    if other != slot and now.target(after, other) != nowhere {
      now.target(after, other) == was.target(before, other.inherited(head, heir))
        and other.inherited(head, heir) != slot
        and not (other is :child(parent, _) and parent == head)
    }
  }
}

// The slot that this one was, before the heir took the head's children.
spec fn Slot.inherited(self, head: Address, heir: Address) -> Slot {
  if self is :child(parent, side) and parent == heir { :child(head, side) } else { self }
}

// The index stays sound whatever is done to chunks that it doesn't list.
pub proof fn other_chunks_dont_matter(gaps: Gaps, before: [Segment], after: [Segment]) {
  require gaps.is_sound(before) and address.are_sound(after)
  require every gap: Address {
    if gaps.has(gap) { chunk_at(after, gap) == chunk_at(before, gap) }
  }

  claim gaps.is_sound(after)

  prove every gap: Address {
    every which: Link {
      if gaps.has(gap) { link_of(after, gap, which) == link_of(before, gap, which) }
    }
  }
}

// It also stays sound as another index changes, if they have no gap in common.
pub proof fn other_index_doesnt_matter(
  gaps: Gaps,
  was: Gaps,
  before: [Segment],
  now: Gaps,
  after: [Segment],
) {
  require gaps.is_sound(before) and address.are_sound(after) and differ_only_in_links(before, after)
  require now.leaves_others_alone(after, was, before)
  require every gap: Address {
    if gaps.has(gap) { not was.has(gap) and not now.has(gap) }
  }

  claim gaps.is_sound(after)
}
