// To its callers, a region is the states of its segments and the occupants of its addresses. Gaps
// are its own affair.
part of region

pub spec fn Region.state(self, index: u32) -> State {
  if index < @segments.size { @segments[index].state } else { :returned }
}

// The block or the reserved chunk that starts at an address.
pub spec fn Region.occupant(self, address: Address) -> Chunk { occupant_at(@segments, address) }

spec fn occupant_at(segments: [Segment], address: Address) -> Chunk {
  opaque

  claim result.is_occupant() or result == Chunk {}
  claim if result.is_live or result.is_pinned { result.kind == :block }

  chunk = chunk_at(segments, address)
  if chunk.is_occupant() { chunk } else { Chunk {} }
}

// The span of an occupant together with the gap that directly follows it, if one does.
pub spec fn Region.reach(self, address: Address) -> Int {
  if address.index() < @segments.size {
    @segments[address.index()].reach(address.offset())
  } else {
    0
  }
}

pub spec fn Region.is_sound(self) -> Bool {
  opaque
  @pools.is_sound(@segments)
    and (every gap: Address {
      @pools.has(gap) == (is_usable(@segments, gap) and @state(gap.index()) is :open)
    })
    and @held == address.held_by(@segments)
    and @used == address.used_in(@segments)
    and @vacant.all_distinct(index => index)
    and every index in @vacant { index < @segments.size and @state(index) is :returned }
}

// The region is still sound, and only the occupant of this address may have changed.
pub spec fn Region.differs_only_at(self, before: Region, address: Address) -> Bool {
  @is_sound()
    and (every index: u32 { @state(index) == before.state(index) })
    and every other: Address {
      other == address or @occupant(other) == before.occupant(other)
    }
}

// The region is still sound, and nothing has changed but that one segment has this state.
pub spec fn Region.differs_only_in_state(self, before: Region, index: u32, state: State) -> Bool {
  @is_sound()
    and (every other: u32 {
      @state(other) == if other == index { state } else { before.state(other) }
    })
    and every address: Address { @occupant(address) == before.occupant(address) }
}

pub spec fn Region.are_occupants_of(self, chunks: [Address], index: u32) -> Bool {
  chunks.all_distinct(chunk => chunk) and every at: Address {
    chunks.has(at) == (at.index() == index and @occupant(at).exists())
  }
}

pub spec fn Region.has_no_occupant_in(self, index: u32) -> Bool {
  every at: Address {
    if at.index() == index { @occupant(at) == Chunk {} }
  }
}

pub spec fn Region.has_live_block_in(self, index: u32) -> Bool {
  opaque
  any at: Address { at.index() == index and @occupant(at).is_live }
}

pub spec fn Region.has_pinned_block_in(self, index: u32) -> Bool {
  opaque
  any at: Address { at.index() == index and @occupant(at).is_pinned }
}

spec fn is_usable(segments: [Segment], gap: Address) -> Bool {
  chunk_at(segments, gap).kind == :gap and chunk_at(segments, gap).size >= min_span
}

spec fn is_among(chunk: Address, index: u32, starts: [Offset]) -> Bool {
  chunk.index() == index and starts.has(chunk.offset())
}

spec fn is_before(chunk: Address, index: u32, end: Int) -> Bool {
  chunk.index() == index and chunk.offset() < end
}

// A walk along a segment has reached `at`, and has changed only links since it began.
proof fn stepping_over_a_chunk(first: [Segment], now: [Segment], index: u32, at: Offset) {
  spec here = Address.at(index, at)
  spec end = at + chunk_at(now, here).span()

  require address.are_sound(first) and gaps.differ_only_in_links(first, now)
  require index < first.size and first[index].chunk(at).exists()

  claim chunk_at(now, here).exists() and chunk_at(now, here) == now[index].chunk(at)
  claim at < end and first[index].is_boundary(end)
  claim every inside: Address {
    if inside.index() == index and at < inside.offset() < end {
      chunk_at(first, inside) == Chunk {}
    }
  }

  prove chunk_at(first, here) == first[index].chunk(at)
  segment.chunk_is_whole(first[index], at)
}

proof fn chunks_lie_in_their_segment(segments: [Segment], index: u32) {
  require address.are_sound(segments) and index < segments.size
  claim every chunk: Address {
    if chunk.index() == index and chunk_at(segments, chunk).exists() {
      chunk.offset() < segments[index].bytes.size
    }
  }
}

proof fn no_more_is_used_than_held(segments: [Segment]) {
  require address.are_sound(segments)
  claim 0 <= address.used_in(segments) <= address.held_by(segments)

  prove every home in segments { home.occupied <= home.bytes.size } by {
    segment.occupied_fits(home)
  }
}

proof fn returned_segment_has_no_chunk(region: Region, index: u32) {
  require region.is_sound() and region.state(index) is :returned
  claim if region.segments.get(index) is some(home) { home.bytes.size == 0 and home.occupied == 0 }
  claim every chunk: Address {
    if chunk.index() == index { chunk_at(region.segments, chunk) == Chunk {} }
  }
}

proof fn pinned_segment_has_a_pinned_block(region: Region, index: u32) {
  require region.is_sound()
  claim region.has_pinned_block_in(index)
    == (index < region.segments.size and region.segments[index].pins > 0)

  if region.segments.get(index) is some(home) {
    segment.pins_are_counted(home)
    prove every at: Offset {
      home.chunk(at).is_pinned == region.occupant(Address.at(index, at)).is_pinned
    }
  }
}

pub proof fn occupants_are_chunks(region: Region, index: u32) {
  require index < region.segments.size
  claim every at: Address {
    if at.index() == index and region.occupant(at).exists() {
      region.occupant(at) == region.segments[index].chunk(at.offset())
    }
  }
}

pub proof fn occupant_is_aligned(region: Region, chunk: Address) {
  require region.is_sound()
  claim if region.occupant(chunk).exists() { chunk.offset() % granule == 0 }
}

proof fn only_one_segment_differs(before: [Segment], after: [Segment], index: u32) {
  require address.are_sound(before) and index < after.size and after[index].is_sound()
  require after.size == max(before.size, index + 1) and index <= before.size
  require every other in 0..before.size { other == index or identical(after[other], before[other]) }
  claim address.are_sound(after)
  claim address.held_by(after) - after[index].bytes.size
    == address.held_by(before) - if index < before.size { before[index].bytes.size } else { 0 }
  claim address.used_in(after) - after[index].occupied
    == address.used_in(before) - if index < before.size { before[index].occupied } else { 0 }
  claim every chunk: Address {
    chunk_at(after, chunk)
      == if chunk.index() == index {
        after[index].chunk(chunk.offset())
      } else {
        chunk_at(before, chunk)
      }
  }

  claim every chunk: Address {
    if chunk.index() == index and index < before.size {
      chunk_at(before, chunk) == before[index].chunk(chunk.offset())
    }
  }

  prove identical(
    after,
    if index < before.size {
      before.with_item_at(index, after[index])
    } else {
      before + [after[index]]
    },
  )
}

proof fn links_dont_touch_occupants(before: [Segment], after: [Segment]) {
  require gaps.differ_only_in_links(before, after)
  claim every chunk: Address { occupant_at(after, chunk) == occupant_at(before, chunk) }
}

proof fn links_dont_change_reach(before: [Segment], after: [Segment], chunk: Address) {
  spec (index, at) = (chunk.index(), chunk.offset())

  require address.are_sound(before) and gaps.differ_only_in_links(before, after)
  require index < before.size and occupant_at(before, chunk).exists()

  claim after[index].chunk(at) == occupant_at(before, chunk)
  claim after[index].reach(at) == before[index].reach(at)

  segment.chunk_is_whole(before[index], at)
  end = at + before[index].chunk(at).span()
  prove chunk_at(before, Address.at(index, end)) == before[index].chunk(end)
}

// An occupant has been resized. Any gap at its old end has gone, and what's left starts at its new
// end.
proof fn resizing_a_chunk(was: [Segment], now: [Segment], chunk: Address, size: Offset) {
  spec (index, at) = (chunk.index(), chunk.offset())
  spec (old_end, end) = (at + occupant_at(was, chunk).span(), at + padded(size))

  require address.are_sound(was) and occupant_at(was, chunk).exists()
  require index < was.size and now.size == was.size and now[index].has_resized(was[index], at, size)
  require every other in 0..was.size { other == index or identical(now[other], was[other]) }

  claim address.have_same_states(was, now)
  claim occupant_at(now, chunk).is_resized(occupant_at(was, chunk), size)
  claim every other: Address {
    other == chunk or occupant_at(now, other) == occupant_at(was, other)
  }

  claim every other: Address {
    limit = at + was[index].reach(at)
    if other.index() == index and other.offset() == end and end < limit {
      chunk_at(now, other).is_gap_of(limit - end)
        and (end == old_end or not chunk_at(was, other).exists())
    } else if other.index() == index and other.offset() == old_end and old_end < limit {
      chunk_at(now, other) == Chunk {}
    } else {
      other == chunk or chunk_at(now, other) == chunk_at(was, other)
    }
  }

  prove was[index].chunk(at) == occupant_at(was, chunk)
  segment.reach_is_whole(was[index], at)
  only_one_segment_differs(was, now, index)
}

// A chunk and the gaps on either side of it, whose spans may be 0, make a run with no other chunk.
proof fn run_has_three_chunks(home: Segment, at: Int, before: Offset, after: Offset) {
  spec end = at + home.chunk(at).span()

  require home.is_sound() and home.chunk(at).exists()
  require before == 0 or home.chunk(at - before).is_gap_of(before)
  require after == 0 or home.chunk(end).is_gap_of(after)

  claim home.is_boundary(end + after)
  claim every inside: Int {
    if at - before < inside < end + after and inside != at and inside != end {
      home.chunk(inside) == Chunk {}
    }
  }

  segment.chunk_is_whole(home, at)
  if before > 0 { segment.chunk_is_whole(home, at - before) }
  if after > 0 { segment.chunk_is_whole(home, end) }
}

// A run has become one gap. Its only chunks were at `merged`, `chunk` and `next`. The last had this
// span, or wasn't in the run if that's 0.
proof fn merging_a_run(
  was: [Segment],
  now: [Segment],
  merged: Address,
  chunk: Address,
  next: Address,
  span: Offset,
) {
  spec (index, start, end) = (chunk.index(), merged.offset(), next.offset() + span)

  require merged.index() == index
    and next.index() == index
    and index < was.size
    and now.size == was.size
  require start <= chunk.offset() < next.offset()
  require every other in 0..was.size { other == index or identical(now[other], was[other]) }
  require every at: Int {
    if start < at < end and at != chunk.offset() and at != next.offset() {
      was[index].chunk(at) == Chunk {}
    }
  }

  require every at: Int {
    at == start
      or now[index].chunk(at) == if start < at < end { Chunk {} } else { was[index].chunk(at) }
  }

  claim every other: Address {
    is_gone = other == chunk or (other == next and span > 0)
    other == merged or chunk_at(now, other) == if is_gone { Chunk {} } else { chunk_at(was, other) }
  }
}

spec fn Region.differs_only_in_segment(self, before: Region, index: u32) -> Bool {
  identical(self, Region { ..before, segments: @segments, used: @used })
    and index < @segments.size
    and @segments.size == before.segments.size
    and @used - before.used == @segments[index].occupied - before.segments[index].occupied
    and every other in 0..@segments.size {
      other == index or identical(@segments[other], before.segments[other])
    }
}

proof fn edit_stays_in_occupant(before: Region, after: Region, chunk: Address) {
  spec (index, at) = (chunk.index(), chunk.offset())

  require before.is_sound() and before.occupant(chunk).exists()
  require after.differs_only_in_segment(before, index)
  require after.segments[index].differs_only_at(before.segments[index], at)
  require after.segments[index].chunk(at).is_occupant()
  require before.state(index) is not :open
    or (after.segments[index].pins > 0) == (before.segments[index].pins > 0)

  claim after.differs_only_at(before, chunk)
  claim before.occupant(chunk) == before.segments[index].chunk(at)
  claim after.occupant(chunk) == after.segments[index].chunk(at)

  only_one_segment_differs(before.segments, after.segments, index)
  pools.other_chunks_dont_matter(before.pools, before.segments, after.segments)
}

pub spec fn Region.differs_only_in_contents(self, before: Region, block: Address) -> Bool {
  @differs_only_at(before, block)
    and @occupant(block) == Chunk { ..before.occupant(block), contents: @occupant(block).contents }
}

pub proof fn payload_is_contents(region: Region, block: Address) {
  require region.is_sound() and region.occupant(block).kind == :block
  claim region.payload(block) == region.occupant(block).contents
  claim region.occupant(block).contents.size == region.occupant(block).size

  segment.chunk_is_whole(region.segments[block.index()], block.offset())
}
