// Hands out and takes back chunks, and keeps the two pools of gaps in step with the segments. Only
// the gaps of open segments are in a pool, which is what steers chunks away from the others.
part proofs/region

import ./address { Address, chunk_at }
import ./gaps
import ./pools { Pools, Search }
import ./segment {
  Chunk, Kind, LabelIndex, Offset, Segment, State, granule, min_span, padded, span_for,
}

pub type Region {
  pub readonly segments: List<Segment>,
  pools: Pools,
  vacant: List<u32> = [],       // The indexes of returned segments, for new ones to use.
  pub readonly held: Size = 0,  // The sum of the segments' sizes.
  pub readonly used: Size = 0,  // The sum of the live blocks' spans.
}

internal fn Region.new() -> Region {
  claim result.is_sound() and result.segments.is_empty()
  claim every chunk: Address { result.occupant(chunk) == Chunk {} }

  Region { segments: [], pools: Pools.new() }
}

// Returns the new segment's index.
internal fn Region.add(edit self, take memory: List<u8>) -> u32 {
  proved require @is_sound()
  claim (old self).state(result) is :returned and @differs_only_in_state(old self, result, :open)
  claim @has_no_occupant_in(result)

  span = memory.size
  @held += span
  added = Segment.new(take memory)
  index = @vacant.pop() else u32(@segments.size)
  if index < @segments.size { @segments[index] = take added } else { @segments.push(take added) }
  proof {
    returned_segment_has_no_chunk(old self, index)
    only_one_segment_differs(old @segments, @segments, index)
    pools.other_chunks_dont_matter(@pools, old @segments, @segments)
  }

  @pools.add(edit @segments, Address.at(index, 0), span)
  index
}

// Takes an emptied segment out, and returns its memory.
internal fn Region.remove(edit self, index: u32) -> List<u8> {
  require @segments[index].is_emptied()
  proved require @is_sound()
  claim @differs_only_in_state(old self, index, :returned) and @has_no_occupant_in(index)
  claim result == (old @segments)[index].bytes and @segments.size == old @segments.size
  claim every other in 0..@segments.size {
    other == index or identical(@segments[other], (old @segments)[other])
  }

  @vacant.push(index)

  // allow(slow-guard): the check reads one word for each KiB, once in a segment's life.
  memory = @segments[index].surrender()
  @held -= memory.size
  proof only_one_segment_differs(old @segments, @segments, index)
  proof pools.other_chunks_dont_matter(@pools, old @segments, @segments)
  memory
}

// Makes a chunk in the gap that the search finds. If there's none, it changes nothing.
internal inline fn Region.place(
  edit self,
  size: Offset,
  kind: Kind,
  label: LabelIndex,
  search: Search,
) -> Address? {
  proved require @is_sound() and kind is not :gap
  claim if result is none { identical(self, old self) }
  claim if result is some(placed) {
    @differs_only_at(old self, placed)
      and @state(placed.index()) is :open
      and (old self).occupant(placed) == Chunk {}
      and @occupant(placed).is_new(kind, size, label)
  }

  claim if result is some(placed) and search is :unpinned_only {
    not (old self).has_pinned_block_in(placed.index())
  }

  span = span_for(size)
  chunk = try @pools.find(@segments, span, search)
  (index, at) = (chunk.index(), chunk.offset())
  proof pinned_segment_has_a_pinned_block(self, index)
  gap_span = @segments[index].size(at)
  @pools.remove(edit @segments, chunk, gap_span)
  spec uncut = @segments
  rest = @segments[index].carve(at, size, kind, label)
  proof only_one_segment_differs(uncut, @segments, index)

  // These two steps keep the search short, which matters since an importer's claims repeat it.
  prove address.have_same_states(uncut, @segments)
  prove every other: Address {
    other == chunk
      or chunk_at(@segments, other) == chunk_at(uncut, other)
      or (other.index() == index
        and other.offset() == at + span
        and not chunk_at(uncut, other).exists()
        and chunk_at(@segments, other).is_gap_of(rest))
  }

  proof pools.other_chunks_dont_matter(@pools, uncut, @segments)
  proof links_dont_touch_occupants(old @segments, uncut)
  prove every other: Address {
    other == chunk or @occupant(other) == occupant_at(uncut, other)
  }

  spec cut = @segments
  @pools.add(edit @segments, Address.at(index, at + span), rest)
  proof links_dont_touch_occupants(cut, @segments)
  chunk
}

// Whether there would be a gap for this size, if a chunk in an open segment were released.
internal fn Region.can_place_instead_of(self, chunk: Address, size: Offset) -> Bool {
  proved require @is_sound() and @occupant(chunk).exists()
  claim if padded(size) <= @occupant(chunk).span() { result }

  span = span_for(size)
  (end, before, after) = @surroundings(chunk)
  chunk.offset() - before + span <= end + after
    or @pools.find(@segments, span, :anywhere) is not none
}

internal fn Region.can_resize(self, chunk: Address, size: Offset) -> Bool {
  proved require @is_sound() and @occupant(chunk).exists()
  claim result == (padded(size) <= @reach(chunk))

  (end, _, after) = @surroundings(chunk)
  chunk.offset() + span_for(size) <= end + after
}

// Changes a chunk's size where it is. It takes from the gap after it, or gives to that.
internal fn Region.resize(edit self, chunk: Address, size: Offset) {
  proved require @is_sound() and @occupant(chunk).exists() and padded(size) <= @reach(chunk)
  claim @differs_only_at(old self, chunk)
  claim @occupant(chunk).is_resized((old self).occupant(chunk), size)

  (index, at) = (chunk.index(), chunk.offset())
  (end, _, after) = @surroundings(chunk)
  is_listed = @home(chunk).state is :open
  if is_listed { @pools.remove(edit @segments, Address.at(index, end), after) }
  proof links_dont_touch_occupants(old @segments, @segments)
  proof links_dont_change_reach(old @segments, @segments, chunk)
  spec uncut = @segments
  was_occupied = @segments[index].occupied
  rest = @segments[index].resize(at, size)
  @used += @segments[index].occupied - was_occupied
  proof only_one_segment_differs(uncut, @segments, index)
  proof resizing_a_chunk(uncut, @segments, chunk, size)
  proof pools.other_chunks_dont_matter(@pools, uncut, @segments)
  spec cut = @segments
  if is_listed {
    @pools.add(edit @segments, Address.at(index, at + span_for(size)), rest)
  }

  proof links_dont_touch_occupants(cut, @segments)
}

// Turns a chunk into a gap, and merges that with the gaps beside it.
internal fn Region.release(edit self, chunk: Address) {
  proved require @is_sound() and @occupant(chunk).exists() and not @occupant(chunk).is_counted()
  claim @differs_only_at(old self, chunk) and @occupant(chunk) == Chunk {}

  if @home(chunk).state is not :open {
    @release_unlisted(chunk)
    return
  }

  (end, before, after) = @surroundings(chunk)
  merged = Address.at(chunk.index(), chunk.offset() - before)
  @pools.remove(edit @segments, merged, before)
  @pools.remove(edit @segments, Address.at(chunk.index(), end), after)
  proof links_dont_touch_occupants(old @segments, @segments)
  @merge(chunk, end, before, after)
  spec cleared = @segments
  @pools.add(edit @segments, merged, end + after - merged.offset())
  proof links_dont_touch_occupants(cleared, @segments)
}

// The same in a segment that isn't open, whose gaps aren't in either pool.
internal fn Region.release_unlisted(edit self, chunk: Address) {
  proved require @is_sound() and @occupant(chunk).exists() and not @occupant(chunk).is_counted()
  proved require @state(chunk.index()) is not :open
  claim never panics
  claim @differs_only_at(old self, chunk) and @occupant(chunk) == Chunk {}

  (end, before, after) = @surroundings(chunk)
  @merge(chunk, end, before, after)
}

// Returns where a chunk ends, and the spans of the gaps before and after it, which may be 0.
inline fn Region.surroundings(self, chunk: Address) -> (Offset, Offset, Offset) {
  spec index = chunk.index()
  spec at = chunk.offset()

  proved require @is_sound() and @occupant(chunk).exists()
  claim never panics
  claim result.0 == at + @occupant(chunk).span() and result.1 <= at
  claim if 0 < result.1 <= at {
    chunk_at(@segments, Address.at(index, at - result.1)).is_gap_of(result.1)
  }

  claim result.2 == 0 or chunk_at(@segments, Address.at(index, result.0)).is_gap_of(result.2)
  claim result.0 + result.2 == at + @reach(chunk)

  home = @home(chunk)
  proof segment.chunk_is_whole(home, at)
  prove home.chunk(at) == @occupant(chunk)
  end = chunk.offset() + span_for(home.size(chunk.offset()))
  before = home.gap_before(chunk.offset())
  proof if before > 0 { segment.chunk_is_whole(home, at - before) }
  (end, before, home.gap_after(end))
}

// Makes one gap of a chunk and the unlisted gaps on either side of it, whose spans may be 0.
inline fn Region.merge(edit self, chunk: Address, end: Offset, before: Offset, after: Offset) {
  spec merged = Address.at(chunk.index(), chunk.offset() - before)
  spec next = Address.at(chunk.index(), end)

  proved require @pools.is_sound(@segments) and before <= chunk.offset()
  proved require @occupant(chunk).exists() and not @occupant(chunk).is_counted()
  proved require end == chunk.offset() + @occupant(chunk).span() and not @pools.has(chunk)
  proved require before == 0
    or (chunk_at(@segments, merged).is_gap_of(before) and not @pools.has(merged))
  proved require after == 0 or (chunk_at(@segments, next).is_gap_of(after) and not @pools.has(next))
  claim never panics
  claim identical(self, Region { ..old self, segments: @segments }) and @pools.is_sound(@segments)
  claim address.have_same_states(old @segments, @segments)
  claim address.have_same_totals(old @segments, @segments)
  claim chunk_at(@segments, merged).is_gap_of(end + after - merged.offset())
  claim every other: Address {
    is_gone = other == chunk or (other == next and after > 0)
    other == merged
      or chunk_at(@segments, other)
        == if is_gone { Chunk {} } else { chunk_at(old @segments, other) }
  }

  claim every other: Address {
    @occupant(other) == if other == chunk { Chunk {} } else { (old self).occupant(other) }
  }

  (index, start) = (chunk.index(), chunk.offset() - before)
  proof run_has_three_chunks(@segments[index], chunk.offset(), before, after)
  @segments[index].clear(start, end + after - start)
  proof only_one_segment_differs(old @segments, @segments, index)
  proof merging_a_run(old @segments, @segments, merged, chunk, next, after)
  proof pools.other_chunks_dont_matter(@pools, old @segments, @segments)
}

// Stops placing chunks in a segment, and returns the span of its longest gap.
internal fn Region.close(edit self, index: u32) -> ignorable Offset {
  require @segments[index].state is :open
  proved require @is_sound()
  claim @differs_only_in_state(old self, index, :closed)
  claim @segments[index].pins == (old @segments)[index].pins
  claim never allocates

  @set_state(index, :closed)
  spec closed = @segments
  end = @segments[index].bytes.size
  var longest: Offset = 0, at: Offset = 0
  while at < end {
    invariant @pools.is_sound(@segments) and gaps.differ_only_in_links(closed, @segments)
    invariant every gap: Address {
      @pools.has(gap) == ((old @pools).has(gap) and not is_before(gap, index, at))
    }

    proof stepping_over_a_chunk(closed, @segments, index, at)
    span = @segments[index].span(at)
    if @segments[index].kind(at) is :gap {
      @pools.remove(edit @segments, Address.at(index, at), span)
      longest = max(longest, span)
    }

    at += span
  }

  proof chunks_lie_in_their_segment(closed, index)
  longest
}

internal fn Region.reopen(edit self, index: u32) {
  require @segments[index].state is :closed | :draining
  proved require @is_sound()
  claim @differs_only_in_state(old self, index, :open)
  claim never allocates

  @set_state(index, :open)
  spec opened = @segments
  end = @segments[index].bytes.size
  var at: Offset = 0
  while at < end {
    invariant @pools.is_sound(@segments) and gaps.differ_only_in_links(opened, @segments)
    invariant every gap: Address {
      @pools.has(gap)
        == ((old @pools).has(gap) or (is_before(gap, index, at) and is_usable(opened, gap)))
    }

    proof stepping_over_a_chunk(opened, @segments, index, at)
    span = @segments[index].span(at)
    if @segments[index].kind(at) is :gap { @pools.add(edit @segments, Address.at(index, at), span) }
    at += span
  }

  proof chunks_lie_in_their_segment(opened, index)
}

internal fn Region.start_draining(edit self, index: u32) {
  require @segments[index].state is :closed
  proved require @is_sound()
  claim @differs_only_in_state(old self, index, :draining)

  @set_state(index, :draining)
}

// The caller has to bring the pools into line.
fn Region.set_state(edit self, index: u32, state: State) {
  proved require @is_sound() and @state(index) is not :returned and state is not :returned
  claim identical(self, Region { ..old self, segments: @segments }) and @pools.is_sound(@segments)
  claim @segments.size == old @segments.size
    and @segments[index].pins == (old @segments)[index].pins
  claim every other: u32 {
    @state(other) == if other == index { state } else { (old self).state(other) }
  }

  claim every chunk: Address { chunk_at(@segments, chunk) == chunk_at(old @segments, chunk) }
  claim address.have_same_totals(old @segments, @segments)

  @segments[index].set_state(state)
  proof pools.other_chunks_dont_matter(@pools, old @segments, @segments)
}

// The largest come first, so that a drain places them before small ones can break up their gaps.
internal fn Region.occupants_of(self, index: u32) -> List<Address> {
  proved require @is_sound()
  claim @are_occupants_of(result, index)

  home = @segments[index]
  var starts = home.chunks().filter(at => home.kind(at) is not :gap)
  prove starts.all_distinct(at => at)
  prove every at: Offset { starts.has(at) == home.chunk(at).is_occupant() }
  starts.sort_by_int(at => -home.span(at))
  prove starts.all_distinct(at => at)
  prove every at: Offset { starts.has(at) == home.chunk(at).is_occupant() }
  prove every chunk: Address {
    is_among(chunk, index, starts) == (chunk.index() == index and @occupant(chunk).exists())
  }

  starts.map(at => Address.at(index, at))
}

internal fn Region.is_emptied(self, index: u32) -> Bool {
  claim if @is_sound() {
    result == (@state(index) is :draining and not @has_live_block_in(index))
  }

  home = @segments.get(index) else return false
  prove every at: Offset {
    home.chunk(at).is_live == @occupant(Address.at(index, at)).is_live
  }

  home.is_emptied()
}

internal fn Region.has_pins(self, index: u32) -> Bool {
  claim if @is_sound() { result == @has_pinned_block_in(index) }

  proof if @is_sound() { pinned_segment_has_a_pinned_block(self, index) }
  @segments.get(index) is some(home) and home.has_pins()
}

// The segment that a chunk is in.
internal inline fn Region.home(self, chunk: Address) -> read Segment { @segments[chunk.index()] }

internal inline fn Region.payload(self, block: Address) -> [u8] {
  @segments[block.index()].payload(block.offset())
}

internal inline fn Region.write(edit self, block: Address, from: Int, contents: [u8]) {
  proved require @is_sound() and @occupant(block).kind == :block
  proved require 0 <= from <= @occupant(block).contents.size - contents.size
  claim never panics
  claim @differs_only_at(old self, block)
  claim @occupant(block) == (old self).occupant(block).with_written(from, contents)

  @segments[block.index()].write(block.offset(), from, contents)
  proof edit_stays_in_occupant(old self, self, block)
}

internal inline fn Region.is_live(self, chunk: Address) -> Bool {
  claim if @is_sound() and chunk.offset() % granule == 0 { result == @occupant(chunk).is_live }

  @segments.get(chunk.index()) is some(home) and home.is_live(chunk.offset())
}

internal inline fn Region.is_pinned(self, block: Address) -> Bool {
  proved require @is_sound() and @occupant(block).exists()
  claim never panics
  claim result == @occupant(block).is_pinned

  @home(block).is_pinned(block.offset())
}

internal inline fn Region.stamp(self, chunk: Address) -> u64 {
  proved require @is_sound() and @occupant(chunk).exists()
  claim never panics
  claim result == @occupant(chunk).stamp

  proof segment.chunk_is_whole(@segments[chunk.index()], chunk.offset())
  @home(chunk).stamp(chunk.offset())
}

internal inline fn Region.size_and_label(self, chunk: Address) -> (Offset, LabelIndex) {
  claim if @occupant(chunk).exists() {
    result.0 == @occupant(chunk).size and result.1 == @occupant(chunk).label
  }

  (@home(chunk).size(chunk.offset()), @home(chunk).label(chunk.offset()))
}

// Whose a reserved chunk is. It's none for a block.
internal inline fn Region.guest_of(self, chunk: Address) -> Address? {
  claim if @occupant(chunk).kind == :block { result is none }
  claim if @occupant(chunk).kind == :reserved { result == Address(@occupant(chunk).guest) }

  home = @home(chunk)
  if home.kind(chunk.offset()) is :reserved { Address(home.guest(chunk.offset())) } else { none }
}

internal inline fn Region.set_stamp(edit self, chunk: Address, stamp: u64) {
  proved require @is_sound() and @occupant(chunk).exists()
  claim never panics
  claim @differs_only_at(old self, chunk)
  claim @occupant(chunk) == Chunk { ..(old self).occupant(chunk), stamp }

  @segments[chunk.index()].set_stamp(chunk.offset(), stamp)
  proof edit_stays_in_occupant(old self, self, chunk)
}

internal inline fn Region.set_guest(edit self, room: Address, guest: Address) {
  proved require @is_sound() and @occupant(room).kind == :reserved
  claim @differs_only_at(old self, room)
  claim @occupant(room) == Chunk { ..(old self).occupant(room), guest: u64(guest) }

  @segments[room.index()].set_guest(room.offset(), u64(guest))
  proof edit_stays_in_occupant(old self, self, room)
}

internal inline fn Region.set_live(edit self, block: Address, is_live: Bool) {
  proved require @occupant(block).is_live != is_live
  proved require @is_sound() and @occupant(block).kind == :block
  claim never panics
  claim @differs_only_at(old self, block)
  claim @occupant(block) == Chunk { ..(old self).occupant(block), is_live }

  edit home = @segments[block.index()]
  was_occupied = home.occupied
  if is_live { home.mark_live(block.offset()) } else { home.mark_dead(block.offset()) }
  gained = home.occupied - was_occupied
  proof no_more_is_used_than_held(@segments)
  @used += gained
  proof edit_stays_in_occupant(old self, self, block)
}

internal fn Region.set_pinned(edit self, block: Address, is_pinned: Bool) {
  proved require @is_sound() and @occupant(block).kind == :block
  proved require @occupant(block).is_pinned != is_pinned and @state(block.index()) is :open
  claim @differs_only_at(old self, block)
  claim @occupant(block) == (old self).occupant(block).with_pin(is_pinned)

  // A segment's first pin or its last moves its gaps to the other pool. Closing it takes them out,
  // and reopening it puts them back.
  index = block.index()
  changes_pool = @segments[index].pins == if is_pinned { 0 } else { 1 }
  if changes_pool { @close(index) }
  spec before = self
  @segments[index].set_pinned(block.offset(), is_pinned)
  proof edit_stays_in_occupant(before, self, block)
  if changes_pool { @reopen(index) }
}

// Turns a reserved chunk into a copy of a block from another segment.
internal inline fn Region.copy_block(edit self, block: Address, room: Address) {
  spec contents = (old self).occupant(block).contents

  proved require @is_sound()
    and @occupant(block).kind == :block
    and @occupant(room).kind == :reserved
  proved require @occupant(room).size == @occupant(block).size and room.index() != block.index()
  claim never panics
  claim @differs_only_at(old self, room)
  claim @occupant(room) == Chunk { ..(old self).occupant(room), kind: :block, guest: 0, contents }

  proof segment.chunk_is_whole(@segments[block.index()], block.offset())
  prove @segments[block.index()].chunk(block.offset()) == @occupant(block)
  prove @segments[room.index()].chunk(room.offset()) == @occupant(room)
  @segments.edit_two(block.index(), room.index(), (from, to) => {
    to.fill(room.offset(), from.payload(block.offset()))
  })

  proof edit_stays_in_occupant(old self, self, room)
}
