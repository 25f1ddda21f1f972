// A pool is an index of gaps. Pinned segments have theirs in one pool and unpinned segments in
// another, so that a search can prefer either. A segment's gaps have to be taken out before it gets
// its first pin or loses its last.
part proofs/pools

import ./address { Address, chunk_at }
import ./gaps { Gaps, differ_only_in_links }
import ./segment { Offset, Segment, min_span }

// Which segments a search prefers.
pub type Search = anywhere | unpinned_first | unpinned_only | pinned_first

pub type Pools { unpinned: Gaps, pinned: Gaps }

internal fn Pools.new() -> Pools {
  claim result.is_sound([]) and every gap: Address { not result.has(gap) }

  Pools { unpinned: Gaps.new(), pinned: Gaps.new() }
}

// Adds a gap, unless it's too short for any block.
internal inline fn Pools.add(edit self, edit segments: [Segment], gap: Address, span: Offset) {
  proved require @is_sound(segments)
  proved require span < min_span or (chunk_at(segments, gap).is_gap_of(span) and not @has(gap))
  claim @is_sound(segments) and differ_only_in_links(old segments, segments)
  claim every other: Address {
    @has(other) == ((old self).has(other) or (other == gap and span >= min_span))
  }

  // `Gaps.add` would ignore it too, but callers often pass a span of 0, and choosing a pool for
  // each of those would slow them down.
  if span < min_span { return }
  edit pool = if segments[gap.index()].has_pins() { @pinned } else { @unpinned }
  pool.add(edit segments, gap, span)
  proof other_pool_stays_sound(old self, old segments, self, segments, gap)
}

// Undoes `add`, and has to be given the same span.
internal inline fn Pools.remove(edit self, edit segments: [Segment], gap: Address, span: Offset) {
  proved require @is_sound(segments)
  proved require span < min_span or (chunk_at(segments, gap).is_gap_of(span) and @has(gap))
  claim @is_sound(segments) and differ_only_in_links(old segments, segments)
  claim every other: Address {
    @has(other) == ((old self).has(other) and (other != gap or span < min_span))
  }

  // As in `add`, this saves choosing a pool.
  if span < min_span { return }
  edit pool = if segments[gap.index()].has_pins() { @pinned } else { @unpinned }
  pool.remove(edit segments, gap, span)
  proof other_pool_stays_sound(old self, old segments, self, segments, gap)
}

// Returns a gap of at least this span.
internal inline fn Pools.find(self, segments: [Segment], span: Offset, search: Search) -> Address? {
  proved require @is_sound(segments)
  claim if result is some(gap) { @has(gap) }
  claim if result is some(gap) and search is :unpinned_only {
    not is_in_pinned_segment(segments, gap)
  }

  match search {
    :anywhere => @best_fit(segments, span)
    :unpinned_first => @unpinned.best_fit(segments, span) else @pinned.best_fit(segments, span)
    :unpinned_only => @unpinned.best_fit(segments, span)
    :pinned_first => @pinned.best_fit(segments, span) else @unpinned.longest_fit(segments, span)
  }
}

// Of equal gaps it takes a pinned segment's, since space that's reserved there can stay put.
inline fn Pools.best_fit(self, segments: [Segment], span: Offset) -> Address? {
  proved require @is_sound(segments)
  claim if result is some(gap) { @has(gap) }

  unpinned = @unpinned.best_fit(segments, span)
  pinned = @pinned.best_fit(segments, span) else return unpinned
  if unpinned is some(other) { gaps.shorter(segments, pinned, other) } else { pinned }
}
