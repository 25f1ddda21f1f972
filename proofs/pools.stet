// No gap is in both indexes, so neither disturbs the other's links.
part of pools

pub spec fn Pools.has(self, gap: Address) -> Bool { @unpinned.has(gap) or @pinned.has(gap) }

pub spec fn Pools.is_sound(self, segments: [Segment]) -> Bool {
  opaque

  claim if result { address.are_sound(segments) }
  claim if result {
    every gap: Address {
      if @has(gap) { chunk_at(segments, gap).kind == :gap }
    }
  }

  @unpinned.is_sound(segments) and @pinned.is_sound(segments) and every gap: Address {
    if is_in_pinned_segment(segments, gap) { not @unpinned.has(gap) } else { not @pinned.has(gap) }
  }
}

pub spec fn is_in_pinned_segment(segments: [Segment], chunk: Address) -> Bool {
  chunk.index() < segments.size and segments[chunk.index()].pins > 0
}

// The pools stay sound whatever is done to chunks that they don't list.
pub proof fn other_chunks_dont_matter(pools: Pools, before: [Segment], after: [Segment]) {
  require pools.is_sound(before) and address.are_sound(after)
  require every gap: Address {
    if pools.has(gap) {
      chunk_at(after, gap) == chunk_at(before, gap)
        and is_in_pinned_segment(after, gap) == is_in_pinned_segment(before, gap)
    }
  }

  claim pools.is_sound(after)

  gaps.other_chunks_dont_matter(pools.unpinned, before, after)
  gaps.other_chunks_dont_matter(pools.pinned, before, after)
}

spec fn Pools.pool(self, is_pinned: Bool) -> Gaps {
  if is_pinned { @pinned } else { @unpinned }
}

// A gap has been added to its segment's pool, or removed from it.
proof fn other_pool_stays_sound(
  was: Pools,
  before: [Segment],
  now: Pools,
  after: [Segment],
  gap: Address,
) {
  spec is_pinned = is_in_pinned_segment(before, gap)
  spec (old_pool, pool, other_pool) =
    (was.pool(is_pinned), now.pool(is_pinned), was.pool(not is_pinned))

  require was.is_sound(before) and differ_only_in_links(before, after)
  require identical(now.pool(not is_pinned), other_pool)
  require pool.is_sound(after) and pool.leaves_others_alone(after, old_pool, before)
  require every other: Address { other == gap or pool.has(other) == old_pool.has(other) }

  claim now.is_sound(after)

  gaps.other_index_doesnt_matter(other_pool, old_pool, before, pool, after)
}
