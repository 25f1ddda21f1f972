// No gap is in both indexes, so neither disturbs the other's links.
part of pools

pub spec fn Pools.has(self, gap: Address) -> Bool { @unpinned.has(gap) or @pinned.has(gap) }

pub spec fn Pools.is_sound(self, segments: [Segment]) -> Bool {
  @unpinned.is_sound(segments) and @pinned.is_sound(segments) and every gap: Address {
    if is_in_pinned_segment(segments, gap) { not @unpinned.has(gap) } else { not @pinned.has(gap) }
  }
}

pub spec fn is_in_pinned_segment(segments: [Segment], chunk: Address) -> Bool {
  chunk.index() < segments.size and segments[chunk.index()].pins > 0
}

// The pools stay sound whatever is done to chunks that they don't list.
pub proof fn other_chunks_dont_matter(pools: Pools, before: [Segment], after: [Segment]) {
  require pools.is_sound(before) and address.are_sound(after)
  require every gap: Address {
    if pools.has(gap) {
      chunk_at(after, gap) == chunk_at(before, gap)
        and is_in_pinned_segment(after, gap) == is_in_pinned_segment(before, gap)
    }
  }

  claim pools.is_sound(after)

  gaps.other_chunks_dont_matter(pools.unpinned, before, after)
  gaps.other_chunks_dont_matter(pools.pinned, before, after)
}
