import ./segment { Chunk, Offset, Segment }

// Where a chunk starts: its segment's index in the high half, and its offset in the low half.
pub type Address = distinct u64

// Ends a chain of links. No chunk has this offset.
pub const nowhere = Address(u64.max_value())

pub inline fn Address.at(index: u32, offset: Offset) -> Address {
  claim result.index() == index and result.offset() == offset

  Address((u64(index) << 32) | u64(offset))
}

pub inline fn Address.index(self) -> u32 { u32(u64(self) >> 32) }
pub inline fn Address.offset(self) -> Offset { u32.wrap(u64(self)) }

// The words in which the claims describe a list of segments.

pub spec fn chunk_at(segments: [Segment], address: Address) -> Chunk {
  opaque

  claim result.exists() or result == Chunk {}
  claim if result.is_live or result.is_pinned { result.kind == :block }

  index = address.index()
  if index < segments.size { segments[index].chunk(address.offset()) } else { Chunk {} }
}

pub spec fn are_sound(segments: [Segment]) -> Bool {
  every index in 0..segments.size { segments[index].is_sound() }
}

// That includes how many pins each has.
pub spec fn have_same_states(before: [Segment], after: [Segment]) -> Bool {
  after.size == before.size and every index in 0..after.size {
    after[index].state == before[index].state and after[index].pins == before[index].pins
  }
}

pub spec fn held_by(segments: [Segment]) -> Int {
  opaque
  segments.sum(home => home.bytes.size)
}

// A sound segment's `occupied` is the sum of its live blocks' spans.
pub spec fn used_in(segments: [Segment]) -> Int {
  opaque
  segments.sum(home => home.occupied)
}

pub spec fn have_same_totals(before: [Segment], after: [Segment]) -> Bool {
  held_by(after) == held_by(before) and used_in(after) == used_in(before)
}

pub proof fn nowhere_has_no_chunk(segments: [Segment]) {
  require are_sound(segments)
  claim not chunk_at(segments, nowhere).exists()
}
