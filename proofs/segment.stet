// What a segment's bytes mean, and when they're laid out properly.
part of segment

// All that's known of the chunk at an offset. If none starts there, it has no kind. A field that
// its kind doesn't have is left at its default.
pub spec data Chunk {
  kind: Kind? = none,
  size: Int = 0,
  label: Int = 0,
  stamp: u64 = 0,
  is_live: Bool = false,
  is_pinned: Bool = false,
  contents: List<u8> = [],
  guest: u64 = 0,
  next: u64 = 0,
  previous: u64 = 0,
  low: u64 = 0,
  high: u64 = 0,
}

pub spec fn Chunk.exists(self) -> Bool { @kind is not none }
pub spec fn Chunk.is_occupant(self) -> Bool { @kind == :block or @kind == :reserved }
pub spec fn Chunk.is_gap_of(self, span: Int) -> Bool { @kind == :gap and @size == span }

// Whether it's part of its segment's `occupied` or `pins`.
pub spec fn Chunk.is_counted(self) -> Bool { @is_live or @is_pinned }

pub spec fn Chunk.span(self) -> Int {
  if @kind == :gap { @size } else { padded(@size) }
}

pub spec fn Chunk.is_new(self, kind: Kind, size: Int, label: Int) -> Bool {
  @kind == kind and @size == size and @label == label and not @is_live and not @is_pinned
}

pub spec fn Chunk.is_copy_of(self, other: Chunk) -> Bool {
  @kind == other.kind
    and @size == other.size
    and @label == other.label
    and @contents == other.contents
}

pub spec fn Chunk.with_pin(self, is_pinned: Bool) -> Chunk { Chunk { ..self, is_pinned } }

// The same block, with some of its bytes replaced.
pub spec fn Chunk.with_written(self, from: Int, written: [u8]) -> Chunk {
  to = from + written.size
  if from < 0 or to > @contents.size { return self }
  Chunk { ..self, contents: @contents[..from] + written + @contents[to..] }
}

// The same chunk with another size, and the same bytes up to the smaller of the two.
pub spec fn Chunk.is_resized(self, was: Chunk, size: Int) -> Bool {
  kept = min(@contents.size, was.contents.size)
  self == Chunk { ..was, size, contents: @contents } and @contents[..kept] == was.contents[..kept]
}

// A link has to end before the span that's repeated in the gap's last four bytes.
pub spec fn Chunk.has_link(self, which: Link) -> Bool { @kind == :gap and which.at + 12 <= @size }

pub spec fn Chunk.link(self, which: Link) -> u64 {
  match which {
    :next => @next
    :previous => @previous
    :low => @low
    :high => @high
  }
}

pub spec fn Chunk.with_link(self, which: Link, to: u64) -> Chunk {
  match which {
    :next => Chunk { ..self, next: to }
    :previous => Chunk { ..self, previous: to }
    :low => Chunk { ..self, low: to }
    :high => Chunk { ..self, high: to }
  }
}

pub spec fn padded(size: Int) -> Int {
  opaque

  claim result >= size + 16 and result >= 32 and result % 16 == 0

  16 + (max(size, 1) + 15) / 16 * 16
}

spec data Tag { kind: Kind, follows_gap: Bool, label: Int, is_pinned: Bool = false }

spec fn fields_of(tag: u32) -> Tag {
  opaque
  kind: Kind = if (tag & 3) == 0 { :gap } else if (tag & 3) == 2 { :reserved } else { :block }
  Tag { kind, follows_gap: (tag & 4) != 0, label: tag >> 3, is_pinned: (tag & 3) == 3 }
}

spec fn is_marked(marks: [u64], at: Int) -> Bool {
  opaque
  0 <= at < 1024 * marks.size and at % 16 == 0 and has_bit(marks[at / 1024], at / 16 % 64)
}

spec fn Segment.tag_at(self, at: Int) -> Tag { fields_of(u32_at(@bytes, at + 4)) }

pub spec fn Segment.chunk(self, at: Int) -> Chunk {
  opaque

  claim result.exists() == @starts.has(at)
  claim result.exists() or result == Chunk {}
  claim if result.is_live or result.is_pinned { result.kind == :block }

  if not @starts.has(at) { return Chunk {} }

  (kind, label) = (@tag_at(at).kind, @tag_at(at).label)
  size = u32_at(@bytes, at)
  stamp = u64_at(@bytes, at + 8)
  match kind {
    :block => Chunk {
      kind,
      size,
      label,
      stamp,
      is_live: is_marked(@live_starts, at),
      is_pinned: @tag_at(at).is_pinned,
      contents: run_at(@bytes, at + 16, size),
    }
    :reserved => Chunk { kind, size, label, stamp, guest: u64_at(@bytes, at + 16) }
    :gap => Chunk {
      kind,
      size,
      next: if size >= 20 { u64_at(@bytes, at + 8) } else { 0 },
      previous: if size >= 28 { u64_at(@bytes, at + 16) } else { 0 },
      low: if size >= 36 { u64_at(@bytes, at + 24) } else { 0 },
      high: if size >= 44 { u64_at(@bytes, at + 32) } else { 0 },
    }
  }
}

pub spec fn Segment.is_boundary(self, at: Int) -> Bool { at == @bytes.size or @chunk(at).exists() }

spec fn Segment.end_of(self, at: Int) -> Int { at + @chunk(at).span() }

// The span of a chunk together with the gap that directly follows it, if one does.
pub spec fn Segment.reach(self, at: Int) -> Int {
  next = @chunk(@end_of(at))
  @chunk(at).span() + if next.kind == :gap { next.size } else { 0 }
}

// The chunk lies within the segment, and the next one starts just where it ends.
spec fn Segment.is_whole_at(self, at: Int) -> Bool {
  opaque
  end = @end_of(at)
  0 <= at < end <= @bytes.size
    and at % 16 == 0
    and end % 16 == 0
    and @is_boundary(end)
    and every inside: Int {
      if at < inside < end { not @chunk(inside).exists() }
    }
}

spec fn Segment.is_tiled(self) -> Bool {
  @bytes.size < 1 << 32 and @bytes.size % 16 == 0 and @is_boundary(0) and every at: Int {
    if @chunk(at).exists() { @is_whole_at(at) }
  }
}

spec fn Segment.has_gap_ending_at(self, at: Int) -> Bool {
  span = u32_at(@bytes, at - 4)
  @chunk(at - span).is_gap_of(span)
}

// A chunk that says that it follows a gap can find that gap's start.
spec fn Segment.can_look_back_from(self, at: Int) -> Bool {
  if @chunk(at).exists() and @tag_at(at).follows_gap { @has_gap_ending_at(at) }
}

pub spec fn Segment.is_sound(self) -> Bool {
  opaque
  @is_laid_out() and @occupied == @live_bytes_from(0) and @pins == @pins_from(0)
}

spec fn Chunk.live_bytes(self) -> Int {
  if @is_live { @span() } else { 0 }
}

spec fn Segment.live_bytes_from(self, at: Int) -> Int {
  opaque

  decreases @bytes.size - at
  claim result >= 0

  if at >= @bytes.size { 0 } else { @chunk(at).live_bytes() + @live_bytes_from(at + 1) }
}

spec fn Segment.pins_from(self, at: Int) -> Int {
  opaque

  decreases @bytes.size - at
  claim result >= 0

  if at >= @bytes.size { 0 } else { Int(@chunk(at).is_pinned) + @pins_from(at + 1) }
}

spec fn pins_gained(before: Segment, after: Segment, at: Int) -> Int {
  Int(after.chunk(at).is_pinned) - Int(before.chunk(at).is_pinned)
}

spec fn Segment.is_laid_out(self) -> Bool {
  @is_tiled()
    and @bytes.size <= 1024 * @live_starts.size
    and (every at: Int { @can_look_back_from(at) })
    and (@state is :returned) == (@bytes.size == 0)
    and every at: Int {
      if is_marked(@live_starts, at) { @chunk(at).kind == :block }
    }
}

// The segment is still sound, and only the chunk at this offset may have changed.
pub spec fn Segment.differs_only_at(self, before: Segment, at: Int) -> Bool {
  @is_sound()
    and @state == before.state
    and @bytes.size == before.bytes.size
    and has_counted(before, self, at)
    and every other: Int { other == at or @chunk(other) == before.chunk(other) }
}

// The segment is still sound, one chunk has this size, and the rest of its reach is a gap.
pub spec fn Segment.has_resized(self, before: Segment, at: Int, size: Int) -> Bool {
  (end, limit) = (at + padded(size), at + before.reach(at))
  @is_sound()
    and @state == before.state
    and @bytes.size == before.bytes.size
    and @pins == before.pins
    and @chunk(at).is_resized(before.chunk(at), size)
    and (end == limit or (end < limit and @chunk(end).is_gap_of(limit - end)))
    and every other: Int {
      if at <= other < limit {
        other == at or other == end or @chunk(other) == Chunk {}
      } else {
        @chunk(other) == before.chunk(other)
      }
    }
}

proof fn zeros_mark_nothing(marks: [u64]) {
  require every word in marks { word == 0 }
  claim every at: Int { not is_marked(marks, at) }
}

proof fn boundary_is_aligned(segment: Segment, at: Int) {
  require segment.is_sound() and segment.is_boundary(at)
  claim 0 <= at <= segment.bytes.size < 1 << 32 and at % 16 == 0
}

pub proof fn chunk_is_whole(segment: Segment, at: Int) {
  spec end = at + segment.chunk(at).span()

  require segment.is_sound() and segment.chunk(at).exists()

  claim 0 <= at < end <= segment.bytes.size < 1 << 32 and at % 16 == 0 and end % 16 == 0
  claim segment.is_boundary(end) and segment.state is not :returned
  claim every inside: Int {
    if at < inside < end { segment.chunk(inside) == Chunk {} }
  }
}

// A chunk and the gap after it, if there is one, make a run with no other chunk.
pub proof fn reach_is_whole(segment: Segment, at: Int) {
  spec (end, limit) = (at + segment.chunk(at).span(), at + segment.reach(at))

  require segment.is_sound() and segment.chunk(at).exists()

  claim 0 <= at < end <= limit <= segment.bytes.size < 1 << 32 and at % 16 == 0 and limit % 16 == 0
  claim segment.is_boundary(end) and segment.is_boundary(limit)
  claim every inside: Int {
    if at < inside < limit and inside != end { segment.chunk(inside) == Chunk {} }
  }

  chunk_is_whole(segment, at)
  if segment.chunk(end).exists() { chunk_is_whole(segment, end) }
}

// An occupant's header has a new size, and the rest of its new span is as it was.
proof fn only_the_size_differs(before: Segment, after: Segment, at: Int, size: Int) {
  spec was = before.chunk(at)

  require was.is_occupant() and after.starts.has(at) and u32_at(after.bytes, at) == size
  require 0 <= at and at + 16 + max(size, was.size) <= before.bytes.size
  require identical(after.live_starts, before.live_starts)
  require u32_at(after.bytes, at + 4) == u32_at(before.bytes, at + 4)
  require u64_at(after.bytes, at + 8) == u64_at(before.bytes, at + 8)
  require u64_at(after.bytes, at + 16) == u64_at(before.bytes, at + 16)
  require run_at(after.bytes, at + 16, size) == run_at(before.bytes, at + 16, size)

  claim after.chunk(at).is_resized(was, size)
}

spec fn has_counted(before: Segment, after: Segment, at: Int) -> Bool {
  after.occupied - before.occupied == after.chunk(at).live_bytes() - before.chunk(at).live_bytes()
    and after.pins == before.pins + pins_gained(before, after, at)
}

proof fn recounting(before: Segment, after: Segment, changed: Int, at: Int) {
  spec gained = after.chunk(changed).live_bytes() - before.chunk(changed).live_bytes()

  require after.bytes.size == before.bytes.size and changed < before.bytes.size
  require every other: Int {
    other == changed or after.chunk(other).live_bytes() == before.chunk(other).live_bytes()
  }

  require at >= 0
  decreases before.bytes.size - at

  claim after.live_bytes_from(at)
    == before.live_bytes_from(at) + if at <= changed { gained } else { 0 }

  if at < before.bytes.size { recounting(before, after, changed, at + 1) }
}

proof fn only_live_blocks_count(segment: Segment, from: Int, to: Int) {
  require 0 <= from <= to <= segment.bytes.size
  decreases to - from
  claim segment.live_bytes_from(from) >= segment.live_bytes_from(to)
  claim (segment.live_bytes_from(from) == segment.live_bytes_from(to))
    == every at in from..to { not segment.chunk(at).is_live }

  if from < to { only_live_blocks_count(segment, from + 1, to) }
}

proof fn recounting_pins(before: Segment, after: Segment, changed: Int, at: Int) {
  require after.bytes.size == before.bytes.size and changed < before.bytes.size and at >= 0
  require every other: Int { other == changed or pins_gained(before, after, other) == 0 }
  decreases before.bytes.size - at
  claim after.pins_from(at)
    == before.pins_from(at) + if at <= changed { pins_gained(before, after, changed) } else { 0 }

  if at < before.bytes.size { recounting_pins(before, after, changed, at + 1) }
}

proof fn only_pinned_blocks_count(segment: Segment, from: Int) {
  require from >= 0
  decreases segment.bytes.size - from
  claim (segment.pins_from(from) == 0)
    == every at in from..segment.bytes.size { not segment.chunk(at).is_pinned }

  if from < segment.bytes.size { only_pinned_blocks_count(segment, from + 1) }
}

pub proof fn pins_are_counted(segment: Segment) {
  require segment.is_sound()
  claim (segment.pins == 0) == every at: Offset { not segment.chunk(at).is_pinned }

  // A sound segment's `pins` is the count from its start.
  only_pinned_blocks_count(segment, 0)
}

// The live blocks from a boundary on, and any one dead one, fit in the rest of the segment.
proof fn live_blocks_fit(segment: Segment, from: Int, dead: Int) {
  spec spare = if from <= dead { segment.chunk(dead).span() } else { 0 }

  require segment.is_sound() and segment.is_boundary(from) and from <= segment.bytes.size
  require dead < from or (segment.chunk(dead).exists() and not segment.chunk(dead).is_live)
  decreases segment.bytes.size - from

  claim segment.live_bytes_from(from) + spare <= segment.bytes.size - from

  if from < segment.bytes.size {
    chunk_is_whole(segment, from)
    only_live_blocks_count(segment, from + 1, segment.end_of(from))
    live_blocks_fit(segment, segment.end_of(from), dead)
  }
}

pub proof fn occupied_fits(segment: Segment) {
  require segment.is_sound()
  claim segment.occupied <= segment.bytes.size

  live_blocks_fit(segment, 0, dead: -1)
}

// The two differ only within a run of whole chunks.
spec fn differ_only_in_run(before: Segment, after: Segment, from: Int, to: Int) -> Bool {
  before.chunk(from).exists()
    and from < to
    and before.is_boundary(to)
    and after.state == before.state
    and after.live_starts.size == before.live_starts.size
    and is_same_outside(before.bytes, after.bytes, from, to)
    and (every at: Int {
      from <= at < to or after.starts.has(at) == before.starts.has(at)
    })
    and every at: Int {
      from <= at < to or is_marked(after.live_starts, at) == is_marked(before.live_starts, at)
    }
}

proof fn other_chunk_is_kept(before: Segment, after: Segment, from: Int, to: Int, at: Int) {
  require before.is_sound() and differ_only_in_run(before, after, from, to) and not from <= at < to
  claim after.chunk(at) == before.chunk(at)

  if before.starts.has(at) { chunk_is_whole(before, at) }
}

proof fn other_chunk_looks_back(before: Segment, after: Segment, from: Int, to: Int, at: Int) {
  require before.is_sound() and differ_only_in_run(before, after, from, to) and not from < at <= to
  require before.chunk(at).exists()
    and (before.tag_at(at).follows_gap or before.has_gap_ending_at(at))
  claim after.has_gap_ending_at(at)

  gap = at - u32_at(before.bytes, at - 4)
  chunk_is_whole(before, gap)
}

// A run of chunks has been made into one or two, of which the last starts at `last`.
proof fn recut_run_is_sound(before: Segment, after: Segment, from: Int, last: Int, to: Int) {
  require before.is_sound() and differ_only_in_run(before, after, from, to)
  require from <= last < to and last % 16 == 0
  require after.starts.has(from) and after.starts.has(last)
  require every at: Int {
    if from < at < to and at != last { not after.starts.has(at) }
  }

  require after.end_of(last) == to and (last == from or after.end_of(from) == last)
  require if after.tag_at(from).follows_gap {
    before.tag_at(from).follows_gap or before.has_gap_ending_at(from)
  }

  require last == from or not after.tag_at(last).follows_gap
  require if to < before.bytes.size and before.tag_at(to).follows_gap {
    after.chunk(last).kind == :gap and u32_at(after.bytes, to - 4) == to - last
  }

  require every at: Int {
    if from <= at < to and is_marked(after.live_starts, at) { after.chunk(at).kind == :block }
  }

  require has_counted(before, after, from)
  require every at: Int {
    if from < at < to {
      not before.chunk(at).is_counted() and not after.chunk(at).is_counted()
    }
  }

  claim after.is_sound()
  claim every at: Int { from <= at < to or after.chunk(at) == before.chunk(at) }
  claim every at: Int {
    if from < at < to and at != last { after.chunk(at) == Chunk {} }
  }

  boundary_is_aligned(before, from)
  prove every at: Int {
    if not from <= at < to { after.chunk(at) == before.chunk(at) }
  } by {
    other_chunk_is_kept(before, after, from, to, at)
  }

  recounting(before, after, from, 0)
  recounting_pins(before, after, from, 0)
  prove after.is_tiled() by { recut_run_is_tiled(before, after, from, last, to) }
  prove every at: Int { after.can_look_back_from(at) } by {
    if after.chunk(at).exists() and after.tag_at(at).follows_gap {
      chunk_is_whole(before, at)
      if at != to { other_chunk_looks_back(before, after, from, to, at) }
    }
  }
}

proof fn recut_run_is_tiled(before: Segment, after: Segment, from: Int, last: Int, to: Int) {
  require before.is_sound() and after.bytes.size == before.bytes.size
  require before.chunk(from).exists() and before.is_boundary(to)
  require from <= last < to and last % 16 == 0
  require every at: Int { from <= at < to or after.chunk(at) == before.chunk(at) }
  require every at: Int {
    if from < at < to and at != last { after.chunk(at) == Chunk {} }
  }

  require after.chunk(from).exists() and after.chunk(last).exists()
  require after.end_of(last) == to and (last == from or after.end_of(from) == last)
  claim after.is_tiled()

  boundary_is_aligned(before, from)
  boundary_is_aligned(before, to)
  prove every at: Int {
    if after.chunk(at).exists() { after.is_whole_at(at) }
  } by {
    if not from <= at < to { chunk_is_whole(before, at) }
  }
}

// One chunk has been edited, but keeps its size, and stays a gap or an occupant.
proof fn edit_stays_in_chunk(before: Segment, after: Segment, at: Int) {
  spec (was, now, end) = (before.chunk(at), after.chunk(at), before.end_of(at))

  require before.is_sound() and differ_only_in_run(before, after, at, end)
  require identical(after.starts, before.starts)
  require now.size == was.size and (now.kind == :gap) == (was.kind == :gap)
  require if was.kind == :gap {
    u32_at(after.bytes, end - 4) == u32_at(before.bytes, end - 4)
  }

  require if after.tag_at(at).follows_gap {
    before.tag_at(at).follows_gap or before.has_gap_ending_at(at)
  }

  require every other: Int {
    if is_marked(after.live_starts, other) {
      if other == at { now.kind == :block } else { is_marked(before.live_starts, other) }
    }
  }

  require has_counted(before, after, at)

  claim after.differs_only_at(before, at)

  chunk_is_whole(before, at)
  if end < before.bytes.size and before.tag_at(end).follows_gap {
    prove before.can_look_back_from(end)
    gap = end - u32_at(before.bytes, end - 4)
    chunk_is_whole(before, gap)
  }

  recut_run_is_sound(before, after, at, at, end)
}
