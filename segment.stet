// The layout of one segment. Its bytes are tiled by chunks, each a multiple of 16 bytes long. That
// length is the chunk's span, and includes this header:
//
//   0   size    u32   a block's size as it was asked for, or a gap's span
//   4   tag     u32   the kind in bits 0 and 1, "follows a gap" in bit 2, and then the label
//   8   stamp   u64   a block's serial number, except during a drain (see reservations.stet)
//
// The kind's two bits have a fourth value, which stands for a block that's pinned.
//
// A gap repeats its span in its last four bytes, so that the next chunk can find its start. Two
// gaps are never neighbors.
//
// The claims are in terms of `chunk` and `is_sound`, from proofs/segment.stet. In this module
// and those above it, a function with a `proved require` is `internal`. If it were `pub`, every
// program that imports the package would have to repeat all the proofs.
part proofs/segment

import ./words { get32, get64, is_same_outside, put32, put64, run_at, u32_at, u64_at }

pub const granule = 16
pub const header_size = 16

// The shortest chunk that has room for a reservation's or a gap's links. A shorter gap can be left
// over from a split, and is of no use until it merges with a neighbor.
pub const min_span = 32

const kind_mask: u32 = 3
const pinned_block: u32 = 3
const follows_gap_bit: u32 = 4
const label_shift = 3

// A place or a length in a segment. The limits on these types come from the header's fields.
pub type Offset = Int where 0 <= it < 1 << 32
pub type LabelIndex = u32 where it < 1 << 29

pub type Kind = gap | block | reserved

const kinds_by_bits: [Kind; 4] = [:gap, :block, :reserved, :block]

// Where a gap keeps each of its links (see gaps.stet). Only a gap in a tree has the last two.
pub table Link | at: Int {
  next         | 8
  previous     | 16
  low          | 24
  high         | 32
}

// Only an open segment takes new chunks, and has its gaps in a pool. A segment is closed while it
// waits for its drain to start, or while its gaps change pools, and never between calls. A returned
// segment has no bytes. It only keeps a place in the region's list.
pub type State = open | closed | draining | returned

pub type Segment {
  pub bytes: List<u8>,
  pub state: State = :open,

  // Has a bit for each granule, which is set where a live block starts. Without it, a stale handle
  // could take somebody's data for a header.
  live_starts: List<u64>,

  // The sum of the live blocks' spans.
  pub readonly occupied: Offset = 0,

  // How many of the blocks are pinned.
  pub readonly pins: Offset = 0,

  // Where the chunks start.
  starts: ProofOnly<SpecSet<Int>>,
}

// The span of a chunk that holds a block of this size.
internal inline fn span_for(size: Offset) -> Int {
  claim result >= size + header_size and result >= min_span and result % granule == 0
  claim result == padded(size)

  max((size + header_size + granule - 1) & ~(granule - 1), min_span)
}

// Makes a segment that's one gap.
internal fn Segment.new(take bytes: List<u8>) -> Segment {
  require min_span <= bytes.size < 1 << 32, bytes.size % granule == 0
  claim result.is_sound() and result.state is :open and result.chunk(0).is_gap_of(bytes.size)
  claim every at: Int { at == 0 or result.chunk(at) == Chunk {} }
  claim result.bytes.size == bytes.size and result.occupied == 0

  live_starts = List.filled(bytes.size.ceil_div(64 * granule), u64(0))
  var segment = Segment { bytes, live_starts, starts: proof_only(SpecSet<Int>().with_key(0)) }
  segment.write_gap(0, segment.bytes.size)
  proof zeros_mark_nothing(segment.live_starts)
  proof only_live_blocks_count(segment, 0, segment.bytes.size)
  proof only_pinned_blocks_count(segment, 0)
  segment
}

// Gives up the memory of a segment that has been emptied.
internal fn Segment.surrender(edit self) -> List<u8> {
  // Returning live bytes is the worst that the heap could do, so all three records of them have to
  // agree that there are none.
  require @occupied == 0
  require @live_starts.all(word => word == 0)
  require @kind(0) is :gap and @size(0) == @bytes.size
  proved require @is_sound()
  claim @is_sound() and @state is :returned
  claim every at: Int {
    @chunk(at) == Chunk {} and not (old self).chunk(at).is_occupant()
  }

  @state = :returned
  @live_starts = []
  @starts = proof_only(SpecSet<Int>())
  @bytes.take()
}

internal inline fn Segment.set_state(edit self, state: State) {
  proved require @is_sound() and @state is not :returned and state is not :returned
  claim @is_sound() and @state == state and @pins == old @pins
  claim every at: Int { @chunk(at) == (old self).chunk(at) }

  @state = state
}

internal fn Segment.is_emptied(self) -> Bool {
  claim if @is_sound() {
    result == (@state is :draining and every at: Offset { not @chunk(at).is_live })
  }

  proof only_live_blocks_count(self, 0, @bytes.size)
  @state is :draining and @occupied == 0
}

internal inline fn Segment.has_pins(self) -> Bool { @pins > 0 }

inline fn Segment.tag(self, at: Offset) -> u32 { get32(@bytes, at + 4) }
inline fn Segment.set_tag(edit self, at: Offset, tag: u32) { put32(edit @bytes, at + 4, tag) }

inline fn new_tag(kind: Kind, label: LabelIndex) -> u32 {
  claim fields_of(result) == Tag { kind, follows_gap: false, label }

  (label << label_shift) | u32(Int(kind))
}

inline fn with_kind(tag: u32, kind: Kind) -> u32 {
  claim fields_of(result) == Tag { ..fields_of(tag), kind, is_pinned: false }

  (tag & ~kind_mask) | u32(Int(kind))
}

inline fn with_pin(tag: u32, is_pinned: Bool) -> u32 {
  claim fields_of(result) == Tag { ..fields_of(tag), kind: :block, is_pinned }

  if is_pinned { tag | pinned_block } else { with_kind(tag, :block) }
}

inline fn with_follows_gap(tag: u32, follows_gap: Bool) -> u32 {
  claim fields_of(result) == Tag { ..fields_of(tag), follows_gap }

  if follows_gap { tag | follows_gap_bit } else { tag & ~follows_gap_bit }
}

internal inline fn Segment.size(self, at: Offset) -> Offset {
  claim if @chunk(at).exists() { result == @chunk(at).size }

  get32(@bytes, at)
}

internal inline fn Segment.label(self, at: Offset) -> LabelIndex {
  claim if @chunk(at).is_occupant() { result == @chunk(at).label }

  @tag(at) >> label_shift
}

internal inline fn Segment.kind(self, at: Offset) -> Kind {
  claim if @chunk(at).exists() { @chunk(at).kind == result }

  kinds_by_bits[@tag(at) & kind_mask]
}

internal inline fn Segment.is_pinned(self, at: Offset) -> Bool {
  claim if @chunk(at).exists() { result == @chunk(at).is_pinned }

  (@tag(at) & kind_mask) == pinned_block
}

internal inline fn Segment.set_pinned(edit self, at: Offset, is_pinned: Bool) {
  proved require @is_sound() and @chunk(at).kind == :block and @chunk(at).is_pinned != is_pinned
  claim @differs_only_at(old self, at) and @chunk(at) == (old self).chunk(at).with_pin(is_pinned)

  proof chunk_is_whole(self, at)
  @set_tag(at, with_pin(@tag(at), is_pinned))
  @pins += if is_pinned { 1 } else { -1 }
  proof edit_stays_in_chunk(old self, self, at)
}

internal inline fn Segment.stamp(self, at: Offset) -> u64 {
  claim if @chunk(at).is_occupant() { result == @chunk(at).stamp }

  get64(@bytes, at + 8)
}

internal inline fn Segment.set_stamp(edit self, at: Offset, stamp: u64) {
  proved require @is_sound() and @chunk(at).is_occupant()
  claim never panics
  claim @differs_only_at(old self, at) and @chunk(at) == Chunk { ..(old self).chunk(at), stamp }

  proof chunk_is_whole(self, at)
  put64(edit @bytes, at + 8, stamp)
  proof edit_stays_in_chunk(old self, self, at)
}

// What a reserved chunk keeps after its header, to say whose it is.
internal inline fn Segment.guest(self, at: Offset) -> u64 {
  claim if @chunk(at).kind == :reserved { result == @chunk(at).guest }

  get64(@bytes, at + header_size)
}

internal inline fn Segment.set_guest(edit self, at: Offset, guest: u64) {
  proved require @is_sound() and @chunk(at).kind == :reserved
  claim @differs_only_at(old self, at) and @chunk(at) == Chunk { ..(old self).chunk(at), guest }

  put64(edit @bytes, at + header_size, guest)
  proof edit_stays_in_chunk(old self, self, at)
}

internal inline fn Segment.link(self, at: Offset, which: Link) -> u64 {
  claim if @chunk(at).has_link(which) { result == @chunk(at).link(which) }

  get64(@bytes, at + which.at)
}

internal inline fn Segment.set_link(edit self, at: Offset, which: Link, to: u64) {
  proved require @is_sound() and @chunk(at).has_link(which)
  claim @differs_only_at(old self, at) and @chunk(at) == (old self).chunk(at).with_link(which, to)

  put64(edit @bytes, at + which.at, to)
  proof edit_stays_in_chunk(old self, self, at)
}

internal inline fn Segment.payload(self, at: Offset) -> edit [u8] {
  @bytes[at + header_size..at + header_size + @size(at)]
}

// Overwrites part of a block. `from` counts from the start of its contents.
internal inline fn Segment.write(edit self, at: Offset, from: Int, contents: [u8]) {
  proved require @is_sound() and @chunk(at).kind == :block
  proved require 0 <= from <= @chunk(at).contents.size - contents.size
  claim never panics
  claim @differs_only_at(old self, at)
  claim @chunk(at) == (old self).chunk(at).with_written(from, contents)

  proof chunk_is_whole(self, at)
  start = at + header_size + from
  @bytes[start..start + contents.size].copy_from(contents)
  proof words.same_bytes_read_the_same(old @bytes, @bytes, start, start + contents.size)
  proof edit_stays_in_chunk(old self, self, at)
}

// Turns a reserved chunk into a block that has these bytes.
internal inline fn Segment.fill(edit self, at: Offset, contents: [u8]) {
  proved require contents.size == @chunk(at).size
  proved require @is_sound() and @chunk(at).kind == :reserved
  claim never panics
  claim @differs_only_at(old self, at)
  claim @chunk(at) == Chunk { ..(old self).chunk(at), kind: :block, guest: 0, contents }

  @payload(at).copy_from(contents)
  proof words.same_bytes_read_the_same(
    old @bytes,
    @bytes,
    at + header_size,
    at + header_size + contents.size,
  )
  prove run_at(@bytes, at + header_size, contents.size) == contents
  @set_tag(at, with_kind(@tag(at), :block))
  proof edit_stays_in_chunk(old self, self, at)
}

internal inline fn Segment.span(self, at: Offset) -> Offset {
  claim if @chunk(at).exists() { result == @chunk(at).span() }

  if @kind(at) is :gap { @size(at) } else { span_for(@size(at)) }
}

// Returns where each chunk starts, in order.
internal fn Segment.chunks(self) -> List<Offset> {
  proved require @is_sound()
  claim every at: Offset { result.has(at) == @chunk(at).exists() }
  claim result.all_distinct(at => at)

  @chunks_where(_ => true)
}

// The same for just the chunks that are wanted.
internal fn Segment.chunks_where(self, is_wanted: pure fn(Offset) -> Bool) -> List<Offset> {
  proved require @is_sound()
  claim every at: Offset { result.has(at) == (@chunk(at).exists() and is_wanted(at)) }
  claim result.all_distinct(at => at)

  var starts = List<Offset>(), at = 0
  while at < @bytes.size {
    invariant @is_boundary(at) and starts.all_distinct(start => start)
    invariant every start: Offset {
      starts.has(start) == (start < at and @chunk(start).exists() and is_wanted(start))
    }

    if is_wanted(at) { starts.push(at) }
    at += @span(at)
  }

  starts
}

internal fn Segment.count_occupants(self) -> Int {
  var count = 0, at = 0
  while at < @bytes.size {
    if @kind(at) is not :gap { count += 1 }
    at += @span(at)
  }

  count
}

// Turns the front of a gap into a chunk, and returns the span of the gap that's left after it.
internal inline fn Segment.carve(
  edit self,
  at: Offset,
  size: Offset,
  kind: Kind,
  label: LabelIndex,
) -> Offset {
  proved require @is_sound() and @chunk(at).kind == :gap and kind is not :gap
  claim @is_sound() and @state == old @state and @pins == old @pins
  claim result == (old self).chunk(at).size - padded(size)
  claim @chunk(at).is_new(kind, size, label)
  claim every other: Int {
    if result > 0 and other == at + padded(size) {
      @chunk(other).is_gap_of(result) and not (old self).chunk(other).exists()
    } else {
      other == at or @chunk(other) == (old self).chunk(other)
    }
  }

  span = span_for(size)
  rest: Offset = @size(at) - span
  end = at + span
  proof chunk_is_whole(self, at)
  if rest == 0 and end < @bytes.size { @set_follows_gap(end, false) }

  spec whole = self
  put32(edit @bytes, at, u32(size))
  @set_tag(at, new_tag(kind, label))
  if rest > 0 {
    @write_gap(end, rest)
    @starts = proof_only(@starts.with_key(end))
  }

  proof recut_run_is_sound(whole, self, at, if rest > 0 { end } else { at }, end + rest)
  rest
}

// The span of the gap that ends where this chunk starts, or 0 if there's none.
internal inline fn Segment.gap_before(self, at: Offset) -> Offset {
  proved require @is_sound() and @chunk(at).exists()
  claim never panics
  claim result == 0 or @chunk(at - result).is_gap_of(result)

  prove @can_look_back_from(at)
  if (@tag(at) & follows_gap_bit) != 0 { get32(@bytes, at - 4) } else { 0 }
}

// The span of the gap that starts where a chunk ends, or 0 if there's none.
internal inline fn Segment.gap_after(self, end: Offset) -> Offset {
  proved require @is_sound() and @is_boundary(end)
  claim never panics
  claim result == 0 or @chunk(end).is_gap_of(result)
  claim if @chunk(end).kind == :gap { result > 0 }

  proof if end < @bytes.size { chunk_is_whole(self, end) }
  if end < @bytes.size and (@tag(end) & kind_mask) == Int(Kind.gap) { @size(end) } else { 0 }
}

// Gives a block or a reserved chunk another size, which has to fit in its own span and the gap
// after it. Returns the span of the gap that's then left after it.
internal fn Segment.resize(edit self, at: Offset, size: Offset) -> Offset {
  proved require @is_sound() and @chunk(at).is_occupant()
  claim @has_resized(old self, at, size) and result == (old self).reach(at) - padded(size)

  proof reach_is_whole(self, at)
  old_end = at + span_for(@size(at))
  limit = old_end + @gap_after(old_end)
  prove limit == at + @reach(at)
  end = at + span_for(size)
  rest: Offset = limit - end
  if rest == 0 and limit < @bytes.size { @set_follows_gap(limit, false) }

  spec whole = self
  if @is_live(at) { @occupied += end - old_end }
  put32(edit @bytes, at, u32(size))
  @starts = proof_only(@starts.filter(start => start <= at or start >= limit))
  if rest > 0 {
    @write_gap(end, rest)
    @starts = proof_only(@starts.with_key(end))
  }

  proof only_the_size_differs(whole, self, at, size)
  proof recut_run_is_sound(whole, self, at, if rest > 0 { end } else { at }, limit)
  if rest > 0 and limit < @bytes.size { @set_follows_gap(limit, true) }
  rest
}

// Turns a run of chunks into one gap. The run has to include any gap on either side.
internal inline fn Segment.clear(edit self, at: Offset, span: Offset) {
  proved require @is_sound() and @chunk(at).exists() and span > 0 and @is_boundary(at + span)
  proved require every inside in at..at + span { not @chunk(inside).is_counted() }
  claim never panics
  claim @is_sound() and @state == old @state and @pins == old @pins and @chunk(at).is_gap_of(span)
  claim every other: Int {
    other == at
      or @chunk(other) == if at < other < at + span { Chunk {} } else { (old self).chunk(other) }
  }

  end = at + span
  proof {
    boundary_is_aligned(self, at)
    boundary_is_aligned(self, end)
  }

  @write_gap(at, span)
  @starts = proof_only(@starts.filter(start => start <= at or start >= end))
  proof recut_run_is_sound(old self, self, at, at, end)
  if end < @bytes.size { @set_follows_gap(end, true) }
}

inline fn Segment.set_follows_gap(edit self, at: Offset, follows_gap: Bool) {
  proved require @is_sound() and @chunk(at).exists()
  proved require if follows_gap { @has_gap_ending_at(at) }
  claim never panics
  claim @differs_only_at(old self, at) and @chunk(at) == (old self).chunk(at)
  claim @tag_at(at).follows_gap == follows_gap and @bytes.size == old @bytes.size

  proof chunk_is_whole(self, at)
  @set_tag(at, with_follows_gap(@tag(at), follows_gap))
  proof edit_stays_in_chunk(old self, self, at)
}

inline fn Segment.write_gap(edit self, at: Offset, span: Offset) {
  put32(edit @bytes, at, u32(span))
  @set_tag(at, new_tag(:gap, 0))
  put32(edit @bytes, at + span - 4, u32(span))
}

internal inline fn Segment.is_live(self, at: Offset) -> Bool {
  claim if @is_sound() and at % granule == 0 { result == @chunk(at).is_live }

  @live_starts.get(start_word(at)) is some(word) and (word & start_bit(at)) != 0
}

internal inline fn Segment.mark_live(edit self, at: Offset) {
  proved require @is_sound() and @chunk(at).kind == :block and not @chunk(at).is_live
  claim never panics
  claim @differs_only_at(old self, at)
    and @chunk(at) == Chunk { ..(old self).chunk(at), is_live: true }

  proof chunk_is_whole(self, at)
  proof live_blocks_fit(self, 0, at)
  set_mark(edit @live_starts, at, true)
  @occupied += span_for(@size(at))
  proof edit_stays_in_chunk(old self, self, at)
}

internal inline fn Segment.mark_dead(edit self, at: Offset) {
  proved require @is_sound() and @chunk(at).is_live
  claim never panics
  claim @differs_only_at(old self, at)
    and @chunk(at) == Chunk { ..(old self).chunk(at), is_live: false }

  proof chunk_is_whole(self, at)
  proof only_live_blocks_count(self, 0, at)
  set_mark(edit @live_starts, at, false)
  @occupied -= span_for(@size(at))
  proof edit_stays_in_chunk(old self, self, at)
}

inline fn set_mark(edit marks: List<u64>, at: Offset, is_set: Bool) {
  proved require at % granule == 0
  claim every other: Int {
    is_marked(marks, other) == if other == at { is_set } else { is_marked(old marks, other) }
  }

  if is_set {
    marks[start_word(at)] |= start_bit(at)
  } else {
    marks[start_word(at)] &= ~start_bit(at)
  }
}

inline fn start_word(at: Offset) -> Int { at / granule / 64 }
inline fn start_bit(at: Offset) -> u64 { u64(1) << (at / granule % 64) }
