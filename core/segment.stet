// The layout of one segment. Its bytes are tiled by chunks, each a multiple of 16 bytes long. That
// length is the chunk's span, and includes this header:
//
//   0   size    u32   a block's size as it was asked for, or a gap's span
//   4   tag     u32   the kind in bits 0 and 1, "follows a gap" in bit 2, and then the label
//   8   stamp   u64   a block's serial number, except during a drain (see reservations.stet)
//
// A gap repeats its span in its last four bytes, so that the next chunk can find its start. Two
// gaps are never neighbors.

pub const granule = 16
pub const header_size = 16

// The shortest chunk that has room for a reservation's or a gap's links. A shorter gap can be left
// over from a split, and is of no use until it merges with a neighbor.
pub const min_span = 32

const kind_mask: u32 = 3
const follows_gap_bit: u32 = 4
const label_shift = 3

// A place or a length in a segment. The limits on these types come from the header's fields.
pub type Offset = Int where 0 <= it < 1 << 32
pub type LabelIndex = u32 where it < 1 << 29

pub type Kind = gap | block | reserved

// A closed segment takes no new chunks, and is waiting its turn to drain. None is left closed
// between calls. A returned segment has no bytes. It only keeps a place in the region's list.
pub type State = open | closed | draining | returned

pub type Segment {
  pub bytes: List<u8>,
  pub state: State = :open,

  // Has a bit for each granule, which is set where a live block starts. Without it, a stale handle
  // could take somebody's data for a header.
  live_starts: List<u64>,

  // The sum of the live blocks' spans.
  pub readonly occupied: Offset = 0,
}

// The span of a chunk that holds a block of this size.
pub inline fn span_for(size: Offset) -> Int {
  claim result >= size + header_size and result >= min_span and result % granule == 0

  max((size + header_size + granule - 1) & ~(granule - 1), min_span)
}

// Makes a segment that's one gap.
pub fn Segment.new(take bytes: List<u8>) -> Segment {
  require min_span <= bytes.size < 1 << 32, bytes.size % granule == 0

  live_starts = List.filled(bytes.size.ceil_div(64 * granule), u64(0))
  var segment = Segment { bytes, live_starts }
  segment.write_gap(0, segment.bytes.size)
  segment
}

// Gives up the memory of a segment that has been emptied.
pub fn Segment.surrender(edit self) -> List<u8> {
  // Returning live bytes is the worst that the heap could do, so all three records of them have to
  // agree that there are none.
  require @occupied == 0
  require @live_starts.all(word => word == 0)
  require @kind(0) is :gap and @size(0) == @bytes.size

  @state = :returned
  @live_starts = []
  @bytes.take()
}

pub fn Segment.is_emptied(self) -> Bool { @state is :draining and @occupied == 0 }

inline fn Segment.tag(self, at: Offset) -> u32 { @bytes.load_le32(at + 4) }
inline fn Segment.set_tag(edit self, at: Offset, tag: u32) { @bytes.store_le32(at + 4, tag) }

pub inline fn Segment.size(self, at: Offset) -> Offset { @bytes.load_le32(at) }
pub inline fn Segment.label(self, at: Offset) -> LabelIndex { @tag(at) >> label_shift }
pub inline fn Segment.kind(self, at: Offset) -> Kind { Kind.all[@tag(at) & kind_mask] }

pub inline fn Segment.set_kind(edit self, at: Offset, kind: Kind) {
  @set_tag(at, (@tag(at) & ~kind_mask) | u32(Int(kind)))
}

pub inline fn Segment.stamp(self, at: Offset) -> u64 { @bytes.load_le64(at + 8) }

pub inline fn Segment.set_stamp(edit self, at: Offset, stamp: u64) {
  @bytes.store_le64(at + 8, stamp)
}

pub inline fn Segment.payload(self, at: Offset) -> edit [u8] {
  @bytes[at + header_size..at + header_size + @size(at)]
}

pub inline fn Segment.span(self, at: Offset) -> Offset {
  if @kind(at) is :gap { @size(at) } else { span_for(@size(at)) }
}

// Returns where each chunk starts, in order.
pub fn Segment.chunks(self) -> List<Offset> {
  var starts = List<Offset>(), at = 0
  while at < @bytes.size {
    starts.push(at)
    at += @span(at)
  }

  starts
}

// Turns the front of a gap into a chunk, and returns the span of the gap that's left after it.
pub inline fn Segment.carve(
  edit self,
  at: Offset,
  size: Offset,
  kind: Kind,
  label: LabelIndex,
) -> Offset {
  span = span_for(size)
  rest: Offset = @size(at) - span
  @bytes.store_le32(at, u32(size))
  @set_tag(at, (label << label_shift) | u32(Int(kind)))

  end = at + span
  if rest > 0 {
    @write_gap(end, rest)
  } else if end < @bytes.size {
    @set_tag(end, @tag(end) & ~follows_gap_bit)
  }

  rest
}

// The span of the gap that ends where this chunk starts, or 0 if there's none.
pub inline fn Segment.gap_before(self, at: Offset) -> Offset {
  if (@tag(at) & follows_gap_bit) != 0 { @bytes.load_le32(at - 4) } else { 0 }
}

// The span of the gap that starts where a chunk ends, or 0 if there's none.
pub inline fn Segment.gap_after(self, end: Offset) -> Offset {
  if end < @bytes.size and @kind(end) is :gap { @size(end) } else { 0 }
}

// Turns a run of chunks into one gap. The run has to include any gap on either side.
pub inline fn Segment.clear(edit self, at: Offset, span: Offset) {
  @write_gap(at, span)
  end = at + span
  if end < @bytes.size { @set_tag(end, @tag(end) | follows_gap_bit) }
}

inline fn Segment.write_gap(edit self, at: Offset, span: Offset) {
  @bytes.store_le32(at, u32(span))
  @set_tag(at, u32(Int(Kind.gap)))
  @bytes.store_le32(at + span - 4, u32(span))
}

pub inline fn Segment.is_live(self, at: Offset) -> Bool {
  @live_starts.get(start_word(at)) is some(word) and (word & start_bit(at)) != 0
}

pub inline fn Segment.mark_live(edit self, at: Offset) {
  @live_starts[start_word(at)] |= start_bit(at)
  @occupied += span_for(@size(at))
}

pub inline fn Segment.mark_dead(edit self, at: Offset) {
  @live_starts[start_word(at)] &= ~start_bit(at)
  @occupied -= span_for(@size(at))
}

inline fn start_word(at: Offset) -> Int { at / granule / 64 }
inline fn start_bit(at: Offset) -> u64 { u64(1) << (at / granule % 64) }
