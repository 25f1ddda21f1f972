// A heap that can give memory back. Its host lends it segments of one size, and it cuts them into
// blocks. To empty a segment, the heap reserves space elsewhere for each block in it, and then
// waits for their owners to move them. A block that can't move is pinned, and its segment then
// stays open.

pub module

part meaning

import ./address { Address }
import ./pools { Search }
import ./region { Region }
import ./reservations
import ./segment {
  Chunk, LabelIndex, Offset, Segment, State, granule, header_size, min_span, padded,
}
import ./shrinking

// A block's header has 32 bits for a size, which sets the upper limit.
pub type SegmentSize = Int where min_span <= it < 1 << 32 and it % granule == 0

// Handles, labels and segment ids carry the id of the heap that made them, and a heap with another
// id refuses them. Heaps that have the same id can't be told apart.
pub type HeapId = u16

// A handle to a block. It's stale, for good, once the block has been freed or replaced.
pub type Block { address: Address, serial: u64, heap: HeapId }
  claim @address.offset() % granule == 0

// Stands for a name that says, in a report, whose a block is.
pub type Label { index: LabelIndex, heap: HeapId }

// Segments are numbered from 0 as they're added, and a number is never used again.
pub type SegmentId { pub readonly number: Int, index: u32, heap: HeapId }

Block is Equal
Label is Equal
SegmentId is Equal

SegmentId is Shown {
  fn text(self) -> Text { "segment {@number}" }
}

// Which gap a new block gets, of those in open segments.
pub type Placement =
  // The shortest that fits in an unpinned segment, or else in a pinned one.
  | ordinary
  // The shortest that fits in an unpinned segment, and no other. The block is then an ordinary one.
  | kept_apart
  // The shortest that fits in a pinned segment, or else the longest in an unpinned one, so that
  // later pinned blocks can join it. The block is pinned from the start.
  | pinned

// Whether the heap will reach a target once its draining segments have been returned. If not, it
// says by how many bytes the heap will still be too large.
pub type Outlook = on_target | over_by(Size)

// Every draining segment is in one of these lists. Both are in order of number.
pub data Progress { emptied: List<SegmentId>, held_open: List<HeldOpen> }

// The holders are in order of label.
pub data HeldOpen { segment: SegmentId, holders: List<Holder> }

// The holders count only the pinned blocks, and are in order of label.
pub data PinnedSegment { segment: SegmentId, holders: List<Holder> }

// The blocks with one label in one segment. Their bytes don't include headers or padding.
pub data Holder { label: Text, blocks: Size, bytes: Size }

// A segment that's the host's again. The memory is the very list that was lent, and isn't wiped.
pub data Returned { segment: SegmentId, memory: List<u8> }

// Why a block can't be made, or resized.
pub type AllocateError = too_large | no_room

pub type DrainError = no_room | unknown_segment | pinned
pub data StaleBlock {}
pub data OutsideBlock {}
pub data ShouldMove {}

AllocateError is Shown {
  fn text(self) -> Text {
    match self {
      :too_large => "the block and its header are larger than the heap's segment_size"
      :no_room => "there's no room for a block of that size where it would have to go"
    }
  }
}

DrainError is Shown {
  fn text(self) -> Text {
    match self {
      :no_room => "no space was found in other segments for the segment's blocks"
      :unknown_segment => "the segment isn't in this heap"
      :pinned => "the segment holds a pinned block"
    }
  }
}

StaleBlock is Shown {
  fn text(self) -> Text { "the block has been freed or replaced, or is another heap's" }
}

OutsideBlock is Shown {
  fn text(self) -> Text { "the write doesn't lie within the block" }
}

ShouldMove is Shown {
  fn text(self) -> Text { "the block is in a draining segment, so it can't be pinned" }
}

// It's unique, so that the host's memory can't be copied by accident.
pub unique type EbbHeap {
  pub readonly segment_size: SegmentSize,
  pub readonly id: HeapId,
  region: Region,
  segment_numbers: List<Int> = [],  // By the segment's index in the region.
  segments_added: Int = 0,
  label_names: List<Text> = [],
  labels: Map<Text, LabelIndex> = Map(),
  next_serial: u64 = 0,
}
  // The segments, the pools of gaps and the reservations agree, whatever owners write in their
  // blocks.
  claim is_sound(@region, @next_serial, @segment_numbers.size, @segment_size)
  // No block moves or changes unless its owner asks. The exceptions claim that of all the others.
  claim every pub method except [allocate, free, relocate, resize, write] {
    every block: Block { @keeps(old self, block) }
  }
  // A freed or replaced handle stays stale. Having no exceptions, this also refuses any method that
  // lends part of the heap to edit, whose callers would each have to prove `is_sound` again.
  claim every pub method {
    every handle: Block {
      if (old self).has_expired(handle) { @has_expired(handle) }
    }
  }
  // Advice to move stands, and so does the space for it, until the drain is canceled.
  claim every pub method except [cancel_drain] {
    every handle: Block {
      if (old self).is_holding_open(handle) { @is_holding_open(handle) or @has_expired(handle) }
    }
  }
  // No pin comes or goes unless its owner asks. The exceptions claim that of all the other blocks.
  claim every pub method except [allocate, free, pin, unpin] {
    every block: Block { @has_pinned(block) == (old self).has_pinned(block) }
  }
  claim every pub method { @id == old @id }

// Makes a heap that has no segments yet. If you keep several, give each its own id.
pub fn EbbHeap.new(segment_size: SegmentSize, id: HeapId = 0) -> EbbHeap {
  claim result.id == id
  claim every block: Block { not result.has(block) }

  EbbHeap { segment_size, id, region: Region.new() }
}

// Lends the heap a segment. The memory may hold anything, and isn't copied.
pub fn EbbHeap.add_segment(edit self, take memory: List<u8>) -> ignorable SegmentId {
  require memory.size == @segment_size
  claim @has_segment(result)

  index = @region.add(take memory)
  proof reservations.empty_segment_doesnt_matter(old @region, @region, index)
  @segment_numbers.grow_to(@region.segments.size, 0)
  @segment_numbers[index] = @segments_added
  @segments_added += 1
  @id_of(index)
}

fn EbbHeap.id_of(self, index: u32) -> SegmentId {
  SegmentId { number: @segment_numbers[index], index, heap: @id }
}

// Returns the label for a name. Names are kept as long as the heap is, so name an owner or a kind
// of block, and not each block.
pub fn EbbHeap.label(edit self, name: Str) -> Label {
  claim result.heap == @id

  if @labels.get(name) is some(known) { return Label { index: known, heap: @id } }

  label = Label { index: u32(@label_names.size), heap: @id }
  @label_names.push(name)
  @labels[name] = label.index
  label
}

pub fn EbbHeap.max_block_size(self) -> Size { @segment_size - header_size }

// Makes a block in the gap that `placement` chooses. Its bytes are whatever was there before.
pub fn EbbHeap.allocate(
  edit self,
  size: Size,
  label: Label,
  placement: Placement = :ordinary,
) -> Block fails AllocateError {
  claim if succeeds { @has(result) and not (old self).has(result) }
  claim if succeeds {
    @bytes(result).size == size and @record(result).label == label.index
  }

  claim if succeeds { @state_of(@segment_of(result)) is :open }
  claim if succeeds {
    every other: Block { other == result or @keeps(old self, other) }
  }

  claim if succeeds {
    @is_pinned(result) == (placement is :pinned) and @has_same_pins_except(old self, result)
  }

  claim if succeeds and placement is :kept_apart { not @has_pinned_block_in(@segment_of(result)) }
  claim label.heap == @id
  claim (fails :too_large) == (size + 16 > @segment_size)
  claim if fails { identical(self, old self) }
  claim never allocates

  // This isn't a `require`, since a caller may have to prove those, and can't see these fields.
  if label.heap != @id or label.index >= @label_names.size {
    panic("the label was made by another heap")
  }

  if size > @max_block_size() { fail :too_large }
  address = reservations.add_block(
    edit @region,
    size,
    label.index,
    @next_serial,
    search_for(placement),
  ) else fail :no_room
  if placement is :pinned { _ = reservations.set_pinned(edit @region, address, true) }
  proof region.occupant_is_aligned(@region, address)
  proof region.payload_is_contents(@region, address)
  hand_out(edit @next_serial, address, @id)
}

table search_for(placement: Placement) -> Search {
  :ordinary   => :unpinned_first
  :kept_apart => :unpinned_only
  :pinned     => :pinned_first
}

// Makes the handle for a block that has just been given the next serial number. It panics when
// those run out, after 2^64 blocks.
inline fn hand_out(edit next_serial: u64, address: Address, heap: HeapId) -> Block {
  proved require address.offset() % granule == 0

  next_serial += 1
  Block { address, serial: next_serial - 1, heap }
}

pub fn EbbHeap.free(edit self, block: Block) fails StaleBlock {
  claim if succeeds { @has_expired(block) }
  claim every other: Block { other == block or @keeps(old self, other) }
  claim @has_same_pins_except(old self, block)
  claim fails == not (old self).has(block)
  claim if fails { identical(self, old self) }
  claim never allocates

  if not @has(block) { fail StaleBlock {} }
  reservations.remove_block(edit @region, block.address)
}

// Changes a block's size where it is. It grows into its own padding and then into the gap that
// directly follows it, and the added bytes are whatever was there before. A block that should move
// can grow only if space for its new size can be reserved too.
pub fn EbbHeap.resize(edit self, block: Block, size: Size) fails StaleBlock | AllocateError {
  spec was = (old self).record(block)
  spec fits = (old self).has(block) and padded(size) <= (old @region).reach(block.address)

  claim (fails StaleBlock) == not (old self).has(block)
  claim (fails :too_large) == ((old self).has(block) and size + 16 > @segment_size)
  claim if (old self).has(block) and padded(size) <= was.span() { succeeds }
  claim if fails :no_room { not fits or (old self).is_holding_open(block) }
  claim if succeeds {
    fits and @record(block).is_resized(was, size) and @bytes(block).size == size
  }

  claim every other: Block { other == block or @keeps(old self, other) }
  claim every handle: Block { @has_expired(handle) == (old self).has_expired(handle) }
  claim every handle: Block {
    @is_holding_open(handle) == (old self).is_holding_open(handle)
  }

  claim every id: SegmentId { @state_of(id) == (old self).state_of(id) }
  claim identical(self, EbbHeap { ..old self, region: @region })
  claim if fails or size == was.size { identical(self, old self) }
  claim never allocates

  if not @has(block) { fail StaleBlock {} }
  if size > @max_block_size() { fail AllocateError.too_large }
  if not reservations.resize_block(edit @region, block.address, size) { fail AllocateError.no_room }

  // This step keeps the search short, which matters since an importer's claims repeat it.
  proof region.payload_is_contents(@region, block.address)
}

// Whether the handle is this heap's, and is still good.
pub inline fn EbbHeap.has(self, block: Block) -> Bool {
  claim result == @record(block).exists()
  claim if @has_expired(block) { not result }
  claim never panics

  block.heap == @id
    and @region.is_live(block.address)
    and reservations.serial_of(@region, block.address) == block.serial
}

// Returns the block's own bytes to read, as many as were asked for.
pub inline fn EbbHeap.bytes(self, block: Block) -> [u8] fails StaleBlock {
  claim fails == not @has(block)
  claim if succeeds { result == @record(block).contents }

  if not @has(block) { fail StaleBlock {} }
  proof region.payload_is_contents(@region, block.address)
  @region.payload(block.address)
}

// Overwrites the block's bytes from offset `at` on, and leaves the rest as they were. If `contents`
// doesn't fit there, none of it is written.
pub inline fn EbbHeap.write(edit self, block: Block, at: Int, contents: [u8])
    fails StaleBlock | OutsideBlock {
  spec was = (old self).record(block)

  claim (fails StaleBlock) == not (old self).has(block)
  claim succeeds == ((old self).has(block) and 0 <= at <= was.contents.size - contents.size)
  claim if succeeds { @record(block) == was.with_written(at, contents) }
  claim every other: Block { other == block or @keeps(old self, other) }
  claim every handle: Block { @has_expired(handle) == (old self).has_expired(handle) }
  claim every handle: Block {
    @is_holding_open(handle) == (old self).is_holding_open(handle)
  }

  claim identical(self, EbbHeap { ..old self, region: @region })
  claim if fails { identical(self, old self) }
  claim terminates
  claim never panics
  claim never allocates

  size = @bytes(block).size
  if not 0 <= at <= size - contents.size { fail OutsideBlock {} }
  @region.write(block.address, at, contents)
  proof reservations.contents_dont_matter(old @region, @region, block.address)
}

pub fn EbbHeap.segment_of(self, block: Block) -> SegmentId fails StaleBlock {
  claim fails == not @has(block)
  claim if succeeds {
    result.index == block.address.index() and @segment_numbers.get(result.index) == result.number
  }

  if not @has(block) { fail StaleBlock {} }
  @id_of(block.address.index())
}

// Where the block's bytes start in its segment. It's a multiple of 16.
pub fn Block.offset(self) -> Size { @address.offset() + header_size }

// Says that a block can't move, so that its segment can't drain. Pins don't nest, and this returns
// false if the block was pinned already. A segment's first pin visits that segment's blocks.
pub fn EbbHeap.pin(edit self, block: Block) -> ignorable Bool fails StaleBlock | ShouldMove {
  claim (fails StaleBlock) == not (old self).has(block)
  claim (fails ShouldMove) == (old self).should_move(block)
  claim if succeeds {
    @is_pinned(block) and result == not (old self).is_pinned(block)
  }

  claim @has_same_pins_except(old self, block)
  claim if fails or not result { identical(self, old self) }
  claim never allocates

  if not @has(block) { fail StaleBlock {} }
  if @is_in_draining_segment(block) { fail ShouldMove {} }
  reservations.set_pinned(edit @region, block.address, true)
}

// Returns false if the block wasn't pinned. Taking a segment's last pin visits that segment's
// blocks, and doesn't start a drain.
pub fn EbbHeap.unpin(edit self, block: Block) -> ignorable Bool fails StaleBlock {
  claim fails == not (old self).has(block)
  claim if succeeds {
    not @is_pinned(block) and result == (old self).is_pinned(block)
  }

  claim @has_same_pins_except(old self, block)
  claim if fails or not result { identical(self, old self) }
  claim never allocates

  if not @has(block) { fail StaleBlock {} }
  reservations.set_pinned(edit @region, block.address, false)
}

// A stale handle isn't pinned. This takes constant time.
pub fn EbbHeap.is_pinned(self, block: Block) -> Bool {
  claim result == @has_pinned(block)
  claim if result { @has(block) and not @is_holding_open(block) }
  claim terminates
  claim never panics
  claim never allocates

  @has(block) and @region.is_pinned(block.address)
}

// Starts draining the most sparsely used segments, until the open ones come to at most `target`
// bytes. If that falls short, and more can go when those with the most gaps drain first, it drains
// those instead. It passes over a segment that's pinned, or whose blocks it can't find space for,
// and falls short only if `drain` would refuse every segment that's left. No block moves, and
// drains that have already started go on, and count toward the target.
pub fn EbbHeap.shrink_to(edit self, target: Size) -> Outlook {
  claim every id: SegmentId {
    if (old self).is_draining(id) { @is_draining(id) }
  }

  // The segments that stay open have to hold every block, so it's no use trying to go below that.
  staying = max(target / @segment_size, @used_bytes().ceil_div(@segment_size))
  open = @open_indexes()
  started = shrinking.shrink(edit @region, open, wanted: max(open.size - staying, 0))
  open_bytes = (open.size - started) * @segment_size
  if open_bytes <= target { :on_target } else { :over_by(open_bytes - target) }
}

// Returns the indexes of the open segments, oldest first.
fn EbbHeap.open_indexes(self) -> List<u32> {
  claim every index in result { @region.state(index) is :open }

  @segments().filter(id => not @is_draining(id)).map(id => id.index)
}

// Starts draining a segment of your choice, unless it's draining already. Each of its blocks gets
// space in an open segment, which nothing else can take. If that can't be found for them all, the
// segment stays open and nothing is reserved. A pinned segment can't drain.
pub fn EbbHeap.drain(edit self, id: SegmentId) fails DrainError {
  claim succeeds == @is_draining(id)
  claim (fails :unknown_segment) == not (old self).has_segment(id)
  claim (fails :pinned) == (old self).has_pinned_block_in(id)
  claim if (fails :unknown_segment) or (fails :pinned) { identical(self, old self) }
  claim every other: SegmentId {
    other == id or @is_draining(other) == (old self).is_draining(other)
  }

  if not @has_segment(id) { fail :unknown_segment }
  if @is_draining(id) { return }
  if @region.has_pins(id.index) { fail :pinned }
  if reservations.start_drains(edit @region, [id.index]) == 0 { fail :no_room }
}

// Opens a draining segment again, and lets go of the space that was reserved for its blocks.
// Returns false if the segment wasn't draining.
pub fn EbbHeap.cancel_drain(edit self, id: SegmentId) -> ignorable Bool {
  claim result == (old self).is_draining(id) and not @is_draining(id)
  claim result or identical(self, old self)
  claim every other: SegmentId {
    other == id or @is_draining(other) == (old self).is_draining(other)
  }

  if not @is_draining(id) { return false }
  reservations.cancel_drain(edit @region, id.index)
  true
}

pub fn EbbHeap.is_draining(self, id: SegmentId) -> Bool { @state_of(id) is :draining }

fn EbbHeap.has_segment(self, id: SegmentId) -> Bool { @state_of(id) is not :returned }

// A returned segment's index may have gone to another since, which has another number.
fn EbbHeap.state_of(self, id: SegmentId) -> State {
  if id.heap != @id { return :returned }
  home = @region.segments.get(id.index) else return :returned
  if @segment_numbers.get(id.index) == id.number { home.state } else { :returned }
}

// Whether the block is holding a draining segment open. A stale handle holds nothing open. It takes
// constant time, so nothing that it calls may loop or search. It doesn't touch the memory of a
// block in an open segment.
pub fn EbbHeap.should_move(self, block: Block) -> Bool {
  claim result == (@has(block) and @is_draining(@segment_of(block)))
  claim result == @is_holding_open(block)
  claim if result { @has_reserved_for(block) }
  claim terminates
  claim never panics
  claim never allocates

  @is_in_draining_segment(block) and @has(block)
}

inline fn EbbHeap.is_in_draining_segment(self, block: Block) -> Bool {
  @region.segments.get(block.address.index()) is some(home) and home.state is :draining
}

// Copies a block that should move into the space reserved for it, and returns its replacement. The
// old handle is then stale. Any other live block is returned as it is.
pub fn EbbHeap.relocate(edit self, block: Block) -> Block fails StaleBlock {
  claim fails == not (old self).has(block)
  claim terminates
  claim never panics except [hand_out]
  claim if not (old self).should_move(block) { identical(self, old self) }
  claim if succeeds { (result == block) == not (old self).should_move(block) }
  claim if succeeds { @bytes(result) == (old self).bytes(block) }
  claim if succeeds { @record(result).label == (old self).record(block).label }
  claim if succeeds { @state_of(@segment_of(result)) is :open }
  claim if succeeds and result != block { @has_expired(block) and not (old self).has(result) }
  claim if succeeds {
    every other: Block { other == block or other == result or @keeps(old self, other) }
  }

  claim never allocates

  if not @has(block) { fail StaleBlock {} }
  if not @is_in_draining_segment(block) { return block }
  room = reservations.move_in(edit @region, block.address, @next_serial)
  proof region.occupant_is_aligned(@region, room)
  replacement = hand_out(edit @next_serial, room, @id)
  prove @record(replacement).is_copy_of((old self).record(block))
  replacement
}

// Lists the segments that the heap holds, open or draining, in order of number.
pub fn EbbHeap.segments(self) -> List<SegmentId> {
  claim every id: SegmentId { result.has(id) == @has_segment(id) }

  var ids = List<SegmentId>()
  for index, home in @region.segments {
    invariant every id: SegmentId { ids.has(id) == (id.index < index and @has_segment(id)) }

    if home.state is not :returned { ids.push(@id_of(u32(index))) }
  }

  ids.sort_by_int(id => id.number)
  ids
}

// The size of all the segments that the heap holds. It takes constant time.
pub fn EbbHeap.held_bytes(self) -> Size {
  claim result == address.held_by(@region.segments)

  @region.held
}

// What the live blocks take up, with their headers and padding. It takes constant time.
pub fn EbbHeap.used_bytes(self) -> Size {
  claim result == address.used_in(@region.segments)

  @region.used
}

// The same for one segment, or none if it has been returned.
pub fn EbbHeap.used_bytes_in(self, id: SegmentId) -> Size? {
  if @has_segment(id) { @region.segments[id.index].occupied } else { none }
}

// Reports on the draining segments. It visits each of their blocks, so call it after a walk, and
// not after each move.
pub fn EbbHeap.progress(self) -> Progress {
  claim every id: SegmentId { result.emptied.has(id) == @is_emptied(id) }
  claim every id: SegmentId {
    result.held_open.any(held => held.segment == id) == (@is_draining(id) and not @is_emptied(id))
  }

  claim every held in result.held_open { @names_every_block_in(held.holders, held.segment) }

  var report = Progress { emptied: [], held_open: [] }
  ids = @segments()
  for done, id in ids {
    invariant every other: SegmentId {
      report.emptied.has(other) == (ids[..done].has(other) and @is_emptied(other))
    }

    invariant every other: SegmentId {
      report.held_open.any(held => held.segment == other)
        == (ids[..done].has(other) and @is_draining(other) and not @is_emptied(other))
    }

    if @region.is_emptied(id.index) {
      report.emptied.push(id)
    } else if @is_draining(id) {
      report.held_open.push(HeldOpen { segment: id, holders: @holders_in(id) })
    }
  }

  report
}

// Lists the segments that hold a pinned block, in order of number. It visits each of their blocks.
pub fn EbbHeap.pinned_segments(self) -> List<PinnedSegment> {
  claim every id: SegmentId {
    result.any(pinned => pinned.segment == id) == @has_pinned_block_in(id)
  }

  claim every pinned in result { @names_every_pinned_block_in(pinned.holders, pinned.segment) }

  ids = @segments().filter(id => @region.has_pins(id.index))
  ids.map(id => PinnedSegment { segment: id, holders: @pinned_holders_in(id) })
}

fn EbbHeap.holders_in(self, id: SegmentId) -> List<Holder> {
  claim @names_every_block_in(result, id)

  home = @region.segments[id.index]
  proof region.occupants_are_chunks(@region, id.index)
  @holders_among(home, home.chunks_where(at => home.kind(at) is :block))
}

fn EbbHeap.pinned_holders_in(self, id: SegmentId) -> List<Holder> {
  claim @names_every_pinned_block_in(result, id)

  home = @region.segments[id.index]
  proof region.occupants_are_chunks(@region, id.index)
  @holders_among(home, home.chunks_where(at => home.is_pinned(at)))
}

// Adds up the blocks that start at these offsets, in order of label.
fn EbbHeap.holders_among(self, home: Segment, starts: [Offset]) -> List<Holder> {
  claim every at in starts {
    if home.chunk(at).is_occupant() { @names_block(result, home.chunk(at)) }
  }

  var holders = Map<LabelIndex, Holder>()
  for done, at in starts {
    invariant every label, holder in holders { @label_names.get(label) == holder.label }
    invariant every start in starts[..done] { holders.has(home.label(start)) }

    label = home.label(at)
    edit holder = holders.get_or_insert_by(label, () => Holder {
      label: @label_names[label],
      blocks: 0,
      bytes: 0,
    })

    holder.blocks += 1
    holder.bytes += home.size(at)
  }

  var listed = holders.values()
  listed.sort_by(holder => holder.label[..])
  listed
}

// Takes the emptied segments out of the heap, in order of number. Hand their memory to the host, or
// drop it to free it. Loop over the list with `take` to do that, since indexing it copies the
// memory.
pub fn EbbHeap.take_emptied(edit self) -> List<Returned> {
  claim every id: SegmentId {
    result.any(back => back.segment == id) == (old self).is_emptied(id)
  }

  // The host gets each segment's own bytes, and the heap lets go of just those segments.
  claim every back in result {
    back.memory == (old @region).segments[back.segment.index].bytes
  }

  claim every id: SegmentId {
    @state_of(id) == if (old self).is_emptied(id) { :returned } else { (old self).state_of(id) }
  }

  emptied = @segments().filter(id => @region.is_emptied(id.index))
  prove every id: SegmentId { emptied.has(id) == @is_emptied(id) }
  var returned = List<Returned>()
  for done, id in emptied {
    invariant every other: SegmentId {
      returned.any(back => back.segment == other) == emptied[..done].has(other)
    }

    invariant is_sound(@region, @next_serial, @segment_numbers.size, @segment_size)
    invariant reservations.have_same_blocks(old @region, @region)
    invariant every at: Address {
      if @region.occupant(at).exists() {
        @region.state(at.index()) == (old @region).state(at.index())
      }
    }

    invariant every back in returned {
      back.memory == (old @region).segments[back.segment.index].bytes
    }

    invariant @region.segments.size == (old @region).segments.size
    invariant every index in 0..@region.segments.size {
      if emptied[..done].any(gone => gone.index == index) {
        @region.segments[index].state is :returned
      } else {
        identical(@region.segments[index], (old @region).segments[index])
      }
    }

    spec before = @region
    returned.push(Returned { segment: id, memory: @region.remove(id.index) })
    proof reservations.empty_segment_doesnt_matter(before, @region, id.index)
  }

  returned
}
