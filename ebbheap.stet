// A heap that can give memory back. Its host lends it segments of one size, and it cuts them into
// blocks.

pub module

import ./core/address { Address }
import ./core/region { Region }
import ./core/segment { LabelIndex, granule, header_size, min_span }

// A block's header has 32 bits for a size, which sets the upper limit.
pub type SegmentSize = Int where min_span <= it < 1 << 32 and it % granule == 0

// Blocks, labels and segment ids mean something only to the heap that made them.

// A handle to a block. It's stale, for good, once the block has been freed or replaced.
pub type Block { address: Address, serial: u64 }

// Stands for a name that says, in a report, whose a block is.
pub type Label { index: LabelIndex }

// Segments are numbered from 0 as they're added, and a number is never used again.
pub type SegmentId { pub readonly number: Int, index: u32 }

Block is Equal
Label is Equal
SegmentId is Equal

SegmentId is Shown {
  fn text(self) -> Text { "segment {@number}" }
}

pub type AllocateError = too_large | no_room
pub data StaleBlock {}

AllocateError is Shown {
  fn text(self) -> Text {
    match self {
      :too_large => "the block and its header are larger than the heap's segment_size"
      :no_room => "no open segment has room for the block"
    }
  }
}

StaleBlock is Shown {
  fn text(self) -> Text { "the block has been freed or replaced" }
}

// It's unique, so that the host's memory can't be copied by accident.
pub unique type EbbHeap {
  pub readonly segment_size: SegmentSize,
  region: Region,
  segment_numbers: List<Int> = [],  // By the segment's index in the region.
  segments_added: Int = 0,
  label_names: List<Text> = [],
  labels: Map<Text, Label> = Map(),
  next_serial: u64 = 0,
}

// Makes a heap that has no segments yet.
pub fn EbbHeap.new(segment_size: SegmentSize) -> EbbHeap {
  EbbHeap { segment_size, region: Region.new() }
}

// Lends the heap a segment. The memory may hold anything, and isn't copied.
pub fn EbbHeap.add_segment(edit self, take memory: List<u8>) -> ignorable SegmentId {
  require memory.size == @segment_size

  index = @region.add(take memory)
  @segment_numbers.push(@segments_added)
  @segments_added += 1
  @id_of(index)
}

fn EbbHeap.id_of(self, index: u32) -> SegmentId {
  SegmentId { number: @segment_numbers[index], index }
}

// Returns the label for a name. Names are kept as long as the heap is, so name an owner or a kind
// of block, and not each block.
pub fn EbbHeap.label(edit self, name: Str) -> Label {
  if @labels.get(name) is some(known) { return known }

  label = Label { index: u32(@label_names.size) }
  @label_names.push(name)
  @labels[name] = label
  label
}

pub fn EbbHeap.max_block_size(self) -> Size { @segment_size - header_size }

// Makes a block in the shortest gap that fits. Its bytes are whatever was there before.
pub fn EbbHeap.allocate(edit self, size: Size, label: Label) -> Block fails AllocateError {
  require label.index < @label_names.size
  claim never allocates

  if size > @max_block_size() { fail :too_large }
  address = @region.place(size, :settled, label.index) else fail :no_room
  @hand_out(address)
}

// Brings a settled chunk to life, under a serial number that no other handle has had.
inline fn EbbHeap.hand_out(edit self, address: Address) -> Block {
  block = Block { address, serial: @next_serial }
  @next_serial += 1
  edit home = @region.segments[address.index()]
  home.set_stamp(address.offset(), block.serial)
  home.mark_live(address.offset())
  block
}

pub fn EbbHeap.free(edit self, block: Block) fails StaleBlock {
  claim never allocates

  if not @has(block) { fail StaleBlock {} }
  @retire(block.address)
}

inline fn EbbHeap.retire(edit self, address: Address) {
  @region.segments[address.index()].mark_dead(address.offset())
  @region.release(address)
}

// Whether the handle is still good.
pub inline fn EbbHeap.has(self, block: Block) -> Bool {
  home = @region.segments.get(block.address.index()) else return false
  home.is_live(block.address.offset()) and home.stamp(block.address.offset()) == block.serial
}

// Returns the block's own bytes, as many as were asked for. Whoever can edit the heap can edit
// them.
pub inline fn EbbHeap.bytes(self, block: Block) -> edit [u8] fails StaleBlock {
  if not @has(block) { fail StaleBlock {} }
  @region.segments[block.address.index()].payload(block.address.offset())
}

pub fn EbbHeap.segment_of(self, block: Block) -> SegmentId fails StaleBlock {
  if not @has(block) { fail StaleBlock {} }
  @id_of(block.address.index())
}

// Where the block's bytes start in its segment. It's a multiple of 16.
pub fn Block.offset(self) -> Size { @address.offset() + header_size }
