// The words in which the heap's claims are written.
part of ebbheap

// The block that a handle refers to, which has no kind if the handle is stale or another heap's.
spec fn EbbHeap.record(self, block: Block) -> Chunk {
  found = reservations.block_at(@region, block.address)
  if block.heap == @id and found.stamp == block.serial { found } else { Chunk {} }
}

// The handle is as good or as stale as it was, and its block has the same bytes, label and segment.
// Its offset is in the handle. It may have been pinned or unpinned.
pub spec fn EbbHeap.keeps(self, before: EbbHeap, block: Block) -> Bool {
  index = block.address.index()
  @record(block).with_pin(false) == before.record(block).with_pin(false)
    and if @record(block).exists() {
      @segment_numbers.get(index) == before.segment_numbers.get(index)
    }
}

// The handle is stale, and its serial number has been used up.
pub spec fn EbbHeap.has_expired(self, block: Block) -> Bool {
  block.serial < @next_serial and not @record(block).exists()
}

pub spec fn EbbHeap.has_pinned(self, block: Block) -> Bool { @record(block).is_pinned }

pub spec fn EbbHeap.has_same_pins_except(self, before: EbbHeap, block: Block) -> Bool {
  every other: Block {
    other == block or @has_pinned(other) == before.has_pinned(other)
  }
}

pub spec fn EbbHeap.has_pinned_block_in(self, id: SegmentId) -> Bool {
  @has_segment(id) and @region.has_pinned_block_in(id.index)
}

pub spec fn EbbHeap.is_holding_open(self, block: Block) -> Bool {
  @record(block).exists() and @region.state(block.address.index()) is :draining
}

pub spec fn EbbHeap.is_emptied(self, id: SegmentId) -> Bool {
  @is_draining(id) and not @region.has_live_block_in(id.index)
}

pub spec fn EbbHeap.names_every_block_in(self, holders: [Holder], id: SegmentId) -> Bool {
  opaque
  every at: Address {
    block = @region.occupant(at)
    if at.index() == id.index and block.is_live { @names_block(holders, block) }
  }
}

pub spec fn EbbHeap.names_every_pinned_block_in(self, holders: [Holder], id: SegmentId) -> Bool {
  opaque
  every at: Address {
    block = @region.occupant(at)
    if at.index() == id.index and block.is_pinned { @names_block(holders, block) }
  }
}

// What both reports promise of each block that they cover: one of the holders has its label.
spec fn EbbHeap.names_block(self, holders: [Holder], block: Chunk) -> Bool {
  any holder in holders { @label_names.get(block.label) == holder.label }
}

// An open segment has space of the block's size that's reserved for it alone.
pub spec fn EbbHeap.has_reserved_for(self, block: Block) -> Bool {
  room = Address(@region.occupant(block.address).stamp)
  reservations.is_pair(@region, block.address, room) and @region.state(room.index()) is :open
}

// Whatever space is reserved is the one room of a live block in a draining segment.
pub spec fn EbbHeap.reserves_only_for_moves(self) -> Bool {
  every room: Address {
    guest = Address(@region.occupant(room).guest)
    if @region.occupant(room).kind == :reserved {
      reservations.is_pair(@region, guest, room)
        and @region.occupant(guest).is_live
        and @region.state(guest.index()) is :draining
    }
  }
}

spec fn is_sound(region: Region, next_serial: u64, numbered: Int, segment_size: Int) -> Bool {
  opaque
  reservations.are_sound(region)
    and reservations.pins_avoid_drains(region)
    and (every index: u32 { region.state(index) is :returned or index < numbered })
    and every at: Address {
      block = reservations.block_at(region, at)
      if block.exists() {
        block.stamp < next_serial and block.size + 16 <= segment_size
      }
    }
}
