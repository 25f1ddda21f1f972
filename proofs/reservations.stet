// How guests and rooms are paired. While a drain is being started or canceled, some of its blocks
// are `unbooked` and some rooms are `spare`. At other times both lists are empty.
part of reservations

// What holds between calls.
pub spec fn are_sound(region: Region) -> Bool {
  are_sound_or_closed(region) and every index: u32 { region.state(index) is not :closed }
}

spec fn are_sound_or_closed(region: Region) -> Bool {
  are_paired(region, [], []) and rooms_avoid_drains(region, [])
}

// The block that starts at an address, as its owner sees it. Its stamp is its serial number,
// wherever that's kept.
pub spec fn block_at(region: Region, block: Address) -> Chunk { block_during(region, block, []) }

spec fn block_during(region: Region, block: Address, unbooked: [Address]) -> Chunk {
  opaque

  claim result.exists() == (region.occupant(block).kind == :block)
  claim result
    == if result.exists() {
      Chunk { ..region.occupant(block), stamp: result.stamp }
    } else {
      Chunk {}
    }

  chunk = region.occupant(block)
  if chunk.kind != :block { return Chunk {} }
  if not is_guest(region, block, unbooked) { return chunk }
  Chunk { ..chunk, stamp: region.occupant(Address(chunk.stamp)).stamp }
}

pub spec fn have_same_blocks(before: Region, after: Region) -> Bool {
  every block: Address { block_at(after, block) == block_at(before, block) }
}

pub spec fn have_same_states(before: Region, after: Region) -> Bool {
  every index: u32 { after.state(index) == before.state(index) }
}

spec fn is_guest(region: Region, block: Address, unbooked: [Address]) -> Bool {
  region.occupant(block).kind == :block
    and region.state(block.index()) is :draining
    and not unbooked.has(block)
}

spec fn is_room_for(region: Region, room: Address, occupant: Address) -> Bool {
  region.occupant(room)
    .is_new(:reserved, region.occupant(occupant).size, region.occupant(occupant).label)
}

// The room fits the guest, and each names the other.
pub spec fn is_pair(region: Region, guest: Address, room: Address) -> Bool {
  is_room_for(region, room, guest)
    and region.occupant(guest).stamp == u64(room)
    and region.occupant(room).guest == u64(guest)
}

spec fn is_paired_at(region: Region, at: Address, unbooked: [Address], spare: [Address]) -> Bool {
  chunk = region.occupant(at)
  if chunk.kind == :block {
    room = Address(chunk.stamp)
    chunk.is_live
      and if is_guest(region, at, unbooked) { is_pair(region, at, room) and not spare.has(room) }
  } else if chunk.kind == :reserved and not spare.has(at) {
    guest = Address(chunk.guest)
    is_guest(region, guest, unbooked) and is_pair(region, guest, at)
  } else {
    true
  }
}

spec fn are_paired(region: Region, unbooked: [Address], spare: [Address]) -> Bool {
  region.is_sound() and every at: Address { is_paired_at(region, at, unbooked, spare) }
}

spec fn rooms_avoid_drains(region: Region, leaving: [Address]) -> Bool {
  every room: Address {
    if region.occupant(room).kind == :reserved {
      region.state(room.index()) is :open | :closed or leaving.has(room)
    }
  }
}

// This holds between calls too, but it's up to the caller, which chooses the segments to drain.
pub spec fn pins_avoid_drains(region: Region) -> Bool {
  every block: Address {
    if block_at(region, block).is_pinned { region.state(block.index()) is :open }
  }
}

spec fn has_started(before: Region, after: Region, index: u32) -> Bool {
  before.state(index) is :open and after.state(index) is :draining
}

pub spec fn has_only_started_drains_among(before: Region, after: Region, indexes: [u32]) -> Bool {
  have_same_blocks(before, after) and every index: u32 {
    after.state(index) == before.state(index)
      or (indexes.has(index) and has_started(before, after, index))
  }
}

spec fn has_closed(before: Region, after: Region, index: u32) -> Bool {
  before.state(index) is :open and after.state(index) is :closed
}

// Those of these segments that were open are closed, and no other has changed its state.
spec fn has_closed_all(before: Region, after: Region, indexes: [u32]) -> Bool {
  every index: u32 {
    if indexes.has(index) and before.state(index) is :open {
      after.state(index) is :closed
    } else {
      after.state(index) == before.state(index)
    }
  }
}

// The first `turns` segments of a batch have been tried, and `started` counts the drains that
// began. Only those that are still waiting may be closed.
pub spec fn has_taken_turns(
  before: Region,
  after: Region,
  batch: [u32],
  turns: Int,
  started: Int,
) -> Bool {
  0 <= started <= turns <= batch.size
    and (every index: u32 {
      after.state(index) == before.state(index)
        or (started > 0 and batch.has(index) and has_started(before, after, index))
        or (has_closed(before, after, index) and batch[turns..].has(index))
    })
    and (started < turns or every index in batch[..turns] { after.state(index) is :draining })
}

spec fn is_at_most_reopened(before: Region, after: Region, index: u32) -> Bool {
  after.state(index) == before.state(index)
    or (before.state(index) is :closed and after.state(index) is :open)
}

spec fn has_gained(before: Region, after: Region, rooms: [Address]) -> Bool {
  after.is_sound()
    and (every index: u32 { is_at_most_reopened(before, after, index) })
    and has_new_rooms(before, after, rooms)
}

spec fn has_new_rooms(before: Region, after: Region, rooms: [Address]) -> Bool {
  every at: Address {
    if rooms.has(at) {
      before.occupant(at) == Chunk {}
        and after.occupant(at).kind == :reserved
        and after.state(at.index()) is :open
    } else {
      after.occupant(at) == before.occupant(at)
    }
  }
}

spec fn has_lost(before: Region, after: Region, rooms: [Address]) -> Bool {
  after.is_sound() and have_same_states(before, after) and every at: Address {
    after.occupant(at) == if rooms.has(at) { Chunk {} } else { before.occupant(at) }
  }
}

spec fn are_rooms_for(region: Region, rooms: [Address], occupants: [Address]) -> Bool {
  rooms.size <= occupants.size
    and rooms.all_distinct(room => room)
    and every i in 0..rooms.size { is_room_for(region, rooms[i], occupants[i]) }
}

spec fn is_ready_to_book(region: Region, occupants: [Address], rooms: [Address]) -> Bool {
  opaque
  are_paired(region, occupants, rooms)
    and rooms_avoid_drains(region, occupants)
    and rooms.size == occupants.size
    and are_rooms_for(region, rooms, occupants)
    and occupants.all_distinct(occupant => occupant)
    and (every room in rooms { region.state(room.index()) is :open })
    and every occupant in occupants {
      region.occupant(occupant).exists() and region.state(occupant.index()) is :draining
    }
}

// A block stands for itself, and a room for its guest.
spec fn block_behind(region: Region, occupant: Address) -> Address {
  if region.occupant(occupant).kind == :reserved {
    Address(region.occupant(occupant).guest)
  } else {
    occupant
  }
}

spec fn can_book(region: Region, occupant: Address, room: Address) -> Bool {
  region.is_sound()
    and room != occupant
    and region.occupant(room).kind == :reserved
    and region.occupant(block_behind(region, occupant)).kind == :block
}

spec fn has_booked(before: Region, after: Region, occupant: Address, room: Address) -> Bool {
  guest = block_behind(before, occupant)
  after.is_sound()
    and have_same_states(before, after)
    and after.occupant(guest) == Chunk { ..before.occupant(guest), stamp: u64(room) }
    and after.occupant(room) == Chunk {
      ..before.occupant(room),
      stamp: before.occupant(occupant).stamp,
      guest: u64(guest),
    }
    and (occupant == guest or after.occupant(occupant) == Chunk {})
    and every at: Address {
      at == guest or at == room or at == occupant or after.occupant(at) == before.occupant(at)
    }
}

spec fn can_refit_room(region: Region, guest: Address) -> Bool {
  room = Address(region.occupant(guest).stamp)
  region.is_sound()
    and region.occupant(guest).kind == :block
    and region.occupant(room).kind == :reserved
    and region.occupant(room).label == region.occupant(guest).label
    and region.occupant(room).guest == u64(guest)
    and region.state(room.index()) is :open
}

// The guest has a room that fits it, in place of its old one.
spec fn has_refitted_room(before: Region, after: Region, guest: Address) -> Bool {
  (old_room, room) = (Address(before.occupant(guest).stamp), Address(after.occupant(guest).stamp))
  after.is_sound()
    and have_same_states(before, after)
    and after.occupant(guest) == Chunk { ..before.occupant(guest), stamp: u64(room) }
    and is_pair(after, guest, room)
    and after.occupant(room).stamp == before.occupant(old_room).stamp
    and after.state(room.index()) is :open
    and (room == old_room
      or (before.occupant(room) == Chunk {} and after.occupant(old_room) == Chunk {}))
    and every at: Address {
      at == guest or at == room or at == old_room or after.occupant(at) == before.occupant(at)
    }
}

proof fn closing_doesnt_matter(before: Region, after: Region) {
  require are_sound_or_closed(before) and after.is_sound()
  require every at: Address { after.occupant(at) == before.occupant(at) }
  require every index: u32 {
    after.state(index) == before.state(index)
      or (before.state(index) is :open | :closed and after.state(index) is :open | :closed)
  }

  claim are_sound_or_closed(after) and have_same_blocks(before, after)
}

pub proof fn empty_segment_doesnt_matter(before: Region, after: Region, index: u32) {
  require are_sound(before) and after.has_no_occupant_in(index)
  require after.differs_only_in_state(before, index, after.state(index))
    and after.state(index) is not :closed
  claim are_sound(after) and have_same_blocks(before, after)
}

proof fn nothing_is_booked_at_first(
  before: Region,
  after: Region,
  index: u32,
  occupants: [Address],
  rooms: [Address],
) {
  require are_sound_or_closed(before) and before.are_occupants_of(occupants, index)
  require after.is_sound() and before.state(index) is :closed and after.state(index) is :draining
  require every other: u32 { other == index or is_at_most_reopened(before, after, other) }
  require has_new_rooms(before, after, rooms)
  require rooms.size == occupants.size and are_rooms_for(after, rooms, occupants)
  claim is_ready_to_book(after, occupants, rooms)
  claim every block: Address {
    block_during(after, block, occupants) == block_at(before, block)
  }
}

proof fn first_can_be_booked(region: Region, occupants: [Address], rooms: [Address]) {
  require is_ready_to_book(region, occupants, rooms) and occupants.size > 0
  claim rooms.size > 0 and can_book(region, occupants[0], rooms[0])
}

proof fn booking_the_first(before: Region, after: Region, occupants: [Address], rooms: [Address]) {
  require is_ready_to_book(before, occupants, rooms) and occupants.size > 0 and rooms.size > 0
  require has_booked(before, after, occupants[0], rooms[0])
  claim is_ready_to_book(after, occupants[1..], rooms[1..])
  claim every block: Address {
    block_during(after, block, occupants[1..]) == block_during(before, block, occupants)
  }

  first_isnt_in_the_rest(rooms)
  prove not rooms.has(occupants[0]) and not occupants.has(rooms[0])
  booking_one(before, after, occupants[0], rooms[0], occupants, rooms, occupants[1..], rooms[1..])
}

proof fn first_isnt_in_the_rest(chunks: [Address]) {
  require chunks.size > 0 and chunks.all_distinct(chunk => chunk)
  claim is_without(chunks[1..], chunks, chunks[0])
}

spec fn is_without(fewer: [Address], more: [Address], removed: Address) -> Bool {
  not fewer.has(removed) and every at: Address { more.has(at) == (at == removed or fewer.has(at)) }
}

proof fn booking_one(
  before: Region,
  after: Region,
  occupant: Address,
  room: Address,
  unbooked: [Address],
  spare: [Address],
  still_unbooked: [Address],
  still_spare: [Address],
) {
  require are_paired(before, unbooked, spare) and has_booked(before, after, occupant, room)
  require is_without(still_unbooked, unbooked, occupant) and is_without(still_spare, spare, room)
  require before.occupant(occupant).exists() and before.state(occupant.index()) is :draining
  require is_room_for(before, room, occupant) and not spare.has(occupant)
  claim are_paired(after, still_unbooked, still_spare)
  claim every block: Address {
    block_during(after, block, still_unbooked) == block_during(before, block, unbooked)
  }

  prove is_paired_at(before, occupant, unbooked, spare)
}

proof fn unbooking_one(
  before: Region,
  after: Region,
  guest: Address,
  unbooked: [Address],
  now_unbooked: [Address],
) {
  spec room = Address(before.occupant(guest).stamp)

  require are_paired(before, unbooked, []) and is_guest(before, guest, unbooked)
  require is_without(unbooked, now_unbooked, guest)
  require after.is_sound() and have_same_states(before, after) and after.occupant(room) == Chunk {}
  require after.occupant(guest)
    == Chunk { ..before.occupant(guest), stamp: before.occupant(room).stamp }
  require every at: Address {
    at == guest or at == room or after.occupant(at) == before.occupant(at)
  }

  claim are_paired(after, now_unbooked, [])
  claim every block: Address {
    block_during(after, block, now_unbooked) == block_during(before, block, unbooked)
  }
}

proof fn reopening_when_unbooked(before: Region, after: Region, index: u32, unbooked: [Address]) {
  require are_paired(before, unbooked, []) and after.differs_only_in_state(before, index, :open)
  require every at: Address {
    if before.occupant(at).kind == :block { unbooked.has(at) == (at.index() == index) }
  }

  claim are_paired(after, [], [])
  claim every block: Address {
    block_at(after, block) == block_during(before, block, unbooked)
  }
}

// A guest has gone, and its room is now a live block.
proof fn moving_one(before: Region, after: Region, guest: Address, room: Address) {
  require are_sound(before) and is_guest(before, guest, []) and is_pair(before, guest, room)
  require after.is_sound() and have_same_states(before, after)
  require after.occupant(guest) == Chunk {} and after.occupant(room).is_live
  require every at: Address {
    at == guest or at == room or after.occupant(at) == before.occupant(at)
  }

  claim are_sound(after)
  claim every at: Address {
    at == guest or at == room or block_at(after, at) == block_at(before, at)
  }
}

// A block has been resized, and then its room, if it has one.
proof fn resizing_one(before: Region, resized: Region, after: Region, block: Address, size: Int) {
  require are_sound(before) and before.occupant(block).kind == :block
  require resized.differs_only_at(before, block)
  require resized.occupant(block).is_resized(before.occupant(block), size)
  require if is_guest(before, block, []) {
    has_refitted_room(resized, after, block)
  } else {
    identical(after, resized)
  }

  claim are_sound(after) and block_at(after, block).is_resized(block_at(before, block), size)
  claim every at: Address { at == block or block_at(after, at) == block_at(before, at) }

  prove is_paired_at(before, block, [], [])
}

pub proof fn contents_dont_matter(before: Region, after: Region, block: Address) {
  require are_sound(before) and before.occupant(block).kind == :block
  require after.differs_only_in_contents(before, block)
  claim are_sound(after)
  claim every at: Address {
    (was, now) = (block_at(before, at), block_at(after, at))
    now == if at == block { Chunk { ..was, contents: now.contents } } else { was }
  }
}
