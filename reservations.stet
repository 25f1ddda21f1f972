// Every block in a draining segment is the guest of a room: a reserved chunk with the same size and
// label, in an open segment. The guest's stamp is the room's address. The room's stamp keeps the
// guest's serial number meanwhile, and the guest's address follows the room's header.
part proofs/reservations

import ./address { Address }
import ./pools { Search }
import ./region { Region }
import ./segment { Chunk, LabelIndex, Offset, padded, span_for }
import ./shortlist { Shortlist }

// How many searches for a room each occupant of a batch is allowed, on average, before the batch is
// closed again. Ordinary loads need fewer, so their rooms go where they would without a limit.
const searches_allowed = 3

// Tries to start draining each of these open segments in turn, and returns how many it started.
// They're all closed first. Otherwise each could be given the rooms of those before it, and have to
// find them all again.
internal fn start_drains(edit region: Region, batch: [u32]) -> Size {
  proved require are_sound(region)
  claim are_sound(region) and have_same_blocks(old region, region)
  claim has_taken_turns(old region, region, batch, batch.size, result)

  for index in batch { close(edit region, index) }

  var none_to_reopen = Shortlist.new([]), started: Size = 0
  for place, index in batch {
    invariant has_taken_turns(old region, region, batch, place, started)

    if start_drain(edit region, index, edit none_to_reopen) { started += 1 }
  }

  started
}

// The same, except that a segment that's waiting its turn is reopened for a room that fits nowhere
// else. It then takes any other rooms that fit, and has to find them all again when its turn comes.
internal fn start_drains_reopening(edit region: Region, batch: [u32]) -> Size {
  proved require are_sound(region)
  claim are_sound(region) and have_same_blocks(old region, region)
  claim has_taken_turns(old region, region, batch, batch.size, result)

  var waiting = Shortlist.new(batch), started: Size = 0
  close_rest(edit region, batch, 0, edit waiting)

  // How many more searches the reopened segments may make. Working that out visits the batch's
  // chunks, so each time that the batch is closed, it's none until one of them has its turn.
  var searches_left: Size? = none
  for place, index in batch {
    invariant has_taken_turns(old region, region, batch, place, started)

    was_reopened = region.segments[index].state is :open
    if was_reopened {
      allowed = searches_left else allowance_for(region, batch[place..])
      needed = region.segments[index].count_occupants()
      if needed <= allowed {
        close(edit region, index)
        searches_left = allowed - needed
      } else {
        // The reopened segments keep handing the same rooms on. Closing them all stops that.
        close_rest(edit region, batch, place, edit waiting)
        searches_left = none
      }
    }

    waiting.remove(place)
    if start_drain(edit region, index, edit waiting) { started += 1 }
  }

  started
}

fn allowance_for(region: Region, indexes: [u32]) -> Size {
  searches_allowed * indexes.sum(index => region.segments[index].count_occupants())
}

// Closes every open segment from this place to the batch's end, and puts it on the shortlist.
fn close_rest(edit region: Region, batch: [u32], from: Size, edit waiting: Shortlist) {
  proved require are_sound_or_closed(region) and from <= batch.size
  claim are_sound_or_closed(region) and have_same_blocks(old region, region)
  claim has_closed_all(old region, region, batch[from..])

  for i, index in batch[from..] {
    if region.segments[index].state is not :open { continue }
    waiting.set_longest_gap(from + i, close(edit region, index))
  }
}

// Returns the span of the segment's longest gap.
fn close(edit region: Region, index: u32) -> ignorable Offset {
  proved require are_sound_or_closed(region)
  claim are_sound_or_closed(region) and have_same_blocks(old region, region)
  claim has_closed(old region, region, index)
  claim every other: u32 {
    other == index or region.state(other) == (old region).state(other)
  }

  longest = region.close(index)
  proof closing_doesnt_matter(old region, region)
  longest
}

// Reserves a room for each occupant of a closed segment, or returns false and opens it, with every
// chunk as it was. A room for another segment's block is an occupant too, since that block mustn't
// land here.
fn start_drain(edit region: Region, index: u32, edit waiting: Shortlist) -> Bool {
  require region.segments[index].state is :closed
  proved require are_sound_or_closed(region)
  claim are_sound_or_closed(region) and have_same_blocks(old region, region)
  claim region.state(index) == if result { :draining } else { :open }
  claim every other: u32 {
    other == index or is_at_most_reopened(old region, region, other)
  }

  occupants = region.occupants_of(index)
  rooms = find_rooms(edit region, occupants, edit waiting) else {
    region.reopen(index)
    proof closing_doesnt_matter(old region, region)
    return false
  }

  region.start_draining(index)
  proof nothing_is_booked_at_first(old region, region, index, occupants, rooms)
  book_all(edit region, occupants, rooms)
  true
}

// Reserves a room for every occupant, or for none.
fn find_rooms(
  edit region: Region,
  occupants: [Address],
  edit waiting: Shortlist,
) -> List<Address>? {
  proved require region.is_sound()
    and every occupant in occupants { region.occupant(occupant).exists() }
  claim has_gained(old region, region, result else [])
  claim if result is some(rooms) {
    are_rooms_for(region, rooms, occupants) and rooms.size == occupants.size
  }

  var rooms = List<Address>()
  for i, occupant in occupants {
    invariant has_gained(old region, region, rooms)
    invariant rooms.size == i and are_rooms_for(region, rooms, occupants)

    room = find_room(edit region, occupant, edit waiting) else {
      release_all(edit region, rooms)
      return none
    }

    rooms.push(room)
  }

  rooms
}

// If no open segment has space, this opens the last waiting one that has.
fn find_room(edit region: Region, occupant: Address, edit waiting: Shortlist) -> Address? {
  proved require region.is_sound() and region.occupant(occupant).exists()
  claim region.is_sound() and every index: u32 { is_at_most_reopened(old region, region, index) }
  claim every other: Address {
    result == other or region.occupant(other) == (old region).occupant(other)
  }

  claim if result is some(room) {
    (old region).occupant(room) == Chunk {}
      and is_room_for(region, room, occupant)
      and region.state(room.index()) is :open
  }

  (size, label) = region.size_and_label(occupant)
  if region.place(size, :reserved, label, :anywhere) is some(room) { return room }

  index = try waiting.take_last_fit(span_for(size))
  if region.segments[index].state is not :closed { panic("a waiting segment is always closed") }
  region.reopen(index)
  region.place(size, :reserved, label, :anywhere)
}

fn release_all(edit region: Region, rooms: [Address]) {
  proved require region.is_sound() and rooms.all_distinct(room => room)
  proved require every room in rooms { region.occupant(room).kind == :reserved }
  claim has_lost(old region, region, rooms)

  for room in reverse rooms { region.release(room) }
}

fn book_all(edit region: Region, occupants: [Address], rooms: [Address]) {
  proved require rooms.size == occupants.size and is_ready_to_book(region, occupants, rooms)
  claim are_sound_or_closed(region) and have_same_states(old region, region)
  claim every block: Address {
    block_at(region, block) == block_during(old region, block, occupants)
  }

  for i, occupant in occupants {
    // Everything is paired, apart from the occupants and rooms that are still to come.
    invariant is_ready_to_book(region, occupants[i..], rooms[i..])
    invariant every block: Address {
      block_during(region, block, occupants[i..]) == block_during(old region, block, occupants)
    }

    spec before = region
    proof first_can_be_booked(region, occupants[i..], rooms[i..])
    book(edit region, occupant, rooms[i])
    proof booking_the_first(before, region, occupants[i..], rooms[i..])
  }
}

// Gives the room to a block, or to the guest of another room, which is then released.
fn book(edit region: Region, occupant: Address, room: Address) {
  proved require can_book(region, occupant, room)
  claim has_booked(old region, region, occupant, room)

  serial = region.stamp(occupant)
  guest = region.guest_of(occupant) else occupant
  region.set_stamp(guest, u64(room))
  region.set_stamp(room, serial)
  region.set_guest(room, guest)
  if guest != occupant { region.release(occupant) }
}

internal fn cancel_drain(edit region: Region, index: u32) {
  proved require are_sound(region) and region.state(index) is :draining
  claim are_sound(region) and have_same_blocks(old region, region)
  claim every other: u32 {
    region.state(other) == if other == index { :open } else { (old region).state(other) }
  }

  guests = region.occupants_of(index)
  for i, guest in guests {
    invariant are_paired(region, guests[..i], []) and rooms_avoid_drains(region, [])
    invariant have_same_states(old region, region)
    invariant every block: Address {
      block_during(region, block, guests[..i]) == block_at(old region, block)
    }

    spec before = region
    prove guests.has(guest) and not guests[..i].has(guest)
    prove block_during(region, guest, guests[..i]).kind == :block
    room = room_for(region, guest)
    serial = region.stamp(room)
    region.set_stamp(guest, serial)
    region.release(room)
    proof unbooking_one(before, region, guest, guests[..i], guests[..i + 1])
  }

  spec unbooked = region
  region.reopen(index)
  proof reopening_when_unbooked(unbooked, region, index, guests)
}

// Cancels the drain of each of these segments that has one.
internal fn cancel_drains(edit region: Region, indexes: [u32]) {
  proved require are_sound(region)
  claim are_sound(region) and have_same_blocks(old region, region)
  claim every index: u32 {
    region.state(index) == (old region).state(index)
      or (indexes.has(index) and region.state(index) is :open)
  }

  for index in indexes {
    if region.segments[index].state is :draining { cancel_drain(edit region, index) }
  }
}

// Makes a live block in an open segment. If there's no gap for it, it changes nothing.
internal inline fn add_block(
  edit region: Region,
  size: Offset,
  label: LabelIndex,
  serial: u64,
  search: Search,
) -> Address? {
  proved require are_sound(region)
  claim are_sound(region) and have_same_states(old region, region)
  claim if result is none { identical(region, old region) }
  claim if result is some(block) {
    made = block_at(region, block)
    region.state(block.index()) is :open
      and not block_at(old region, block).exists()
      and made.exists()
      and made.size == size
      and made.label == label
      and made.stamp == serial
      and not made.is_pinned
  }

  claim every other: Address {
    result == other or block_at(region, other) == block_at(old region, other)
  }

  claim if result is some(block) and search is :unpinned_only {
    not region.has_pinned_block_in(block.index())
  }

  block = try region.place(size, :block, label, search)
  region.set_stamp(block, serial)
  region.set_live(block, true)
  block
}

// Frees a block, and its room if it has one.
internal inline fn remove_block(edit region: Region, block: Address) {
  proved require are_sound(region)
    and pins_avoid_drains(region)
    and block_at(region, block).exists()
  claim are_sound(region) and have_same_states(old region, region)
  claim every other: Address {
    block_at(region, other) == if other == block { Chunk {} } else { block_at(old region, other) }
  }

  if region.home(block).state is :draining { region.release(room_for(region, block)) }
  if region.is_pinned(block) { region.set_pinned(block, false) }
  region.set_live(block, false)
  region.release(block)
}

// Resizes a block where it is, and its room if it has one. If there's no space for either, it
// changes nothing and returns false.
internal fn resize_block(edit region: Region, block: Address, size: Offset) -> Bool {
  spec was = block_at(old region, block)
  spec fits = padded(size) <= (old region).reach(block)

  proved require are_sound(region) and block_at(region, block).exists()
  claim are_sound(region) and have_same_states(old region, region)
  claim if result { fits and block_at(region, block).is_resized(was, size) }
  claim if padded(size) <= was.span() or (fits and region.state(block.index()) is :open) { result }
  claim if not result or size == was.size { identical(region, old region) }
  claim every other: Address {
    other == block or block_at(region, other) == block_at(old region, other)
  }

  (old_size, _) = region.size_and_label(block)
  if size == old_size { return true }
  if not region.can_resize(block, size) { return false }
  has_room = region.home(block).state is :draining
  if has_room and not region.can_place_instead_of(room_for(region, block), size) { return false }

  region.resize(block, size)
  spec resized = region
  if has_room { refit_room(edit region, block) }
  proof resizing_one(old region, resized, region, block, size)
  true
}

// Gives a guest that has been resized a room of its new size, in the same place if it fits there.
fn refit_room(edit region: Region, guest: Address) {
  proved require can_refit_room(region, guest)
  claim has_refitted_room(old region, region, guest)

  room = room_for(region, guest)
  (size, label) = region.size_and_label(guest)
  if region.can_resize(room, size) {
    region.resize(room, size)
    return
  }

  // The old room goes first, since the new one may need its space.
  serial = region.stamp(room)
  region.set_stamp(guest, serial)
  region.release(room)
  larger = region.place(size, :reserved, label, :anywhere) else {
    panic("a guest grows only if there's space for its room")
  }

  book(edit region, guest, larger)
}

// Returns whether that changed anything.
internal fn set_pinned(edit region: Region, block: Address, is_pinned: Bool) -> Bool {
  proved require are_sound(region)
    and pins_avoid_drains(region)
    and block_at(region, block).exists()
  proved require if is_pinned { region.state(block.index()) is :open }
  claim are_sound(region) and have_same_states(old region, region)
  claim result == (block_at(old region, block).is_pinned != is_pinned)
  claim result or identical(region, old region)
  claim every at: Address {
    was = block_at(old region, at)
    block_at(region, at) == if at == block { was.with_pin(is_pinned) } else { was }
  }

  if region.is_pinned(block) == is_pinned { return false }
  region.set_pinned(block, is_pinned)
  true
}

// Moves a guest into its room, under a new serial number, and returns that address.
internal fn move_in(edit region: Region, guest: Address, serial: u64) -> Address {
  proved require are_sound(region) and block_at(region, guest).exists()
  proved require region.state(guest.index()) is :draining and pins_avoid_drains(region)
  claim never panics
  claim are_sound(region) and have_same_states(old region, region)
  claim region.state(result.index()) is :open and not block_at(old region, result).exists()
  claim block_at(region, result).is_copy_of(block_at(old region, guest))
  claim block_at(region, result).stamp == serial and not block_at(region, result).is_pinned
  claim every other: Address {
    other == result
      or block_at(region, other)
        == if other == guest { Chunk {} } else { block_at(old region, other) }
  }

  room = room_for(region, guest)
  if region.home(room).state is not :open { panic("a room is always in an open segment") }

  prove is_pair(region, guest, room) and region.occupant(guest).is_live
  region.copy_block(guest, room)
  region.set_live(guest, false)
  region.release_unlisted(guest)
  region.set_stamp(room, serial)
  region.set_live(room, true)
  proof moving_one(old region, region, guest, room)
  room
}

inline fn room_for(region: Region, guest: Address) -> Address {
  proved require region.is_sound() and region.occupant(guest).exists()

  Address(region.stamp(guest))
}

// The serial number of a live block, whether or not it has a room.
internal inline fn serial_of(region: Region, block: Address) -> u64 {
  proved require are_sound(region) and block_at(region, block).exists()
  claim never panics
  claim result == block_at(region, block).stamp

  region.stamp(if region.home(block).state is :draining { room_for(region, block) } else { block })
}
