// Every block in a draining segment is the guest of a room: a reserved chunk with the same size and
// label, in an open segment. The guest's stamp is the room's address. The room's stamp keeps the
// guest's serial number meanwhile, and the guest's address follows the room's header.
import ./address { Address }
import ./region { Region }
import ./segment { span_for }
import ./shortlist { Shortlist }

// Tries to start draining each of these open segments in turn, and returns how many it started.
// They're all closed first. Otherwise each could be given the rooms of those before it, and have to
// find them all again.
pub fn start_drains(edit region: Region, indexes: [u32]) -> Size {
  var waiting = Shortlist.new(indexes), started: Size = 0
  for place, index in indexes { waiting.set_longest_gap(place, region.close(index)) }
  for place, index in indexes {
    waiting.remove(place)
    if start_drain(edit region, index, edit waiting) { started += 1 }
  }

  started
}

// Reserves a room for each occupant of a segment, or returns false and leaves it open, with every
// chunk as it was. A room for another segment's block is an occupant too, since that block mustn't
// land here.
fn start_drain(edit region: Region, index: u32, edit waiting: Shortlist) -> Bool {
  if region.segments[index].state is :open { region.close(index) }
  occupants = occupants_of(region, index)
  rooms = find_rooms(edit region, occupants, edit waiting) else {
    region.reopen(index)
    return false
  }

  region.start_draining(index)
  for i, occupant in occupants {
    serial = region.stamp(occupant)
    if region.home(occupant).kind(occupant.offset()) is :reserved {
      guest = guest_of(region, occupant)
      book(edit region, guest, rooms[i], serial)
      region.release(occupant)
    } else {
      book(edit region, occupant, rooms[i], serial)
    }
  }

  true
}

// The largest come first, before small ones can break up the gaps that they need.
fn occupants_of(region: Region, index: u32) -> List<Address> {
  home = region.segments[index]
  var starts = home.chunks().filter(at => home.kind(at) is not :gap)
  starts.sort_by_int(at => -home.span(at))
  starts.map(at => Address.at(index, at))
}

// Reserves a room for every occupant, or for none.
fn find_rooms(
  edit region: Region,
  occupants: [Address],
  edit waiting: Shortlist,
) -> List<Address>? {
  var rooms = List<Address>()
  for occupant in occupants {
    room = find_room(edit region, occupant, edit waiting) else {
      for found in reverse rooms { region.release(found) }
      return none
    }

    rooms.push(room)
  }

  rooms
}

// If no open segment has space, this opens the last waiting one that has, so that a segment is
// never refused for the sake of one that's behind it in line.
fn find_room(edit region: Region, occupant: Address, edit waiting: Shortlist) -> Address? {
  size = region.home(occupant).size(occupant.offset())
  label = region.home(occupant).label(occupant.offset())
  if region.place(size, :reserved, label) is some(room) { return room }

  region.reopen(try waiting.take_last_fit(span_for(size)))
  region.place(size, :reserved, label)
}

fn book(edit region: Region, guest: Address, room: Address, serial: u64) {
  region.set_stamp(guest, u64(room))
  region.set_stamp(room, serial)
  region.set_guest(room, guest)
}

pub fn cancel_drain(edit region: Region, index: u32) {
  for guest in occupants_of(region, index) {
    room = room_for(region, guest)
    serial = serial_of(region, guest)
    region.set_stamp(guest, serial)
    region.release(room)
  }

  region.reopen(index)
}

// Copies a guest's bytes to its room, turns the room into a block and returns it.
pub fn move_in(edit region: Region, guest: Address) -> Address {
  room = room_for(region, guest)
  if region.home(room).state is not :open { panic("a room is always in an open segment") }

  region.copy_block(guest, room)
  room
}

pub inline fn room_for(region: Region, guest: Address) -> Address { Address(region.stamp(guest)) }

fn guest_of(region: Region, room: Address) -> Address {
  Address(region.home(room).guest(room.offset()))
}

// The serial number of a live block, whether or not it has a room.
pub inline fn serial_of(region: Region, block: Address) -> u64 {
  keeper = if region.home(block).state is :draining { room_for(region, block) } else { block }
  region.stamp(keeper)
}
