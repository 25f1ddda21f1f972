import ./segment { Offset }

// Where a chunk starts: its segment's index in the high half, and its offset in the low half.
pub type Address = distinct u64

// Ends a chain of links. No chunk has this offset.
pub const nowhere = Address(u64.max_value())

pub inline fn Address.at(index: u32, offset: Offset) -> Address {
  Address((u64(index) << 32) | u64(offset))
}

pub inline fn Address.index(self) -> u32 { u32(u64(self) >> 32) }
pub inline fn Address.offset(self) -> Offset { u32.wrap(u64(self)) }
