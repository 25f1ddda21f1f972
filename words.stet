// Reads and writes of a segment's bytes, in the terms that the proofs use. Each write says which
// numbers and runs of bytes it leaves alone, so that no other proof has to look at single bytes.

pub spec fn u32_at(bytes: [u8], at: Int) -> u32 {
  opaque
  if 0 <= at and at + 4 <= bytes.size { bytes.load_le32(at) } else { 0 }
}

pub spec fn u64_at(bytes: [u8], at: Int) -> u64 {
  opaque
  if 0 <= at and at + 8 <= bytes.size { bytes.load_le64(at) } else { 0 }
}

pub spec fn run_at(bytes: [u8], at: Int, size: Int) -> [u8] {
  opaque
  if 0 <= at <= at + size <= bytes.size { bytes[at..at + size] } else { [] }
}

// Nothing differs, except between `from` and `to`.
pub spec fn is_same_outside(before: [u8], after: [u8], from: Int, to: Int) -> Bool {
  after.size == before.size
    and (every at: Int {
      if at + 4 <= from or to <= at { u32_at(after, at) == u32_at(before, at) }
    })
    and (every at: Int {
      if at + 8 <= from or to <= at { u64_at(after, at) == u64_at(before, at) }
    })
    and every at: Int {
      every size: Int {
        if at + size <= from or to <= at { run_at(after, at, size) == run_at(before, at, size) }
      }
    }
}

pub proof fn same_bytes_read_the_same(before: [u8], after: [u8], from: Int, to: Int) {
  require after.size == before.size
  require every i in 0..before.size { from <= i < to or after[i] == before[i] }
  claim is_same_outside(before, after, from, to)
}

pub inline fn get32(bytes: [u8], at: Int) -> u32 {
  claim result == u32_at(bytes, at)

  bytes.load_le32(at)
}

pub inline fn get64(bytes: [u8], at: Int) -> u64 {
  claim result == u64_at(bytes, at)

  bytes.load_le64(at)
}

pub inline fn put32(edit bytes: List<u8>, at: Int, value: u32) {
  claim u32_at(bytes, at) == value
  claim is_same_outside(old bytes, bytes, at, at + 4)

  bytes.store_le32(at, value)
  proof same_bytes_read_the_same(old bytes, bytes, at, at + 4)
}

pub inline fn put64(edit bytes: List<u8>, at: Int, value: u64) {
  claim u64_at(bytes, at) == value
  claim is_same_outside(old bytes, bytes, at, at + 8)

  bytes.store_le64(at, value)
}
