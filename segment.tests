expect [0, 1, 16, 17, 32].map(size => span_for(size)) == [32, 32, 32, 48, 48]

// A host's memory may hold anything.
fn dirty_segment(size: Size) -> Segment { Segment.new(List.filled(size, u8(0xff))) }

fn Segment.layout(self) -> List<(Kind, Int)> { @chunks().map(at => (@kind(at), Int(@span(at)))) }

test "a chunk is carved from the front of a gap" {
  var segment = dirty_segment(128)
  expect segment.layout() == [(:gap, 128)]
  expect segment.carve(0, 20, :block, (1 << 29) - 1) == 80
  expect segment.carve(48, 48, :reserved, 7) == 16
  expect segment.layout() == [(:block, 48), (:reserved, 64), (:gap, 16)]
  expect segment.size(0) == 20 and segment.label(0) == (1 << 29) - 1 and segment.label(48) == 7
}

test "a chunk sees the gaps beside it, until they're filled" {
  var segment = dirty_segment(128)
  _ = segment.carve(0, 32, :block, 0)
  _ = segment.carve(48, 1, :block, 5)
  expect segment.gap_before(48) == 0 and segment.gap_after(48) == 0

  segment.clear(0, 48)
  expect segment.gap_before(48) == 48 and segment.gap_after(80) == 48

  expect segment.carve(0, 32, :block, 0) == 0 and segment.carve(80, 32, :block, 0) == 0
  expect segment.gap_before(48) == 0 and segment.gap_after(128) == 0 and segment.label(48) == 5
}

test "a resized chunk trades space with the gap after it, and its neighbors see that" {
  var segment = dirty_segment(160)
  kind = each(Kind.block, Kind.reserved)
  _ = segment.carve(0, 16, :block, 0)
  _ = segment.carve(32, 80, kind, 5)
  _ = segment.carve(128, 16, :block, 0)
  segment.clear(0, 32)

  expect segment.resize(32, 64) == 16 and segment.gap_before(128) == 16
  expect segment.resize(32, 0) == 64 and segment.gap_before(128) == 64
  expect segment.resize(32, 17) == 48 and segment.gap_before(128) == 48
  expect segment.layout() == [(:gap, 32), (kind, 48), (:gap, 48), (:block, 32)]

  expect segment.resize(32, 65) == 0 and segment.gap_before(128) == 0
  expect segment.size(32) == 65 and segment.label(32) == 5 and segment.gap_before(32) == 32
}
