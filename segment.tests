expect [0, 1, 16, 17, 32].map(size => span_for(size)) == [32, 32, 32, 48, 48]

// A host's memory may hold anything.
fn dirty_segment(size: Size) -> Segment { Segment.new(List.filled(size, u8(0xff))) }

fn Segment.layout(self) -> List<(Kind, Int)> { @chunks().map(at => (@kind(at), Int(@span(at)))) }

test "a chunk is carved from the front of a gap" {
  var segment = dirty_segment(128)
  expect segment.layout() == [(:gap, 128)]
  expect segment.carve(0, 20, :block, (1 << 29) - 1) == 80
  expect segment.carve(48, 48, :reserved, 7) == 16
  expect segment.layout() == [(:block, 48), (:reserved, 64), (:gap, 16)]
  expect segment.size(0) == 20 and segment.label(0) == (1 << 29) - 1 and segment.label(48) == 7
}

test "a chunk sees the gaps beside it, until they're filled" {
  var segment = dirty_segment(128)
  _ = segment.carve(0, 32, :block, 0)
  _ = segment.carve(48, 1, :block, 5)
  expect segment.gap_before(48) == 0 and segment.gap_after(48) == 0

  segment.clear(0, 48)
  expect segment.gap_before(48) == 48 and segment.gap_after(80) == 48

  expect segment.carve(0, 32, :block, 0) == 0 and segment.carve(80, 32, :block, 0) == 0
  expect segment.gap_before(48) == 0 and segment.gap_after(128) == 0 and segment.label(48) == 5
}
