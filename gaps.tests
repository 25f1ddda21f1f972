import random

// The index reads only a gap's first bytes, so a short segment can pose as a gap of any span.
fn pose_as_gap(span: Offset) -> Segment {
  var segment = Segment.new(List.filled(48, u8(0xa5)))
  segment.bytes.store_le32(0, u32(span))
  segment
}

// Adds, removes and looks for gaps whose spans are from `low` up to `high`.
fn compare_with_list(seed: Int, low: Int, high: Int) {
  var rng = random.new(seed), gaps = Gaps.new(), segments = List<Segment>()
  var listed = List<(Address, Int)>()
  for step in 0..600 {
    // The list grows for the first half, and then empties.
    if listed.is_empty() or rng.chance(if step < 300 { 0.7 } else { 0.25 }) {
      span = low + granule * rng.below((high - low) / granule)
      gap = Address.at(u32(segments.size), 0)
      segments.push(pose_as_gap(span))
      gaps.add(edit segments, gap, span)
      listed.push((gap, span))
    } else {
      (gap, span) = listed.swap_remove(rng.below(listed.size))
      gaps.remove(edit segments, gap, span)
    }

    wanted = max(low + granule * rng.below((high - low) / granule), min_span)
    fitting = listed.map(entry => entry.1).filter(span => span >= wanted)
    expect_gap_of(fitting.min(), gaps.best_fit(segments, wanted), listed)
    expect_gap_of(fitting.max(), gaps.longest_fit(segments, wanted), listed)
  }
}

fn expect_gap_of(expected: Int?, found: Address?, listed: [(Address, Int)]) {
  expect (found is none) == (expected is none)
  if found is some(gap) { expect expected is some(span) and listed.has((gap, span)) }
}

test "the best fit and the longest are the ones that a search of a plain list finds" {
  (low, high) = each(
    (16, 128),
    (1900, 2300),  // The trees begin in this range.
    (16, 100_000),
    (1 << 16, (1 << 16) + 1024),  // These fill one tree, and make chains in it.
    (1 << 20, (1 << 20) + 40_000),
    ((1 << 32) - 512, 1 << 32),
    (16, 1 << 32),
  )

  compare_with_list(each(0..4), low, high)
}
