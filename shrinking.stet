// Chooses the segments that a shrink drains. Each function that drains is told how many drains are
// `wanted`, starts no more than that, and returns how many it started.
import ./region { Region }
import ./rehearsal
import ./reservations { are_sound, has_only_started_drains_among, pins_avoid_drains }

// Drains the sparsest unpinned segments first. If that falls short, it works out what would go if
// those with the most gaps drained first, and does that instead if it's more. `open` lists all the
// open segments, oldest first.
internal fn shrink(edit region: Region, open: [u32], wanted: Size) -> Size {
  proved require are_sound(region) and pins_avoid_drains(region)
  proved require every index in open { region.state(index) is :open }
  claim are_sound(region) and pins_avoid_drains(region)
  claim has_only_started_drains_among(old region, region, open)

  sparsest = unpinned_sparsest_first(region, open)
  by_sparsest = drain_in_order(edit region, sparsest, wanted)
  if by_sparsest == wanted { return by_sparsest }

  were_open = Set.of(open)
  batch = with_most_gaps(region, were_open, sparsest, wanted)
  if rehearsal.count_drains(region, were_open, batch) <= by_sparsest { return by_sparsest }
  start_over_with(edit region, batch, sparsest, wanted)
}

// Those that are equally sparse keep their order.
internal fn unpinned_sparsest_first(region: Region, open: [u32]) -> List<u32> {
  claim every index in result { open.has(index) and not region.has_pins(index) }

  var unpinned = open.filter(index => not region.has_pins(index))
  unpinned.sort_by_int(index => region.segments[index].occupied)
  unpinned
}

// Returns the `count` candidates that had the most gaps when the shrink began, since a segment that
// stays may waste part of each gap, or all of it. The most come first, and equals keep their order.
internal fn with_most_gaps(
  region: Region,
  were_open: Set<u32>,
  candidates: [u32],
  count: Size,
) -> List<u32> {
  claim every index in result { candidates.has(index) }

  gap_counts = Map.of(candidates, index => (index, rehearsal.count_gaps(region, were_open, index)))
  var chosen = copy candidates
  chosen.sort_by_int(index => -gap_counts[index])
  chosen.truncate(count)
  chosen
}

// Cancels the candidates' drains, and drains this batch of them instead. If some of the batch are
// refused, other candidates may go in their place.
fn start_over_with(edit region: Region, batch: [u32], candidates: [u32], wanted: Size) -> Size {
  proved require are_sound(region) and every index in batch { candidates.has(index) }
  claim are_sound(region) and reservations.have_same_blocks(old region, region)
  claim every index: u32 {
    region.state(index) == (old region).state(index)
      or (candidates.has(index) and region.state(index) is :open | :draining)
  }

  reservations.cancel_drains(edit region, candidates)
  started = reservations.start_drains(edit region, batch)
  started + drain_in_order(edit region, candidates, wanted - started)
}

// Goes through the candidates as often as it takes, until enough have started to drain or `drain`
// would refuse all the rest.
internal fn drain_in_order(edit region: Region, candidates: [u32], wanted: Size) -> Size {
  proved require are_sound(region)
  claim are_sound(region) and has_only_started_drains_among(old region, region, candidates)

  var started = try_each_once(edit region, candidates, wanted, :in_batches)

  // The segments in a batch hide their gaps from each other, and may be refused for that alone.
  while started < wanted {
    more = try_each_once(edit region, candidates, wanted - started, :one_by_one)
    if more == 0 { break }
    started += more
  }

  started
}

// How many segments are closed together: as many as are still wanted, or just one.
type Pace = in_batches | one_by_one

// Goes once through the candidates that are still open, and stops when enough have started.
fn try_each_once(edit region: Region, candidates: [u32], wanted: Size, pace: Pace) -> Size {
  proved require are_sound(region)
  claim are_sound(region) and has_only_started_drains_among(old region, region, candidates)

  open = candidates.filter(index => region.segments[index].state is :open)
  var started: Size = 0, tried = 0
  while started < wanted and tried < open.size {
    batch = open[tried..].first_items(match pace {
      :in_batches => wanted - started
      :one_by_one => 1
    })

    started += reservations.start_drains_reopening(edit region, batch)
    tried += batch.size
  }

  started
}
