// Works out what a shrink would achieve by draining other segments than it has, and changes
// nothing. So the drains that it has started are given up only when more are sure to start.
// `were_open` has the segments that were open when the shrink began.
//
// A room gets the shortest gap that fits, so the spans of the gaps are enough to say whether a
// drain would start. This has to agree with `reservations.start_drains`.
import sorted { SortedMap }
import ./address { Address }
import ./region { Region }
import ./segment { Offset }

// How many gaps a segment had when the shrink began.
pub fn count_gaps(region: Region, were_open: Set<u32>, index: u32) -> Size {
  outline_of(region, were_open, index).gaps.size
}

// How many of the batch would drain, if the shrink began again with `reservations.start_drains`.
pub fn count_drains(region: Region, were_open: Set<u32>, batch: [u32]) -> Size {
  var tally = Tally {}, started = 0
  for index in were_open.difference(Set.of(batch)) {
    for gap in outline_of(region, were_open, index).gaps { tally.add(gap) }
  }

  for index in batch {
    Outline { occupants, gaps } = outline_of(region, were_open, index)
    if tally.reserve(occupants) {
      started += 1
    } else {
      for gap in gaps { tally.add(gap) }
    }
  }

  started
}

// The spans of a segment's chunks.
type Outline { occupants: List<Offset> = [], gaps: List<Offset> = [] }

// How a segment would be if those that were open still were, so that their blocks had no rooms.
fn outline_of(region: Region, were_open: Set<u32>, index: u32) -> Outline {
  home = region.segments[index]
  var outline = Outline {}, at = 0, free_from = 0
  while at < home.bytes.size {
    span = home.span(at)
    is_free = home.kind(at) is :gap
      or (region.guest_of(Address.at(index, at)) is some(guest) and were_open.has(guest.index()))
    if not is_free {
      if free_from < at { outline.gaps.push(at - free_from) }
      outline.occupants.push(span)
      free_from = at + span
    }

    at += span
  }

  if free_from < at { outline.gaps.push(at - free_from) }
  outline
}

// How many gaps there are of each span.
type Tally { counts: SortedMap<Offset, Size> = SortedMap.new() }

fn Tally.add(edit self, gap: Offset) { @counts.get_or_insert(gap, 0) += 1 }

fn Tally.change(edit self, from: Offset, to: Offset) {
  edit count = @counts.get(from) else panic("only a gap that was counted is changed")
  count -= 1
  if count == 0 { _ = @counts.remove(from) }
  @add(to)
}

// Cuts a room for every span or for none, largest first.
fn Tally.reserve(edit self, take spans: List<Offset>) -> Bool {
  spans.sort_by_int(span => -span)
  var cuts = List<(Offset, Offset)>()
  for equals in spans.chunks_by(span => span) {
    span = equals[0]
    var needed = equals.size
    while needed > 0 {
      gap = @counts.iter().at_least(span).next()?.key else {
        for (whole, rest) in reverse cuts { @change(rest, whole) }
        return false
      }

      // What's left of the shortest gap is shorter still, so it takes as many as it can hold.
      held = min(needed, gap / span)
      rest: Offset = gap - held * span
      @change(gap, rest)
      cuts.push((gap, rest))
      needed -= held
    }
  }

  true
}
