// Works out what a shrink would achieve by draining other segments than it has, and changes
// nothing. So the drains that it has started are given up only when more are sure to start.
//
// A room gets the shortest gap that fits, so the spans of the gaps are enough to say whether a
// drain would start. This has to agree with `reservations.start_drains`.
import sorted { SortedMap }
import ./address { Address }
import ./region { Region }
import ./segment { Offset }

// Lines up as many unpinned segments as are wanted, of those that were open when the shrink began.
// A segment that stays may waste part of each gap, or all of it, so those with the most gaps come
// first, and equals keep their order. Also returns how many of the line would drain.
pub fn most_gaps_first(region: Region, were_open: [u32], wanted: Size) -> (List<u32>, Size) {
  claim every index in result.0 { not region.has_pins(index) }

  open = Set.of(were_open)
  gap_counts = Map.of(were_open, index => (index, outline_of(region, index, open).gaps.size))
  var line = were_open.filter(index => not region.has_pins(index))
  line.sort_by_int(index => -gap_counts[index])
  line.truncate(wanted)
  started = count_drains(region, line, open)
  (line, started)
}

// How many of the line would drain, if just these segments were open and none of the line could be
// opened again before its turn.
fn count_drains(region: Region, line: [u32], open: Set<u32>) -> Size {
  var tally = Tally {}, started = 0
  for index in open.difference(Set.of(line)) {
    for gap in outline_of(region, index, open).gaps { tally.add(gap) }
  }

  for index in line {
    Outline { occupants, gaps } = outline_of(region, index, open)
    if tally.reserve(occupants) {
      started += 1
    } else {
      for gap in gaps { tally.add(gap) }
    }
  }

  started
}

// The spans of a segment's chunks.
type Outline { occupants: List<Offset> = [], gaps: List<Offset> = [] }

// How a segment would be if the `open` ones weren't draining, so that their blocks had no rooms.
fn outline_of(region: Region, index: u32, open: Set<u32>) -> Outline {
  home = region.segments[index]
  var outline = Outline {}, at = 0, free_from = 0
  while at < home.bytes.size {
    span = home.span(at)
    is_free = home.kind(at) is :gap
      or (region.guest_of(Address.at(index, at)) is some(guest) and open.has(guest.index()))
    if not is_free {
      if free_from < at { outline.gaps.push(at - free_from) }
      outline.occupants.push(span)
      free_from = at + span
    }

    at += span
  }

  if free_from < at { outline.gaps.push(at - free_from) }
  outline
}

// How many gaps there are of each span.
type Tally { counts: SortedMap<Offset, Size> = SortedMap.new() }

fn Tally.add(edit self, gap: Offset) { @counts.get_or_insert(gap, 0) += 1 }

fn Tally.change(edit self, from: Offset, to: Offset) {
  edit count = @counts.get(from) else panic("only a gap that was counted is changed")
  count -= 1
  if count == 0 { _ = @counts.remove(from) }
  @add(to)
}

// Cuts a room for every span or for none, largest first.
fn Tally.reserve(edit self, take spans: List<Offset>) -> Bool {
  spans.sort_by_int(span => -span)
  var cuts = List<(Offset, Offset)>()
  for equals in spans.chunks_by(span => span) {
    span = equals[0]
    var needed = equals.size
    while needed > 0 {
      gap = @counts.iter().at_least(span).next()?.key else {
        for (whole, rest) in reverse cuts { @change(rest, whole) }
        return false
      }

      // What's left of the shortest gap is shorter still, so it takes as many as it can hold.
      held = min(needed, gap / span)
      rest: Offset = gap - held * span
      @change(gap, rest)
      cuts.push((gap, rest))
      needed -= held
    }
  }

  true
}
