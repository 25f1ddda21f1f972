// Hands out and takes back chunks, and keeps the index of gaps in step with the segments. Only
// the gaps of open segments are in the index, which is what steers chunks away from the others.
import ./address { Address }
import ./gaps { Gaps }
import ./segment { Kind, LabelIndex, Offset, Segment, span_for }

pub type Region {
  pub segments: List<Segment>,
  gaps: Gaps,
  vacant: List<u32> = [],  // The indexes of returned segments, for new ones to use.
}

pub fn Region.new() -> Region { Region { segments: [], gaps: Gaps.new() } }

// Returns the new segment's index.
pub fn Region.add(edit self, take memory: List<u8>) -> u32 {
  span = memory.size
  added = Segment.new(take memory)
  index = @vacant.pop() else u32(@segments.size)
  if index < @segments.size { @segments[index] = take added } else { @segments.push(take added) }
  @gaps.add(edit @segments, Address.at(index, 0), span)
  index
}

// Takes an emptied segment out, and returns its memory.
pub fn Region.remove(edit self, index: u32) -> List<u8> {
  require @segments[index].is_emptied()

  @vacant.push(index)

  // allow(slow-guard): the check reads one word for each KiB, once in a segment's life.
  @segments[index].surrender()
}

// Makes a chunk in the shortest gap that fits. If there's none, it changes nothing.
pub inline fn Region.place(edit self, size: Offset, kind: Kind, label: LabelIndex) -> Address? {
  span = span_for(size)
  chunk = try @gaps.best_fit(@segments, span)
  (index, at) = (chunk.index(), chunk.offset())
  gap_span = @segments[index].size(at)
  @gaps.remove(edit @segments, chunk, gap_span)
  rest = @segments[index].carve(at, size, kind, label)
  @gaps.add(edit @segments, Address.at(index, at + span), rest)
  chunk
}

// Turns a chunk into a gap, and merges that with the gaps beside it.
pub fn Region.release(edit self, chunk: Address) {
  (index, at) = (chunk.index(), chunk.offset())
  end = at + span_for(@segments[index].size(at))
  before = @segments[index].gap_before(at)
  after = @segments[index].gap_after(end)
  merged = Address.at(index, at - before)
  span = end + after - merged.offset()

  if @segments[index].state is not :open {
    @segments[index].clear(merged.offset(), span)
    return
  }

  @gaps.remove(edit @segments, merged, before)
  @gaps.remove(edit @segments, Address.at(index, end), after)
  @segments[index].clear(merged.offset(), span)
  @gaps.add(edit @segments, merged, span)
}

// Stops placing chunks in a segment, and returns the span of its longest gap.
pub fn Region.close(edit self, index: u32) -> ignorable Offset {
  require @segments[index].state is :open

  @segments[index].set_state(:closed)
  var longest: Offset = 0
  for at in @gaps_in(index) {
    span = @segments[index].size(at)
    @gaps.remove(edit @segments, Address.at(index, at), span)
    longest = max(longest, span)
  }

  longest
}

pub fn Region.reopen(edit self, index: u32) {
  require @segments[index].state is :closed | :draining

  @segments[index].set_state(:open)
  for at in @gaps_in(index) {
    span = @segments[index].size(at)
    @gaps.add(edit @segments, Address.at(index, at), span)
  }
}

fn Region.gaps_in(self, index: u32) -> List<Offset> {
  @segments[index].chunks().filter(at => @segments[index].kind(at) is :gap)
}

// The segment that a chunk is in.
pub inline fn Region.home(self, chunk: Address) -> edit Segment { @segments[chunk.index()] }
