// Checks that `shrink_to` costs about as much as a visit to each block, for test/scaling.sh. It's
// timed against `progress`, which makes such a visit, so the machine's speed doesn't matter.
import ebbheap { Block, EbbHeap }

const segment_size = 128 * 1024
const segment_count = 4000

// A shrink that finds the same space again for each segment takes hundreds of times as long.
const max_ratio = 50

type Shape =
  | lone_blocks   // Each segment has one small block.
  | full_stayers  // The segments that ought to stay open have no room.
  | stuck_first   // The sparsest segments have a block that fits nowhere else.
  | some_pinned   // Each has one small block, and one in a hundred is pinned.

// The spans that tile a segment. A negative one is freed.
fn tiling(shape: Shape, n: Int) -> List<Int> {
  half = segment_size / 2
  match shape {
    :full_stayers if n % 100 == 0 => [half, half]
    :lone_blocks | :full_stayers | :some_pinned => [32, 32 - segment_size]
    :stuck_first if n % 2 == 0 => [-1024, 2048] + [-992, 32].repeat(125)
    :stuck_first => [-960, 64].repeat(128)
  }
}

fn heap_of(shape: Shape) -> EbbHeap {
  var heap = EbbHeap.new(segment_size), fillers = List<Block>()
  label = heap.label("scaling")
  for n in 0..segment_count {
    heap.add_segment(List.filled(segment_size, u8(0xff)))
    for span in tiling(shape, n) {
      block = heap.allocate(span.abs() - 16, label)
      if span < 0 { fillers.push(block) }
      if shape is :some_pinned and span > 0 and n % 100 == 0 { heap.pin(block) }
    }
  }

  // Of equal gaps, the last to be freed is used first. That's now the one that drains soonest.
  for filler in reverse fillers { heap.free(filler) }
  heap
}

// Returns the times of a shrink and of a report. Each is the best of five, as the machine may be
// busy.
fn times_for(shape: Shape) -> (Duration, Duration) {
  var shrink = 1h, report = 1h
  for _ in 0..5 {
    var heap = heap_of(shape)
    start = Clock.monotonic()
    _ = heap.shrink_to(0)
    shrunk = Clock.monotonic()
    if heap.progress().held_open.size < segment_count / 2 { panic("too few segments are draining") }
    report = min(report, Clock.monotonic() - shrunk)
    shrink = min(shrink, shrunk - start)
  }

  (shrink, report)
}

fn main() -> u8 {
  var is_cheap = true
  for shape in Shape.all {
    (shrink, report) = times_for(shape)
    Console.print("{shape.name}: shrink_to took {shrink}, and progress took {report}")
    if shrink > report * max_ratio { is_cheap = false }
  }

  if is_cheap { 0 } else { 1 }
}
