// Checks that `shrink_to` gives back enough of a large heap, and costs about as much as a visit to
// each block, for test/scaling.sh. It's timed against `progress`, which makes such a visit, so the
// machine's speed doesn't matter.
import random
import /tests/scenes { Fill, Freeing, Layout, Scene, filled_in_turn }

const mib = 1 << 20
const segment_size = 128 * 1024
const segment_count = 4000

// A shrink that finds the same space again for each segment takes hundreds of times as long.
const max_ratio = 50

type Shape =
  | lone_blocks   // Each segment has one small block.
  | full_stayers  // The segments that ought to stay open have no room.
  | stuck_first   // The sparsest segments have a block that fits nowhere else.
  | some_pinned   // Each has one small block, and one in a hundred is pinned.

// The spans that tile a segment. A negative one is freed.
fn tiling(shape: Shape, n: Int) -> List<Int> {
  half = segment_size / 2
  match shape {
    :full_stayers if n % 100 == 0 => [half, half]
    :lone_blocks | :full_stayers | :some_pinned => [32, 32 - segment_size]
    :stuck_first if n % 2 == 0 => [-1024, 2048] + [-992, 32].repeat(125)
    :stuck_first => [-960, 64].repeat(128)
  }
}

fn tiled(count: Size, freeing: Freeing, spans_of: fn(Int) -> List<Int>) -> Scene {
  var layout = Layout.new(spans_of(0).sum(span => span.abs()))
  for n in 0..count {
    layout.add_segment()
    for span in spans_of(n) { layout.add_block(span.abs() - 16, is_kept: span > 0) }
  }

  layout.free_fillers(freeing)
}

fn scene_of(shape: Shape) -> Scene {
  var s = tiled(segment_count, :newest_first, n => tiling(shape, n))
  if shape is :some_pinned {
    // A first pin lists its segment's gaps again, so this goes in the order that they were freed.
    for n, block in reverse s.blocks {
      if n % 100 == 0 { s.heap.pin(block) }
    }
  }

  s
}

// Whether a shrink leaves the right number of segments open, and is quick enough beside the report
// that follows it. The wrong number panics. The machine may be busy, so the best times are
// compared.
fn shrinks_well<E>(
  name: Str,
  target: Size,
  make_scene: fn() -> Scene fails E,
  may_stay_open: fn(Int) -> Bool,
  runs: Size = 5,
) -> Bool fails E {
  var shrink = 1h, report = 1h
  for _ in 0..runs {
    var heap = make_scene().heap
    start = Clock.monotonic()
    _ = heap.shrink_to(target)
    shrunk = Clock.monotonic()
    progress = heap.progress()
    report = min(report, Clock.monotonic() - shrunk)
    shrink = min(shrink, shrunk - start)
    open = heap.segments().size - progress.held_open.size - progress.emptied.size
    if not may_stay_open(open) { panic("the wrong number of segments are draining") }
  }

  Console.print("{name}: shrink_to took {shrink}, and progress took {report}")
  shrink <= report * max_ratio
}

fn shape_shrinks_well(shape: Shape) -> Bool {
  shrinks_well(shape.name, 0, () => scene_of(shape), open => open <= segment_count / 2)
}

// These spans, and then a gap up to the segment's end.
fn padded_to(size: Size, spans: [Int]) -> List<Int> {
  spans + [spans.sum(span => span.abs()) - size]
}

// Small blocks that are evenly spaced.
fn comb(count: Int, span: Int, pitch: Int) -> List<Int> {
  [span, span - pitch].repeat(count - 1) + [span]
}

// Each comb has space for one of the large blocks, and the last segment's block fits in none.
fn wide_combs_shrink_well(target: Size) -> Bool {
  shrinks_well(
    "wide combs, to {target / mib} MiB",
    target,
    () => tiled(1121, :oldest_first, n => padded_to(4 * mib, match n {
      0..=959 => comb(1023, 32, 4096)
      960..=1119 => [4096].repeat(6)
      else => [25_600].list()
    })),
    open => open == 9,
    runs: 1,
  )
}

// Draws combs that each have one long gap, sparser segments whose large blocks need most of those
// gaps, and a few whose block fits nowhere.
fn drawn_combs_shrink_well(seed: Int) -> Bool {
  var rng = random.new(seed)
  size = 2 * mib
  pitch = 4096 + 512 * rng.below(4)
  teeth = comb(size / pitch - 1, 32 + 16 * rng.below(2), pitch)
  occupied = teeth.sum(span => max(span, 0))
  large = [pitch].repeat(1 + rng.below(occupied / pitch))
  combs = 200 + rng.below(100)
  tilings = List.filled(combs, teeth)
    + List.filled(combs * (80 + rng.below(21)) / 100 / large.size, large)
    + List.filled(1 + rng.below(3), [occupied - 16].list())
  freeing = Freeing.all[rng.below(2)]
  shrinks_well(
    "drawn combs {seed}",
    size * rng.below(20),
    () => tiled(tilings.size, freeing, n => padded_to(size, tilings[n])),
    open => open <= tilings.size / 2,
    runs: 3,
  )
}

// The size of some blocks, and the share of them that's kept.
type Blocks = (Size, F64)

// These meet their target, which is a number of segments, only if the sparsest stay open.
fn two_sizes_shrink_well(segments: Size, small: Blocks, large: Blocks, target: Size) -> Bool {
  [[small, large], [large, small]].all(
    order => shrinks_well(
      "{order[0].0} bytes and then {order[1].0}",
      target * mib,
      () => {
        var rng = random.new(1)
        fills = order.map(((block_size, share_kept)) => Fill { segments, block_size, share_kept })
        filled_in_turn(mib, fills, edit rng)
      },
      open => open == target,
      runs: 2,
    )
  )
}

fn main() -> u8 {
  var verdicts = Shape.all.map(shape => shape_shrinks_well(shape))
  for target in [0, 36 * mib] { verdicts.push(wide_combs_shrink_well(target)) }
  for seed in 0..12 { verdicts.push(drawn_combs_shrink_well(seed)) }
  verdicts.extend([
    two_sizes_shrink_well(512, (16, 0.05), (4096, 0.01), 64),
    two_sizes_shrink_well(64, (48, 0.08), (4096, 0.02), 12),
    two_sizes_shrink_well(64, (200, 0.15), (4096, 0.1), 24),
    two_sizes_shrink_well(64, (200, 0.25), (2048, 0.15), 36),
  ])

  if verdicts.has(false) { 1 } else { 0 }
}
