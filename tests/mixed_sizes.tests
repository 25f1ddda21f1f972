// Heaps whose sparsest segments have the only gaps that their large blocks fit in.
import random
import ./helpers { draining, scene, still_open }
import ./scenes { Fill, Scene, filled_in_turn }

const small = "a...b...c...d...e...f...g......."
const large = "hhhh............................"

fn eight_of_each(first: Str, second: Str) -> Scene { scene([first].repeat(8) + [second].repeat(8)) }

test "sparser segments stay open if that lets a shrink meet its target" {
  var s = if each(true, false) { eight_of_each(small, large) } else { eight_of_each(large, small) }
  contents = s.blocks.map(block => copy s.heap.bytes(block))
  expect s.heap.used_bytes() == 2816
  expect s.heap.shrink_to(4096) == :on_target and draining(s).size == 12
  for i in 0..s.blocks.size {
    expect s.heap.used_bytes() == 2816
    s.blocks[i] = s.heap.relocate(s.blocks[i])
  }

  expect s.heap.take_emptied().size == 12
  expect s.heap.held_bytes() == 4096 and s.heap.used_bytes() == 2816
  expect s.blocks.map(block => copy s.heap.bytes(block)) == contents
}

test "the segments with the most gaps then drain first, and the older of two equals" {
  var small_first = eight_of_each(small, large), large_first = eight_of_each(large, small)
  expect small_first.heap.shrink_to(4096) == :on_target
  expect draining(small_first) == [0, 1, 2, 3, 4, 5, 6, 7, 8, 9, 10, 11]
  expect large_first.heap.shrink_to(4096) == :on_target
  expect still_open(large_first) == [4, 5, 6, 7]
}

test "of two segments with equally many gaps, the sparser drains first" {
  var s = eight_of_each(small, large)
  s.heap.resize(s.blocks[s.blocks.size - 1], 96)
  expect s.heap.shrink_to(4096) == :on_target
  expect draining(s) == [0, 1, 2, 3, 4, 5, 6, 7, 8, 9, 10, 15]
  expect s.heap.held_bytes() == 16_384 and s.heap.used_bytes() == 2800
}

test "asking again for a target that's out of reach gets the same answer" {
  var s = eight_of_each(small, large)
  expect s.heap.shrink_to(0) == :over_by(3072) and still_open(s) == [13, 14, 15]
  report = s.heap.progress()
  expect s.heap.shrink_to(0) == :over_by(3072) and s.heap.progress() == report
}

test "the sparsest segments drain if that meets the target" {
  var s = eight_of_each(small, large)
  (target, count) = each((8192, 8), (12_288, 4))
  expect s.heap.shrink_to(target) == :on_target
  expect draining(s) == List.filled_by(count, n => 8 + n)
}

test "keeping sparser segments open leaves pins and earlier drains alone" {
  var s = eight_of_each(small, large)
  s.heap.pin(s.blocks[0])
  s.heap.drain(s.segments[8])
  expect s.heap.shrink_to(5120) == :on_target
  expect draining(s).size == 11 and draining(s).has(8) and not draining(s).has(0)
  _ = s.move_all()
  expect s.heap.take_emptied().size == 11
}

test "an empty segment stays open if that lets two others go" {
  var s = scene(["..aaa..", "..bbb..", "......."])
  expect s.heap.shrink_to(224) == :on_target and draining(s) == [0, 1]
}

test "a later shrink doesn't take back an earlier one's drains, even to meet its target" {
  var s = eight_of_each(small, large)
  expect s.heap.shrink_to(8192) == :on_target
  expect s.heap.shrink_to(4096) == :over_by(4096)
  s.heap.cancel_drain(s.segments[8])
  expect s.heap.shrink_to(4096) == :on_target
}

// Fills some segments with each of two or three sizes, in any order, and frees most of the blocks.
// The scene lists the smaller blocks' segments first.
fn drawn_mix(seed: Int) -> Scene {
  var rng = random.new(seed)
  var sizes = [rng.below(100), 200 + rng.below(400)].list()
  if rng.chance(0.3) { sizes.push(rng.below(600)) }
  rng.shuffle(edit sizes)

  fills = sizes.map(block_size => Fill {
    segments: 8 + rng.below(24),
    block_size,
    share_kept: 0.02 + 0.35 * rng.float(),
  })

  block_sizes = fills.flat_map(fill => List.filled(fill.segments, fill.block_size))
  var s = filled_in_turn(8192, fills, edit rng)
  s.segments.sort_by(id => block_sizes[id.number])
  s
}

test "a shrink gives back nearly as much as draining the smaller blocks' segments first" (
  seed: Int,
) {
  var by_hand = drawn_mix(seed), s = drawn_mix(seed)
  for id in by_hand.segments {
    by_hand.heap.drain(id) catch :no_room {}
  }

  // Neither finds the best packing, so either may be luckier by a segment or two.
  enough = s.segments.size - draining(by_hand).size + 2
  _ = s.heap.shrink_to(each(0, enough * 8192))
  expect s.segments.size - draining(s).size <= enough
}
