import random
import ./helpers { draining, heap_of, lend_again, one_block_each, scene, usual_heap }
import ./scenes { Scene }

test "the sparsest segments are drained, and no more than the target needs" {
  var s = scene(["aaaaa...", "b.......", "ccc.....", "d.e....."])
  expect s.heap.held_bytes() == 1024 and s.heap.used_bytes() == 352
  expect s.heap.used_bytes_in(s.segments[3]) == 64
  expect s.heap.shrink_to(1024) == :on_target and draining(s).is_empty()
  expect s.heap.shrink_to(1023) == :on_target and draining(s) == [1]
  expect s.heap.shrink_to(768) == :on_target and draining(s) == [1]
  expect s.heap.shrink_to(512) == :on_target and draining(s) == [1, 3]
  expect s.advice() == [false, true, false, true, true]

  _ = s.move_all()
  expect s.heap.take_emptied().size == 2
  expect s.heap.held_bytes() == 512 and s.heap.used_bytes() == 352
  expect s.heap.used_bytes_in(s.segments[3]) is none
}

test "a target that's out of reach is met as far as it can be" {
  var s = scene(["a...", "bb..", "ccc."])
  expect s.heap.shrink_to(100) == :over_by(156) and draining(s) == [0]
}

test "a higher target stops no drain, and a canceled drain can be chosen again" {
  var s = usual_heap()
  expect s.heap.shrink_to(512) == :on_target and draining(s) == [0]
  expect s.heap.shrink_to(768) == :on_target and draining(s) == [0]
  expect s.heap.cancel_drain(s.segments[0])
  expect s.heap.shrink_to(512) == :on_target and draining(s) == [0]
}

test "a sparse segment whose block fits nowhere is passed over" {
  var s = scene(["aa....", "b.c.d."])
  expect s.heap.shrink_to(192) == :on_target and draining(s) == [1]
}

test "scattered blocks are packed into one full segment" {
  var s = scene(["a...", ".b..", "..c.", "...d"])
  expect s.heap.shrink_to(128) == :on_target
  expect s.move_all() == [3, 3, 3, 3]
}

test "a block that fits only in segments that were to drain goes to the least sparse of them" {
  var s = scene(["aa......", "bbb.....", "ccc.....", "d.e.f.g.", "h.i.j.k.", "l.m.n.o."])
  expect s.heap.shrink_to(768) == :on_target and draining(s) == [0, 1, 3]
  expect s.move_all()[..3] == [2, 2, 2]
}

test "a segment whose gap is just too short doesn't hide one that has space" {
  var s = one_block_each([64, 64, 80, 80, 80, 80, 80, 80], segment_size: 160)
  expect s.heap.shrink_to(0) == :over_by(7 * 160) and s.heap.should_move(s.blocks[0])
}

// The first segment's blocks fit just one way: a in the gap of three, and b and c in that of four.
test "asking for more doesn't lose the one segment that can be spared" {
  var s = scene([
    "....aaa....bb....cc....",
    ".ddddd...x.x.x.x.x.x.x.",
    ".eeeee....x.x.x.x.x.xx.",
    ".fffff.x.x.x.x.x.x.x.x.",
  ])

  over = each(0..4) * s.heap.segment_size
  outlook = s.heap.shrink_to(3 * s.heap.segment_size - over)
  expect draining(s) == [0]
  expect outlook == if over == 0 { :on_target } else { :over_by(over) }
  expect s.move_all()[..3] == [1, 2, 2]
}

test "an empty heap gives back everything" {
  count = each(0, 3)
  var heap = heap_of(count, 64)
  expect heap.shrink_to(0) == :on_target
  expect heap.take_emptied().size == count and heap.held_bytes() == 0
}

test "of two equally sparse segments the older drains, though the newer took an earlier one's place" {
  var s = scene(["..", ".."])
  s.heap.drain(s.segments[0])
  newer = lend_again(edit s.heap)
  expect s.heap.shrink_to(64) == :on_target
  expect s.heap.is_draining(s.segments[1]) and not s.heap.is_draining(newer)
}

// With blocks of one size, packing is only counting, so there's just one right answer.
test "with blocks of one size, just the sparsest and oldest unpinned segments drain" (seed: Int) {
  (count, capacity, span) = (12, 4, 48)
  var rng = random.new(seed), heap = heap_of(count, capacity * span)

  // Lending segments again puts their ages out of step with their places in the heap.
  for _ in 0..count {
    heap.drain(heap.segments()[rng.below(count)])
    _ = lend_again(edit heap)
  }

  label = heap.label("same")
  blocks = List.filled_by(count * capacity, _ => heap.allocate(span - 16, label))
  share_kept = rng.float()
  share_pinned = each(0.0, 0.2)
  var homes = List<Int>(), pinned = Set<Int>()
  for block in blocks {
    if rng.chance(share_kept) {
      homes.push(heap.segment_of(block).number)
      if rng.chance(share_pinned) {
        heap.pin(block)
        pinned.add(heap.segment_of(block).number)
      }
    } else {
      heap.free(block)
    }
  }

  target = rng.below(heap.held_bytes() + 1)
  staying = max(target / heap.segment_size, homes.size.ceil_div(capacity))
  in_order = heap.segments().sorted_by(id => (homes.count(home => home == id.number), id.number))
  _ = heap.shrink_to(target)
  unpinned = in_order.filter(id => not pinned.has(id.number))
  expect in_order.filter(id => heap.is_draining(id)) == unpinned.first_items(count - staying)
}

// Draws a sparse segment whose blocks just fill one long gap in each of the others. Those others
// may have a block that fits nowhere, and the rest of their free space is in crumbs.
fn tight_scene(edit rng: random.Rng) -> Scene {
  width = 128
  var pictures = List<Text>(), sparse = ""
  for _ in 0..2 + rng.below(4) {
    var gap = 0
    for _ in 0..1 + rng.below(2) {
      block = 4 + rng.below(6)
      sparse.add("a".repeat(block) + ".")
      gap += block
    }

    picture = "b".repeat(16 + rng.below(16)) + ".".repeat(gap) + "x...".repeat(width)
    pictures.push(picture.first_bytes(width))
  }

  sparse.add("...........x".repeat(width))
  pictures.push(sparse.first_bytes(width))
  rng.shuffle(edit pictures)
  scene(pictures.map(picture => picture[..]))
}

test "a shrink falls short only if no other segment can be drained" (seed: Int) {
  var rng = random.new(seed), s = tight_scene(edit rng)
  target = each(0, rng.below(s.heap.held_bytes()))
  outlook = s.heap.shrink_to(target)

  open = s.segments.filter(id => not s.heap.is_draining(id))
  excess = open.size * s.heap.segment_size - target
  if excess > 0 {
    expect outlook == :over_by(excess)
    for id in open { expect s.heap.drain(id) fails :no_room }
  } else {
    expect outlook == :on_target and -excess < s.heap.segment_size
  }
}
