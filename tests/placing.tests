import ebbheap { AllocateError, Block, EbbHeap, Placement }
import ./helpers { one_block_each, scene, usual_heap }
import ./scenes { Scene, dirty_memory }

// Makes a block, and returns the number of its segment.
fn home_of_new(edit s: Scene, size: Size, placement: Placement = :ordinary) -> Int {
  label = s.heap.label("new")
  block = s.heap.allocate(size, label, placement)
  s.heap.segment_of(block).number
}

test "an ordinary block lands in a pinned segment only if it fits in no other" {
  var s = usual_heap()
  s.heap.pin(s.blocks[0])
  s.heap.pin(s.blocks[2])
  expect home_of_new(edit s, 112) == 1
  expect home_of_new(edit s, 112) == 2
  expect home_of_new(edit s, 112) == 0
  expect home_of_new(edit s, 112) fails :no_room
}

test "a segment that has lost its last pin gets new blocks like any other" {
  var s = usual_heap()
  label = s.heap.label("passing")
  passing = s.heap.allocate(16, label)
  s.heap.pin(passing)
  if each(false, true) { s.heap.unpin(passing) } else { s.heap.free(passing) }
  expect home_of_new(edit s, 16) == 2
}

test "a replacement gets the shortest gap that fits, whichever segments are pinned" {
  var s = scene(["aa...", "b....", "cc...", "dddd."])
  for block in s.blocks[1..] {
    if each(false, true) { s.heap.pin(block) }
  }

  s.heap.drain(s.segments[0])
  expect s.move_all()[0] == 2 and not s.heap.is_pinned(s.blocks[0])
}

test "space stays reserved as its segment is pinned and unpinned" {
  var s = scene(["aa..", "bb.."])
  s.heap.drain(s.segments[0])
  s.heap.pin(s.blocks[1])
  expect not s.has_room_for(1)
  s.heap.unpin(s.blocks[1])
  expect not s.has_room_for(1)
  expect s.move_all() == [1, 1]
}

test "pinned blocks gather, and the others keep away from them" {
  var s = usual_heap()
  expect home_of_new(edit s, 16, :pinned) == 0
  expect home_of_new(edit s, 16) == 2
  expect home_of_new(edit s, 112, :pinned) == 0
  expect home_of_new(edit s, 48) == 2
  expect home_of_new(edit s, 64, :pinned) == 1
  expect home_of_new(edit s, 48, :kept_apart) fails :no_room
  expect home_of_new(edit s, 48) == 0
}

test "a block that's refused pins nothing" {
  var s = usual_heap()
  placement = each(Placement.all)
  expect home_of_new(edit s, 209, placement) fails :no_room
  expect home_of_new(edit s, 241, placement) fails :too_large
  expect s.heap.pinned_segments().is_empty()
}

test "being kept apart isn't remembered" {
  var s = scene(["....", "aaa."])
  s.heap.pin(s.blocks[0])
  label = s.heap.label("apart")
  apart = s.heap.allocate(16, label, :kept_apart)
  s.heap.drain(s.heap.segment_of(apart))
  moved = s.heap.relocate(apart)
  expect s.heap.segment_of(moved) == s.segments[1]
}

test "a new pinned block gets neither a draining segment nor reserved space" {
  var s = one_block_each([112, 112])
  s.heap.drain(s.segments[0])
  expect home_of_new(edit s, 16, :pinned) fails :no_room
  expect s.heap.pinned_segments().is_empty()

  s.heap.pin(s.blocks[1])
  expect s.heap.drain(s.segments[1]) fails :pinned
  expect s.move_all() == [1, 1]
}

test "a heap that grows on demand keeps one block in a hundred in three segments" {
  mib = 1 << 20
  var heap = EbbHeap.new(mib), blocks = List<Block>()
  label = heap.label("many")
  for n in 0..250_000 {
    placement: Placement = if n % 100 == 0 { :pinned } else { :kept_apart }
    block = heap.allocate(1008, label, placement) catch :no_room {
      heap.add_segment(dirty_memory(mib))
      heap.allocate(1008, label, placement)
    }

    blocks.push(block)
  }

  report = heap.pinned_segments()
  expect heap.segments().size == 245
  expect report.map(pinned => Int(pinned.holders[0].blocks)) == [1024, 1024, 452]

  stuck = blocks.chunks(100).map(run => (run[0], heap.segment_of(run[0])))
  for n, block in blocks {
    if n % 100 != 0 and n % 10 != 1 { heap.free(block) }
  }

  expect heap.shrink_to(0) == :over_by(27 * mib)
  for block in blocks {
    if heap.should_move(block) { _ = heap.relocate(block) }
  }

  expect heap.take_emptied().size == 218 and heap.pinned_segments() == report
  for (block, home) in stuck {
    expect heap.is_pinned(block) and heap.segment_of(block) == home
  }
}

test "the message for :no_room doesn't deny the room in a pinned segment" {
  var s = scene(["a..."])
  s.heap.pin(s.blocks[0])
  expect home_of_new(edit s, 16, :kept_apart) fails :no_room
  expect s.has_room_for(1)
  expect "{AllocateError.no_room}"
    == "there's no room for a block of that size where it would have to go"
}
