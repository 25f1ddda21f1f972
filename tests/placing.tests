import ./helpers { Scene, scene, usual_heap }

// Makes a block, and returns the number of its segment.
fn home_of_new(edit s: Scene, size: Size) -> Int {
  label = s.heap.label("new")
  block = s.heap.allocate(size, label)
  s.heap.segment_of(block).number
}

test "an ordinary block lands in a pinned segment only if it fits in no other" {
  var s = usual_heap()
  s.heap.pin(s.blocks[0])
  s.heap.pin(s.blocks[2])
  expect home_of_new(edit s, 112) == 1
  expect home_of_new(edit s, 112) == 2
  expect home_of_new(edit s, 112) == 0
  expect home_of_new(edit s, 112) fails :no_room
}

test "a segment that has lost its last pin gets new blocks like any other" {
  var s = usual_heap()
  label = s.heap.label("passing")
  passing = s.heap.allocate(16, label)
  s.heap.pin(passing)
  if each(false, true) { s.heap.unpin(passing) } else { s.heap.free(passing) }
  expect home_of_new(edit s, 16) == 2
}

test "a replacement gets the shortest gap that fits, whichever segments are pinned" {
  var s = scene(["aa...", "b....", "cc...", "dddd."])
  for block in s.blocks[1..] {
    if each(false, true) { s.heap.pin(block) }
  }

  s.heap.drain(s.segments[0])
  expect s.move_all()[0] == 2 and not s.heap.is_pinned(s.blocks[0])
}

test "space stays reserved as its segment is pinned and unpinned" {
  var s = scene(["aa..", "bb.."])
  s.heap.drain(s.segments[0])
  s.heap.pin(s.blocks[1])
  expect not s.has_room_for(1)
  s.heap.unpin(s.blocks[1])
  expect not s.has_room_for(1)
  expect s.move_all() == [1, 1]
}
