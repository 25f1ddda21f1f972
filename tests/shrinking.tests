import ./helpers { Scene, heap_of, scene }

fn draining(s: Scene) -> List<Int> {
  s.segments.filter(id => s.heap.is_draining(id)).map(id => id.number)
}

test "the sparsest segments are drained, and no more than the target needs" {
  var s = scene(["aaaaa...", "b.......", "ccc.....", "d.e....."])
  expect s.heap.held_bytes() == 1024 and s.heap.used_bytes() == 352
  expect s.heap.used_bytes_in(s.segments[3]) == 64
  expect s.heap.shrink_to(1024) == :on_target and draining(s).is_empty()
  expect s.heap.shrink_to(1023) == :on_target and draining(s) == [1]
  expect s.heap.shrink_to(768) == :on_target and draining(s) == [1]
  expect s.heap.shrink_to(512) == :on_target and draining(s) == [1, 3]
  expect s.advice() == [false, true, false, true, true]

  _ = s.move_all()
  expect s.heap.take_emptied().size == 2
  expect s.heap.held_bytes() == 512 and s.heap.used_bytes() == 352
  expect s.heap.used_bytes_in(s.segments[3]) is none
}

test "a target that's out of reach is met as far as it can be" {
  var s = scene(["a...", "bb..", "ccc."])
  expect s.heap.shrink_to(100) == :over_by(156) and draining(s) == [0]
}

test "a sparse segment whose block fits nowhere is passed over" {
  var s = scene(["aa....", "b.c.d."])
  expect s.heap.shrink_to(192) == :on_target and draining(s) == [1]
}

test "scattered blocks are packed into one full segment" {
  var s = scene(["a...", ".b..", "..c.", "...d"])
  expect s.heap.shrink_to(128) == :on_target
  expect s.move_all() == [3, 3, 3, 3]
}

test "an empty heap gives back everything" {
  count = each(0, 3)
  var heap = heap_of(count, 64)
  expect heap.shrink_to(0) == :on_target
  expect heap.take_emptied().size == count and heap.held_bytes() == 0
}
