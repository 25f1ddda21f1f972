import ebbheap { Holder, PinnedSegment, Progress, ShouldMove, StaleBlock }
import ./helpers { draining, heap_of, reused_heap, scene, usual_heap }
import ./scenes { dirty_memory }

test "a pin leaves its block as it was, and pins don't nest" {
  var heap = heap_of(1, 256)
  label = heap.label("words")
  block = heap.allocate(5, label)
  heap.write(block, 0, "hello")
  expect heap.pin(block)
  expect not heap.pin(block)
  expect heap.is_pinned(block) and heap.bytes(block) == "hello"
  expect heap.relocate(block) == block

  heap.write(block, 0, "j")
  expect heap.is_pinned(block)
  expect heap.unpin(block)
  expect not heap.is_pinned(block) and heap.bytes(block) == "jello"
  expect not heap.unpin(block)
}

test "neither a freed handle nor another heap's reaches a pin" {
  var ours = reused_heap(0, was_pinned: true)
  theirs = reused_heap(1)
  expect not ours.heap.is_pinned(ours.heir)
  ours.heap.pin(ours.heir)

  stale = each(ours.freed, theirs.heir)
  expect ours.heap.pin(stale) fails StaleBlock {}
  expect ours.heap.unpin(stale) fails StaleBlock {}
  expect not ours.heap.is_pinned(stale) and ours.heap.is_pinned(ours.heir)
}

test "a shrink passes over a pinned segment, and finds space in it" {
  var s = usual_heap()
  s.heap.pin(s.blocks[0])
  expect s.heap.drain(s.segments[0]) fails :pinned
  expect s.heap.shrink_to(512) == :on_target and draining(s) == [1]
  expect s.heap.shrink_to(0) == :over_by(256) and draining(s) == [1, 2]
  expect s.move_all() == [0, 0, 0]
  expect s.blocks.map(block => s.heap.is_pinned(block)) == [true, false, false]
  expect s.heap.take_emptied().map(back => back.segment.number) == [1, 2]
}

test "a block that should move can be pinned once it has moved, or its drain is canceled" {
  var s = usual_heap()
  s.heap.drain(s.segments[0])
  expect s.heap.pin(s.blocks[0]) fails ShouldMove {}
  expect not s.heap.unpin(s.blocks[0])
  expect not s.heap.is_pinned(s.blocks[0]) and s.heap.should_move(s.blocks[0])

  is_canceled = each(false, true)
  if is_canceled { s.heap.cancel_drain(s.segments[0]) }
  expect s.move_all()[0] == if is_canceled { 0 } else { 2 }
  expect s.heap.pin(s.blocks[0])
}

test "a stale handle into a draining segment is refused as stale" {
  var s = usual_heap()
  s.heap.drain(s.segments[0])
  _ = s.heap.relocate(s.blocks[0])
  expect s.heap.pin(s.blocks[0]) fails StaleBlock {}
}

test "a segment can drain once its last pin has gone, but doesn't by itself" {
  var s = usual_heap()
  for block in s.blocks { s.heap.pin(block) }
  expect s.heap.shrink_to(0) == :over_by(768) and draining(s).is_empty()

  s.heap.unpin(s.blocks[2])
  expect draining(s).is_empty()
  expect s.heap.shrink_to(0) == :over_by(512)
  expect s.move_all() == [0, 1, 1]

  s.heap.free(s.blocks[0])
  expect s.heap.shrink_to(0) == :over_by(256)
  expect s.heap.take_emptied().map(back => back.segment.number) == [0, 2]
}

test "a segment is pinned until its last pin goes, whether or not there's room for its blocks" {
  var s = scene(["ab.."])
  for block in s.blocks { s.heap.pin(block) }
  s.heap.free(s.blocks[0])
  expect s.heap.drain(s.segments[0]) fails :pinned
  s.heap.unpin(s.blocks[1])
  expect s.heap.drain(s.segments[0]) fails :no_room
}

test "a report lists each pinned segment, with just its pinned blocks" {
  var heap = heap_of(1, 256)
  for (size, name, is_pinned) in [
    (5, "gpu", true),
    (9, "gpu", true),
    (0, "audio", true),
    (16, "gpu", false),
    (16, "notes", false),
  ] {
    label = heap.label(name)
    block = heap.allocate(size, label)
    if is_pinned { heap.pin(block) }
  }

  second = heap.add_segment(dirty_memory(256))
  notes = heap.label("notes")
  unpinned = heap.allocate(200, notes)
  expect heap.segment_of(unpinned) == second

  audio = Holder { label: "audio", blocks: 1, bytes: 0 }
  gpu = Holder { label: "gpu", blocks: 2, bytes: 14 }
  expect heap.pinned_segments()
    == [PinnedSegment { segment: heap.segments()[0], holders: [audio, gpu] }]
  expect heap.progress() == Progress { emptied: [], held_open: [] }
}

// If each of these calls visited the segment's blocks, this would be far over a test's time limit.
test "only a segment's first pin and its last visit its blocks" {
  count = 250_000
  var heap = heap_of(1, 32 * count)
  label = heap.label("crowd")
  blocks = List.filled_by(count, _ => heap.allocate(16, label, :pinned))
  for block in blocks[1..] { expect heap.unpin(block) }
  for block in blocks[1..] {
    expect heap.pin(block)
    expect heap.is_pinned(block)
    expect not heap.pin(blocks[0])
    heap.free(block)
    expect heap.allocate(16, label, :kept_apart) fails :no_room
    _ = heap.allocate(16, label)
  }
}

// So would this, if a call visited the heap's segments or its gaps.
test "pinning and placing stay quick among very many segments" {
  count = 100_000
  var heap = heap_of(2 * count, 96)
  label = heap.label("crowd")
  blocks = List.filled_by(count, _ => heap.allocate(48, label, :pinned))
  for block in blocks {
    apart = heap.allocate(16, label, :kept_apart)
    expect heap.pin(apart)
    heap.free(apart)
    expect heap.unpin(block)
    expect heap.pin(block)
  }

  expect heap.pinned_segments().size == count
}
