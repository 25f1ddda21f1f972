import ebbheap { HeldOpen, Holder, Progress, StaleBlock }
import ./helpers { lend_again, scene, usual_heap }

test "a report lists emptied segments, and who holds the others open" {
  var s = scene(["b.abb.", "......", "..c...", "d....."])
  expect s.heap.progress() == Progress { emptied: [], held_open: [] }

  for id in s.segments[..3] { s.heap.drain(id) }
  a = Holder { label: "a", blocks: 1, bytes: 16 }
  b = Holder { label: "b", blocks: 2, bytes: 64 }
  c = Holder { label: "c", blocks: 1, bytes: 16 }
  report = s.heap.progress()
  expect report.emptied == [s.segments[1]]
  expect report.held_open == [
    HeldOpen { segment: s.segments[0], holders: [a, b] },
    HeldOpen { segment: s.segments[2], holders: [c] },
  ]

  _ = s.move_all()
  expect s.heap.progress() == Progress { emptied: s.segments[..3], held_open: [] }
}

test "a segment is returned once, when its last block has gone" {
  var s = scene(["a.b.", "....", "...."])
  s.heap.drain(s.segments[0])
  s.blocks[0] = s.heap.relocate(s.blocks[0])
  expect s.heap.take_emptied().is_empty()  // An open segment isn't returned, even if it's empty.

  s.heap.free(s.blocks[1])
  expect s.heap.take_emptied().map(back => (back.segment, back.memory.size))
    == [(s.segments[0], 128)]
  expect s.heap.take_emptied().is_empty()
  expect s.heap.segments() == s.segments[1..] and s.heap.progress().emptied.is_empty()
  expect s.heap.drain(s.segments[0]) fails :unknown_segment
  expect s.heap.free(s.blocks[1]) fails StaleBlock {}
}

test "an emptied segment is reported until its drain is canceled, and is then used again" {
  var s = usual_heap()
  s.heap.drain(s.segments[0])
  moved = s.heap.relocate(s.blocks[0])
  expect s.heap.segment_of(moved) == s.segments[2] and moved.offset() == 144
  for _ in 0..2 {
    expect s.heap.progress() == Progress { emptied: [s.segments[0]], held_open: [] }
  }

  s.heap.cancel_drain(s.segments[0])
  expect s.heap.progress() == Progress { emptied: [], held_open: [] }
  expect s.heap.take_emptied().is_empty()
  expect s.heap.held_bytes() == 768 and s.heap.used_bytes() == 224

  label = s.heap.label("whole")
  whole = s.heap.allocate(240, label)
  expect s.heap.segment_of(whole) == s.segments[0]
}

test "each segment goes back with its own memory, which isn't wiped" {
  var s = scene(["aaaa", "bbbb"])
  for block in s.blocks { s.heap.free(block) }
  expect s.heap.shrink_to(0) == :on_target
  expect s.heap.take_emptied().map(back => (back.segment, back.memory[64]))
    == [(s.segments[0], 'a'), (s.segments[1], 'b')]
}

test "a block of no bytes holds its segment open" {
  var s = scene([".", "."])
  label = s.heap.label("marker")
  marker = s.heap.allocate(0, label)
  s.heap.drain(s.heap.segment_of(marker))
  expect s.heap.take_emptied().is_empty()
  expect s.heap.progress().held_open[0].holders == [Holder { label: "marker", blocks: 1, bytes: 0 }]
}

test "memory that's lent again revives no handle and no id" {
  var s = scene(["a.", "b."])
  stale = s.blocks[0]
  s.heap.drain(s.segments[0])
  _ = s.move_all()
  again = lend_again(edit s.heap)
  label = s.heap.label("a")
  heir = s.heap.allocate(16, label)
  expect s.heap.segment_of(heir) == again and heir.offset() == stale.offset()
  expect not s.heap.has(stale) and again.number == 2
  expect s.heap.drain(s.segments[0]) fails :unknown_segment
  expect s.heap.segments() == [s.segments[1], again]
}
