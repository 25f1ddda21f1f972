// A copy of lent memory has the same bytes, so only what's asked of the system can show one.
import ebbheap { EbbHeap }
import sim
import ./scenes { dirty_memory }

const mib = 1 << 20

// Lends the host's last list, and returns how many bytes that asked the system for.
fn cost_of_lending(edit heap: EbbHeap, edit host: List<List<u8>>) -> Int {
  sim.bytes_allocated(() => {
    heap.add_segment(host.pop() else panic("the host has memory to lend"))
  })
}

// Gives the host the emptied segments, and returns how many bytes that asked the system for.
fn cost_of_taking(edit heap: EbbHeap, edit host: List<List<u8>>) -> Int {
  sim.bytes_allocated(() => {
    emptied = heap.take_emptied()
    for back in take emptied { host.push(back.memory) }
  })
}

test "a segment isn't copied on its way in or out" {
  var heap = EbbHeap.new(16 * mib), host = [dirty_memory(16 * mib)].list()
  expect cost_of_lending(edit heap, edit host) < mib
  expect heap.shrink_to(0) == :on_target
  expect cost_of_taking(edit heap, edit host) < mib
  expect host.map(memory => memory.size) == [16 * mib]
}

// Later rounds lend memory that has come back, into records that are used again.
test "no segment is copied, however many are lent, used, returned and lent again" {
  count = each(2, 5)
  spare_capacity = each(0, mib)
  var heap = EbbHeap.new(2 * mib), host = List.filled(count, dirty_memory(2 * mib))
  for edit memory in host { memory.reserve(spare_capacity) }
  label = heap.label("lodger")
  for _ in 0..3 {
    while not host.is_empty() { expect cost_of_lending(edit heap, edit host) < mib }
    cost_of_use = sim.bytes_allocated(() => {
      block = heap.allocate(heap.max_block_size(), label)
      heap.write(block, 0, "hello")
      heap.drain(heap.segment_of(block))
      moved = heap.relocate(block)
      _ = heap.shrink_to(0)
      _ = heap.progress()
      heap.free(moved)
    })

    expect cost_of_use < mib
    expect cost_of_taking(edit heap, edit host) < mib
    expect host.size == count - 1
  }
}
