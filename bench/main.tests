test "a sparse heap shrinks to within 5% of what its blocks use" {
  var heap = EbbHeap.new(16_384)
  for _ in 0..256 { heap.add_segment(List.filled(16_384, u8(0xff))) }
  label = heap.label("bench")
  var load = Load { heap, label, max_size: each(16, 256, 4000), rng: random.new(1) }
  load.make_sparse()

  target = (load.heap.used_bytes() * 105 / 100).round_up(16_384)
  load.shrink(target)
  _ = load.heap.take_emptied()
  expect load.heap.held_bytes() == target and load.is_intact()
}
