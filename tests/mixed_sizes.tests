// Heaps whose sparsest segments have the only gaps that their large blocks fit in.
import ./helpers { Scene, draining, scene }

const small = "a...b...c...d...e...f...g......."
const large = "hhhh............................"

fn eight_of_each(first: Str, second: Str) -> Scene { scene([first].repeat(8) + [second].repeat(8)) }

test "sparser segments stay open if that lets a shrink meet its target" {
  var s = if each(true, false) { eight_of_each(small, large) } else { eight_of_each(large, small) }
  contents = s.blocks.map(block => copy s.heap.bytes(block))
  expect s.heap.used_bytes() == 2816
  expect s.heap.shrink_to(4096) == :on_target and draining(s).size == 12
  for i in 0..s.blocks.size {
    expect s.heap.used_bytes() == 2816
    s.blocks[i] = s.heap.relocate(s.blocks[i])
  }

  expect s.heap.take_emptied().size == 12
  expect s.heap.held_bytes() == 4096 and s.heap.used_bytes() == 2816
  expect s.blocks.map(block => copy s.heap.bytes(block)) == contents
}

test "the sparsest segments drain if that meets the target" {
  var s = eight_of_each(small, large)
  (target, count) = each((8192, 8), (12_288, 4))
  expect s.heap.shrink_to(target) == :on_target
  expect draining(s) == List.filled_by(count, n => 8 + n)
}

test "keeping sparser segments open leaves pins and earlier drains alone" {
  var s = eight_of_each(small, large)
  s.heap.pin(s.blocks[0])
  s.heap.drain(s.segments[8])
  expect s.heap.shrink_to(5120) == :on_target
  expect draining(s).size == 11 and draining(s).has(8) and not draining(s).has(0)
  _ = s.move_all()
  expect s.heap.take_emptied().size == 11
}
