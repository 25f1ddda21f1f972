// Times the heap at a realistic size, and checks that it kept every block and reached its target.
// The arguments are the number of segments, their size, and the largest block to ask for.
import ebbheap { Block, EbbHeap, Label, SegmentSize }
import random

// Each block starts and ends with its mark.
data Owner { block: Block, mark: u8 }

type Load { heap: EbbHeap, label: Label, max_size: Size, rng: random.Rng, owners: List<Owner> = [] }

fn Load.add_block(edit self) -> Bool {
  size = 1 + @rng.below(@max_size)
  block = @heap.allocate(size, @label) catch :no_room { return false }
  mark = u8.wrap(@rng.next())
  @heap.write(block, 0, [mark])
  @heap.write(block, size - 1, [mark])
  @owners.push(Owner { block, mark })
  true
}

fn Load.free_any_block(edit self) {
  @heap.free(@owners.swap_remove(@rng.below(@owners.size)).block)
}

fn Load.is_intact(self) -> Bool {
  @owners.all(owner => {
    bytes = @heap.bytes(owner.block)
    bytes.first() == owner.mark and bytes.last() == owner.mark
  })
}

// `work` returns how many blocks it dealt with.
fn timed<E>(name: Str, work: fn() -> Int fails E) fails E {
  start = Clock.monotonic()
  count = work()
  taken = Clock.monotonic() - start
  rate = if count > 0 { ", {taken.micros() * 1000 / count} ns each" } else { "" }
  Console.print("{name.pad_end(18)}{count.with_commas()} blocks in {taken.ms()} ms{rate}")
}

// Fills the heap, churns it, and then frees nine blocks in ten.
fn Load.make_sparse(edit self) {
  timed("allocate", () => {
    while @add_block() {}
    @owners.size
  })

  full = @owners.size
  timed("free and allocate", () => {
    for _ in 0..full {
      @free_any_block()
      _ = @add_block()
    }

    full
  })

  timed("free", () => {
    count = @owners.size * 9 / 10
    for _ in 0..count { @free_any_block() }
    count
  })
}

fn Load.shrink(edit self, target: Size) {
  timed("shrink_to", () => {
    if @heap.shrink_to(target) is :over_by(bytes) { Log.line("over the target by {bytes} bytes") }
    @owners.size
  })

  var advised = 0
  timed("should_move", () => {
    advised = @owners.count(owner => @heap.should_move(owner.block))
    @owners.size
  })

  timed(
    "progress",
    () => @heap.progress().held_open.sum(held => held.holders.sum(holder => Int(holder.blocks))),
  )

  timed("relocate", () => {
    for edit owner in @owners {
      if @heap.should_move(owner.block) { owner.block = @heap.relocate(owner.block) }
    }

    advised
  })
}

fn usage() -> u8 {
  Log.line("usage: bench SEGMENTS SEGMENT_SIZE MAX_BLOCK_SIZE")
  2
}

fn main() -> u8 {
  [some(count), some(size), some(max_size)] =
    Env.args().map(arg => arg.to_int()) else return usage()
  var heap = EbbHeap.new(SegmentSize.of(size) else return usage())
  if count < 1 or not 1 <= max_size <= heap.max_block_size() { return usage() }

  for _ in 0..count { heap.add_segment(List.filled(size, u8(0xff))) }
  label = heap.label("bench")
  var load = Load { heap, label, max_size, rng: random.new(1) }
  load.make_sparse()

  // This leaves 5% for gaps that are too short to use.
  target = (load.heap.used_bytes() * 105 / 100).round_up(size)
  load.shrink(target)
  Console.print("{load.heap.take_emptied().size} of {count} segments were returned")
  if not load.is_intact() { panic("a block lost its bytes") }
  if load.heap.held_bytes() <= target { 0 } else { 1 }
}
