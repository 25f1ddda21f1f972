// A sampler plug-in has unloaded most of its clips, and its host wants memory back. One clip is
// playing, and can't be moved until it ends.
import ebbheap { Block, EbbHeap }

const kib = 1024
const segment_size = 64 * kib
const bar_width = 32

data Clip { samples: Block, is_playing: Bool }

// Fills six segments, and then unloads most of the clips, unevenly.
fn load_clips(edit heap: EbbHeap) -> List<Clip> {
  for _ in 0..6 { heap.add_segment(List.filled(segment_size, u8(0))) }
  labels = [heap.label("drums"), heap.label("piano"), heap.label("voice")]
  loaded = List.filled_by(96, n => heap.allocate(4000, labels[n % 3]))

  var clips = List<Clip>()
  for n, samples in loaded {
    if n % (2 + n / 16) == 0 {
      clips.push(Clip { samples, is_playing: n == 91 })
    } else {
      heap.free(samples)
    }
  }

  clips
}

// Only the plug-in knows where its handles are, and when one may change.
fn move_idle_clips(edit heap: EbbHeap, edit clips: [Clip]) {
  for edit clip in clips {
    if not clip.is_playing and heap.should_move(clip.samples) {
      clip.samples = heap.relocate(clip.samples)
    }
  }
}

fn give_back(edit heap: EbbHeap) {
  for returned in heap.take_emptied() {
    Console.print("  {returned.segment} goes back to the host ({returned.memory.size / kib} KiB)")
  }

  for held in heap.progress().held_open {
    holders =
      held.holders.map(holder => "{holder.label} ({holder.blocks.with_noun("block", "blocks")})")
    Console.print("  {held.segment} is held open by {holders.join(", ")}")
  }
}

fn draw(heap: EbbHeap) {
  for id in heap.segments() {
    used = heap.used_bytes_in(id) else panic("a listed segment is in the heap")
    bar = "#".repeat(used * bar_width / segment_size).pad_end(bar_width, '.')
    Console.print("  {id} [{bar}]{if heap.is_draining(id) { " draining" } else { "" }}")
  }
}

fn main() {
  var heap = EbbHeap.new(segment_size)
  var clips = load_clips(edit heap)

  Console.print("The heap holds {heap.held_bytes() / kib} KiB, and the host wants that cut to 64.")
  if heap.shrink_to(64 * kib) is :over_by(bytes) {
    Console.print("The clips don't fit in that, so the heap will be {bytes / kib} KiB over.")
  }

  draw(heap)

  Console.print("The plug-in moves the clips that aren't playing.")
  move_idle_clips(edit heap, edit clips)
  give_back(edit heap)

  Console.print("The last clip ends, and moves too.")
  for edit clip in clips { clip.is_playing = false }
  move_idle_clips(edit heap, edit clips)
  give_back(edit heap)

  Console.print("The heap holds {heap.held_bytes() / kib} KiB.")
  draw(heap)
}
