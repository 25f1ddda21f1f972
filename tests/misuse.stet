// Makes one call with the number that it's given, for test/misuse.sh.
import ebbheap { EbbHeap }

fn main() {
  [call, argument] = Env.args() else panic("usage: misuse lend|label|heap|size NUMBER")
  number = argument.to_int() else panic("that isn't a number")
  var heap = EbbHeap.new(64)
  heap.add_segment(List.filled(if call == "lend" { number } else { 64 }, u8(0)))

  if call == "label" {
    var other = EbbHeap.new(64)
    labels = [heap.label("ours"), other.label("first"), other.label("second")]
    _ = heap.allocate(1, labels[number])
  }

  if call == "heap" {
    var other = EbbHeap.new(64, id: u16(number))
    other.add_segment(List.filled(64, u8(0)))
    _ = other.label("notes")
    _ = other.allocate(1, heap.label("notes"))
  }

  if call == "size" {
    var maker = EbbHeap.new(256, id: 7), empty = EbbHeap.new(256, id: 8)
    _ = empty.label("notes")
    _ = empty.allocate(number, maker.label("notes"))
  }
}
