// Keeps the longest gap of each segment that's waiting its turn to drain, and finds the last one in
// line that could take a chunk. A scan would make a shrink's cost grow as the square.
import ./segment { Offset }

pub type Shortlist {
  indexes: List<u32>,  // The segment at each place in line.

  // A binary tree whose root is node 1. The second half of the nodes are the places in line, and
  // each other node has the greater of its two children.
  nodes: List<Offset>,
}

// Every place starts with no gap.
pub fn Shortlist.new(indexes: [u32]) -> Shortlist {
  Shortlist { indexes, nodes: List.filled(2 << u64(indexes.size).bit_width(), 0) }
}

pub fn Shortlist.set_longest_gap(edit self, place: Size, span: Offset) {
  var node = @first_leaf() + place
  @nodes[node] = span
  while node > 1 {
    node /= 2
    @nodes[node] = max(@nodes[2 * node], @nodes[2 * node + 1])
  }
}

pub fn Shortlist.remove(edit self, place: Size) { @set_longest_gap(place, 0) }

// Removes the last segment that has a gap of at least this span, and returns its index.
pub fn Shortlist.take_last_fit(edit self, span: Offset) -> u32? {
  require span > 0

  if @nodes[1] < span { return none }
  var node = 1
  while node < @first_leaf() {
    node = if @nodes[2 * node + 1] >= span { 2 * node + 1 } else { 2 * node }
  }

  place = node - @first_leaf()
  @remove(place)
  @indexes[place]
}

fn Shortlist.first_leaf(self) -> Size { @nodes.size / 2 }
