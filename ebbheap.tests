// Runs the heap beside a model of what its owners and its host have been promised. The model
// doesn't choose where blocks go. It remembers where the heap put them, and holds it to that.
import random
import ./rehearsal
import ./segment { Kind }

const names: List<Text> = ["meshes", "sounds", "text"]

type Kept {
  block: Block,
  label: Text,
  contents: List<u8>,
  segment: SegmentId,
  offset: Int,
  is_pinned: Bool = false,
}

type Lent { id: SegmentId, is_draining: Bool = false }

type Trial {
  heap: EbbHeap,
  rng: random.Rng,
  kept: List<Kept> = [],
  lent: List<Lent> = [],
  stale: List<Block> = [],
  spare: List<List<u8>> = [],  // Returned memory, which is lent again with its old headers in it.
}

// A number picks a block or a segment, or stands for a size.
type Step =
  | lend
  | allocate(u8, Placement)
  | free(u8)
  | write(u8)
  | resize(u8)
  | relocate(u8)
  | pin(u8)
  | unpin(u8)
  | drain(u8)
  | cancel(u8)
  | shrink(u8)
  | collect

fn footprint(size: Int) -> Int { 16 + max(size, 1).round_up(16) }

fn Trial.new(segment_size: SegmentSize, seed: Int) -> Trial {
  var trial = Trial { heap: EbbHeap.new(segment_size), rng: random.new(seed) }
  for _ in 0..3 { trial.lend() }
  trial
}

fn Trial.run(edit self, step: Step) {
  match step {
    :lend => @lend()
    :allocate(n, placement) =>
      @allocate(Int(n).pow(4) * @heap.segment_size / Int(255).pow(4), placement)
    :free(n) => if @kept.size > 0 { @free(n % @kept.size) }
    :write(n) => if @kept.size > 0 { @write(n % @kept.size) }
    :resize(n) => if @kept.size > 0 { @resize(n % @kept.size) }
    :relocate(n) => if @kept.size > 0 { @relocate(n % @kept.size) }
    :pin(n) => if @kept.size > 0 { @pin(n % @kept.size) }
    :unpin(n) => if @kept.size > 0 { @unpin(@next_pinned(n % @kept.size)) }
    :drain(n) => if @lent.size > 0 { @drain(n % @lent.size) }
    :cancel(n) => if @lent.size > 0 { @cancel(n % @lent.size) }
    :shrink(n) => @shrink(@lent.size * @heap.segment_size * n / 255)
    :collect => @collect()
  }

  @check_blocks()
  @check_report()
  @check_space()
}

fn Trial.is_draining(self, id: SegmentId) -> Bool {
  (@lent.first_where(lent => lent.id == id) else panic("{id} has been returned")).is_draining
}

fn Trial.open_ids(self) -> List<SegmentId> {
  @lent.filter(lent => not lent.is_draining).map(lent => lent.id)
}

fn Trial.kept_in(self, id: SegmentId) -> List<Kept> { @kept.filter(kept => kept.segment == id) }

fn Trial.is_pinned(self, id: SegmentId) -> Bool {
  @kept.any(kept => kept.is_pinned and kept.segment == id)
}

// Few blocks are pinned, so this looks for one from `from` on. If there's none, it returns `from`.
fn Trial.next_pinned(self, from: Int) -> Int {
  from + (@kept[from..].find_where(kept => kept.is_pinned) else 0)
}

fn Trial.lend(edit self) {
  memory = @spare.pop() else @rng.bytes(@heap.segment_size)
  records = @heap.region.segments.size
  @lent.push(Lent { id: @heap.add_segment(memory) })

  // A returned segment's record is used again, or the heap would grow with each loan.
  expect @heap.region.segments.size == max(records, @lent.size)
}

fn Trial.allocate(edit self, size: Size, placement: Placement) {
  name = names[@rng.below(names.size)]
  label = @heap.label(name)
  layout = @layout()
  due = @gap_due(size, placement)
  block = @heap.allocate(size, label, placement) catch e {
    expect (e is :too_large) == (size + 16 > @heap.segment_size)
    expect due is none
    return
  }

  segment = @heap.segment_of(block)
  expect not @is_draining(segment)
  expect due is some((in_pinned, span))
    and @is_pinned(segment) == in_pinned
    and chunk_at(layout[segment.index], block.offset() - 16) == (:gap, span)
  contents = @rng.bytes(size)
  @heap.write(block, 0, contents)
  is_pinned = placement is :pinned
  @kept.push(Kept { block, label: name, contents, segment, offset: block.offset(), is_pinned })
}

// Returns whether a new block has to land in a pinned segment, and the span of its gap.
fn Trial.gap_due(self, size: Size, placement: Placement) -> (Bool, Int)? {
  layout = @layout()
  var pinned = List<(Bool, Int)>(), unpinned = List<(Bool, Int)>()
  for lent in @lent {
    if lent.is_draining { continue }
    is_pinned = @is_pinned(lent.id)
    edit fitting = if is_pinned { pinned } else { unpinned }
    for span in spans_in(layout[lent.id.index], :gap) {
      if span >= footprint(size) { fitting.push((is_pinned, span)) }
    }
  }

  match placement {
    :ordinary => unpinned.min() else pinned.min()
    :kept_apart => unpinned.min()
    :pinned => pinned.min() else unpinned.max()
  }
}

fn Trial.free(edit self, i: Int) {
  block = @kept.swap_remove(i).block
  @heap.free(block)
  @stale.push(block)
}

// Writes to some part of a block, after trying the same bytes just over each of its ends.
fn Trial.write(edit self, i: Int) {
  edit kept = @kept[i]
  size = kept.contents.size
  at = @rng.below(size + 1)
  written = @rng.bytes(@rng.below(size - at + 1))
  expect @heap.write(kept.block, -1, written) fails OutsideBlock {}
  expect @heap.write(kept.block, size - written.size + 1, written) fails OutsideBlock {}
  for block in @stale { expect @heap.write(block, at, written) fails StaleBlock {} }

  @heap.write(kept.block, at, written)
  for n, byte in written { kept.contents[at + n] = byte }
}

// Asks for any size up to a little more than there's space for, and often for one near that limit.
fn Trial.resize(edit self, i: Int) {
  kept = @kept[i]
  reach = reach_at(@layout()[kept.segment.index], kept.offset - 16)
  size = if @rng.chance(0.3) { reach - @rng.below(33) } else { @rng.below(reach) }
  for block in @stale { expect @heap.resize(block, size) fails StaleBlock {} }

  memory = @heap.region.segments.map(home => home.bytes)
  if size + 16 > @heap.segment_size {
    expect @heap.resize(kept.block, size) fails :too_large
  } else if footprint(size) > reach or not @could_still_move(kept, size) {
    expect @heap.resize(kept.block, size) fails :no_room
  } else {
    @heap.resize(kept.block, size)
    @kept[i].contents.truncate(size)
    added = @rng.bytes(size - @kept[i].contents.size)
    @heap.write(kept.block, size - added.size, added)
    @kept[i].contents.extend(added)
  }

  if @kept[i].contents.size == kept.contents.size {
    expect @heap.region.segments.map(home => home.bytes) == memory
  }
}

// Whether the block needn't move, or an open segment has a long enough run of space that's free or
// reserved for this very block.
fn Trial.could_still_move(self, kept: Kept, size: Size) -> Bool {
  not @is_draining(kept.segment) or @lent.any(lent => {
    if lent.is_draining { return false }
    home = @heap.region.segments[lent.id.index]
    var run = 0
    for at in home.chunks() {
      is_its_own = home.kind(at) is :reserved and home.guest(at) == u64(kept.block.address)
      run = if is_its_own or home.kind(at) is :gap { run + home.span(at) } else { 0 }
      if run >= footprint(size) { return true }
    }

    false
  })
}

fn Trial.relocate(edit self, i: Int) {
  before = @kept[i]
  block = @heap.relocate(before.block)
  expect (block != before.block) == @is_draining(before.segment)
  if block == before.block { return }

  segment = @heap.segment_of(block)
  expect not @is_draining(segment)
  @stale.push(before.block)
  @kept[i] = Kept { ..before, block, segment, offset: block.offset() }
}

fn Trial.pin(edit self, i: Int) {
  kept = @kept[i]
  if @is_draining(kept.segment) {
    expect @heap.pin(kept.block) fails ShouldMove {}
    return
  }

  expect @heap.pin(kept.block) == not kept.is_pinned
  @kept[i].is_pinned = true
}

fn Trial.unpin(edit self, i: Int) {
  expect @heap.unpin(@kept[i].block) == @kept[i].is_pinned
  @kept[i].is_pinned = false
}

fn Trial.drain(edit self, i: Int) {
  id = @lent[i].id
  if @is_pinned(id) {
    expect @heap.drain(id) fails :pinned
    return
  }

  layout = @layout()
  @heap.drain(id) catch :no_room {
    expect @layout() == layout

    // A wholly free segment would have had room for anything.
    expect not @lent.any(
      other => other.id != id
        and not other.is_draining
        and layout[other.id.index] == [(:gap, @heap.segment_size)]
    )
    return
  }

  @lent[i].is_draining = true
}

fn Trial.cancel(edit self, i: Int) {
  expect @heap.cancel_drain(@lent[i].id) == @lent[i].is_draining
  @lent[i].is_draining = false
}

fn Trial.shrink(edit self, target: Size) {
  @check_rehearsal(target)
  by_sparsest = @copy_shrunk_by_sparsest(target)
  @check_sparsest_drained_first(by_sparsest, target)

  outlook = @heap.shrink_to(target)
  @check_choice_of_order(by_sparsest, target)
  @check_drains_and_pins_stand()
  for edit lent in @lent { lent.is_draining = @heap.is_draining(lent.id) }

  expect outlook == @expected_outlook(target)
  if outlook is :over_by(_) { @check_no_more_can_drain() }
}

// A copy of the heap, as a shrink would leave it if it had only the sparsest-first order.
fn Trial.copy_shrunk_by_sparsest(self, target: Size) -> EbbHeap {
  var scratch = @heap.scratch_copy()
  needed = @kept.sum(kept => footprint(kept.contents.size)).ceil_div(@heap.segment_size)
  scratch.drain_sparsest_down_to(max(target / @heap.segment_size, needed))
  scratch
}

// Goes through the segments in the order that they have to be tried. Each has to drain while the
// target isn't met, unless it's pinned or its blocks may not have fitted, and none may drain after
// that.
fn Trial.check_sparsest_drained_first(self, shrunk: EbbHeap, target: Size) {
  layout = @layout()
  layout_after = shrunk.layout()
  in_order = @open_ids()
    .sorted_by(id => (@kept_in(id).sum(kept => footprint(kept.contents.size)), id.number))

  var open = copy in_order, promised = 0
  for id in in_order {
    others = open.filter(other => other != id)
    is_wanted = open.size * @heap.segment_size > target
    if shrunk.is_draining(id) {
      expect is_wanted and not @is_pinned(id)
      open = others
      promised += occupants_in(layout[id.index]).sum()
    } else if is_wanted and not @is_pinned(id) {
      gaps = others.flat_map(other => spans_in(layout[other.index], :gap))

      // Its occupants include the space that this call reserved in it.
      expect may_not_fit(occupants_in(layout_after[id.index]), gaps, promised)
    }
  }
}

// Other segments than the sparsest may drain only if those fall short, and more can go that way.
fn Trial.check_choice_of_order(self, by_sparsest: EbbHeap, target: Size) {
  ids = @lent.map(lent => lent.id)
  usual = ids.filter(id => not by_sparsest.is_draining(id))
  open = ids.filter(id => not @heap.is_draining(id))
  expect open == usual or target / @heap.segment_size <= open.size < usual.size
}

// The heap has stopped no drain that the model knows of, and has drained no pinned segment.
fn Trial.check_drains_and_pins_stand(self) {
  for lent in @lent {
    if lent.is_draining { expect @heap.is_draining(lent.id) }
    if @is_pinned(lent.id) { expect not @heap.is_draining(lent.id) }
  }
}

fn Trial.expected_outlook(self, target: Size) -> Outlook {
  excess = @open_ids().size * @heap.segment_size - target
  if excess > 0 { :over_by(excess) } else { :on_target }
}

fn Trial.check_no_more_can_drain(edit self) {
  for id in @open_ids() {
    if @is_pinned(id) {
      expect @heap.drain(id) fails :pinned
    } else {
      expect @heap.drain(id) fails :no_room
    }
  }
}

// Whatever a shrink has started since, a rehearsal counts just the drains that would then start.
fn Trial.check_rehearsal(self, target: Size) {
  var scratch = @heap.scratch_copy()
  open = scratch.open_indexes()
  were_open = Set.of(open)
  sparsest = shrinking.unpinned_sparsest_first(scratch.region, open)
  staying = min(target / scratch.segment_size, open.size)
  scratch.drain_sparsest_down_to(staying)
  batch = shrinking.with_most_gaps(scratch.region, were_open, sparsest, open.size - staying)
  would_drain = rehearsal.count_drains(scratch.region, were_open, batch)

  reservations.cancel_drains(edit scratch.region, open)
  layout = scratch.layout()
  expect batch.map(index => -spans_in(layout[index], :gap).size).is_sorted()
  expect reservations.start_drains(edit scratch.region, batch) == would_drain
}

// The first part of a shrink, before it considers the other order.
fn EbbHeap.drain_sparsest_down_to(edit self, staying: Size) {
  open = @open_indexes()
  sparsest = shrinking.unpinned_sparsest_first(@region, open)
  _ = shrinking.drain_in_order(edit @region, sparsest, max(open.size - staying, 0))
}

// A heap with a copy of each segment, and no labels.
fn EbbHeap.scratch_copy(self) -> EbbHeap {
  EbbHeap {
    segment_size: @segment_size,
    id: @id,
    region: @region,
    segment_numbers: @segment_numbers,
    next_serial: @next_serial,
  }
}

// Whether some choice of gaps leaves a chunk with none, when the largest are placed first and
// `promised` bytes have been taken already. For that, every gap has to be cut too short for it.
fn may_not_fit(spans: [Int], gaps: [Int], promised: Int) -> Bool {
  spans.any(span => {
    placed_first = spans.filter(other => other >= span).sum() - span
    promised + placed_first >= gaps.sum(gap => max(gap - span + 16, 0))
  })
}

fn Trial.collect(edit self) {
  emptied = @expected_report().emptied
  returned = @heap.take_emptied()
  expect returned.map(back => back.segment) == emptied
  @lent.retain(lent => not emptied.has(lent.id))
  for back in take returned { @spare.push(back.memory) }
}

fn Trial.check_blocks(self) {
  for kept in @kept {
    expect @heap.bytes(kept.block) == kept.contents
    expect @heap.segment_of(kept.block) == kept.segment
    expect @heap.region.segments[kept.segment.index].bytes[kept.offset..].starts_with(kept.contents)
    expect @heap.should_move(kept.block) == @is_draining(kept.segment)
    expect @heap.is_pinned(kept.block) == kept.is_pinned
    expect not (kept.is_pinned and @heap.should_move(kept.block))
  }

  expect not @stale.any(
    block => @heap.has(block) or @heap.should_move(block) or @heap.is_pinned(block)
  )
}

fn holders_among(blocks: [Kept]) -> List<Holder> {
  names.filter_map(label => {
    sizes = blocks.filter(kept => kept.label == label).map(kept => kept.contents.size)
    if sizes.is_empty() { none } else { Holder { label, blocks: sizes.size, bytes: sizes.sum() } }
  })
}

fn Trial.expected_pinned_segments(self) -> List<PinnedSegment> {
  @lent.filter_map(lent => {
    holders = holders_among(@kept.filter(kept => kept.is_pinned and kept.segment == lent.id))
    if holders.is_empty() { none } else { PinnedSegment { segment: lent.id, holders } }
  })
}

fn Trial.expected_report(self) -> Progress {
  var report = Progress { emptied: [], held_open: [] }
  for lent in @lent {
    if not lent.is_draining { continue }
    inside = @kept_in(lent.id)
    if inside.is_empty() {
      report.emptied.push(lent.id)
    } else {
      report.held_open.push(HeldOpen { segment: lent.id, holders: holders_among(inside) })
    }
  }

  report
}

fn Trial.check_report(self) {
  expect @heap.progress() == @expected_report()
  expect @heap.pinned_segments() == @expected_pinned_segments()
  expect @heap.segments() == @lent.map(lent => lent.id)
  expect @heap.held_bytes() == @lent.size * @heap.segment_size
  expect @heap.used_bytes() == @kept.sum(kept => footprint(kept.contents.size))
}

// Open segments have one reservation of the right size for each block that should move, and free
// space is never left in two pieces side by side.
fn Trial.check_space(self) {
  needed = @kept.filter_map(kept => if @is_draining(kept.segment) {
    footprint(kept.contents.size)
  } else {
    none
  })

  expect @spans_of(:reserved).sorted() == needed.sorted()
  for chunks in @layout() {
    expect every i in 1..chunks.size { chunks[i - 1].0 is not :gap or chunks[i].0 is not :gap }
  }
}

// Reads each segment's chunks from its memory, without the pools of gaps.
fn EbbHeap.layout(self) -> List<List<(Kind, Int)>> {
  @region.segments.map(home => home.chunks().map(at => (home.kind(at), Int(home.span(at)))))
}

fn Trial.layout(self) -> List<List<(Kind, Int)>> { @heap.layout() }

fn chunk_at(chunks: [(Kind, Int)], offset: Int) -> (Kind, Int) {
  var at = 0
  for chunk in chunks {
    if at == offset { return chunk }
    at += chunk.1
  }

  panic("no chunk starts at {offset}")
}

// The span of a chunk, with that of any gap that directly follows it.
fn reach_at(chunks: [(Kind, Int)], offset: Int) -> Int {
  span = chunk_at(chunks, offset).1
  is_last = offset + span == chunks.sum(chunk => chunk.1)
  if not is_last and chunk_at(chunks, offset + span) is (:gap, gap) { span + gap } else { span }
}

fn spans_in(chunks: [(Kind, Int)], wanted: Kind) -> List<Int> {
  chunks.filter(chunk => chunk.0 == wanted).map(chunk => chunk.1)
}

fn occupants_in(chunks: [(Kind, Int)]) -> List<Int> {
  spans_in(chunks, :block) + spans_in(chunks, :reserved)
}

// The spans of one kind of chunk, in the open segments.
fn Trial.spans_of(self, wanted: Kind) -> List<Int> {
  layout = @layout()
  @lent
    .filter(lent => not lent.is_draining)
    .flat_map(lent => spans_in(layout[lent.id.index], wanted))
}

// Every promised move can still be made, and then every segment can be had back.
fn Trial.finish(edit self) {
  for i in 0..@kept.size { @relocate(i) }
  @run(:collect)
  expect not @lent.any(lent => lent.is_draining)

  while not @kept.is_empty() { @free(0) }
  @run(:shrink(0))
  @run(:collect)
  expect @heap.held_bytes() == 0
}

test "any steps keep the rules" (steps: List<Step>) {
  var trial = Trial.new(256, 0)
  for step in steps { trial.run(step) }
  trial.finish()
}

// How often a long run takes the steps that only some runs have. See `odds_of_steps`.
table Mix          | pin_odds: Int | resize_odds: Int {
  plain            | 0             | 0
  pins             | 7             | 0
  resizes          | 0             | 50
  pins_and_resizes | 7             | 50
}

// A long run goes through these by turns, so that the heap is now full and now sparse. A phase's
// length is a percentage of the sum of the odds, so a mix's own steps crowd out no others.
table Phase | length: Int | allocate_odds: Int | free_odds: Int {
  filling   | 130         | 50                 | 15
  thinning  | 70          | 15                 | 50
}

fn odds_of_steps(mix: Mix, phase: Phase, n: u8) -> List<(Step, Int)> {
  [
    (:lend, 3),
    (:allocate(n, :ordinary), phase.allocate_odds),
    (:allocate(n, :kept_apart), mix.pin_odds),
    (:allocate(n, :pinned), mix.pin_odds),
    (:free(n), phase.free_odds),
    (:write(n), 5),
    (:resize(n), mix.resize_odds),
    (:relocate(n), 15),
    (:pin(n), mix.pin_odds),
    (:unpin(n), 3 * mix.pin_odds),
    (:drain(n), 4),
    (:cancel(n), 4),
    (:shrink(n), 2),
    (:collect, 2),
  ]
}

fn draw_steps(edit rng: random.Rng, mix: Mix, phase: Phase) -> List<Step> {
  count = odds_of_steps(mix, phase, 0).sum(((_, odds)) => odds) * phase.length / 100
  List.filled_by(count, _ => {
    choices = odds_of_steps(mix, phase, u8(rng.below(256)))
    drawn = rng.weighted(choices.map(((_, odds)) => F64(odds))) else panic("some step has odds")
    choices[drawn].0
  })
}

fn run_long(segment_size: SegmentSize, seed: Int, mix: Mix) {
  var trial = Trial.new(segment_size, seed), rng = random.stream(seed, 1)
  for _ in 0..6 {
    for _ in 0..6 { trial.lend() }
    for phase in Phase.all {
      for step in draw_steps(edit rng, mix, phase) { trial.run(step) }
    }
  }

  trial.finish()
}

test "long runs keep the rules" {
  set_time_limit(120s)
  run_long(each(208, 2048, 32_768), seed: each(0..6), mix: :plain)
}

test "long runs with pins keep the rules" {
  set_time_limit(120s)
  run_long(each(208, 2048, 32_768), seed: each(0..6), mix: :pins)
}

test "long runs with resizes keep the rules" {
  set_time_limit(120s)
  seed = each(0..6)
  run_long(each(208, 2048, 32_768), seed, if seed % 2 == 0 { :resizes } else { :pins_and_resizes })
}
