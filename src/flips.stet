// Counts which output bits flip, for a batch of samples and a group of input bits at a time.
import parallel
import ./chain { Chain }
import ./counters { Digits }
import ./pace { Pace }
import ./samples { Samples }
import ./supply { Supply }
import ./tally { Tally }
import ./tiles { Layout, Row, Tile, lanes, rows, zeros }
import ./trials { Plan }

const batch_slots = counters.max_rows

// Each part of a shared count has its own buffers and counts, so there shouldn't be many.
const max_parts = 8

// Counts one chain after another on the same samples, and keeps its buffers between them.
pub type Bench {
  pub readonly source: Samples,
  pub readonly pace: Pace,
  pub readonly counts: Tally,  // A group's are only cleared when it's first counted.
  counted: Int = 0,            // This many samples are in the counts of every group.
  layout: Layout,
  supply: Frozen<Supply>,
  plan: Plan = Plan {},
  batch: Batch = Batch {},
  sixteens: List<Row> = [],
}
  claim @supply.source == @source
  claim @layout == Layout.of(@source.width) and @counts.width == @source.width
  claim @counted >= 0
  claim every method { @source == old @source }

// Some slots of samples, as they are after a plan's linear steps, after its first multiplication
// and at its end. The lists may go on past `size` samples.
data Batch {
  size: Size = 0,
  inputs: List<u8> = [],
  products: List<u64> = [],
  outputs: List<u64> = [],
}

pub fn Bench.new(source: Samples) -> Bench {
  claim result.source == source

  Bench.sharing(Frozen.of(Supply.new(source, 0)))
}

pub fn Bench.sharing(take supply: Frozen<Supply>, pace: Pace = Pace {}) -> Bench {
  claim result.source == supply.source

  width = supply.source.width
  Bench { source: supply.source, pace, counts: Tally.new(width), layout: Layout.of(width), supply }
}

// Starts on a chain, with no samples counted.
pub fn Bench.load(edit self, mixer: Chain) {
  require mixer.width == @source.width

  @plan.load(mixer)
  @counted = 0
}

// Goes on counting until it has seen `end` samples in all. One long count can hold up a whole
// round, so other cores are asked to join in, except while `are_busy` says that they have work of
// their own.
pub fn Bench.count_up_to(edit self, end: Int, are_busy: fn() -> Bool) {
  require @counted <= end <= @source.size

  if @counted == 0 {
    for group in 0..tally.group_count(@source.width) { @counts.clear(group) }
  }

  part_size = @pace.slots_per_part * @layout.words_per_slot
  while @counted < end {
    left = end - @counted
    if left <= part_size or are_busy() {
      size = min(left, part_size)
      @count_range(@counted, @counted + size)
      @counted += size
    } else {
      size = min(left, max_parts * part_size)
      @count_in_parts(@counted, @counted + size, part_size)
      @counted += size
    }
  }
}

fn Bench.count_in_parts(edit self, start: Int, end: Int, part_size: Int) {
  proved require 0 <= start <= end <= @source.size and part_size > 0

  @batch = Batch {}  // A part can use this memory.
  parts = parallel.filled_by((end - start).ceil_div(part_size), part => {
    first = start + part * part_size
    @count_part(first, first + min(part_size, end - first))
  })

  for part in parts { @counts.add_all(part) }
}

// Counts on a helper, which has its own buffers and the same samples.
fn Bench.count_part(self, start: Int, end: Int) -> Tally {
  proved require 0 <= start <= end <= @source.size
  claim before Supply.tile(used, _) { used.source == @source }

  var helper = Bench.sharing(copy @supply)
  helper.plan = @plan
  helper.count_range(start, end)
  take helper.counts
}

// Counts the first samples of a chain that was just loaded, and asks after each group whether to go
// on. If that leaves a group out, it returns false, and a chain has to be loaded again.
pub fn Bench.count_while(edit self, size: Size, goes_on: fn(Tally, Int) -> Bool) -> Bool {
  require @counted == 0, 1 <= size <= min(@source.size, batch_slots)
  claim before Supply.tile(used, _) { used.source == old @source }

  @fill(0, size)
  groups = tally.group_count(@source.width)
  for group in 0..groups {
    @counts.clear(group)
    @count_group(group)
    if not goes_on(@counts, group) and group < groups - 1 { return false }
  }

  @counted = size
  true
}

fn Bench.count_range(edit self, start: Int, end: Int) {
  proved require 0 <= start <= end <= @source.size
  claim before Supply.tile(used, _) { used.source == old @source }

  batch_size = batch_slots * @layout.words_per_slot
  for first in start..end by batch_size {
    @fill(first, min(end - first, batch_size))
    for group in 0..tally.group_count(@source.width) { @count_group(group) }
  }
}

fn Bench.fill(edit self, first: Int, size: Size) {
  proved require first >= 0 and size >= 1 and first + size <= @source.size

  slots = size.ceil_div(@layout.words_per_slot).round_up(tiles.slots)
  @batch.size = size
  @batch.inputs.grow_to(8 * slots + 1, 0)  // `trials.by_adding` reads one byte too many.
  @batch.outputs.grow_to(slots, 0)
  if @layout is :singles { @batch.products.grow_to(slots, 0) }

  match @layout {
    :singles => @fill_slots<64>(first, slots)
    :pairs => @fill_slots<32>(first, slots)
    :quads => @fill_slots<16>(first, slots)
  }
}

simd fn Bench.fill_slots<bits>(edit self, first: Int, slots: Size) {
  proved require bits == @layout.field_bits and first >= 0 and slots % tiles.slots == 0

  for at in 0..slots by tiles.slots {
    var tile = @supply.tile<bits>(first + at * (64 / bits))
    tiles.run<bits, rows>(@plan.linear, edit tile)
    store_bytes(tile, edit @batch.inputs[8 * at..8 * at + 8 * tiles.slots])
    @plan.multiply<bits>(edit tile)
    if bits == 64 { store(tile, edit @batch.products[at..at + tiles.slots]) }
    @plan.finish<bits>(edit tile)
    store(tile, edit @batch.outputs[at..at + tiles.slots])
  }
}

inline fn store(tile: Tile, edit slots: [u64]) {
  require slots.size == tiles.slots

  for row in 0..rows {
    for lane in 0..lanes { slots[row * lanes + lane] = tile[row][lane] }
  }
}

inline fn store_bytes(tile: Tile, edit bytes: [u8]) {
  require bytes.size == 8 * tiles.slots

  for row in 0..rows {
    for lane in 0..lanes { bytes.store_le64(8 * (row * lanes + lane), tile[row][lane]) }
  }
}

fn Bench.count_group(edit self, group: Int) {
  width = @source.width
  var flipped = zeros
  for lane in 0..lanes {
    input = tally.group_end(width, group) - lanes + lane
    if input >= 0 { flipped[lane] = @layout.repeat(u64(1) << input, width) }
  }

  match @layout {
    :singles => @count_lanes<64>(group, flipped)
    :pairs => @count_lanes<32>(group, flipped)
    :quads => @count_lanes<16>(group, flipped)
  }
}

// Makes the trials in which each lane flips its bits of `flipped`.
simd fn Bench.count_lanes<bits>(edit self, group: Int, flipped: Row) {
  var deltas = [flipped]
  tiles.run<bits, 1>(@plan.linear, edit deltas)
  delta = deltas[0]

  words_per_tile = rows * 64 / bits
  whole = @batch.size / words_per_tile
  padded = @batch.size.ceil_div(words_per_tile).round_up(rows)
  @sixteens.grow_to(padded, zeros)
  @sixteens[whole..padded].fill(zeros)

  inputs = @batch.inputs[..]
  edit carries = @sixteens[..whole]
  spec changes = range_list(0, whole * rows).map(at => @changes_at(bits, delta, at))
  var digits = if bits == 64 and delta == flipped {
    byte = tally.max_groups - tally.group_count(@source.width) + group
    trials.by_adding(
      @plan,
      delta,
      inputs[byte..],
      @batch.products,
      @batch.outputs,
      edit carries,
      proof_only(changes),
    )
  } else {
    trials.by_multiplying<bits>(
      @plan,
      delta,
      inputs,
      @batch.outputs,
      edit carries,
      proof_only(changes),
    )
  }

  if whole * words_per_tile < @batch.size {
    last = @last_changes<bits>(delta, whole * rows)
    @sixteens[whole] = counters.add_rows(edit digits, proof_only(last), row => last[row])
  }

  @counts.add<bits>(group, counters.counts(digits, @sixteens[..padded]))
}

// Returns the bits that change in a tile of trials that the batch doesn't fill.
simd fn Bench.last_changes<bits>(self, delta: Row, first_slot: Size) -> Tile {
  var tile = [zeros; rows]
  for row in 0..rows {
    slot = @batch.inputs.load_le64(8 * (first_slot + row))
    for lane in 0..lanes { tile[row][lane] = slot ^ delta[lane] }
  }

  @plan.multiply<bits>(edit tile)
  @plan.finish<bits>(edit tile)
  for row in 0..rows {
    words = (@batch.size - (first_slot + row) * (64 / bits)).clamp(0, 64 / bits)
    in_use = if words == 0 { 0 } else { u64.max_value() >> (64 - words * bits) }
    unflipped = @batch.outputs[first_slot + row]
    for lane in 0..lanes { tile[row][lane] = (tile[row][lane] ^ unflipped) & in_use }
  }

  tile
}

spec fn Bench.changes_at(self, bits: Int, delta: Row, at: Int) -> Row {
  input = @batch.inputs.le64(8 * at) else 0
  tiles.row_of(lane => @plan.output(bits, input ^ delta[lane]) ^ (@batch.outputs.get(at) else 0))
}
