// Counts which output bits flip, for a batch of samples and a group of input bits at a time.
part proofs/flips

import parallel
import ./chain { Chain }
import ./counters { Counter, Digits }
import ./model { Measurement }
import ./pace { Pace }
import ./samples { Count, SampledWidth, Samples }
import ./supply { Supply }
import ./tally { Cell, Tally }
import ./tiles { Lane, Layout, Packing, Row, Tile, lanes, rows, zeros }
import ./trials { Plan }
import ./word

const batch_slots = counters.max_rows

// Each part of a shared count has its own buffers and counts, so there shouldn't be many.
const max_parts = 8

// Counts one chain after another on the same samples, and keeps its buffers between them.
pub type Bench {
  pub readonly source: Samples,
  pub readonly pace: Pace,
  pub readonly mixer: ProofOnly<Chain>,  // The chain that was loaded last.
  pub readonly counts: Tally,            // A group's are only cleared when it's first counted.
  pub readonly counted: Int = 0,         // This many samples are in the counts of every group.
  layout: Layout,
  supply: Frozen<Supply>,
  plan: Plan = Plan {},
  batch: Batch = Batch {},
  sixteens: List<Row> = [],
}
  claim @supply.source == @source
  claim @layout == Layout.of(@source.width) and @counts.width == @source.width
  claim @counted >= 0
  claim @mixer.width == @source.width and @plan.is_for(@mixer)
  claim every method { @source == old @source }
  claim every method except [load] { @mixer == old @mixer }

// What the model counts in a cell, on the samples from `start` to `end`.
pub spec fn flips_in(cell: Cell, mixer: Chain, source: Samples, start: Int, end: Int) -> u64 {
  if not cell.is_in(source.width) { return 0 }
  u64.wrap(model.flip_count(mixer, source, start, end, cell.input(source.width), cell.output))
}

// Says whether every count is the model's, for this chain on the first `counted` samples.
pub spec fn Bench.is_right(self) -> Bool {
  @counted == 0 or every cell: Cell {
    @counts.count(cell) == flips_in(cell, @mixer, @source, 0, @counted)
  }
}

// Some slots of samples from `first` on, as they are after a plan's linear steps, after its first
// multiplication and at its end. The lists may go on past `size` samples.
data Batch {
  first: Int = 0,
  size: Size = 0,
  inputs: List<u8> = [],
  products: List<u64> = [],
  outputs: List<u64> = [],
}

pub fn Bench.new(source: Samples) -> Bench {
  claim result.source == source

  Bench.sharing(Frozen.of(Supply.new(source, 0)))
}

pub fn Bench.sharing(take supply: Frozen<Supply>, pace: Pace = Pace {}) -> Bench {
  claim result.source == supply.source and every cell: Cell { result.counts.count(cell) == 0 }

  width = supply.source.width
  Bench {
    source: supply.source,
    pace,
    mixer: proof_only(Chain { width, steps: [] }),
    counts: Tally.new(width),
    layout: Layout.of(width),
    supply,
  }
}

// Starts on a chain, with no samples counted.
pub fn Bench.load(edit self, mixer: Chain) {
  require mixer.width == @source.width
  claim @mixer == mixer and @counted == 0

  @plan.load(mixer)
  @mixer = proof_only(mixer)
  @counted = 0
}

// Goes on counting until it has seen `end` samples in all. One long count can hold up a whole
// round, so other cores are asked to join in, except while `are_busy` says that they have work of
// their own. The counts are the same whatever it says.
pub fn Bench.count_up_to(edit self, end: Int, are_busy: fn() -> Bool) {
  require @counted <= end <= @source.size
  proved require @is_right()
  claim @counted == end and @is_right()

  if @counted == 0 {
    for group in 0..tally.group_count(@source.width) {
      invariant every cell: Cell {
        if cell.group < group { @counts.count(cell) == 0 }
      }

      @counts.clear(group)
    }
  }

  part_size = @pace.slots_per_part * @layout.words_per_slot
  while @counted < end {
    // Whichever way a stretch is counted, the counts are then the model's for all samples so far.
    invariant every cell: Cell {
      @counts.count(cell) == flips_in(cell, @mixer, @source, 0, @counted)
    }

    spec start = @counted
    left = end - @counted
    if left <= part_size or are_busy() {
      size = min(left, part_size)
      @count_range(@counted, @counted + size)
      @counted += size
    } else {
      size = min(left, max_parts * part_size)
      @count_in_parts(@counted, @counted + size, part_size)
      @counted += size
    }

    prove every cell: Cell {
      @counts.count(cell) == flips_in(cell, @mixer, @source, 0, @counted)
    } by {
      ranges_join(cell, @mixer, @source, 0, start, @counted)
    }
  }
}

fn Bench.count_in_parts(edit self, start: Int, end: Int, part_size: Int) {
  proved require 0 <= start <= end <= @source.size and part_size > 0
  claim @counted == old @counted
  claim adds(@counts, old @counts, @mixer, @source, start, end, tally.group_count(@source.width))

  @batch = Batch {}  // A part can use this memory.
  parts = parallel.filled_by((end - start).ceil_div(part_size), part => {
    first = start + part * part_size
    @count_part(first, first + min(part_size, end - first))
  })

  for at, part in parts {
    // Each part begins where the one before it ended, so no sample is missed or counted twice.
    spec first = min(start + at * part_size, end)
    spec before = @counts
    spec last = min(start + (at + 1) * part_size, end)
    prove first == start + at * part_size and last == first + min(part_size, end - first)

    @counts.add_all(part)
    proof additions_join(old @counts, before, @counts, @mixer, @source, start, first, last)
  }
}

// Counts on a helper, which has its own buffers and the same samples.
fn Bench.count_part(self, start: Int, end: Int) -> Tally {
  proved require 0 <= start <= end <= @source.size
  claim before Supply.tile(used, _) { used.source == @source }
  claim result.width == @source.width
  claim every cell: Cell {
    result.count(cell) == flips_in(cell, @mixer, @source, start, end)
  }

  var helper = Bench.sharing(copy @supply)
  (helper.plan, helper.mixer) = (@plan, @mixer)
  helper.count_range(start, end)
  take helper.counts
}

// Counts the first samples of a chain that was just loaded, and returns the sum of their squares.
// Until a group is counted, the `least` that it can have stands in for it. If the sum `is_enough`
// before the last group, that's returned, nothing is counted, and a chain has to be loaded again.
pub fn Bench.count_squares(
  edit self,
  size: Count,
  least: [Int],
  is_enough: fn(Int) -> Bool,
) -> Int {
  require @counted == 0, size <= min(@source.size, batch_slots)
  spec measured = Measurement { mixer: old @mixer, source: old @source, size }
  spec whole = measured.squares_before(measured.source.width)
  proved require are_least_squares(least, measured)
  claim before Supply.tile(used, _) { used.source == old @source }
  claim @is_right()
  claim if @counted == size {
    result == whole
  } else {
    @counted == 0 and 0 <= result <= whole and is_enough(result)
  }

  @fill(0, size)
  groups = tally.group_count(@source.width)
  var squares = least.sum()
  for group in 0..groups {
    invariant squares == tally.squares_before(group, measured) + least[group..].sum()
    invariant every cell: Cell {
      if cell.group < group {
        @counts.count(cell) == flips_in(cell, @mixer, @source, 0, size)
      }
    }

    @counts.clear(group)
    @count_group(group)
    prove @counts.has_group(group, measured)
    squares += @counts.squares(group, size, proof_only(measured)) - least[group]
    proof least_squares_add_up(least, measured, group + 1)
    if group < groups - 1 and is_enough(squares) { return squares }
  }

  @counted = size
  squares
}

// Says whether no group has fewer squares than its number here.
pub spec fn are_least_squares(least: [Int], measured: Measurement) -> Bool {
  least.size == tally.max_groups and every group, squares in least {
    if group < tally.group_count(measured.source.width) {
      0
        <= squares
        <= tally.squares_before(group + 1, measured) - tally.squares_before(group, measured)
    } else {
      squares == 0
    }
  }
}

fn Bench.count_range(edit self, start: Int, end: Int) {
  proved require 0 <= start <= end <= @source.size
  claim before Supply.tile(used, _) { used.source == old @source }
  claim @counted == old @counted
  claim adds(@counts, old @counts, @mixer, @source, start, end, tally.group_count(@source.width))

  batch_size = batch_slots * @layout.words_per_slot
  var first = start
  while first < end {
    invariant start <= first <= end and @counted == old @counted and @mixer == old @mixer

    size = min(end - first, batch_size)
    spec before = @counts
    @count_batch(first, size)
    proof additions_join(old @counts, before, @counts, @mixer, @source, start, first, first + size)
    first += size
  }
}

fn Bench.count_batch(edit self, first: Int, size: Size) {
  proved require first >= 0
    and 1 <= size <= batch_slots * @layout.words_per_slot
    and first + size <= @source.size
  claim @counted == old @counted
  claim adds(
    @counts,
    old @counts,
    @mixer,
    @source,
    first,
    first + size,
    tally.group_count(@source.width),
  )

  @fill(first, size)
  for group in 0..tally.group_count(@source.width) { @count_group(group) }
}

fn Bench.fill(edit self, first: Int, size: Size) {
  proved require first >= 0
    and 1 <= size <= batch_slots * @layout.words_per_slot
    and first + size <= @source.size
  claim @has_batch(first, size) and @counted == old @counted and identical(@counts, old @counts)

  slots = size.ceil_div(@layout.words_per_slot).round_up(tiles.slots)
  (@batch.first, @batch.size) = (first, size)
  @batch.inputs.grow_to(8 * slots + 1, 0)  // `trials.by_adding` reads one byte too many.
  @batch.outputs.grow_to(slots, 0)
  if @layout is :singles { @batch.products.grow_to(slots, 0) }

  prove slots >= row_count(size, @layout.field_bits)
  match @layout {
    :singles => @batch.fill_slots<64>(@supply, @plan, @mixer, slots)
    :pairs => @batch.fill_slots<32>(@supply, @plan, @mixer, slots)
    :quads => @batch.fill_slots<16>(@supply, @plan, @mixer, slots)
  }
}

simd fn Batch.fill_slots<bits>(
  edit self,
  samples: Supply,
  plan: Plan,
  mixer: ProofOnly<Chain>,
  slots: Size,
) {
  proved require bits == tiles.packing_of(samples.source.width).bits
    and @first >= 0
    and slots % tiles.slots == 0
  proved require plan.is_for(mixer) and mixer.width == samples.source.width
  claim @has_slots(slots, plan, samples.source)
  claim @first == old @first and @size == old @size and @inputs.size == old @inputs.size

  for index in 0..slots / tiles.slots {
    invariant @has_slots(index * tiles.slots, plan, samples.source)

    at = index * tiles.slots
    var tile = samples.tile<bits>(@first + at * (64 / bits))
    spec made = tile
    tiles.run<bits, rows>(plan.linear, edit tile)
    prove every i in 0..tiles.slots {
      is_input(tile[i / lanes][i % lanes], plan, samples.source, @first + (at + i) * (64 / bits))
    } by {
      prove i / lanes * lanes + i % lanes == i
      samples_become_input(
        made[i / lanes][i % lanes],
        plan,
        mixer,
        samples.source,
        @first + (at + i) * (64 / bits),
      )
    }

    @store_tile<bits>(plan, at, edit tile)
  }
}

// Stores a tile that has had the linear steps, and then its products and its outputs.
inline fn Batch.store_tile<bits>(edit self, plan: Plan, at: Size, edit tile: Tile) {
  claim @first == old @first and @size == old @size and @inputs.size == old @inputs.size
  claim every slot in 0..at {
    @input(slot) == (old self).input(slot)
      and @is_mixed(plan, bits, slot) == (old self).is_mixed(plan, bits, slot)
  }

  claim every slot in at..at + tiles.slots {
    @input(slot) == (old tile)[(slot - at) / lanes][(slot - at) % lanes]
      and @is_mixed(plan, bits, slot)
  }

  store_bytes(tile, edit @inputs, at)
  plan.multiply<bits>(edit tile)
  if bits == 64 { store(tile, edit @products[at..at + tiles.slots]) }
  plan.finish<bits>(edit tile)
  store(tile, edit @outputs[at..at + tiles.slots])
}

inline fn store(tile: Tile, edit slots: [u64]) {
  require slots.size == tiles.slots
  claim every at in 0..tiles.slots { slots[at] == tile[at / lanes][at % lanes] }

  for row in 0..rows {
    for lane in 0..lanes { slots[row * lanes + lane] = tile[row][lane] }
  }
}

inline fn store_bytes(tile: Tile, edit bytes: [u8], first: Size) {
  require 8 * (first + tiles.slots) <= bytes.size
  claim has_stored(tile, tiles.slots, first, old bytes, bytes)

  for row in 0..rows {
    for lane in 0..lanes {
      invariant has_stored(tile, row * lanes + lane, first, old bytes, bytes)

      bytes.store_le64(8 * (first + row * lanes + lane), tile[row][lane])
    }
  }
}

fn Bench.count_group(edit self, group: Int) {
  proved require 0 <= group < tally.group_count(@source.width) and @batch.is_filled(@plan, @source)
  claim @adds_group(old self, group)

  width = @source.width
  var flipped = zeros
  proof zero_repeats(width)
  for lane in 0..lanes {
    invariant every other in 0..lanes {
      if other < lane {
        tiles.packing_of(width).repeats(flipped[other], input_bit(width, group, other))
      } else {
        flipped[other] == 0
      }
    }

    input = tally.group_end(width, group) - lanes + lane
    if input >= 0 { flipped[lane] = @layout.repeat(u64(1) << input, width) }
  }

  match @layout {
    :singles => @count_lanes<64>(group, flipped)
    :pairs => @count_lanes<32>(group, flipped)
    :quads => @count_lanes<16>(group, flipped)
  }
}

// Makes the trials in which each lane flips its bits of `flipped`.
simd fn Bench.count_lanes<bits>(edit self, group: Int, flipped: Row) {
  proved require bits == @layout.field_bits and flips_group(flipped, @source.width, group)
  proved require 0 <= group < tally.group_count(@source.width) and @batch.is_filled(@plan, @source)
  claim @adds_group(old self, group)

  var deltas = [flipped]
  tiles.run<bits, 1>(@plan.linear, edit deltas)
  delta = deltas[0]

  // A lane can add in place of multiplying if the linear steps leave its one bit as it is.
  byte = if bits == 64 and delta == flipped {
    some(tally.max_groups - tally.group_count(@source.width) + group)
  } else {
    none
  }

  proof {
    if bits == 64 { group_is_a_byte(flipped, @source.width, group) }
  }

  counts = @batch.count<bits>(@plan, delta, byte, edit @sixteens)

  spec count = GroupCount {
    batch: @batch,
    plan: @plan,
    mixer: @mixer,
    source: @source,
    group,
    flipped,
    delta,
  }

  prove every cell: Cell {
    if cell.group == group {
      u64.wrap(cell.counters(@source.width).sum(counter => counter.count_in(counts)))
        == flips_in(cell, @mixer, @source, @batch.first, @batch.first + @batch.size)
    }
  } by {
    counters_count_flips(count, cell, counts)
  }

  @counts.add<bits>(group, counts)
}

// Counts the output bits that change when each lane flips its bits of `delta`, which may be known
// to be in one `byte`.
inline fn Batch.count<bits>(
  self,
  plan: Plan,
  delta: Row,
  byte: Int?,
  edit sixteens: List<Row>,
) -> Tile {
  proved require @is_all_mixed(plan, bits)
    and if byte is some(at) { bits == 64 and flips_byte(delta, at) }
  claim every counter: Counter {
    counter.count_in(result) == counter.ones(@changes(plan, bits, delta))
  }

  words_per_tile = rows * 64 / bits
  whole = @size / words_per_tile
  padded = @size.ceil_div(words_per_tile).round_up(rows)
  sixteens.grow_to(padded, zeros)
  sixteens[whole..padded].fill(zeros)

  spec changes = @changes(plan, bits, delta)
  var digits = @count_whole_tiles<bits>(plan, delta, byte, edit sixteens[..whole])
  spec (before, carries) = (digits, sixteens[..whole])
  if whole * words_per_tile < @size {
    last = @last_changes<bits>(plan, delta, whole * rows)
    prove changes[whole * rows..whole * rows + rows] == last
    sixteens[whole] = counters.add_rows(edit digits, proof_only(last), row => last[row])
    proof trials.tile_adds_up(before, carries, digits, sixteens[..whole + 1], changes)
  }

  prove changes[..changes.size] == changes
  proof zeros_add_nothing(digits, sixteens[..padded], changes.size / rows, changes)
  counters.counts(digits, sixteens[..padded])
}

inline fn Batch.count_whole_tiles<bits>(
  self,
  plan: Plan,
  delta: Row,
  byte: Int?,
  edit sixteens: [Row],
) -> Digits {
  proved require @is_all_mixed(plan, bits)
    and if byte is some(at) { bits == 64 and flips_byte(delta, at) }
  proved require sixteens.size * rows * (64 / bits) <= @size
  claim trials.add_up(result, sixteens, @changes(plan, bits, delta)[..sixteens.size * rows])

  spec changes = @changes(plan, bits, delta)[..sixteens.size * rows]
  if byte is some(offset) {
    prove every at, changed in changes {
      every lane in 0..lanes {
        first = trials.adjusted(
          @products[at],
          delta[lane] *% plan.factor,
          has_bit(@inputs[offset..][8 * at], lane),
        )
        changed[lane] == plan.finished(64, first) ^ @outputs[at]
      }
    } by {
      full_slot_changes(self, plan, bits, delta, at, lane)
      flipping_adds(@inputs, at, offset, lane, delta[lane], plan.factor)
    }

    return trials.by_adding(
      plan,
      delta,
      @inputs[offset..],
      @products,
      @outputs,
      edit sixteens,
      proof_only(changes),
    )
  }

  trials.by_multiplying<bits>(plan, delta, @inputs, @outputs, edit sixteens, proof_only(changes))
}

// Returns the bits that change in a tile of trials that the batch doesn't fill.
simd fn Batch.last_changes<bits>(self, plan: Plan, delta: Row, first_slot: Size) -> Tile {
  proved require @is_all_mixed(plan, bits) and first_slot + rows <= row_count(@size, bits)
  claim every row in 0..rows {
    result[row] == @changed_row(plan, bits, first_slot + row, delta)
  }

  var tile = [zeros; rows]
  for row in 0..rows {
    invariant every done in 0..row {
      every lane in 0..lanes { tile[done][lane] == @input(first_slot + done) ^ delta[lane] }
    }

    slot = @inputs.load_le64(8 * (first_slot + row))
    for lane in 0..lanes { tile[row][lane] = slot ^ delta[lane] }
  }

  plan.multiply<bits>(edit tile)
  plan.finish<bits>(edit tile)
  for row in 0..rows {
    invariant every other in 0..rows {
      every lane in 0..lanes {
        tile[other][lane]
          == if other < row {
            @change(plan, bits, first_slot + other, delta[lane])
          } else {
            plan.output(bits, @input(first_slot + other) ^ delta[lane])
          }
      }
    }

    words = (@size - (first_slot + row) * (64 / bits)).clamp(0, 64 / bits)
    in_use = if words == 0 { 0 } else { u64.max_value() >> (64 - words * bits) }
    prove in_use == used_bits(bits, @size - (first_slot + row) * (64 / bits))
    prove @is_mixed(plan, bits, first_slot + row)
    unflipped = @outputs[first_slot + row]
    for lane in 0..lanes { tile[row][lane] = (tile[row][lane] ^ unflipped) & in_use }
  }

  tile
}
