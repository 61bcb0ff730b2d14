// Why a bench's counts are those of the model.
part of flips

// Says whether a slot has the samples from `first` on, as they are after a plan's linear steps.
spec fn is_input(slot: u64, plan: Plan, source: Samples, first: Int) -> Bool {
  opaque

  packing = tiles.packing_of(source.width)
  every k in 0..64 / packing.bits {
    if first + k < source.size {
      packing.holds(slot, k, tiles.word_after(plan.linear, source.width, source.word_at(first + k)))
    }
  }
}

proof fn samples_become_input(slot: u64, plan: Plan, mixer: Chain, source: Samples, first: Int) {
  spec packing = tiles.packing_of(source.width)

  require plan.is_for(mixer),
    mixer.width == source.width,
    supply.slot_has_samples(slot, source, first)

  claim is_input(tiles.slot_after(plan.linear, packing.bits, slot), plan, source, first)

  prove every k in 0..64 / packing.bits {
    if first + k < source.size {
      packing.holds(
        tiles.slot_after(plan.linear, packing.bits, slot),
        k,
        tiles.word_after(plan.linear, source.width, source.word_at(first + k)),
      )
    }
  } by {
    tiles.operations_mix_each_word(plan.linear, packing, slot, k, source.word_at(first + k))
  }
}

spec fn Batch.input(self, at: Int) -> u64 {
  if 0 <= at and 8 * at + 8 <= @inputs.size { @inputs.load_le64(8 * at) } else { 0 }
}

// Says whether a slot's product and output are those of its input.
spec fn Batch.is_mixed(self, plan: Plan, bits: Int, at: Int) -> Bool {
  @outputs.get(at) == plan.output(bits, @input(at))
    and (bits != 64 or @products.get(at) == tiles.slot_times(bits, @input(at), plan.factor))
}

spec fn Batch.has_slots(self, count: Int, plan: Plan, source: Samples) -> Bool {
  bits = tiles.packing_of(source.width).bits
  every at in 0..count {
    @is_mixed(plan, bits, at) and is_input(@input(at), plan, source, @first + at * (64 / bits))
  }
}

// The rows of trials that it takes to cover some samples, in whole tiles.
spec fn row_count(size: Size, bits: Int) -> Int {
  rows
    * if bits == 64 {
      (size + 15) / 16
    } else if bits == 32 {
      (size + 31) / 32
    } else {
      (size + 63) / 64
    }
}

spec fn Batch.is_filled(self, plan: Plan, source: Samples) -> Bool {
  bits = tiles.packing_of(source.width).bits
  @first >= 0
    and 1 <= @size <= batch_slots * (64 / bits)
    and @first + @size <= source.size
    and @inputs.size > 8 * row_count(@size, bits)
    and @has_slots(row_count(@size, bits), plan, source)
}

// The bits of a slot's fields that have samples, if this many samples are left.
spec fn used_bits(bits: Int, left: Int) -> u64 {
  if left <= 0 {
    0
  } else if bits <= 0 or left * bits >= 64 {
    u64.max_value()
  } else {
    u64.max_value() >> (64 - left * bits)
  }
}

spec fn Batch.change(self, plan: Plan, bits: Int, at: Int, delta: u64) -> u64 {
  left = @size - at * (if bits == 64 { 1 } else if bits == 32 { 2 } else { 4 })
  (plan.output(bits, @input(at) ^ delta) ^ plan.output(bits, @input(at))) & used_bits(bits, left)
}

spec fn Batch.changed_row(self, plan: Plan, bits: Int, at: Int, delta: Row) -> Row {
  opaque

  claim every lane in 0..lanes { result[lane] == @change(plan, bits, at, delta[lane]) }

  tiles.row_of(lane => @change(plan, bits, at, delta[lane]))
}

// The output bits that change in each row of trials.
spec fn Batch.changes(self, plan: Plan, bits: Int, delta: Row) -> List<Row> {
  opaque

  claim result.size == row_count(@size, bits)
  claim every at, row in result { row == @changed_row(plan, bits, at, delta) }

  range_list(0, row_count(@size, bits)).map(at => @changed_row(plan, bits, at, delta))
}

spec fn input_bit(width: SampledWidth, group: Int, lane: Lane) -> u64 {
  input = Cell { group, lane, output: 0 }.input(width)
  if 0 <= input < width { u64(1) << input } else { 0 }
}

// Says whether each lane flips its own input bit of a group, in every field.
spec fn flips_group(flipped: Row, width: SampledWidth, group: Int) -> Bool {
  every lane in 0..lanes {
    tiles.packing_of(width).repeats(flipped[lane], input_bit(width, group, lane))
  }
}

proof fn zero_repeats(width: SampledWidth) { claim tiles.packing_of(width).repeats(0, 0) }

// Says whether each lane flips its own bit of one byte, or nothing.
spec fn flips_byte(flipped: Row, byte: Int) -> Bool {
  0 <= byte < 8 and every lane in 0..lanes {
    flipped[lane] == 0 or flipped[lane] == u64(1) << (8 * byte + lane)
  }
}

proof fn group_is_a_byte(flipped: Row, width: SampledWidth, group: Int) {
  require width > 32, 0 <= group < tally.group_count(width), flips_group(flipped, width, group)

  spec byte = tally.max_groups - tally.group_count(width) + group
  claim flips_byte(flipped, byte)

  packing = tiles.packing_of(width)
  prove every lane in 0..lanes {
    flipped[lane] == 0 or flipped[lane] == u64(1) << (8 * byte + lane)
  } by {
    input = Cell { group, lane, output: 0 }.input(width)
    tiles.holding_is_shifting(packing, flipped[lane], 0, input_bit(width, group, lane))
    if input >= 0 { one_bit_shifts(input, 64 - width) }
  }
}

proof fn one_bit_shifts(bit: Int, gap: Int) {
  require bit >= 0, gap >= 0, bit + gap < 64
  claim (u64(1) << bit) <<% gap == u64(1) << (bit + gap)
}

// Flipping one bit adds it or subtracts it, and so does the same to its part of the product.
proof fn flipping_adds(inputs: [u8], at: Int, byte: Int, lane: Lane, delta: u64, factor: u64) {
  require 0 <= byte < 8, at >= 0, 8 * at + 8 <= inputs.size
  require delta == 0 or delta == u64(1) << (8 * byte + lane)

  spec slot = inputs.load_le64(8 * at)
  claim trials.adjusted(
    tiles.slot_times(64, slot, factor),
    delta *% factor,
    has_bit(inputs[8 * at + byte], lane),
  ) == tiles.slot_times(64, slot ^ delta, factor)

  if delta == 0 { return }
  loaded_word_has_bytes(inputs, 8 * at)
  one_bit_adds(slot, byte, lane)
  prove (slot +% delta) *% factor == slot *% factor +% delta *% factor
  prove (slot -% delta) *% factor == slot *% factor -% delta *% factor
}

proof fn one_bit_adds(slot: u64, byte: Int, lane: Lane) {
  require 0 <= byte < 8

  spec bit = u64(1) << (8 * byte + lane)
  claim slot ^ bit == if has_bit(byte_of(slot, byte), lane) { slot -% bit } else { slot +% bit }
}

proof fn bit_is_used(packing: Packing, left: Int, k: Int, output: Int) {
  require packing.has_field(k), 0 <= output < packing.width
  claim has_bit(used_bits(packing.bits, left), packing.low(k) + output) == (k < left)
}

// All that the counts of one group of a batch rest on.
spec data GroupCount {
  batch: Batch,
  plan: Plan,
  mixer: Chain,
  source: Samples,
  group: Int,
  flipped: Row,
  delta: Row,
}

spec fn GroupCount.bits(self) -> Int { tiles.packing_of(@source.width).bits }

spec fn GroupCount.is_ready(self) -> Bool {
  @plan.is_for(@mixer)
    and @mixer.width == @source.width
    and @batch.is_filled(@plan, @source)
    and flips_group(@flipped, @source.width, @group)
    and every lane in 0..lanes {
      @delta[lane] == tiles.slot_after(@plan.linear, @bits(), @flipped[lane])
    }
}

// One field of one row counts one sample's trial, if the batch has that sample.
proof fn field_counts_trial(count: GroupCount, cell: Cell, at: Int, k: Int) {
  spec (batch, width, packing) =
    (count.batch, count.source.width, tiles.packing_of(count.source.width))

  require count.is_ready(), cell.is_in(width), cell.group == count.group
  require 0 <= at < row_count(batch.size, packing.bits), packing.has_field(k)

  spec index = at * (64 / packing.bits) + k
  claim has_bit(
    batch.change(count.plan, packing.bits, at, count.delta[cell.lane]),
    packing.low(k) + cell.output,
  )
    == (index < batch.size
      and model.flips(
        count.mixer,
        count.source,
        batch.first + index,
        cell.input(width),
        cell.output,
      ))

  bit_is_used(packing, batch.size - at * (64 / packing.bits), k, cell.output)
  if index >= batch.size { return }
  x = count.source.word_at(batch.first + index)
  bit = input_bit(width, count.group, cell.lane)
  trials.trial_is_right(
    count.plan,
    count.mixer,
    batch.input(at),
    count.flipped[cell.lane],
    k,
    x,
    bit,
    cell.output,
  )
  prove model.change(count.mixer, x, cell.input(width))
    == chain.after(count.mixer.steps, width, x) ^ chain.after(count.mixer.steps, width, x ^ bit)
}

// The flips in the first `size` samples of the batch.
spec fn GroupCount.flips(self, cell: Cell, size: Int) -> Int {
  end = @batch.first + min(size, @batch.size)
  model.flip_count(@mixer, @source, @batch.first, end, cell.input(@source.width), cell.output)
}

proof fn field_adds_flip(count: GroupCount, cell: Cell, at: Int, k: Int) {
  spec (batch, width, packing) =
    (count.batch, count.source.width, tiles.packing_of(count.source.width))

  require count.is_ready(), cell.is_in(width), cell.group == count.group
  require 0 <= at < row_count(batch.size, packing.bits), packing.has_field(k)

  spec index = at * (64 / packing.bits) + k
  spec counter = Counter { lane: cell.lane, bit: packing.low(k) + cell.output }
  claim count.flips(cell, index + 1)
    == count.flips(cell, index)
      + counter.one(batch.changed_row(count.plan, packing.bits, at, count.delta))

  field_counts_trial(count, cell, at, k)
  model.one_more_sample(
    count.mixer,
    count.source,
    batch.first,
    batch.first + index,
    cell.input(width),
    cell.output,
  )
}

proof fn rows_count_flips(count: GroupCount, cell: Cell, done: Int) {
  spec (width, bits) = (count.source.width, count.bits())
  spec changes = count.batch.changes(count.plan, bits, count.delta)

  require count.is_ready(), cell.is_in(width), cell.group == count.group, 0 <= done <= changes.size

  claim ones_of(cell, width, changes[..done]) == count.flips(cell, done * (64 / bits))

  if done == 0 { return }
  at = done - 1
  rows_count_flips(count, cell, at)
  prove changes[..done] == changes[..at] + [changes[at]]
  field_adds_flip(count, cell, at, 0)
  if bits <= 32 { field_adds_flip(count, cell, at, 1) }
  if bits == 16 {
    field_adds_flip(count, cell, at, 2)
    field_adds_flip(count, cell, at, 3)
  }

  one_more_row(cell, width, changes[..at], changes[at])
  cases bits == 16, bits == 32
}

spec fn ones_of(cell: Cell, width: SampledWidth, changes: [Row]) -> Int {
  cell.counters(width).sum(counter => counter.ones(changes))
}

proof fn one_more_row(cell: Cell, width: SampledWidth, changes: [Row], row: Row) {
  spec packing = tiles.packing_of(width)

  require cell.is_in(width)

  spec added = range_list(0, 64 / packing.bits)
    .sum(k => Int(has_bit(row[cell.lane], packing.low(k) + cell.output)))
  claim ones_of(cell, width, changes + [row]) == ones_of(cell, width, changes) + added

  cases packing.bits == 16, packing.bits == 32
}

proof fn counters_count_flips(count: GroupCount, cell: Cell, counts: Tile) {
  spec (width, batch) = (count.source.width, count.batch)
  spec changes = batch.changes(count.plan, count.bits(), count.delta)

  require count.is_ready(), cell.group == count.group
  require every counter: Counter { counter.count_in(counts) == counter.ones(changes) }

  claim u64.wrap(cell.counters(width).sum(counter => counter.count_in(counts)))
    == flips_in(cell, count.mixer, count.source, batch.first, batch.first + batch.size)

  if not cell.is_in(width) { return }
  rows_count_flips(count, cell, changes.size)
  prove cell.counters(width).sum(counter => counter.count_in(counts))
    == ones_of(cell, width, changes)
}

// Says whether the samples from `start` to `end` have been added to a tally, in the groups before
// `groups`.
spec fn adds(
  now: Tally,
  before: Tally,
  mixer: Chain,
  source: Samples,
  start: Int,
  end: Int,
  groups: Int,
) -> Bool {
  every cell: Cell {
    added = if cell.group < groups { flips_in(cell, mixer, source, start, end) } else { 0 }
    now.count(cell) == before.count(cell) +% added
  }
}

proof fn ranges_join(cell: Cell, mixer: Chain, source: Samples, start: Int, middle: Int, end: Int) {
  require start <= middle <= end
  claim flips_in(cell, mixer, source, start, end)
    == flips_in(cell, mixer, source, start, middle) +% flips_in(cell, mixer, source, middle, end)
}

proof fn additions_join(
  before: Tally,
  between: Tally,
  now: Tally,
  mixer: Chain,
  source: Samples,
  start: Int,
  middle: Int,
  end: Int,
) {
  spec groups = tally.group_count(source.width)

  require start <= middle <= end, adds(between, before, mixer, source, start, middle, groups)
  require adds(now, between, mixer, source, middle, end, groups)

  claim adds(now, before, mixer, source, start, end, groups)

  prove every cell: Cell {
    now.count(cell) == before.count(cell) +% flips_in(cell, mixer, source, start, end)
  } by {
    ranges_join(cell, mixer, source, start, middle, end)
  }
}

spec fn Bench.has_batch(self, first: Int, size: Int) -> Bool {
  @batch.first == first and @batch.size == size and @batch.is_filled(@plan, @source)
}

// Says whether one group of the batch has been added to the counts, and nothing else has changed.
spec fn Bench.adds_group(self, before: Bench, group: Int) -> Bool {
  identical(@batch, before.batch)
    and identical(@plan, before.plan)
    and @counted == before.counted
    and every cell: Cell {
      added = flips_in(cell, @mixer, @source, @batch.first, @batch.first + @batch.size)
      @counts.count(cell)
        == before.counts.count(cell) +% (if cell.group == group { added } else { 0 })
    }
}

spec fn Batch.is_all_mixed(self, plan: Plan, bits: Int) -> Bool {
  @inputs.size > 8 * row_count(@size, bits)
    and every at in 0..row_count(@size, bits) { @is_mixed(plan, bits, at) }
}

// Says whether `count` of a tile's slots are stored from `first` on, after those that were there.
spec fn has_stored(tile: Tile, count: Int, first: Int, before: [u8], now: [u8]) -> Bool {
  first >= 0
    and count <= tiles.slots
    and now.size == before.size
    and 8 * (first + tiles.slots) <= now.size
    and every slot in 0..first + count {
      now.load_le64(8 * slot)
        == if slot < first {
          before.load_le64(8 * slot)
        } else {
          tile[(slot - first) / lanes][(slot - first) % lanes]
        }
    }
}

proof fn zeros_add_nothing(digits: Digits, sixteens: [Row], used: Int, changes: [Row]) {
  require 0 <= used <= sixteens.size, trials.add_up(digits, sixteens[..used], changes)
  require every at in used..sixteens.size { sixteens[at] == zeros }
  claim every counter: Counter {
    counter.reading(digits) + 16 * counter.ones(sixteens) == counter.ones(changes)
  }
}

proof fn full_slot_changes(batch: Batch, plan: Plan, bits: Int, delta: Row, at: Int, lane: Lane) {
  require bits == 16 or bits == 32 or bits == 64, batch.is_all_mixed(plan, bits)
  require at >= 0, (at + 1) * (64 / bits) <= batch.size
  claim at < row_count(batch.size, bits), at < batch.outputs.size
  claim batch.changes(plan, bits, delta)[at][lane]
    == plan.output(bits, batch.inputs.load_le64(8 * at) ^ delta[lane]) ^ batch.outputs[at]
  claim if bits == 64 {
    batch.products.get(at) == tiles.slot_times(64, batch.inputs.load_le64(8 * at), plan.factor)
  }
}

pub proof fn least_squares_add_up(least: [Int], measured: Measurement, group: Int) {
  spec groups = tally.group_count(measured.source.width)

  require are_least_squares(least, measured), 0 <= group <= groups
  decreases groups - group

  claim 0
    <= least[group..].sum()
    <= tally.squares_before(groups, measured) - tally.squares_before(group, measured)

  if group < groups { least_squares_add_up(least, measured, group + 1) }
}
