// Why each cell of a tally keeps its own count.
part of tally

// A group's rows are together, and apart from every other group's.
proof fn groups_are_apart(width: SampledWidth, group: Int, cell: Cell) {
  require cell.is_in(width)
  claim 0 <= cell.row(width) < group_count(width) * width
  claim (group * width <= cell.row(width) < (group + 1) * width) == (cell.group == group)
}

// A slot's counts, once each of its fields has had those of the fields above it added.
spec fn folded(bits: Int, slot: u64) -> u64 {
  halves = if bits <= 32 { slot +% (slot >> 32) } else { slot }
  if bits == 16 { halves +% (halves >> 16) } else { halves }
}

spec fn quarter(slot: u64, start: Int) -> u64 {
  if 0 <= start < 64 { (slot >> start) & 0xffff } else { 0 }
}

proof fn folding_adds_quarters(slot: u64) {
  spec (a, b, c, d) = (quarter(slot, 0), quarter(slot, 16), quarter(slot, 32), quarter(slot, 48))

  require a <= max_count, b <= max_count, c <= max_count, d <= max_count

  claim quarter(folded(32, slot), 0) == a + c, quarter(folded(32, slot), 16) == b + d
  claim quarter(folded(16, slot), 0) == a + b + c + d
}

proof fn folding_adds_fields(counts: Tile, width: SampledWidth, cell: Cell) {
  spec bits = tiles.packing_of(width).bits
  spec bit = bits - width + cell.output

  require cell.is_in(width), every counter: Counter { counter.count_in(counts) <= max_count }

  claim quarter(folded(bits, counts[bit % 16][cell.lane]), bit / 16 * 16)
    == cell.counters(width).sum(counter => counter.count_in(counts))

  (lane, slot) = (cell.lane, counts[bit % 16][cell.lane])
  prove Counter { lane, bit: bit % 16 }.count_in(counts) == quarter(slot, 0)
  prove Counter { lane, bit: bit % 16 + 16 }.count_in(counts) == quarter(slot, 16)
  prove Counter { lane, bit: bit % 16 + 32 }.count_in(counts) == quarter(slot, 32)
  prove Counter { lane, bit: bit % 16 + 48 }.count_in(counts) == quarter(slot, 48)
  folding_adds_quarters(slot)
  cases bits == 16, bits == 32, bit < 16
}

// Says whether the outputs before `end` have had their counts added, and the others haven't.
spec fn has_added(bits: Int, end: Int, counts: Tile, before: [Row], now: [Row]) -> Bool {
  now.size == before.size and now.size <= bits and every output in 0..now.size {
    bit = bits - now.size + output
    every lane in 0..lanes {
      added = if output < end { quarter(counts[bit % 16][lane], bit / 16 * 16) } else { 0 }
      now[output][lane] == before[output][lane] +% added
    }
  }
}

// The sum of flips times others, for the output bits before `end`.
spec fn products_of(measured: Measurement, input: Int, end: Int) -> Int {
  claim result >= 0
  claim if measured.size <= max_squared_samples { result <= max(end, 0) << 40 }

  if end <= 0 { return 0 }
  flips = measured.flips(input, end - 1)
  products_of(measured, input, end - 1) + flips * (measured.size - flips)
}

proof fn products_give_squares(measured: Measurement, input: Int) {
  spec (width, size) = (measured.source.width, measured.size)
  claim 4 * products_of(measured, input, width)
      + measured.squares_before(input + 1)
      - measured.squares_before(input)
    == if input >= 0 { width * size * size } else { 0 }

  some_products_give_squares(measured, input, width)
}

proof fn some_products_give_squares(measured: Measurement, input: Int, end: Int) {
  require end >= 0
  claim 4 * products_of(measured, input, end)
      + range_list(0, end).sum(output => measured.square(input, output))
    == end * measured.size * measured.size
  claim if input < 0 { products_of(measured, input, end) == 0 }

  if end == 0 { return }
  some_products_give_squares(measured, input, end - 1)
  if input < 0 { model.nothing_flips(measured, input, end - 1) }
}
