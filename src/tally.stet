// How often each input bit has flipped each output bit, laid out for vector code.
//
// The input bits are in groups of eight, one for each lane, and a group has a row for each output
// bit. If the width isn't a multiple of eight, the first group begins with lanes that stay at 0.
part proofs/tally

import ./counters { Counter }
import ./model { Measurement }
import ./samples { Count, SampledWidth }
import ./tiles { Lane, Row, Tile, lanes, rows, zeros }

pub const max_groups = 64 / lanes

// On this many samples, the squares of 64 * 64 cells add up to at most 2^52, which an F64 can hold.
pub const max_squared_samples = 1 << 20

pub fn group_count(width: SampledWidth) -> Int { width.ceil_div(lanes) }

// Returns the number of input bits in a group and those before it.
pub fn group_end(width: SampledWidth, group: Int) -> Int {
  width - (group_count(width) - 1 - group) * lanes
}

pub type Tally { pub readonly width: SampledWidth, cells: List<Row> }
  claim @cells.size == group_count(@width) * @width
  claim every method { @width == old @width }

// Where the flips of one output bit by one input bit are counted.
pub spec data Cell { group: Int, lane: Lane, output: Int }

pub spec fn Cell.is_in(self, width: SampledWidth) -> Bool {
  0 <= @group < group_count(width) and 0 <= @output < width
}

// This is negative in an idle lane.
pub spec fn Cell.input(self, width: SampledWidth) -> Int {
  width - (group_count(width) - @group) * lanes + @lane
}

pub spec fn Cell.of(input: Int, output: Int, width: SampledWidth) -> Cell {
  place = max(input + group_count(width) * lanes - width, 0)
  Cell { group: place / lanes, lane: place % lanes, output }
}

spec fn Cell.row(self, width: SampledWidth) -> Int { @group * width + @output }

// A cell has a counter in each field of its lane.
pub spec fn Cell.counters(self, width: SampledWidth) -> List<Counter> {
  if not @is_in(width) { return [] }
  bits = tiles.packing_of(width).bits
  first = Counter { lane: @lane, bit: bits - width + @output }
  if bits == 64 { return [first] }
  second = Counter { lane: @lane, bit: first.bit + bits }
  if bits == 32 { return [first, second] }
  [
    first,
    second,
    Counter { lane: @lane, bit: first.bit + 32 },
    Counter { lane: @lane, bit: first.bit + 48 },
  ]
}

pub spec fn Tally.count(self, cell: Cell) -> u64 {
  if cell.is_in(@width) and @cells.get(cell.row(@width)) is some(row) { row[cell.lane] } else { 0 }
}

pub fn Tally.new(width: SampledWidth) -> Tally {
  claim result.width == width and every cell: Cell { result.count(cell) == 0 }

  Tally { width, cells: List.filled(group_count(width) * width, zeros) }
}

pub fn Tally.clear(edit self, group: Int) {
  claim every cell: Cell {
    @count(cell) == if cell.group == group { 0 } else { (old self).count(cell) }
  }

  @cells[group * @width..(group + 1) * @width].fill(zeros)
}

// Four counts of this size fit in 16 bits.
pub const max_count = 0x3fff

// Adds a batch's counts for one group, as `counters.counts` gives them. No sum can overflow, since
// a batch has under 2^16 samples, and a whole count at most 2^62.
pub inline fn Tally.add<bits>(edit self, group: Int, take counts: Tile) {
  proved require bits == tiles.packing_of(@width).bits
  proved require every counter: Counter { counter.count_in(counts) <= max_count }
  claim every cell: Cell {
    added = cell.counters(@width).sum(counter => counter.count_in(counts))
    @count(cell) == (old self).count(cell) +% u64.wrap(if cell.group == group { added } else { 0 })
  } by {
    if cell.is_in(@width) {
      groups_are_apart(@width, group, cell)
      folding_adds_fields(counts, @width, cell)
    }
  }

  fold_fields<bits>(edit counts)
  add_quarters<bits>(edit @cells[group * @width..(group + 1) * @width], counts)
}

// Each of a slot's fields has its own counts. This adds them up in the first.
inline fn fold_fields<bits>(edit counts: Tile) {
  claim every row in 0..rows {
    every lane in 0..lanes { counts[row][lane] == folded(bits, (old counts)[row][lane]) }
  }

  for row in 0..rows {
    for lane in 0..lanes {
      if bits <= 32 { counts[row][lane] +%= counts[row][lane] >> 32 }
      if bits == 16 { counts[row][lane] +%= counts[row][lane] >> 16 }
    }
  }
}

inline fn add_quarters<bits>(edit cells: [Row], counts: Tile) {
  proved require cells.size <= bits
  claim has_added(bits, cells.size, counts, old cells, cells)

  for bit in 0..bits {
    output = bit - (bits - cells.size)
    if output < 0 { continue }
    edit cell = cells[output]
    for lane in 0..lanes {
      cell[lane] +%= (counts[bit % 16][lane] >> (bit / 16 * 16)) & 0xffff
    }
  }
}

pub simd fn Tally.add_all(edit self, other: Tally) {
  require other.cells.size == @cells.size
  proved require other.width == @width
  claim every cell: Cell { @count(cell) == (old self).count(cell) +% other.count(cell) }

  for at, edit row in @cells { add_row(edit row, other.cells[at]) }
}

inline fn add_row(edit row: Row, other: Row) {
  claim every lane in 0..lanes { row[lane] == (old row)[lane] +% other[lane] }

  for lane in 0..lanes { row[lane] +%= other[lane] }
}

pub spec fn Tally.has_group(self, group: Int, measured: Measurement) -> Bool {
  measured.source.width == @width and every cell: Cell {
    if cell.group == group and cell.is_in(@width) {
      @count(cell) == measured.flips(cell.input(@width), cell.output)
    }
  }
}

// The sum of a measurement's squares in the groups before this one.
pub spec fn squares_before(group: Int, measured: Measurement) -> Int {
  width = measured.source.width
  measured.squares_before(width - (group_count(width) - group) * lanes)
}

// Squares the number of trials by which flips outnumber the others, and sums that over a group.
pub simd fn Tally.squares(
  self,
  group: Int,
  sample_count: Count,
  measured: ProofOnly<Measurement>,
) -> Int {
  require sample_count <= max_squared_samples
  spec is_counted = @has_group(group, measured)
    and measured.size == sample_count
    and 0 <= group < group_count(@width)
  claim if is_counted {
    result == squares_before(group + 1, measured) - squares_before(group, measured)
  }

  // (flips - others)^2 is samples^2 - 4 * flips * others. Both counts fit in 21 bits.
  all = u64(sample_count)
  var products = zeros
  spec first = group_end(@width, group) - lanes
  for output, row in @cells[group * @width..(group + 1) * @width] {
    invariant if is_counted {
      every lane in 0..lanes {
        products[lane] == products_of(measured, first + lane, output)
      }
    }

    prove every lane in 0..lanes {
      if is_counted { row[lane] == measured.flips(first + lane, output) }
    } by {
      prove @count(Cell { group, lane, output }) == row[lane]
    }

    add_products(edit products, row, all)
  }

  var total: u64 = 0
  for lane in 0..lanes {
    invariant if is_counted {
      total <= lane << 46
        and 4 * total + measured.squares_before(first + lane) - measured.squares_before(first)
          == (max(first + lane, 0) - max(first, 0)) * @width * sample_count * sample_count
    }

    proof products_give_squares(measured, first + lane)
    total +%= products[lane]
  }

  min(group_end(@width, group), lanes) * @width * sample_count * sample_count - 4 * Int(total)
}

inline fn add_products(edit products: Row, flips: Row, all: u64) {
  claim every lane in 0..lanes {
    if flips[lane] <= all <= max_squared_samples and (old products)[lane] <= 1 << 46 {
      products[lane] == (old products)[lane] + flips[lane] * (all - flips[lane])
    }
  }

  for lane in 0..lanes {
    products[lane] +%= u64(u32.wrap(flips[lane])) * u64(u32.wrap(all -% flips[lane]))
  }
}

// Returns the counts, with a row of output bits for each input bit.
pub fn Tally.by_input(self) -> List<Int> {
  claim result.size == @width * @width
  claim every input in 0..@width {
    every output in 0..@width {
      result[input * @width + output] == @count(Cell.of(input, output, @width))
    }
  }

  idle_lanes = lanes - group_end(@width, 0)
  var flips = List<Int>()
  flips.reserve(@width * @width)
  for place in idle_lanes..idle_lanes + @width {
    invariant flips.size == (place - idle_lanes) * @width
    invariant every input in 0..place - idle_lanes {
      every output in 0..@width {
        flips[input * @width + output] == @count(Cell.of(input, output, @width))
      }
    }

    group = place / lanes
    spec earlier = flips
    for at, row in @cells[group * @width..(group + 1) * @width] {
      invariant flips.size == earlier.size + at and flips[..earlier.size] == earlier
      invariant every output in 0..at {
        flips[earlier.size + output] == @count(Cell { group, lane: place % lanes, output })
      }

      flips.push(Int(row[place % lanes]))
    }
  }

  flips
}
