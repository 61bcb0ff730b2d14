// How often each input bit has flipped each output bit, laid out for vector code.
//
// The input bits are in groups of eight, one for each lane, and a group has a row for each output
// bit. If the width isn't a multiple of eight, the first group begins with lanes that stay at 0.
import ./samples { Count, SampledWidth }
import ./tiles { Row, Tile, lanes, rows, zeros }

pub const max_groups = 64 / lanes

// On this many samples, the squares of 64 * 64 cells add up to at most 2^52, which an F64 can hold.
pub const max_squared_samples = 1 << 20

pub fn group_count(width: SampledWidth) -> Int { width.ceil_div(lanes) }

// Returns the number of input bits in a group and those before it.
pub fn group_end(width: SampledWidth, group: Int) -> Int {
  width - (group_count(width) - 1 - group) * lanes
}

pub type Tally { pub readonly width: SampledWidth, cells: List<Row> }

pub fn Tally.new(width: SampledWidth) -> Tally {
  Tally { width, cells: List.filled(group_count(width) * width, zeros) }
}

pub fn Tally.clear(edit self, group: Int) {
  @cells[group * @width..(group + 1) * @width].fill(zeros)
}

// Adds a batch's counts for one group, as `counters.counts` gives them. No sum can overflow, since
// a batch has under 2^16 samples, and a pool at most 2^62.
pub inline fn Tally.add<bits>(edit self, group: Int, take counts: Tile) {
  // Each of a slot's fields has its own counts.
  for row in 0..rows {
    for lane in 0..lanes {
      if bits <= 32 { counts[row][lane] +%= counts[row][lane] >> 32 }
      if bits == 16 { counts[row][lane] +%= counts[row][lane] >> 16 }
    }
  }

  edit cells = @cells[group * @width..(group + 1) * @width]
  for bit in 0..bits {
    output = bit - (bits - cells.size)
    if output < 0 { continue }
    edit cell = cells[output]
    for lane in 0..lanes {
      cell[lane] +%= (counts[bit % 16][lane] >> (bit / 16 * 16)) & 0xffff
    }
  }
}

pub simd fn Tally.add_all(edit self, other: Tally) {
  require other.cells.size == @cells.size

  for at, edit row in @cells {
    for lane in 0..lanes { row[lane] +%= other.cells[at][lane] }
  }
}

// Squares the number of trials by which flips outnumber the others, and sums that over a group.
pub simd fn Tally.squares(self, group: Int, sample_count: Count) -> Int {
  require sample_count <= max_squared_samples

  // (flips - others)^2 is samples^2 - 4 * flips * others. Both counts fit in 21 bits.
  all = u64(sample_count)
  var products = zeros
  for row in @cells[group * @width..(group + 1) * @width] {
    for lane in 0..lanes {
      products[lane] +%= u64(u32.wrap(row[lane])) * u64(u32.wrap(all -% row[lane]))
    }
  }

  var total: u64 = 0
  for lane in 0..lanes { total +%= products[lane] }
  min(group_end(@width, group), lanes) * @width * sample_count * sample_count - 4 * Int(total)
}

// Returns the counts, with a row of output bits for each input bit.
pub fn Tally.by_input(self) -> List<Int> {
  idle_lanes = lanes - group_end(@width, 0)
  var flips = List<Int>()
  flips.reserve(@width * @width)
  for place in idle_lanes..idle_lanes + @width {
    group = place / lanes
    for row in @cells[group * @width..(group + 1) * @width] { flips.push(Int(row[place % lanes])) }
  }

  flips
}
