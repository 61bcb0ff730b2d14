// Counts which output bits flip, for many trials at once.
//
// A trial gives a word of changed bits, and each of its bits needs a counter. The counters are
// bit-sliced: one vector has all of their ones, the next all of their twos, and so on, so a few
// logic instructions add a whole row of trials. They're only read at the end of a batch.
import ./chain { Chain }
import ./samples { Samples }
import ./tiles { Layout, Operation, Row, Tile, lanes, rows }

// A batch is small enough to stay in the cache, and for its counters not to overflow.
const batch_tiles = 32

const low_bit_of_bytes: u64 = 0x0101_0101_0101_0101
const low_bit_of_quarters: u64 = 0x0001_0001_0001_0001
const low_byte_of_quarters: u64 = 0x00ff_00ff_00ff_00ff

// Adds the trials of the samples in start..end to `flips`, which has a row of output bits for each
// input bit.
pub fn count(mixer: Chain, source: Samples, start: Int, end: Int, edit flips: [Int]) {
  require mixer.width == source.width, flips.size == mixer.width * mixer.width
  require 0 <= start <= end <= source.size

  width = mixer.width
  layout = Layout.of(width)
  mix = layout.compile(mixer)
  make_samples =
    layout.compile(source.shuffle) + layout.compile(Chain { width, steps: [samples.make_even] })
  batch_size = batch_tiles * layout.words_per_tile()
  var batch = Batch { inputs: [], outputs: [], in_use: layout.tile(_ => 0) }
  for first in start..end by batch_size {
    size = min(end - first, batch_size)
    batch.fill(layout, make_samples, mix, source.first_position() + first, size)
    for input in 0..width {
      totals = batch.count_changes(mix, layout.repeat(u64(1) << input))
      for output in 0..width {
        paired = if layout is :pairs { totals.at(32 + output) } else { 0 }
        flips[input * width + output] += totals.at(output) + paired
      }
    }
  }
}

// Some samples, and what the chain makes of them. `in_use` masks the words of the last tile that
// are part of the batch.
type Batch { inputs: List<Tile>, outputs: List<Tile>, in_use: Tile }

simd fn Batch.fill(
  edit self,
  layout: Layout,
  make_samples: [Operation],
  mix: [Operation],
  first_position: Int,
  size: Size,
) {
  @inputs.clear()
  @outputs.clear()
  for done in 0..size by layout.words_per_tile() {
    var tile = layout.tile(n => u64(first_position + done) +% u64(n))
    tiles.run(make_samples, edit tile)
    @inputs.push(tile)
    tiles.run(mix, edit tile)
    @outputs.push(tile)
  }

  in_last_tile = (size - 1) % layout.words_per_tile() + 1
  all_bits = u64.max_value() >> (64 - 64 / layout.words_per_slot)
  @in_use = layout.tile(n => if n < in_last_tile { all_bits } else { 0 })
}

// Flips some bits of every input, and counts how often each bit of an output slot changes.
simd fn Batch.count_changes(self, mix: [Operation], flipped: u64) -> Totals {
  require @outputs.size == @inputs.size <= batch_tiles

  var counters = Counters {}, tile = [[u64(0); lanes]; rows]
  for at in 0..@inputs.size {
    for row in 0..rows {
      for lane in 0..lanes { tile[row][lane] = @inputs[at][row][lane] ^ flipped }
    }

    tiles.run(mix, edit tile)
    for row in 0..rows {
      for lane in 0..lanes { tile[row][lane] ^= @outputs[at][row][lane] }
    }

    if at == @inputs.size - 1 {
      for row in 0..rows {
        for lane in 0..lanes { tile[row][lane] &= @in_use[row][lane] }
      }
    }

    counters.add(tile)
  }

  counters.totals()
}

// A counter for each bit of a row. `digits` has their lowest four binary digits. The sixteens of a
// lane's bit 8 * i + j are in byte i of that lane of `sixteens[j]`.
type Counters { digits: [Row; 4] = [[0; lanes]; 4], sixteens: [Row; 8] = [[0; lanes]; 8] }

// This is a Harley-Seal tree, which sums the sixteen rows with fifteen adders.
inline fn Counters.add(edit self, tile: Tile) {
  var twos = [[u64(0); lanes]; 8], fours = [[u64(0); lanes]; 4], eights = [[u64(0); lanes]; 2]
  for i in 0..8 {
    twos[i] = add_bits(edit @digits[0], tile[2 * i], tile[2 * i + 1])
  }

  for i in 0..4 {
    fours[i] = add_bits(edit @digits[1], twos[2 * i], twos[2 * i + 1])
  }

  for i in 0..2 {
    eights[i] = add_bits(edit @digits[2], fours[2 * i], fours[2 * i + 1])
  }

  carry = add_bits(edit @digits[3], eights[0], eights[1])
  for bit in 0..8 {
    for lane in 0..lanes {
      @sixteens[bit][lane] +%= (carry[lane] >> bit) & low_bit_of_bytes
    }
  }
}

// Adds a and b to a digit, at each bit separately, and returns the carries.
inline fn add_bits(edit digit: Row, a: Row, b: Row) -> Row {
  var carry = [u64(0); lanes]
  for lane in 0..lanes {
    differ = a[lane] ^ b[lane]
    carry[lane] = (a[lane] & b[lane]) | (differ & digit[lane])
    digit[lane] ^= differ
  }

  carry
}

// A 16-bit count for each bit of a slot. That of bit 16 * i + j is in quarter i of `quarters[j]`.
type Totals { quarters: [u64; 16] }

fn Totals.at(self, bit: Int) -> Int { Int((@quarters[bit % 16] >> (bit / 16 * 16)) & 0xffff) }

// Adds up the lanes.
inline fn Counters.totals(self) -> Totals {
  var quarters = [u64(0); 16]
  for bit in 0..16 {
    var counts = [u64(0); lanes]
    for lane in 0..lanes {
      counts[lane] = ((@sixteens[bit % 8][lane] >> (bit / 8 * 8)) & low_byte_of_quarters) <<% 4
    }

    for place in 0..4 {
      for lane in 0..lanes {
        counts[lane] |= ((@digits[place][lane] >> bit) & low_bit_of_quarters) <<% place
      }
    }

    for lane in 0..lanes { quarters[bit] +%= counts[lane] }
  }

  Totals { quarters }
}
