// Why the bit-sliced counters count.
part of counters

// Says whether 16-bit counts are those of a column of binary digits.
spec fn is_transposed(counts: Tile, digits: Tile) -> Bool {
  every lane in 0..lanes {
    every row in 0..rows {
      every bit in 0..64 {
        has_bit(counts[row][lane], bit) == has_bit(digits[bit % 16][lane], bit / 16 * 16 + row)
      }
    }
  }
}

// Says whether a round has swapped the digit of `size` in each bit's row with that in its column.
spec fn is_swapped(size: Int, now: Tile, before: Tile, row: Int, lane: Int) -> Bool {
  require size == 1 or size == 2 or size == 4 or size == 8, 0 <= row < rows, 0 <= lane < lanes

  low = low_blocks(size)
  if is_upper(row, size) {
    row >= size
      and now[row][lane] == ((before[row - size][lane] >> size) & low) | (before[row][lane] & ~low)
  } else {
    row + size < rows
      and now[row][lane] == (before[row][lane] & low) | ((before[row + size][lane] <<% size) & ~low)
  }
}

spec fn is_upper(index: Int, size: Int) -> Bool {
  if size == 1 {
    index % 2 >= 1
  } else if size == 2 {
    index % 4 >= 2
  } else if size == 4 {
    index % 8 >= 4
  } else {
    index % 16 >= 8
  }
}

spec fn low_blocks(size: Int) -> u64 {
  match size {
    1 => 0x5555_5555_5555_5555
    2 => 0x3333_3333_3333_3333
    4 => 0x0f0f_0f0f_0f0f_0f0f
    else => 0x00ff_00ff_00ff_00ff
  }
}

spec fn are_swapped(size: Int, now: Tile, before: Tile) -> Bool {
  require size == 1 or size == 2 or size == 4 or size == 8

  every row in 0..rows {
    every lane in 0..lanes { is_swapped(size, now, before, row, lane) }
  }
}

spec fn moved(size: Int, index: Int, other: Int) -> Int {
  index
    - (if is_upper(index, size) { size } else { 0 })
    + (if is_upper(other, size) { size } else { 0 })
}

proof fn bit_is_swapped(size: Int, now: Tile, before: Tile, row: Int, lane: Int, bit: Int) {
  require size == 1 or size == 2 or size == 4 or size == 8, are_swapped(size, now, before)
  require 0 <= row < rows, 0 <= lane < lanes, 0 <= bit < 64
  claim 0 <= moved(size, row, bit) < rows, 0 <= moved(size, bit, row) < 64
  claim has_bit(now[row][lane], bit)
    == has_bit(before[moved(size, row, bit)][lane], moved(size, bit, row))

  prove is_swapped(size, now, before, row, lane)
  prove has_bit(low_blocks(size), bit) == not is_upper(bit, size)
}

proof fn rounds_transpose(
  a: Tile,
  b: Tile,
  c: Tile,
  d: Tile,
  e: Tile,
  row: Int,
  lane: Int,
  bit: Int,
) {
  require are_swapped(8, b, a), are_swapped(4, c, b), are_swapped(2, d, c), are_swapped(1, e, d)
  require 0 <= row < rows, 0 <= lane < lanes, 0 <= bit < 64
  claim has_bit(e[row][lane], bit) == has_bit(a[bit % 16][lane], bit / 16 * 16 + row)

  bit_is_swapped(1, e, d, row, lane, bit)
  (row1, bit1) = (moved(1, row, bit), moved(1, bit, row))
  prove row1 == row / 2 * 2 + bit % 2 and bit1 == bit / 2 * 2 + row % 2
  bit_is_swapped(2, d, c, row1, lane, bit1)
  (row2, bit2) = (moved(2, row1, bit1), moved(2, bit1, row1))
  prove row2 == row / 4 * 4 + bit % 4 and bit2 == bit / 4 * 4 + row % 4
  bit_is_swapped(4, c, b, row2, lane, bit2)
  (row3, bit3) = (moved(4, row2, bit2), moved(4, bit2, row2))
  prove row3 == row / 8 * 8 + bit % 8 and bit3 == bit / 8 * 8 + row % 8
  bit_is_swapped(8, b, a, row3, lane, bit3)
  prove moved(8, row3, bit3) == bit % 16 and moved(8, bit3, row3) == bit / 16 * 16 + row
}

// The number whose binary digits are a counter's bits in the rows from `place` on.
spec fn number_from(place: Int, digits: Tile, counter: Counter) -> Int {
  require 0 <= place <= rows
  decreases rows - place
  claim result >= 0

  if place == rows {
    0
  } else {
    counter.one(digits[place]) + 2 * number_from(place + 1, digits, counter)
  }
}

spec fn high_reading(digits: Tile, counter: Counter) -> Int {
  counter.one(digits[8])
    + 2 * counter.one(digits[9])
    + 4 * counter.one(digits[10])
    + 8 * counter.one(digits[11])
    + 16 * counter.one(digits[12])
}

spec fn bits_from(place: Int, x: u64, start: Int) -> Int {
  require 0 <= place <= rows
  decreases rows - place

  if place == rows {
    0
  } else {
    Int(has_bit(x, start + place)) + 2 * bits_from(place + 1, x, start)
  }
}

proof fn quarter_has_bits(place: Int, x: u64, start: Int) {
  require 0 <= place <= rows, 0 <= start <= 48
  decreases rows - place
  claim bits_from(place, x, start) == ((x >> start) & 0xffff) >> place

  if place == rows { return }
  quarter_has_bits(place + 1, x, start)
}

proof fn column_is_count(place: Int, counts: Tile, digits: Tile, counter: Counter) {
  require 0 <= place <= rows, is_transposed(counts, digits)
  decreases rows - place
  claim number_from(place, digits, counter)
    == bits_from(place, counts[counter.bit % 16][counter.lane], counter.bit / 16 * 16)

  if place == rows { return }
  column_is_count(place + 1, counts, digits, counter)
  bit = counter.bit / 16 * 16 + place
  bit_is_transposed(counts, digits, counter.bit % 16, counter.lane, bit)
}

proof fn bit_is_transposed(counts: Tile, digits: Tile, row: Int, lane: Int, bit: Int) {
  require is_transposed(counts, digits), 0 <= row < rows, 0 <= lane < lanes, 0 <= bit < 64
  claim has_bit(counts[row][lane], bit) == has_bit(digits[bit % 16][lane], bit / 16 * 16 + row)
}

proof fn count_is_read(counts: Tile, digits: Tile, low: Digits, middle: Digits, counter: Counter) {
  require is_transposed(counts, digits)
  require every place in 0..4 {
    digits[place] == low[place] and digits[4 + place] == middle[place]
  }

  require every place in 13..rows { digits[place] == zeros }
  claim counter.count_in(counts)
    == counter.reading(low) + 16 * counter.reading(middle) + 256 * high_reading(digits, counter)

  column_is_count(0, counts, digits, counter)
  quarter_has_bits(0, counts[counter.bit % 16][counter.lane], counter.bit / 16 * 16)
  prove number_from(13, digits, counter) == 0
}
