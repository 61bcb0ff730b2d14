// A counter for each of the 512 bits of a row.
//
// The counters are bit-sliced: one row has all of their ones, the next all of their twos, and so
// on, so that about two logic instructions add a whole row.
part proofs/counters

import ./tiles { Row, Tile, lanes, rows, zeros }

// Thirteen binary digits can count this many rows.
pub const max_rows = 4096

// Four binary digits of each counter.
pub type Digits = [Row; 4]

// The counter for one bit of one lane.
pub spec data Counter { lane: Int, bit: Int } where 0 <= lane < lanes and 0 <= bit < 64

pub spec fn Counter.one(self, row: Row) -> Int { Int(has_bit(row[@lane], @bit)) }

pub spec fn Counter.ones(self, added: [Row]) -> Int {
  claim 0 <= result <= added.size

  added.sum(row => @one(row))
}

pub spec fn Counter.reading(self, digits: Digits) -> Int {
  @one(digits[0]) + 2 * @one(digits[1]) + 4 * @one(digits[2]) + 8 * @one(digits[3])
}

// A lane's bit 16 * i + j has its count in quarter i of that lane of row j.
pub spec fn Counter.count_in(self, counts: Tile) -> Int {
  (counts[@bit % 16][@lane] >> (@bit / 16 * 16)) & 0xffff
}

// Adds sixteen rows, and returns the carries out of the top digit. This is a Harley-Seal tree.
// Asking for each row only as it's needed is much faster than taking a whole tile.
pub inline fn add_rows(
  edit digits: Digits,
  added: ProofOnly<List<Row>>,
  row_at: fn(Int) -> Row,
) -> Row {
  proved require added.size == rows
  proved require every i in 0..rows {
    if row_at(i) returns row { row == added[i] }
  }

  claim every counter: Counter {
    counter.reading(digits) + 16 * counter.one(result)
      == counter.reading(old digits) + counter.ones(added)
  }

  var twos = [zeros; 8]
  for i in 0..8 {
    invariant every counter: Counter {
      counter.reading(digits) + 2 * counter.ones(twos[..i])
        == counter.reading(old digits) + counter.ones(added[..2 * i])
    }

    twos[i] = add_bits(edit digits[0], row_at(2 * i), row_at(2 * i + 1))
  }

  add_twos(edit digits, twos)
}

// Adds the bits in which each row's lanes differ from that row's slot. A digit carries when it goes
// from 1 to 0, and using that saves an instruction for every two rows.
pub inline fn add_changes(edit digits: Digits, tile: Tile, slots: [u64]) -> Row {
  require slots.size == rows
  claim every counter: Counter {
    counter.reading(digits) + 16 * counter.one(result)
      == counter.reading(old digits)
        + range_list(0, rows).sum(row => counter.change(tile[row], slots[row]))
  }

  var twos = [zeros; 8]
  for i in 0..8 {
    invariant every counter: Counter {
      counter.reading(digits) + 2 * counter.ones(twos[..i])
        == counter.reading(old digits)
          + range_list(0, 2 * i).sum(row => counter.change(tile[row], slots[row]))
    }

    twos[i] =
      add_changed_bits(edit digits[0], tile[2 * i], slots[2 * i], tile[2 * i + 1], slots[2 * i + 1])
  }

  add_twos(edit digits, twos)
}

pub spec fn Counter.change(self, row: Row, slot: u64) -> Int {
  Int(has_bit(row[@lane] ^ slot, @bit))
}

inline fn add_changed_bits(edit digit: Row, a: Row, a_slot: u64, b: Row, b_slot: u64) -> Row {
  claim every counter: Counter {
    counter.one(digit) + 2 * counter.one(result)
      == counter.one(old digit) + counter.change(a, a_slot) + counter.change(b, b_slot)
  }

  var carry = zeros
  for lane in 0..lanes {
    before = digit[lane]
    between = a[lane] ^ before ^ a_slot
    after = b[lane] ^ between ^ b_slot
    carry[lane] = (before & ~between) | (between & ~after)
    digit[lane] = after
  }

  carry
}

inline fn add_twos(edit digits: Digits, twos: [Row; 8]) -> Row {
  claim every counter: Counter {
    counter.reading(digits) + 16 * counter.one(result)
      == counter.reading(old digits) + 2 * counter.ones(twos)
  }

  var fours = [zeros; 4], eights = [zeros; 2]
  for i in 0..4 {
    invariant every counter: Counter {
      counter.reading(digits) + 4 * counter.ones(fours[..i])
        == counter.reading(old digits) + 2 * counter.ones(twos[..2 * i])
    }

    fours[i] = add_bits(edit digits[1], twos[2 * i], twos[2 * i + 1])
  }

  for i in 0..2 {
    invariant every counter: Counter {
      counter.reading(digits) + 8 * counter.ones(eights[..i]) + 4 * counter.ones(fours[2 * i..])
        == counter.reading(old digits) + 2 * counter.ones(twos)
    }

    eights[i] = add_bits(edit digits[2], fours[2 * i], fours[2 * i + 1])
  }

  add_bits(edit digits[3], eights[0], eights[1])
}

// Adds a and b to a digit, at each bit separately, and returns the carries.
inline fn add_bits(edit digit: Row, a: Row, b: Row) -> Row {
  claim every counter: Counter {
    counter.one(digit) + 2 * counter.one(result)
      == counter.one(old digit) + counter.one(a) + counter.one(b)
  }

  var carry = [u64(0); lanes]
  for lane in 0..lanes {
    differ = a[lane] ^ b[lane]
    carry[lane] = (a[lane] & b[lane]) | (differ & digit[lane])
    digit[lane] ^= differ
  }

  carry
}

// Takes the counters' low digits and the carries out of them, and returns 16-bit counts.
pub inline fn counts(low: Digits, sixteens: [Row]) -> Tile {
  require sixteens.size % rows == 0, sixteens.size * rows <= max_rows
  claim every counter: Counter {
    counter.count_in(result) == counter.reading(low) + 16 * counter.ones(sixteens)
  }

  var middle = [zeros; 4], digits = [zeros; rows]
  for index in 0..sixteens.size / rows {
    invariant every counter: Counter {
      counter.reading(middle) + 16 * high_reading(digits, counter)
        == counter.ones(sixteens[..index * rows])
    }

    tile = sixteens[index * rows..index * rows + rows]

    add_high(edit digits, add_rows(edit middle, proof_only(tile), row => tile[row]))
  }

  for place in 0..4 {
    digits[place] = low[place]
    digits[4 + place] = middle[place]
  }

  spec columns = digits
  transpose(edit digits)
  prove every counter: Counter {
    counter.count_in(digits) == counter.reading(low) + 16 * counter.ones(sixteens)
  } by {
    count_is_read(digits, columns, low, middle, counter)
  }

  digits
}

// Adds a row to the five highest digits, which are rows 8 to 12.
inline fn add_high(edit digits: Tile, added: Row) {
  claim every place in 13..rows { digits[place] == (old digits)[place] }
  claim every counter: Counter {
    total = high_reading(old digits, counter) + counter.one(added)
    total == 32 or high_reading(digits, counter) == total
  }

  var carry = added
  for place in 8..13 {
    invariant every counter: Counter {
      high_reading(digits, counter) + (counter.one(carry) << (place - 8))
        == high_reading(old digits, counter) + counter.one(added)
    }

    carry = add_bits(edit digits[place], carry, zeros)
  }
}

inline fn transpose(edit tile: Tile) {
  claim is_transposed(tile, old tile)

  swap_blocks<8>(edit tile, 0x00ff_00ff_00ff_00ff)
  spec first = tile
  swap_blocks<4>(edit tile, 0x0f0f_0f0f_0f0f_0f0f)
  spec second = tile
  swap_blocks<2>(edit tile, 0x3333_3333_3333_3333)
  spec third = tile
  swap_blocks<1>(edit tile, 0x5555_5555_5555_5555)
  prove every lane in 0..lanes {
    every row in 0..rows {
      every bit in 0..64 {
        has_bit(tile[row][lane], bit) == has_bit((old tile)[bit % 16][lane], bit / 16 * 16 + row)
      }
    }
  } by {
    rounds_transpose(old tile, first, second, third, tile, row, lane, bit)
  }
}

// One round of transposing squares of 16 by 16 bits.
inline fn swap_blocks<size>(edit tile: Tile, low: u64) {
  proved require low == low_blocks(size)
  claim are_swapped(size, tile, old tile)

  for pair in 0..rows / 2 {
    invariant every row in 0..rows {
      every lane in 0..lanes {
        if row / (2 * size) * size + row % size < pair {
          is_swapped(size, tile, old tile, row, lane)
        } else {
          tile[row][lane] == (old tile)[row][lane]
        }
      }
    }

    row = pair / size * 2 * size + pair % size
    spec before = tile
    for lane in 0..lanes {
      invariant every other in 0..rows {
        every at in 0..lanes {
          if at < lane and (other == row or other == row + size) {
            is_swapped(size, tile, before, other, at)
          } else {
            tile[other][at] == before[other][at]
          }
        }
      }

      a = tile[row][lane]
      b = tile[row + size][lane]
      tile[row][lane] = (a & low) | ((b <<% size) & ~low)
      tile[row + size][lane] = ((a >> size) & low) | (b & ~low)
    }
  }
}
