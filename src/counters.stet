// A counter for each of the 512 bits of a row.
//
// The counters are bit-sliced: one row has all of their ones, the next all of their twos, and so
// on, so that about two logic instructions add a whole row.
import ./tiles { Row, Tile, lanes, rows, zeros }

// Thirteen binary digits can count this many rows.
pub const max_rows = 4096

// Four binary digits of each counter.
pub type Digits = [Row; 4]

// Adds sixteen rows, and returns the carries out of the top digit. This is a Harley-Seal tree.
pub inline fn add_rows(edit digits: Digits, row_at: fn(Int) -> Row) -> Row {
  var twos = [zeros; 8]
  for i in 0..8 {
    twos[i] = add_bits(edit digits[0], row_at(2 * i), row_at(2 * i + 1))
  }

  add_twos(edit digits, twos)
}

// Adds the bits in which each row's lanes differ from that row's slot. A digit carries when it goes
// from 1 to 0, and using that saves an instruction for every two rows.
pub inline fn add_changes(edit digits: Digits, tile: Tile, slots: [u64]) -> Row {
  require slots.size == rows

  var twos = [zeros; 8]
  for i in 0..8 {
    for lane in 0..lanes {
      before = digits[0][lane]
      between = tile[2 * i][lane] ^ before ^ slots[2 * i]
      after = tile[2 * i + 1][lane] ^ between ^ slots[2 * i + 1]
      twos[i][lane] = (before & ~between) | (between & ~after)
      digits[0][lane] = after
    }
  }

  add_twos(edit digits, twos)
}

inline fn add_twos(edit digits: Digits, twos: [Row; 8]) -> Row {
  var fours = [zeros; 4], eights = [zeros; 2]
  for i in 0..4 {
    fours[i] = add_bits(edit digits[1], twos[2 * i], twos[2 * i + 1])
  }

  for i in 0..2 {
    eights[i] = add_bits(edit digits[2], fours[2 * i], fours[2 * i + 1])
  }

  add_bits(edit digits[3], eights[0], eights[1])
}

// Adds a and b to a digit, at each bit separately, and returns the carries.
inline fn add_bits(edit digit: Row, a: Row, b: Row) -> Row {
  var carry = [u64(0); lanes]
  for lane in 0..lanes {
    differ = a[lane] ^ b[lane]
    carry[lane] = (a[lane] & b[lane]) | (differ & digit[lane])
    digit[lane] ^= differ
  }

  carry
}

// Takes the counters' low digits and the carries out of them, and returns 16-bit counts. That of a
// lane's bit 16 * i + j is in quarter i of that lane of row j.
pub inline fn counts(low: Digits, sixteens: [Row]) -> Tile {
  require sixteens.size % rows == 0, sixteens.size * rows <= max_rows

  var middle = [zeros; 4], digits = [zeros; rows]
  for index in 0..sixteens.size / rows {
    tile = sixteens[index * rows..index * rows + rows]
    var carry = add_rows(edit middle, row => tile[row])
    for place in 8..13 {
      for lane in 0..lanes {
        before = digits[place][lane]
        digits[place][lane] = before ^ carry[lane]
        carry[lane] &= before
      }
    }
  }

  for place in 0..4 {
    digits[place] = low[place]
    digits[4 + place] = middle[place]
  }

  swap_blocks<8>(edit digits, 0x00ff_00ff_00ff_00ff)
  swap_blocks<4>(edit digits, 0x0f0f_0f0f_0f0f_0f0f)
  swap_blocks<2>(edit digits, 0x3333_3333_3333_3333)
  swap_blocks<1>(edit digits, 0x5555_5555_5555_5555)
  digits
}

// One round of transposing squares of 16 by 16 bits.
inline fn swap_blocks<size>(edit tile: Tile, low: u64) {
  for pair in 0..rows / 2 {
    row = pair / size * 2 * size + pair % size
    for lane in 0..lanes {
      a = tile[row][lane]
      b = tile[row + size][lane]
      tile[row][lane] = (a & low) | ((b <<% size) & ~low)
      tile[row + size][lane] = ((a >> size) & low) | (b & ~low)
    }
  }
}
