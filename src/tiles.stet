// Runs a chain on many words at once.
//
// A tile is 128 slots of 64 bits, in rows that are each a vector. A chain's steps are looked at
// once for the whole tile, which stays in registers if the processor has enough of them. A slot is
// divided into fields of 16, 32 or 64 bits, and the code here is built once for each such size. A
// word is kept at the top of its field, where a product needs no mask.
part proofs/tiles, proofs/fields

import ./chain { Distance, Step }
import ./word { Width, mask }

pub const lanes = 8
pub const rows = 16
pub const slots = rows * lanes

pub type Row = [u64; lanes]
pub type Tile = [Row; rows]

pub const zeros: Row = [0; lanes]

pub table Layout | field_bits: Int | words_per_slot: Int {
  singles        | 64              | 1
  pairs          | 32              | 2
  quads          | 16              | 4
}

pub fn Layout.of(width: Width) -> Layout {
  if width <= 16 { :quads } else if width <= 32 { :pairs } else { :singles }
}

// Returns a slot that has the word at the top of each field.
pub fn Layout.repeat(self, word: u64, width: Width) -> u64 {
  claim if width <= @field_bits and word <= mask(width) { @packing(width).repeats(result, word) }

  field = word << (@field_bits - width)
  slot = match self {
    :singles => field
    :pairs => field * 0x0000_0001_0000_0001
    :quads => field * 0x0001_0001_0001_0001
  }

  proof {
    if word <= mask(width) { copies_are_held(self, word, width, slot) }
  }

  slot
}

// One or two steps as they're done to a slot. The masks drop the bits that leave their word.
pub type Operation =
  | xor_right(Distance, u64)
  | xor_left(Distance, u64)
  | rotate_field(Distance)
  | rotate_word(Distance, Distance, u64)
  | multiply(u64)
  | xor_right_multiply(Distance, u64, u64)

// Appends a step to some operations, as part of the last one if that's quicker.
pub fn Layout.compile(self, step: Step, width: Width, edit operations: List<Operation>) {
  proved require width <= @field_bits and step.fits(width) and all_suit(operations, @packing(width))
  claim all_suit(operations, @packing(width)) and not operations.is_empty()
  claim every x: u64 {
    word_after(operations, width, x) == done(step, width, word_after(old operations, width, x))
  }

  claim if factor_of(step) is none and all_are_linear(old operations) { all_are_linear(operations) }

  next = @operation(step, width)
  if operations.last() is some(last) and joined(last, next) is some(both) {
    operations[operations.size - 1] = both
  } else {
    operations.push(next)
  }
}

fn joined(first: Operation, second: Operation) -> Operation? {
  claim every width: Width {
    every x: u64 {
      if result is some(both) {
        both.on_word(width, x) == second.on_word(width, first.on_word(width, x))
      }
    }
  } by {
    if second is :multiply(factor) {
      if first is :multiply(earlier) { word.products_combine(x, earlier, factor, width) }
      if first is :xor_right_multiply(n, _, earlier) {
        word.products_combine(done(:xor_right(n), width, x), earlier, factor, width)
      }
    }
  }

  :multiply(factor) = second else return none
  match first {
    :multiply(earlier) => :multiply(earlier *% factor)
    :xor_right(n, keep) => :xor_right_multiply(n, keep, factor)
    :xor_right_multiply(n, keep, earlier) => :xor_right_multiply(n, keep, earlier *% factor)
    else => none
  }
}

pub fn Layout.operation(self, step: Step, width: Width) -> Operation {
  proved require width <= @field_bits and step.fits(width)
  claim result.suits(@packing(width)) and result.is_linear() == (factor_of(step) is none)
  claim every x: u64 { result.on_word(width, x) == done(step, width, x) }

  match step {
    :xor_right(n) => :xor_right(n, @repeat(mask(width) >> n, width))
    :xor_left(n) => :xor_left(n, @repeat((mask(width) <<% n) & mask(width), width))
    :rotate_left(n) if width == @field_bits => :rotate_field(n)
    :rotate_left(n) => :rotate_word(n, width - n, @repeat(mask(width) >> (width - n), width))
    else => :multiply(factor_of(step) else panic("the other steps are multiplications"))
  }
}

// Returns what a step multiplies by, if that's what it comes to.
pub fn factor_of(step: Step) -> u64? {
  match step {
    :add_left(n) => 1 +% (u64(1) << n)
    :subtract_left(n) => 1 -% (u64(1) << n)
    :multiply(factor) => factor
    else => none
  }
}

pub proof fn step_is_product(step: Step, width: Width, x: u64) {
  require step.fits(width)
  claim if factor_of(step) is some(factor) {
    factor % 2 == 1 and step.apply(width, x) == word.product(x, factor, width)
  }

  if step is :add_left(n) | :subtract_left(n) { chain.shifts_multiply(n, width, x) }
}

// Runs a tile, or any other number of rows.
pub inline fn run<bits, count>(operations: [Operation], edit tile: [Row; count]) {
  claim every row in 0..count {
    every lane in 0..lanes {
      tile[row][lane] == slot_after(operations, bits, (old tile)[row][lane])
    }
  }

  for at, operation in operations {
    invariant every row in 0..count {
      every lane in 0..lanes {
        tile[row][lane] == slot_after(operations[..at], bits, (old tile)[row][lane])
      }
    }

    spec before = tile
    match operation {
      :xor_right(n, keep) => for row in 0..count {
        invariant has_done(operation, bits, row, before, tile)

        tile[row] = xor_right(tile[row], n, keep)
      }
      :xor_left(n, keep) => for row in 0..count {
        invariant has_done(operation, bits, row, before, tile)

        tile[row] = xor_left(tile[row], n, keep)
      }
      :rotate_field(n) => for row in 0..count {
        invariant has_done(operation, bits, row, before, tile)

        tile[row] = rotated<bits>(tile[row], n)
      }
      :rotate_word(left, right, keep) => for row in 0..count {
        invariant has_done(operation, bits, row, before, tile)

        tile[row] = rotated_word<bits>(tile[row], left, right, keep)
      }
      :multiply(factor) => for row in 0..count {
        invariant has_done(operation, bits, row, before, tile)

        tile[row] = times<bits>(tile[row], factor)
      }
      :xor_right_multiply(n, keep, factor) => for row in 0..count {
        invariant has_done(operation, bits, row, before, tile)

        tile[row] = times<bits>(xor_right(tile[row], n, keep), factor)
      }
    }
  }
}

inline fn xor_left(row: Row, n: Distance, keep: u64) -> Row {
  claim every lane in 0..lanes { result[lane] == row[lane] ^ ((row[lane] <<% n) & keep) }

  var mixed = row
  for lane in 0..lanes { mixed[lane] ^= (row[lane] <<% n) & keep }
  mixed
}

inline fn rotated_word<bits>(row: Row, left: Distance, right: Distance, keep: u64) -> Row {
  claim every lane in 0..lanes {
    result[lane] == slot_left(bits, row[lane], left) | ((row[lane] >> right) & keep)
  }

  var turned = shifted_left<bits>(row, left)
  for lane in 0..lanes { turned[lane] |= (row[lane] >> right) & keep }
  turned
}

pub inline fn xor_right(row: Row, n: Distance, keep: u64) -> Row {
  claim every lane in 0..lanes { result[lane] == slot_xor_right(row[lane], n, keep) }

  var mixed = row
  for lane in 0..lanes { mixed[lane] = (keep & (row[lane] >> n)) ^ row[lane] }
  mixed
}

pub inline fn times<bits>(row: Row, factor: u64) -> Row {
  claim every lane in 0..lanes { result[lane] == slot_times(bits, row[lane], factor) }

  each_field<bits>(row, x => x *% u16.wrap(factor), x => x *% u32.wrap(factor), x => x *% factor)
}

// This leaves stray bits below each word, so it's only for a chain's last step.
pub inline fn last_xor_right<bits>(row: Row, n: Distance) -> Row {
  require n < bits
  claim every lane in 0..lanes { result[lane] == slot_last_xor_right(bits, row[lane], n) }

  var mixed = each_field<bits>(row, x => x >> n, x => x >> n, x => x >> n)
  for lane in 0..lanes { mixed[lane] ^= row[lane] }
  mixed
}

inline fn shifted_left<bits>(row: Row, n: Distance) -> Row {
  require n < bits
  claim every lane in 0..lanes { result[lane] == slot_left(bits, row[lane], n) }

  each_field<bits>(row, x => x <<% n, x => x <<% n, x => x <<% n)
}

pub inline fn rotated<bits>(row: Row, n: Distance) -> Row {
  require n < bits
  claim every lane in 0..lanes { result[lane] == slot_rotated(bits, row[lane], n) }

  each_field<bits>(row, x => x.rotate_left(n), x => x.rotate_left(n), x => x.rotate_left(n))
}

// Changes each field, by the function for its size. Going through bytes takes no instructions.
inline fn each_field<bits>(
  row: Row,
  change16: fn(u16) -> u16,
  change32: fn(u32) -> u32,
  change64: fn(u64) -> u64,
) -> Row {
  claim every lane in 0..lanes {
    result[lane] == with_fields(bits, row[lane], change16, change32, change64)
  }

  var changed = row
  if bits == 64 {
    for lane in 0..lanes { changed[lane] = change64(row[lane]) }
    return changed
  }

  var bytes = [u8(0); 8 * lanes]
  for lane in 0..lanes {
    invariant every done in 0..lane { bytes.load_le64(8 * done) == row[done] }

    bytes.store_le64(8 * lane, row[lane])
  }

  spec before = bytes
  if bits == 32 {
    var fields = [u32(0); 2 * lanes]
    for k in 0..2 * lanes { fields[k] = bytes.load_le32(4 * k) }
    for k in 0..2 * lanes { fields[k] = change32(fields[k]) }
    for k in 0..2 * lanes {
      invariant every done in 0..k { bytes.load_le32(4 * done) == fields[done] }

      bytes.store_le32(4 * k, fields[k])
    }

    prove every lane in 0..lanes {
      bytes.load_le64(8 * lane) == with_fields(bits, row[lane], change16, change32, change64)
    } by {
      bytes_divide(before, lane)
      bytes_divide(bytes, lane)
      prove every k in 2 * lane..2 * lane + 2 {
        bytes.load_le32(4 * k) == change32(before.load_le32(4 * k))
      }

      prove bytes.load_le32(4 * (2 * lane)) == fields[2 * lane]
      prove bytes.load_le32(4 * (2 * lane + 1)) == fields[2 * lane + 1]
    }
  } else {
    var fields = [u16(0); 4 * lanes]
    for k in 0..4 * lanes { fields[k] = bytes.load_le16(2 * k) }
    for k in 0..4 * lanes { fields[k] = change16(fields[k]) }
    for k in 0..4 * lanes {
      invariant every done in 0..k { bytes.load_le16(2 * done) == fields[done] }

      bytes.store_le16(2 * k, fields[k])
    }

    prove every lane in 0..lanes {
      bytes.load_le64(8 * lane) == with_fields(bits, row[lane], change16, change32, change64)
    } by {
      bytes_divide(before, lane)
      bytes_divide(bytes, lane)
      prove bytes.load_le16(2 * (4 * lane)) == fields[4 * lane]
      prove bytes.load_le16(2 * (4 * lane + 1)) == fields[4 * lane + 1]
      prove bytes.load_le16(2 * (4 * lane + 2)) == fields[4 * lane + 2]
      prove bytes.load_le16(2 * (4 * lane + 3)) == fields[4 * lane + 3]
    }
  }

  for lane in 0..lanes { changed[lane] = bytes.load_le64(8 * lane) }
  changed
}
