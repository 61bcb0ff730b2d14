// What the vector code does to each slot, and so to each word in it.
part of tiles

// A slot with each of its fields changed, by the function for their size.
spec fn with_fields(
  bits: Int,
  slot: u64,
  change16: fn(u16) -> u16,
  change32: fn(u32) -> u32,
  change64: fn(u64) -> u64,
) -> u64 {
  if bits == 64 { return change64(slot) }
  if bits == 32 {
    return of_halves(change32(half(slot, 0)), change32(half(slot, 1)))
  }

  of_quarters(
    change16(quarter(slot, 0)),
    change16(quarter(slot, 1)),
    change16(quarter(slot, 2)),
    change16(quarter(slot, 3)),
  )
}

spec fn half(slot: u64, k: Int) -> u32 {
  u32.wrap(if k == 0 { slot } else { slot >> 32 })
}

spec fn quarter(slot: u64, k: Int) -> u16 {
  u16.wrap(
    if k == 0 {
      slot
    } else if k == 1 {
      slot >> 16
    } else if k == 2 {
      slot >> 32
    } else {
      slot >> 48
    }
  )
}

spec fn of_halves(a: u32, b: u32) -> u64 { u64(a) | (u64(b) <<% 32) }

spec fn of_quarters(a: u16, b: u16, c: u16, d: u16) -> u64 {
  u64(a) | (u64(b) <<% 16) | (u64(c) <<% 32) | (u64(d) <<% 48)
}

proof fn bytes_divide(bytes: [u8], lane: Int) {
  require 0 <= lane < lanes, bytes.size == 8 * lanes

  spec slot = bytes.load_le64(8 * lane)
  claim bytes.load_le32(8 * lane) == half(slot, 0), bytes.load_le32(8 * lane + 4) == half(slot, 1)
  claim bytes.load_le16(8 * lane) == quarter(slot, 0),
    bytes.load_le16(8 * lane + 2) == quarter(slot, 1)
  claim bytes.load_le16(8 * lane + 4) == quarter(slot, 2),
    bytes.load_le16(8 * lane + 6) == quarter(slot, 3)
  claim slot == of_halves(half(slot, 0), half(slot, 1))
  claim slot == of_quarters(quarter(slot, 0), quarter(slot, 1), quarter(slot, 2), quarter(slot, 3))
}

pub spec fn slot_times(bits: Int, slot: u64, factor: u64) -> u64 {
  opaque
  with_fields(bits, slot, x => x *% u16.wrap(factor), x => x *% u32.wrap(factor), x => x *% factor)
}

spec fn slot_right(bits: Int, slot: u64, n: Distance) -> u64 {
  opaque
  if n >= bits { return 0 }
  with_fields(
    bits,
    slot,
    x => if n < 16 { x >> n } else { 0 },
    x => if n < 32 { x >> n } else { 0 },
    x => x >> n,
  )
}

spec fn slot_left(bits: Int, slot: u64, n: Distance) -> u64 {
  opaque
  if n >= bits { return 0 }
  with_fields(
    bits,
    slot,
    x => if n < 16 { x <<% n } else { 0 },
    x => if n < 32 { x <<% n } else { 0 },
    x => x <<% n,
  )
}

pub spec fn slot_rotated(bits: Int, slot: u64, n: Distance) -> u64 {
  opaque
  with_fields(bits, slot, x => x.rotate_left(n), x => x.rotate_left(n), x => x.rotate_left(n))
}

pub spec fn slot_xor_right(slot: u64, n: Distance, keep: u64) -> u64 { (keep & (slot >> n)) ^ slot }

pub spec fn slot_last_xor_right(bits: Int, slot: u64, n: Distance) -> u64 {
  slot_right(bits, slot, n) ^ slot
}

pub spec fn Operation.on_slot(self, bits: Int, slot: u64) -> u64 {
  match self {
    :xor_right(n, keep) => slot_xor_right(slot, n, keep)
    :xor_left(n, keep) => slot ^ ((slot <<% n) & keep)
    :rotate_field(n) => slot_rotated(bits, slot, n)
    :rotate_word(left, right, keep) => slot_left(bits, slot, left) | ((slot >> right) & keep)
    :multiply(factor) => slot_times(bits, slot, factor)
    :xor_right_multiply(n, keep, factor) => slot_times(bits, slot_xor_right(slot, n, keep), factor)
  }
}

pub spec fn slot_after(operations: [Operation], bits: Int, slot: u64) -> u64 {
  last = operations.last() else return slot
  last.on_slot(bits, slot_after(operations[..operations.size - 1], bits, slot))
}

// Says whether an operation has been done to the first `count` rows, and not to the others.
spec fn has_done(operation: Operation, bits: Int, count: Int, before: [Row], now: [Row]) -> Bool {
  now.size == before.size and every row in 0..now.size {
    if row < count {
      every lane in 0..lanes { now[row][lane] == operation.on_slot(bits, before[row][lane]) }
    } else {
      now[row] == before[row]
    }
  }
}

pub type Lane = Int where 0 <= it < lanes

pub spec fn row_of(slot_at: fn(Lane) -> u64) -> Row {
  claim every lane in 0..lanes { result[lane] == slot_at(lane) }

  [slot_at(0), slot_at(1), slot_at(2), slot_at(3), slot_at(4), slot_at(5), slot_at(6), slot_at(7)]
}
