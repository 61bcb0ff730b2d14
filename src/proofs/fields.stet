// Why the operations on a slot do a chain's steps to each word in it.
part of tiles

// Words of one width, at the top of fields of one size.
pub spec data Packing { bits: Int, width: Width }
  where (bits == 16 or bits == 32 or bits == 64) and width <= bits

pub spec fn Packing.has_field(self, k: Int) -> Bool { 0 <= k < 64 / @bits }

// Where field k begins, and where its word does.
pub spec fn Packing.start(self, k: Int) -> Int {
  if @bits == 16 { 16 * k } else if @bits == 32 { 32 * k } else { 64 * k }
}

pub spec fn Packing.low(self, k: Int) -> Int { @start(k) + @bits - @width }

// Says whether field k has just this word in it, with zeros below.
pub spec fn Packing.holds(self, slot: u64, k: Int, x: u64) -> Bool {
  opaque

  claim if result { x <= mask(@width) }

  x <= mask(@width) and every bit in @start(k)..@start(k) + @bits {
    has_bit(slot, bit) == has_bit(x, bit - @low(k))
  }
}

// The same, whatever is below it.
pub spec fn Packing.shows(self, slot: u64, k: Int, x: u64) -> Bool {
  opaque
  every bit in @low(k)..@low(k) + @width { has_bit(slot, bit) == has_bit(x, bit - @low(k)) }
}

pub spec fn Packing.repeats(self, slot: u64, x: u64) -> Bool {
  every k in 0..64 / @bits { @holds(slot, k, x) }
}

pub proof fn held_bit(packing: Packing, slot: u64, k: Int, x: u64, bit: Int) {
  require packing.holds(slot, k, x)
  claim if packing.start(k) <= bit < packing.start(k) + packing.bits {
    has_bit(slot, bit) == has_bit(x, bit - packing.low(k))
  }
}

// Says whether an operation's numbers are right for these words.
pub spec fn Operation.suits(self, packing: Packing) -> Bool {
  width = packing.width
  match self {
    :xor_right(n, keep) | :xor_right_multiply(n, keep, _) =>
      n < width and packing.repeats(keep, mask(width) >> n)
    :xor_left(n, keep) => n < width and packing.repeats(keep, (mask(width) <<% n) & mask(width))
    :rotate_field(n) => n < width and width == packing.bits
    :rotate_word(left, right, keep) =>
      left + right == width and packing.repeats(keep, mask(width) >> right)
    :multiply(_) => true
  }
}

pub spec fn all_suit(operations: [Operation], packing: Packing) -> Bool {
  every operation in operations { operation.suits(packing) }
}

pub spec fn Operation.on_word(self, width: Width, x: u64) -> u64 {
  match self {
    :xor_right(n, _) => done(:xor_right(n), width, x)
    :xor_left(n, _) => done(:xor_left(n), width, x)
    :rotate_field(n) | :rotate_word(n, _, _) => done(:rotate_left(n), width, x)
    :multiply(factor) => word.product(x, factor, width)
    :xor_right_multiply(n, _, factor) => word.product(done(:xor_right(n), width, x), factor, width)
  }
}

pub spec fn done(step: Step, width: Width, x: u64) -> u64 {
  claim if x <= mask(width) { result <= mask(width) }

  if not step.fits(width) { return x }
  proof chain.step_stays_in_word(step, width, x)
  step.apply(width, x)
}

pub spec fn word_after(operations: [Operation], width: Width, x: u64) -> u64 {
  claim if x <= mask(width) { result <= mask(width) }

  last = operations.last() else return x
  last.on_word(width, word_after(operations[..operations.size - 1], width, x))
}

pub proof fn operations_mix_each_word(
  operations: [Operation],
  packing: Packing,
  slot: u64,
  k: Int,
  x: u64,
) {
  require all_suit(operations, packing), packing.has_field(k), packing.holds(slot, k, x)
  claim packing.holds(
    slot_after(operations, packing.bits, slot),
    k,
    word_after(operations, packing.width, x),
  )

  last = operations.last() else return
  others = operations[..operations.size - 1]
  operations_mix_each_word(others, packing, slot, k, x)
  operation_mixes_word(
    last,
    packing,
    slot_after(others, packing.bits, slot),
    k,
    word_after(others, packing.width, x),
  )
}

pub proof fn operation_mixes_word(
  operation: Operation,
  packing: Packing,
  slot: u64,
  k: Int,
  x: u64,
) {
  require operation.suits(packing), packing.has_field(k), packing.holds(slot, k, x)
  claim packing.holds(operation.on_slot(packing.bits, slot), k, operation.on_word(packing.width, x))

  match operation {
    :xor_right(n, keep) => xor_right_mixes(n, keep, packing, slot, k, x)
    :xor_left(n, keep) => xor_left_mixes(n, keep, packing, slot, k, x)
    :rotate_field(n) => rotating_field_mixes(n, packing, slot, k, x)
    :rotate_word(left, right, keep) => rotating_word_mixes(left, right, keep, packing, slot, k, x)
    :multiply(factor) => times_mixes(factor, packing, slot, k, x)
    :xor_right_multiply(n, keep, factor) => { xor_right_mixes(n, keep, packing, slot, k, x) }
  }
}

proof fn xor_right_mixes(n: Distance, keep: u64, packing: Packing, slot: u64, k: Int, x: u64) {
  require n < packing.width, packing.has_field(k), packing.holds(slot, k, x)
  require packing.holds(keep, k, mask(packing.width) >> n)

  spec mixed = done(:xor_right(n), packing.width, x)
  claim packing.holds(slot_xor_right(slot, n, keep), k, mixed)

  (width, low) = (packing.width, packing.low(k))
  prove every bit in packing.start(k)..packing.start(k) + packing.bits {
    has_bit(slot_xor_right(slot, n, keep), bit) == has_bit(mixed, bit - low)
  } by {
    word.high_bits_are_clear(x, width, bit - low + n)
  }
}

proof fn xor_left_mixes(n: Distance, keep: u64, packing: Packing, slot: u64, k: Int, x: u64) {
  require n < packing.width, packing.has_field(k), packing.holds(slot, k, x)
  require packing.holds(keep, k, (mask(packing.width) <<% n) & mask(packing.width))

  spec mixed = done(:xor_left(n), packing.width, x)
  claim packing.holds(slot ^ ((slot <<% n) & keep), k, mixed)
}

proof fn rotating_field_mixes(n: Distance, packing: Packing, slot: u64, k: Int, x: u64) {
  require n < packing.width,
    packing.width == packing.bits,
    packing.has_field(k),
    packing.holds(slot, k, x)

  spec mixed = done(:rotate_left(n), packing.width, x)
  claim packing.holds(slot_rotated(packing.bits, slot, n), k, mixed)

  (width, low) = (packing.width, packing.low(k))
  prove every bit in packing.start(k)..packing.start(k) + packing.bits {
    has_bit(slot_rotated(packing.bits, slot, n), bit) == has_bit(mixed, bit - low)
  } by {
    bit_of_moved_field(packing, slot, n, k, bit)
    chain.bit_of_linear_step(:rotate_left(n), width, x, bit - low)
  }
}

proof fn rotating_word_mixes(
  left: Distance,
  right: Distance,
  keep: u64,
  packing: Packing,
  slot: u64,
  k: Int,
  x: u64,
) {
  require left + right == packing.width, packing.has_field(k), packing.holds(slot, k, x)
  require packing.holds(keep, k, mask(packing.width) >> right)

  spec mixed = done(:rotate_left(left), packing.width, x)
  spec turned = slot_left(packing.bits, slot, left) | ((slot >> right) & keep)
  claim packing.holds(turned, k, mixed)

  (width, low) = (packing.width, packing.low(k))
  prove every bit in packing.start(k)..packing.start(k) + packing.bits {
    has_bit(turned, bit) == has_bit(mixed, bit - low)
  } by {
    bit_of_moved_field(packing, slot, left, k, bit)
    held_bit(packing, slot, k, x, bit - left)
    held_bit(packing, slot, k, x, bit + right)
    held_bit(packing, keep, k, mask(width) >> right, bit)
    word.bit_of_mask(width, bit - low + right)
    chain.bit_of_linear_step(:rotate_left(left), width, x, bit - low)
  }
}

pub proof fn last_xor_right_shows(n: Distance, packing: Packing, slot: u64, k: Int, x: u64) {
  require n < packing.width, packing.has_field(k), packing.holds(slot, k, x)

  spec mixed = done(:xor_right(n), packing.width, x)
  claim packing.shows(slot_last_xor_right(packing.bits, slot, n), k, mixed)

  (width, low) = (packing.width, packing.low(k))
  prove every bit in low..low + width {
    has_bit(slot_last_xor_right(packing.bits, slot, n), bit) == has_bit(mixed, bit - low)
  } by {
    bit_of_moved_field(packing, slot, n, k, bit)
    held_bit(packing, slot, k, x, bit)
    word.high_bits_are_clear(x, width, bit - low + n)
  }
}

// No bit moves from one field to another.
proof fn bit_of_moved_field(packing: Packing, slot: u64, n: Distance, k: Int, bit: Int) {
  spec (bits, start) = (packing.bits, packing.start(k))

  require n < bits, packing.has_field(k), start <= bit < start + bits

  claim has_bit(slot_right(bits, slot, n), bit)
    == (bit + n < start + bits and has_bit(slot, bit + n))
  claim has_bit(slot_left(bits, slot, n), bit) == (bit - n >= start and has_bit(slot, bit - n))
  claim has_bit(slot_rotated(bits, slot, n), bit)
    == has_bit(slot, if bit - n >= start { bit - n } else { bit + bits - n })

  fields_change_apart(packing, slot, n, k)
  x = packing.field(slot, k)
  bit_of_field(packing, slot_right(bits, slot, n), k, bit - start)
  bit_of_field(packing, slot_left(bits, slot, n), k, bit - start)
  bit_of_field(packing, slot_rotated(bits, slot, n), k, bit - start)
  bit_of_field(packing, slot, k, bit - start + n)
  bit_of_field(packing, slot, k, bit - start - n)
  chain.bit_of_linear_step(:rotate_left(n), bits, x, bit - start)
  word.bit_of_mask(bits, bit - start)
}

pub spec fn Packing.field(self, slot: u64, k: Int) -> u64 {
  opaque

  claim result <= mask(@bits)

  if @bits == 64 { slot } else if @bits == 32 { u64(half(slot, k)) } else { u64(quarter(slot, k)) }
}

pub proof fn bit_of_field(packing: Packing, slot: u64, k: Int, bit: Int) {
  require packing.has_field(k)
  claim has_bit(packing.field(slot, k), bit)
    == (0 <= bit < packing.bits and has_bit(slot, packing.start(k) + bit))
}

proof fn fields_change_apart(packing: Packing, slot: u64, n: Distance, k: Int) {
  spec (bits, x) = (packing.bits, packing.field(slot, k))

  require n < bits, packing.has_field(k)

  claim packing.field(slot_right(bits, slot, n), k) == x >> n
  claim packing.field(slot_left(bits, slot, n), k) == (x <<% n) & mask(bits)
  claim packing.field(slot_rotated(bits, slot, n), k) == Step.rotate_left(n).apply(bits, x)

  fields_come_back()
  if bits == 16 { quarter_is_a_word(quarter(slot, k), n, 1) }
  if bits == 32 { half_is_a_word(half(slot, k), n, 1) }
  if bits == 64 { slot_is_a_word(slot, n) }
  unfold slot_rotated(bits, slot, n)
  cases bits == 16, bits == 32, k
}

proof fn fields_multiply_apart(packing: Packing, slot: u64, factor: u64, k: Int) {
  spec (bits, x) = (packing.bits, packing.field(slot, k))

  require packing.has_field(k)

  claim packing.field(slot_times(bits, slot, factor), k) == word.product(x, factor, bits)

  if bits == 16 {
    quarter_is_a_word(quarter(slot, k), 1, factor)
  } else if bits == 32 {
    half_is_a_word(half(slot, k), 1, factor)
  }
}

proof fn fields_come_back() {
  claim every a: u32 {
    every b: u32 {
      half(of_halves(a, b), 0) == a and half(of_halves(a, b), 1) == b
    }
  }

  claim every a: u16 {
    every b: u16 {
      every c: u16 {
        every d: u16 {
          slot = of_quarters(a, b, c, d)
          quarter(slot, 0) == a
            and quarter(slot, 1) == b
            and quarter(slot, 2) == c
            and quarter(slot, 3) == d
        }
      }
    }
  }
}

proof fn quarter_is_a_word(x: u16, n: Distance, factor: u64) {
  require n < 16
  claim u64(x.rotate_left(n)) == Step.rotate_left(n).apply(16, u64(x))
  claim u64(x *% u16.wrap(factor)) == word.product(u64(x), factor, 16)
}

proof fn half_is_a_word(x: u32, n: Distance, factor: u64) {
  require n < 32
  claim u64(x.rotate_left(n)) == Step.rotate_left(n).apply(32, u64(x))
  claim u64(x *% u32.wrap(factor)) == word.product(u64(x), factor, 32)
}

proof fn slot_is_a_word(x: u64, n: Distance) {
  claim x.rotate_left(n) == Step.rotate_left(n).apply(64, x)
}

// A field that holds a word is that word, shifted to its top.
pub proof fn holding_is_shifting(packing: Packing, slot: u64, k: Int, x: u64) {
  require packing.has_field(k), x <= mask(packing.width)

  spec gap = packing.bits - packing.width
  claim packing.holds(slot, k, x) == (packing.field(slot, k) == x <<% gap)

  if packing.holds(slot, k, x) {
    prove every bit in 0..64 {
      has_bit(packing.field(slot, k), bit) == has_bit(x <<% gap, bit)
    } by {
      word.high_bits_are_clear(x, packing.width, bit - gap)
    }
  } else if packing.field(slot, k) == x <<% gap {
    prove every bit in packing.start(k)..packing.start(k) + packing.bits {
      has_bit(slot, bit) == has_bit(x, bit - packing.low(k))
    } by {
      bit_of_field(packing, slot, k, bit - packing.start(k))
    }
  }
}

pub proof fn times_mixes(factor: u64, packing: Packing, slot: u64, k: Int, x: u64) {
  require packing.has_field(k), packing.holds(slot, k, x)

  spec mixed = word.product(x, factor, packing.width)
  claim packing.holds(slot_times(packing.bits, slot, factor), k, mixed)

  gap = packing.bits - packing.width
  holding_is_shifting(packing, slot, k, x)
  fields_multiply_apart(packing, slot, factor, k)
  product_shifts(x, factor, gap, packing.width)
}

proof fn product_shifts(x: u64, factor: u64, gap: Int, width: Width) {
  require gap >= 0, gap + width <= 64
  claim word.product(x <<% gap, factor, gap + width) == word.product(x, factor, width) <<% gap

  prove (x <<% gap) *% factor == (x *% factor) <<% gap
}

pub proof fn mask_shifts(x: u64, gap: Int, width: Width) {
  require gap >= 0, gap + width <= 64
  claim (x <<% gap) & mask(gap + width) == (x & mask(width)) <<% gap
}

pub proof fn xor_holds(packing: Packing, a: u64, b: u64, k: Int, x: u64, y: u64) {
  require packing.holds(a, k, x), packing.holds(b, k, y)
  claim packing.holds(a ^ b, k, x ^ y)
}

pub spec fn Layout.packing(self, width: Width) -> Packing {
  Packing { bits: @field_bits, width: min(width, @field_bits) }
}

pub spec fn packing_of(width: Width) -> Packing { Layout.of(width).packing(width) }

// Says whether flipping a bit of its input always flips the same bits of its output.
pub spec fn Operation.is_linear(self) -> Bool {
  self is not :multiply(_) | :xor_right_multiply(_, _, _)
}

proof fn copies_are_held(layout: Layout, x: u64, width: Width, slot: u64) {
  spec field = x <<% (layout.field_bits - width)

  require width <= layout.field_bits, x <= mask(width)
  require slot == match layout {
    :singles => field
    :pairs => field *% 0x0000_0001_0000_0001
    :quads => field *% 0x0001_0001_0001_0001
  }

  claim layout.packing(width).repeats(slot, x)

  packing = layout.packing(width)
  mask_shifts(x, packing.bits - width, width)
  prove x & mask(width) == x
  prove every k in 0..64 / packing.bits { packing.holds(slot, k, x) } by {
    holding_is_shifting(packing, slot, k, x)
  }
}

pub spec fn all_are_linear(operations: [Operation]) -> Bool {
  every operation in operations { operation.is_linear() }
}

pub proof fn sum_has_fields(packing: Packing, a: u64, b: u64, c: u64, d: u64, k: Int) {
  spec most = mask(packing.bits)

  require packing.has_field(k)
  require a <= most, k < 1 or b <= most, k < 2 or c <= most, k < 3 or d <= most

  claim if packing.bits == 64 { packing.field(a, k) == a }
  claim if packing.bits == 32 {
    packing.field(a +% (b <<% 32), k) == if k == 0 { a } else { b }
  }

  claim if packing.bits == 16 {
    packing.field(a +% (b <<% 16) +% (c <<% 32) +% (d <<% 48), k)
      == if k == 0 { a } else if k == 1 { b } else if k == 2 { c } else { d }
  }

  cases k
}

pub proof fn holding_shows(packing: Packing, slot: u64, k: Int, x: u64) {
  require packing.holds(slot, k, x)
  claim packing.shows(slot, k, x)
}
