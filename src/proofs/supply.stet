// Why a supply's tiles hold just its source's samples.
part of supply

// Says whether some operations shuffle a number, and then make its ones even.
spec fn makes_words(operations: [Operation], source: Samples) -> Bool {
  (width, layout) = (source.width, Layout.of(source.width))
  last = operations.last() else return false
  others = operations[..operations.size - 1]
  tiles.all_suit(others, layout.packing(width - 1))
    and last.suits(layout.packing(width))
    and (every x: u64 {
      tiles.word_after(others, width - 1, x) == after(source.shuffle.steps, width - 1, x)
    })
    and (every x: u64 {
      last.on_word(width, x) == tiles.done(:xor_right(1), width, x)
    })
}

// A slot whose fields count up from `position`, in units of `one`.
spec fn numbered(bits: Int, one: u64, position: u64) -> u64 {
  if bits == 64 { return position *% one }
  if bits == 32 { return position *% one +% (((position +% 1) *% one) <<% 32) }
  position *% one
    +% (((position +% 1) *% one) <<% 16)
    +% (((position +% 2) *% one) <<% 32)
    +% (((position +% 3) *% one) <<% 48)
}

spec fn stride_of(bits: Int, one: u64) -> u64 {
  one
    *% if bits == 64 {
      1
    } else if bits == 32 {
      0x0000_0002_0000_0002
    } else {
      0x0004_0004_0004_0004
    }
}

proof fn slot_is_made(operations: [Operation], source: Samples, first: Int, at: Int, slot: u64) {
  spec bits = tiles.packing_of(source.width).bits
  spec one = u64(1) << (bits - source.width + 1)

  require makes_words(operations, source), 0 <= first < source.size, 0 <= at < tiles.slots
  require slot
    == numbered(bits, one, u64(source.first_position() + first)) +% stride_of(bits, one) *% u64(at)

  claim slot_has_samples(tiles.slot_after(operations, bits, slot), source, first + at * (64 / bits))

  position = source.first_position() + first + at * (64 / bits)
  narrow = Layout.of(source.width).packing(source.width - 1)
  strides_add_up(bits, one, u64(source.first_position() + first), u64(at))
  samples.both_halves_fit(source.width)
  prove every k in 0..64 / bits {
    if first + at * (64 / bits) + k < source.size {
      tiles.packing_of(source.width).holds(
        tiles.slot_after(operations, bits, slot),
        k,
        source.word_at(first + at * (64 / bits) + k),
      )
    }
  } by {
    fields_are_numbered(narrow, u64(position), k)
    number_becomes_word(operations, source, slot, k, u64(position + k))
  }
}

proof fn strides_add_up(bits: Int, one: u64, position: u64, at: u64) {
  require bits == 16 or bits == 32 or bits == 64
  claim numbered(bits, one, position) +% stride_of(bits, one) *% at
    == numbered(bits, one, position +% at *% u64(64 / bits))

  next = position +% at *% u64(64 / bits)
  numbering_is_linear(one, position)
  numbering_is_linear(one, next)
  if bits == 64 {
    product_spreads(position, at, 1, one, 1)
  } else if bits == 32 {
    product_spreads(position, at, 2, one, halves)
  } else {
    product_spreads(position, at, 4, one, quarters)
  }
}

proof fn product_spreads(position: u64, at: u64, step: u64, one: u64, copies: u64) {
  claim (position +% at *% step) *% one *% copies
    == position *% one *% copies +% one *% (step *% copies) *% at
}

const halves: u64 = 0x0000_0001_0000_0001
const quarters: u64 = 0x0001_0001_0001_0001

proof fn numbering_is_linear(one: u64, position: u64) {
  claim numbered(32, one, position) == position *% one *% halves +% (one <<% 32)
  claim numbered(16, one, position) == position *% one *% quarters +% one *% 0x0003_0002_0001_0000

  start = position *% one
  prove (position +% 1) *% one == start +% one
  prove (position +% 2) *% one == start +% 2 *% one
  prove (position +% 3) *% one == start +% 3 *% one
  copies_add_up(start, one)
}

proof fn copies_add_up(start: u64, one: u64) {
  claim start +% ((start +% one) <<% 32) == start *% halves +% (one <<% 32)
  claim start
      +% ((start +% one) <<% 16)
      +% ((start +% 2 *% one) <<% 32)
      +% ((start +% 3 *% one) <<% 48)
    == start *% quarters +% one *% 0x0003_0002_0001_0000
}

// A field past the last sample can only carry into the fields after it.
proof fn fields_are_numbered(packing: Packing, position: u64, k: Int) {
  spec gap = packing.bits - packing.width

  require packing.has_field(k), position + k <= mask(packing.width)

  spec slot = numbered(packing.bits, u64(1) << gap, position)
  claim packing.holds(slot, k, u64(position + k))

  number_fits_field(packing, position, 0)
  number_fits_field(packing, position, 1)
  number_fits_field(packing, position, 2)
  number_fits_field(packing, position, 3)
  one = u64(1) << gap
  tiles.sum_has_fields(
    packing,
    position *% one,
    (position +% 1) *% one,
    (position +% 2) *% one,
    (position +% 3) *% one,
    k,
  )
  tiles.holding_is_shifting(packing, slot, k, u64(position + k))
}

proof fn number_fits_field(packing: Packing, position: u64, k: u64) {
  spec gap = packing.bits - packing.width
  spec number = position +% k
  claim number *% (u64(1) << gap) == number <<% gap
  claim if number <= mask(packing.width) { number <<% gap <= mask(packing.bits) }

  tiles.mask_shifts(number, gap, packing.width)
  prove if number <= mask(packing.width) { number & mask(packing.width) == number }
}

proof fn number_becomes_word(
  operations: [Operation],
  source: Samples,
  slot: u64,
  k: Int,
  number: u64,
) {
  spec (width, wide) = (source.width, tiles.packing_of(source.width))
  spec narrow = Layout.of(width).packing(width - 1)

  require makes_words(operations, source), narrow.has_field(k), narrow.holds(slot, k, number)

  spec shuffled = after(source.shuffle.steps, width - 1, number)
  claim wide.holds(
    tiles.slot_after(operations, wide.bits, slot),
    k,
    Step.xor_left(1).apply(width, shuffled),
  )

  (others, last) = (operations[..operations.size - 1], operations[operations.size - 1])
  before = tiles.slot_after(others, wide.bits, slot)
  tiles.operations_mix_each_word(others, narrow, slot, k, number)
  doubling_makes_even(shuffled, width)
  shifts_add_up(shuffled, wide.bits - width)
  tiles.operation_mixes_word(last, wide, before, k, shuffled <<% 1)
}

proof fn shifts_add_up(x: u64, gap: Int) {
  require 0 <= gap < 63
  claim (x <<% 1) <<% gap == x <<% (gap + 1)
}

proof fn doubling_makes_even(x: u64, width: SampledWidth) {
  require x <= mask(width - 1)
  claim x <<% 1 <= mask(width)
  claim tiles.done(:xor_right(1), width, x <<% 1) == Step.xor_left(1).apply(width, x)
}
