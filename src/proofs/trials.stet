// Why a plan's trials change just the bits that its chain's do.
part of trials

proof fn factor_grows(x: u64, factor: u64, step: Step, width: Width) {
  require step.fits(width)
  claim if tiles.factor_of(step) is some(more) {
    product(x, factor *% more, width) == tiles.done(step, width, product(x, factor, width))
  }

  tiles.step_is_product(step, width, product(x, factor, width))
  word.products_combine(x, factor, tiles.factor_of(step) else 1, width)
}

// A slot and the bits that flip in it can go through the linear steps separately.
proof fn linear_steps_add(operations: [Operation], width: Width, x: u64, y: u64) {
  require tiles.all_are_linear(operations), x <= mask(width), y <= mask(width)
  claim word_after(operations, width, x ^ y)
    == word_after(operations, width, x) ^ word_after(operations, width, y)

  last = operations.last() else return
  others = operations[..operations.size - 1]
  linear_steps_add(others, width, x, y)
  (a, b) = (word_after(others, width, x), word_after(others, width, y))
  match last {
    :xor_right(n, _) => linear_step_adds(:xor_right(n), width, a, b)
    :xor_left(n, _) => linear_step_adds(:xor_left(n), width, a, b)
    :rotate_field(n) | :rotate_word(n, _, _) => linear_step_adds(:rotate_left(n), width, a, b)
    else => {}
  }
}

proof fn linear_step_adds(step: Step, width: Width, x: u64, y: u64) {
  require tiles.factor_of(step) is none, x <= mask(width), y <= mask(width)
  claim tiles.done(step, width, x ^ y) == tiles.done(step, width, x) ^ tiles.done(step, width, y)

  if not step.fits(width) { return }
  both = step.apply(width, x) ^ step.apply(width, y)
  prove every k in 0..64 { has_bit(step.apply(width, x ^ y), k) == has_bit(both, k) } by {
    chain.bit_of_linear_step(step, width, x, k)
    chain.bit_of_linear_step(step, width, y, k)
    chain.bit_of_linear_step(step, width, x ^ y, k)
  }

  word.same_bits_are_equal(step.apply(width, x ^ y), both)
}

proof fn plan_mixes_word(plan: Plan, mixer: Chain, slot: u64, k: Int, x: u64) {
  spec (width, packing) = (mixer.width, tiles.packing_of(mixer.width))

  require plan.is_for(mixer), packing.has_field(k), x <= mask(width)
  require packing.holds(slot, k, word_after(plan.linear, width, x))

  claim packing.shows(plan.output(packing.bits, slot), k, after(mixer.steps, width, x))

  start = word_after(plan.linear, width, x)
  (multiplied, first) =
    (tiles.slot_times(packing.bits, slot, plan.factor), product(start, plan.factor, width))
  tiles.times_mixes(plan.factor, packing, slot, k, start)
  tiles.operations_mix_each_word(plan.middle, packing, multiplied, k, first)
  (last_slot, last_word) =
    (tiles.slot_after(plan.middle, packing.bits, multiplied), word_after(plan.middle, width, first))
  if plan.last_shift is some(n) {
    tiles.last_xor_right_shows(n, packing, last_slot, k, last_word)
  } else {
    tiles.holding_shows(packing, last_slot, k, last_word)
  }
}

// In a field that holds x, a trial changes the output bits that flipping `bits` of x changes.
pub proof fn trial_is_right(
  plan: Plan,
  mixer: Chain,
  input: u64,
  flipped: u64,
  k: Int,
  x: u64,
  bits: u64,
  output: Int,
) {
  spec (width, packing) = (mixer.width, tiles.packing_of(mixer.width))

  require plan.is_for(mixer), packing.has_field(k), 0 <= output < width
  require x <= mask(width),
    packing.holds(input, k, word_after(plan.linear, width, x)),
    packing.holds(flipped, k, bits)

  spec delta = tiles.slot_after(plan.linear, packing.bits, flipped)
  claim has_bit(
    plan.output(packing.bits, input ^ delta) ^ plan.output(packing.bits, input),
    packing.low(k) + output,
  ) == has_bit(after(mixer.steps, width, x) ^ after(mixer.steps, width, x ^ bits), output)

  tiles.operations_mix_each_word(plan.linear, packing, flipped, k, bits)
  tiles.xor_holds(
    packing,
    input,
    delta,
    k,
    word_after(plan.linear, width, x),
    word_after(plan.linear, width, bits),
  )
  linear_steps_add(plan.linear, width, x, bits)
  plan_mixes_word(plan, mixer, input, k, x)
  plan_mixes_word(plan, mixer, input ^ delta, k, x ^ bits)
}

// One more tile of changes is counted, with its row of carries.
pub proof fn tile_adds_up(
  before: Digits,
  earlier: [Row],
  digits: Digits,
  sixteens: [Row],
  changes: [Row],
) {
  spec done = earlier.size * rows

  require sixteens.size == earlier.size + 1,
    sixteens[..earlier.size] == earlier,
    changes.size >= done + rows
  require add_up(before, earlier, changes[..done])
  require every counter: Counter {
    counter.reading(digits) + 16 * counter.one(sixteens[earlier.size])
      == counter.reading(before) + counter.ones(changes[done..done + rows])
  }

  claim add_up(digits, sixteens, changes[..done + rows])
}

proof fn changes_are_rows(tile: Tile, slots: [u64], changes: [Row]) {
  require slots.size == rows, changes.size == rows
  require every row in 0..rows {
    every lane in 0..lanes { changes[row][lane] == tile[row][lane] ^ slots[row] }
  }

  claim every counter: Counter {
    range_list(0, rows).sum(row => counter.change(tile[row], slots[row])) == counter.ones(changes)
  }
}

proof fn short_lists_unfold(operations: [Operation], bits: Int) {
  claim every slot: u64 {
    whole = tiles.slot_after(operations, bits, slot)
    match operations {
      [a] => whole == a.on_slot(bits, slot)
      [a, b] => whole == b.on_slot(bits, a.on_slot(bits, slot))
      [a, b, c] => whole == c.on_slot(bits, b.on_slot(bits, a.on_slot(bits, slot)))
      else => true
    }
  }
}
