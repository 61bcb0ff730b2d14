// Why a chain's inverse restores every word.
part of chain

pub proof fn step_stays_in_word(step: Step, width: Width, x: u64) {
  require step.fits(width)
  claim if x <= mask(width) { step.apply(width, x) <= mask(width) }

  match step {
    :xor_right(n) => { bits_stay_in_word(x, x >> n, width) }
    :rotate_left(n) => {
      bits_stay_in_word((x <<% n) & mask(width), x >> (width - n), width)
    }
    else => {}
  }
}

proof fn right_shift_stays_in_word(x: u64, n: Distance, width: Width) {
  claim if x <= mask(width) { x >> n <= mask(width) }
  claim if x <= mask(width) and n >= width { x >> n == 0 }
}

pub proof fn bits_stay_in_word(a: u64, b: u64, width: Width) {
  claim if a <= mask(width) and b <= mask(width) { a ^ b <= mask(width) and a | b <= mask(width) }
}

proof fn lists_join(first: [Step], second: [Step], width: Width, x: u64) {
  claim after(first + second, width, x) == after(second, width, after(first, width, x))
}

// If `first` undoes the last of some steps, and `rest` undoes the others, they undo them all.
proof fn inverse_grows(steps: [Step], first: [Step], rest: [Step], width: Width) {
  require steps.size > 0, steps[steps.size - 1].fits(width)
  require every x: u64 {
    if x <= mask(width) {
      after(first, width, steps[steps.size - 1].apply(width, x)) == x
    }
  }

  require every x: u64 {
    if x <= mask(width) {
      after(rest, width, after(steps[..steps.size - 1], width, x)) == x
    }
  }

  claim every x: u64 {
    if x <= mask(width) { after(first + rest, width, after(steps, width, x)) == x }
  } by {
    lists_join(first, rest, width, after(steps, width, x))
  }
}

proof fn steps_keep_words_apart(steps: [Step], width: Width, x: u64, y: u64) {
  require x != y, x <= mask(width), y <= mask(width)
  claim after(steps, width, x) != after(steps, width, y)

  last = steps.last() else return
  others = steps[..steps.size - 1]
  steps_keep_words_apart(others, width, x, y)
  if last.fits(width) {
    step_keeps_words_apart(last, width, after(others, width, x), after(others, width, y))
  }
}

proof fn step_keeps_words_apart(step: Step, width: Width, x: u64, y: u64) {
  require step.fits(width), x != y, x <= mask(width), y <= mask(width)
  claim step.apply(width, x) != step.apply(width, y)
  decreases room_to_double(step)

  opposite_leaves_residue(step, width, x)
  opposite_leaves_residue(step, width, y)
  if step.residue(width) is some(left) { step_keeps_words_apart(left, width, x, y) }
}

spec fn room_to_double(step: Step) -> Int {
  match step {
    :xor_right(n) | :xor_left(n) | :add_left(n) | :subtract_left(n) => 64 - n
    :rotate_left(_) | :multiply(_) => 0
  }
}

proof fn opposite_leaves_residue(step: Step, width: Width, x: u64) {
  require step.fits(width), x <= mask(width)
  claim step.opposite(width).apply(width, step.apply(width, x))
    == if step.residue(width) is some(left) { left.apply(width, x) } else { x }

  match step {
    :xor_right(n) => xor_right_twice(n, width, x)
    :xor_left(n) => xor_left_twice(n, width, x)
    :add_left(n) | :subtract_left(n) => add_and_subtract(n, width, x)
    :rotate_left(n) => rotate_back(n, width, x)
    :multiply(factor) => multiply_back(factor, width, x)
  }
}

proof fn xor_right_twice(n: Distance, width: Width, x: u64) {
  require n < width, x <= mask(width)
  claim Step.xor_right(n).apply(width, Step.xor_right(n).apply(width, x))
    == if 2 * n < width { Step.xor_right(2 * n).apply(width, x) } else { x }

  once = x ^ (x >> n)
  prove once ^ (once >> n) == if n < 32 { x ^ (x >> (2 * n)) } else { x }
  if n < 32 { right_shift_stays_in_word(x, 2 * n, width) }
}

proof fn xor_left_twice(n: Distance, width: Width, x: u64) {
  require n < width, x <= mask(width)
  claim Step.xor_left(n).apply(width, Step.xor_left(n).apply(width, x))
    == if 2 * n < width { Step.xor_left(2 * n).apply(width, x) } else { x }

  xor_left_twice_in_word(n, width, x)
}

proof fn xor_left_twice_in_word(n: Distance, width: Width, x: u64) {
  require x <= mask(width)
  claim xor_left(xor_left(x, n, width), n, width)
    == if 2 * n < width { xor_left(x, 2 * n, width) } else { x }
}

spec fn xor_left(x: u64, n: Distance, width: Width) -> u64 { (x ^ (x <<% n)) & mask(width) }

// These steps multiply by 1 + 2^n and 1 - 2^n, whose product is 1 - 2^2n.
proof fn add_and_subtract(n: Distance, width: Width, x: u64) {
  require n < width, x <= mask(width)
  claim Step.subtract_left(n).apply(width, Step.add_left(n).apply(width, x))
    == if 2 * n < width { Step.subtract_left(2 * n).apply(width, x) } else { x }
  claim Step.add_left(n).apply(width, Step.subtract_left(n).apply(width, x))
    == if 2 * n < width { Step.subtract_left(2 * n).apply(width, x) } else { x }

  plus = 1 +% (u64(1) <<% n)
  minus = 1 -% (u64(1) <<% n)
  shifts_multiply(n, width, x)
  shifts_multiply(n, width, product(x, plus, width))
  shifts_multiply(n, width, product(x, minus, width))
  word.products_combine(x, plus, minus, width)
  word.products_combine(x, minus, plus, width)
  difference_of_squares(n, width)
  word.cutting_early_changes_nothing(plus *% minus, x, width)
  if 2 * n < width { shifts_multiply(2 * n, width, x) }
}

pub proof fn shifts_multiply(n: Distance, width: Width, x: u64) {
  require n < width
  claim Step.add_left(n).apply(width, x) == product(x, 1 +% (u64(1) <<% n), width)
  claim Step.subtract_left(n).apply(width, x) == product(x, 1 -% (u64(1) <<% n), width)

  prove x +% (x <<% n) == x *% (1 +% (u64(1) <<% n))
  prove x -% (x <<% n) == x *% (1 -% (u64(1) <<% n))
}

proof fn difference_of_squares(n: Distance, width: Width) {
  claim if 2 * n < width {
    (1 +% (u64(1) <<% n)) *% (1 -% (u64(1) <<% n)) == 1 -% (u64(1) <<% (2 * n))
  } else {
    ((1 +% (u64(1) <<% n)) *% (1 -% (u64(1) <<% n))) & mask(width) == 1
  }
}

proof fn rotate_back(n: Distance, width: Width, x: u64) {
  require n < width, x <= mask(width)
  claim Step.rotate_left(width - n).apply(width, Step.rotate_left(n).apply(width, x)) == x

  rest = width - n
  rotated = Step.rotate_left(n).apply(width, x)
  left_shift_keeps_low_bits(x, n, rest)
  left_shift_keeps_low_bits(rotated, rest, n)
  parts_come_apart(low_bits(x, rest), x >> rest, n)
  shift_there_and_back(x, n, rest)
  parts_make_whole(x, rest)
}

spec fn low_bits(x: u64, n: Distance) -> u64 { x & (u64.max_value() >> (64 - n)) }

proof fn left_shift_keeps_low_bits(x: u64, n: Distance, rest: Distance) {
  require n + rest <= 64
  claim (x <<% n) & mask(n + rest) == low_bits(x, rest) <<% n
}

proof fn parts_come_apart(high: u64, low: u64, n: Distance) {
  require low < 1 << n
  claim ((high <<% n) | low) >> n == (high <<% n) >> n
  claim low_bits((high <<% n) | low, n) == low
}

proof fn shift_there_and_back(x: u64, n: Distance, rest: Distance) {
  require n + rest <= 64
  claim (low_bits(x, rest) <<% n) >> n == low_bits(x, rest)
}

proof fn parts_make_whole(x: u64, n: Distance) { claim ((x >> n) <<% n) | low_bits(x, n) == x }

proof fn multiply_back(factor: Odd, width: Width, x: u64) {
  require x <= mask(width)
  claim product(product(x, factor, width), word.reciprocal(factor) & mask(width), width) == x

  word.cutting_early_changes_nothing(word.reciprocal(factor), product(x, factor, width), width)
  word.products_combine(x, factor, word.reciprocal(factor), width)
}

// Each bit that a shift or a rotation makes comes from one or two of the word's bits.
pub proof fn bit_of_linear_step(step: Step, width: Width, x: u64, k: Int) {
  require step.fits(width), x <= mask(width)
  claim if step is :xor_right(n) {
    has_bit(step.apply(width, x), k) == (0 <= k < width and has_bit(x, k) != has_bit(x, k + n))
  }

  claim if step is :xor_left(n) {
    has_bit(step.apply(width, x), k) == (0 <= k < width and has_bit(x, k) != has_bit(x, k - n))
  }

  claim if step is :rotate_left(n) {
    has_bit(step.apply(width, x), k)
      == (0 <= k < width and has_bit(x, if k >= n { k - n } else { k + width - n }))
  }

  word.bit_of_mask(width, k)
  word.high_bits_are_clear(x, width, k)
  if step is :xor_right(n) { word.high_bits_are_clear(x, width, k + n) }
  if step is :rotate_left(n) { word.high_bits_are_clear(x, width, k + width - n) }
}
