// Why different chains have different keys.
part of records

spec fn bit_at(packed: [u64; 4], k: Int) -> Bool {
  0 <= k < 256 and has_bit(packed[k / 64], k % 64)
}

spec fn kind_of(step: Step) -> u64 {
  match step {
    :xor_right(_) => 1
    :xor_left(_) => 2
    :add_left(_) => 3
    :subtract_left(_) => 4
    :rotate_left(_) => 5
    :multiply(_) => 6
  }
}

spec fn number_of(step: Step) -> u64 {
  match step {
    :xor_right(n) | :xor_left(n) | :add_left(n) | :subtract_left(n) | :rotate_left(n) => u64(n)
    :multiply(factor) => factor >> 1
  }
}

spec fn step_size(step: Step, width: Width) -> Int {
  if step is :multiply(_) { width + 2 } else { 9 }
}

spec fn step_bit(step: Step, k: Int) -> Bool {
  has_bit(kind_of(step), k) or has_bit(number_of(step), k - 3)
}

spec fn packed_size(steps: [Step], width: Width) -> Int {
  claim result >= 0

  first = steps.first() else return 0
  step_size(first, width) + packed_size(steps[1..], width)
}

// Bit k of some steps that are written one after another, and followed by zeros.
spec fn spelled_bit(steps: [Step], width: Width, k: Int) -> Bool {
  claim if result { 0 <= k < packed_size(steps, width) }

  first = steps.first() else return false
  size = step_size(first, width)
  if k < size { step_bit(first, k) } else { spelled_bit(steps[1..], width, k - size) }
}

spec fn spells(packed: [u64; 4], steps: [Step], width: Width) -> Bool {
  packed_size(steps, width) <= 256
    and every k: Int { bit_at(packed, k) == spelled_bit(steps, width, k) }
}

proof fn step_bits_fit(step: Step, width: Width, k: Int) {
  require step.fits(width)
  claim if step_bit(step, k) { 0 <= k < step_size(step, width) }
}

proof fn spelling_grows(steps: [Step], width: Width) {
  require steps.size > 0, steps[steps.size - 1].fits(width)

  spec last = steps[steps.size - 1]
  spec others = steps[..steps.size - 1]
  claim packed_size(steps, width) == packed_size(others, width) + step_size(last, width) by {
    bit_after_append(others, last, width, 0)
  }

  claim every k: Int {
    spelled_bit(steps, width, k)
      == (spelled_bit(others, width, k) or step_bit(last, k - packed_size(others, width)))
  }
}

proof fn bit_after_append(steps: [Step], last: Step, width: Width, k: Int) {
  require last.fits(width)
  claim packed_size(steps + [last], width) == packed_size(steps, width) + step_size(last, width)
  claim spelled_bit(steps + [last], width, k)
    == (spelled_bit(steps, width, k) or step_bit(last, k - packed_size(steps, width)))

  step_bits_fit(last, width, k)
  first = steps.first() else return
  bit_after_append(steps[1..], last, width, k - step_size(first, width))
}

// Reading from the front, a step's kind says how long it is, so both spellings are cut alike.
proof fn spellings_differ(a: [Step], b: [Step], width: Width) {
  require every step in a { step.fits(width) }, every step in b { step.fits(width) }
  require every k in 0..256 { spelled_bit(a, width, k) == spelled_bit(b, width, k) }
  require packed_size(a, width) <= 256, packed_size(b, width) <= 256
  claim a == b

  prove spelled_bit(a, width, 1) == spelled_bit(b, width, 1)
  prove spelled_bit(a, width, 2) == spelled_bit(b, width, 2)

  if a.is_empty() { return }
  kind_is_in_three_bits(a[0], b[0])
  size = step_size(a[0], width)
  prove every k in 0..64 { has_bit(number_of(a[0]), k) == has_bit(number_of(b[0]), k) } by {
    step_bits_fit(a[0], width, k + 3)
    step_bits_fit(b[0], width, k + 3)
    prove spelled_bit(a, width, k + 3) == spelled_bit(b, width, k + 3)
  }

  word.same_bits_are_equal(number_of(a[0]), number_of(b[0]))
  prove every k in 0..256 {
    spelled_bit(a[1..], width, k) == spelled_bit(b[1..], width, k)
  } by {
    prove spelled_bit(a, width, k + size) == spelled_bit(b, width, k + size)
  }

  spellings_differ(a[1..], b[1..], width)
}

proof fn kind_is_in_three_bits(a: Step, b: Step) {
  require step_bit(a, 0) == step_bit(b, 0), step_bit(a, 1) == step_bit(b, 1)
  require step_bit(a, 2) == step_bit(b, 2)
  claim kind_of(a) == kind_of(b)
}
