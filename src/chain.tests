import ./examples

test "each step does what its name says" {
  x: u64 = 0b1011_0110
  expect Step.xor_right(4).apply(8, x) == 0b1011_1101
  expect Step.xor_left(4).apply(8, x) == 0b1101_0110
  expect Step.add_left(4).apply(8, x) == 0b0001_0110
  expect Step.subtract_left(4).apply(8, x) == 0b0101_0110
  expect Step.rotate_left(3).apply(8, x) == 0b1011_0101
  expect Step.multiply(3).apply(8, x) == 0b0010_0010
}

test "well-known mixers give their published values" {
  expect examples.murmur().apply(1) == 0x514e_28b7
  expect examples.splitmix().apply(0x9e37_79b9_7f4a_7c15) == 0xe220_a839_7b1d_cdaf
}

test "MurmurHash3's finalizer gets its published inverse" {
  expected: List<Step> = [
    :xor_right(16),
    :multiply(0x7ed1_b41d),
    :xor_right(13),
    :xor_right(26),
    :multiply(0xa5cb_9243),
    :xor_right(16),
  ]

  expect examples.murmur().inverse().steps == expected
}

test "a shift is undone without multiplying" {
  expected: List<Step> = [:subtract_left(3), :add_left(6), :add_left(12)]
  expect Step.add_left(3).inverse(16) == expected
}

test "the inverse restores any word" (width: Width, steps: List<Step>, bits: u64) {
  mixer = examples.fitted(width, steps)
  for x in [bits & mask(width), ~bits & mask(width)] {
    expect mixer.apply(x) <= mask(width)
    expect mixer.inverse().apply(mixer.apply(x)) == x
  }
}
