fn one_of_each(width: Width) -> Chain {
  steps: List<Step> = [
    :xor_right(1),
    :xor_left(2),
    :add_left(3),
    :subtract_left(4),
    :rotate_left(5),
    :multiply(0x2b),
  ]

  Chain { width, steps }
}

test "a chain is written with single spaces, and with all of a constant's digits" {
  expect write(one_of_each(8)) == "^>>1 ^<<2 +<<3 -<<4 rot5 mul0x2b"
  expect write(one_of_each(13)) == "^>>1 ^<<2 +<<3 -<<4 rot5 mul0x002b"
}
