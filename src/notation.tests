import ./examples { one_of_each, usual_prices }
import ./word { mask }

test "a chain is written with single spaces, and with all of a constant's digits" {
  expect write(one_of_each(8)) == "^>>1 ^<<2 +<<3 -<<4 rot5 mul0x2b"
  expect write(one_of_each(13)) == "^>>1 ^<<2 +<<3 -<<4 rot5 mul0x002b"
}

fn read_at(width: Width, typed: Str) -> Chain { read(typed, width, usual_prices, u32.max_value()) }

test "each kind of step is read as itself" {
  expect read_at(8, "^>>1 ^<<2 +<<3 -<<4 rot5 mul0x2b") == one_of_each(8)
  expect read_at(8, "  ^>>01   ^<<2 +<<3 -<<4 rot5  mul043 ") == one_of_each(8)
}

test "a constant is decimal, or hexadecimal in either case, up to the largest word" {
  expect read_at(32, "^>>16 mul0x85EBca6b ^>>13 mul3266489909 ^>>16") == examples.murmur()
  largest = each("mul18446744073709551615", "mul0xffffffffffffffff", "mul0x00FFFFFFFFFFFFFFFF")
  expect read_at(64, largest).steps == [:multiply(u64.max_value())]
}

test "a chain isn't simplified" {
  typed = "rot3 rot5 mul0x01 mul0x03 +<<1 ^>>4 ^>>4 rot7"
  expect write(read_at(8, typed)) == typed
}

test "every step that's written reads back, at every width and distance" {
  width: Width = each(2..=64)
  var steps: List<Step> = [:multiply(1), :multiply(mask(width))]
  for n in 1..width {
    steps.extend([:xor_right(n), :xor_left(n), :add_left(n), :subtract_left(n), :rotate_left(n)])
  }

  mixer = Chain { width, steps }
  expect read_at(width, write(mixer)) == mixer
}

test "any chain that mixes reads back" (width: Width, steps: List<Step>) {
  mixer = examples.fitted(width, steps)
  if steps.any(step => step is not :rotate_left(_)) { expect read_at(width, write(mixer)) == mixer }
}

test "a bad step is refused, and given as it was typed" {
  distances = ["^>>0", "^<<8", "rot8", "+<<64", "-<<-1", "^>>+1", "^>>0x1", "^>>", "rot1.0"]
  constants = ["mul", "mul0", "mul2", "mul0xAA", "mul257", "mul0x101", "mul0x", "mul0X3", "mulab"]
  others = ["mul-1", "mul+3", "mul1_1", "mul0x0x3", "mul3u", "MUL3", ">>1", "+>>1", "3", "roé1"]
  for word in [distances[..], constants[..], others[..]].flat_map(words => copy words) {
    expect read_at(8, "mul3 {word} nonsense") fails Fault.bad_step(word)
  }
}

test "only spaces separate steps" {
  joined = each("mul3\trot1", "mul3\n", "mul3,rot1", "^>>1^>>2")
  expect read_at(8, joined) fails Fault.bad_step(joined)
}

test "a number that's too large for any word doesn't wrap around" {
  word = each("mul18446744073709551619", "mul0x10000000000000003", "^>>18446744073709551617")
  expect read_at(64, word) fails Fault.bad_step(word)
}

test "a chain has to mix, and be within the budget" {
  expect read_at(8, each("", "   ")) fails Fault.no_steps
  expect read_at(8, each("rot1", "rot1 rot2")) fails Fault.only_rotations
  expect read("mul3 mul5 rot1", 8, usual_prices, 6) fails Fault.over_budget(7)
  expect read("mul3 mul5 rot1", 8, usual_prices, 7).steps.size == 3
}
