import ./examples { usual_prices }

test "a line of descendants stays within its budget" (width: Width, budget: u8, seed: u64) {
  var rng = random.new(seed), parent = Chain { width, steps: [] }
  for _ in 0..40 {
    child = mutate(parent, usual_prices, budget, edit rng) else continue
    expect child != parent and 0 < usual_prices.of_chain(child) <= budget
    parent = child
  }
}

test "mutation grows, shrinks and tunes a chain, and uses every kind of step" {
  parent = examples.murmur()
  var rng = random.new(1), children = List<List<Step>>()
  for _ in 0..500 {
    if mutate(parent, usual_prices, 20, edit rng) is some(child) { children.push(child.steps) }
  }

  expect [4, 5, 6, 7].all(size => children.any(steps => steps.size == size))
  expect children.any(steps => steps[0] == :xor_right(15) and steps[1..] == parent.steps[1..])
  all_steps = children.flat_map(steps => steps)
  expect all_steps.any(step => step is :xor_left(_)) and all_steps.any(step => step is :add_left(_))
  expect all_steps.any(step => step is :subtract_left(_))
  expect all_steps.any(step => step is :rotate_left(_))
}

test "a chain from scratch keeps to its size and budget, and has no step that can't help" (
  width: Width,
  prices: Costs,
  size: u8,
  budget: u32,
  seed: u64,
) {
  var rng = random.new(seed)
  mixer = from_scratch(width, size, prices, budget, edit rng) else return
  expect 0 < mixer.steps.size <= size and prices.of_chain(mixer) <= budget
  expect simplified(mixer.steps, width) == mixer.steps
}

test "without shifts, a chain from scratch can still spend the budget" {
  prices = Costs { ..usual_prices, shift: 99 }
  var rng = random.new(each(u64(1), u64(2), u64(3)))
  expect from_scratch(32, 40, prices, 40, edit rng) is some(mixer) and prices.of_chain(mixer) == 39
}

test "steps that can't help are removed" {
  steps: List<Step> = [
    :rotate_left(1),
    :add_left(1),
    :subtract_left(2),
    :multiply(5),
    :multiply(7),
    :rotate_left(6),
    :rotate_left(5),
    :xor_right(4),
    :rotate_left(2),
  ]

  expected: List<Step> = [:multiply(197), :rotate_left(3), :xor_right(4)]  // 3 * -3 * 5 * 7 is 197.
  expect simplified(steps, 8) == expected
}

test "simplifying keeps what a chain does, if it has no rotation at an end" (
  width: Width,
  middle: List<Step>,
  bits: u64,
) {
  ends: List<Step> = [:xor_right(1)]
  mixer = examples.fitted(width, ends + middle + ends)
  simpler = Chain { width, steps: simplified(mixer.steps, width) }
  expect simpler.apply(bits & mask(width)) == mixer.apply(bits & mask(width))
}
