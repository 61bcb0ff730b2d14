import ./examples

fn first_steps(count: Int) -> Chain { Chain { width: 32, steps: examples.murmur().steps[..count] } }

fn source() -> Samples { samples.for_search(32, 5000, 1) }

test "a weak candidate is dropped at the first stage" {
  expect run(first_steps(3), 0.001, source()) == Outcome { winner: none, samples_used: 512 }
}

test "a strong candidate is measured on every sample" {
  expected = avalanche.measure(examples.murmur(), source()).estimate()
  expect run(examples.murmur(), 0.001, source()) == Outcome { winner: expected, samples_used: 5000 }
}

test "a weak winner stops early, with nearly its full measurement" {
  outcome = run(first_steps(2), 1.0, source())
  full = avalanche.measure(first_steps(2), source()).estimate().excess
  expect outcome.samples_used < 5000
  expect outcome.winner is some(found) and (found.excess - full).abs() < 0.01 * full
}

test "a tie doesn't win" {
  bar = run(first_steps(1), 2.0, source()).winner?.excess else panic("anything beats 2")
  expect run(first_steps(1), bar, source()).winner is none
}
