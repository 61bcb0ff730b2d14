import ./examples

// The estimate that a race comes to, if it counts every cell and adds up floats.
pub fn plain(counts: Avalanche) -> Estimate {
  Estimate.of(
    mean_squares.in_floats(counts.flips, counts.sample_count),
    counts.sample_count,
    counts.width,
  )
}

test "a chain that leaves nothing to chance has the same excess on any number of samples" {
  mixer = Chain { width: 16, steps: [:xor_right(5)] }
  expect plain(avalanche.measure(mixer, samples.for_search(16, each(2, 7, 512), 1))).excess == 1.0
}

test "a good mixer looks like a fair coin, and half of one doesn't" {
  good = each(examples.murmur(), examples.splitmix())
  used = samples.for_search(good.width, 256, 1)
  whole = plain(avalanche.measure(good, used))
  expect whole.excess.abs() < 3.0 * whole.error

  weak = plain(avalanche.measure(Chain { width: good.width, steps: good.steps[..3] }, used))
  expect weak.excess > 10.0 * weak.error
}

test "renumbering a chain's output bits doesn't change its estimate without order" {
  source = samples.for_search(12, each(7, 300, 512, 1000), 1)
  estimates = List.filled_by(11, at => {
    mixer = Chain { width: 12, steps: [:multiply(0xa5b), :xor_right(5), :rotate_left(at + 1)] }
    measured = avalanche.measure(mixer, source)
    expect (without_order(measured).excess - plain(measured).excess).abs() < 1e-14
    without_order(measured)
  })

  expect estimates.all(estimate => estimate == estimates[0])
}

test "the estimate without order has room for a trillion samples" {
  sample_count = 1_000_000_000_000
  measured = avalanche.of_flips(64, sample_count, List.filled(64 * 64, sample_count))
  expect without_order(measured).excess == 1.0
}
