import random
import ./estimates
import ./examples
import ./samples { SampledWidth }

pub fn of_flips(width: Width, sample_count: Count, take flips: List<Int>) -> Avalanche {
  Avalanche { width, sample_count, flips }
}

test "a rotation always flips one output bit, and never the others" {
  measured = measure(Chain { width: 4, steps: [:rotate_left(1)] }, samples.for_search(4, 4, 1))
  expect measured.flips == [0, 4, 0, 0, 0, 0, 4, 0, 0, 0, 0, 4, 4, 0, 0, 0]
  expect measured.score() == 1_000_000
}

test "the score is the root mean square of the cells' biases" {
  measured = Avalanche { width: 2, sample_count: 8, flips: [4, 6, 1, 4] }
  expect measured.cell_bias(0, 1) == 0.5 and measured.cell_bias(1, 0) == 0.75
  expect measured.worst_cell_bias() == 0.75
  expect measured.score() == 450_694  // This is the square root of (0.25 + 0.5625) / 4.
  expect estimates.plain(measured).excess == (0.203125 - 0.125) / 0.875
}

// The number of ways to choose k of n things.
fn ways(n: Int, k: Int) -> F64 {
  if not (0 <= k <= n) { return 0.0 }
  var product = 1.0
  for i in 0..k { product = product * F64(n - i) / F64(i + 1) }
  product
}

// A word this narrow has few enough trials to count the ways of choosing them in a float.
type CountableWidth = Int where 3 <= it <= 9

// A cell flips in some of its trials, and the samples are equally likely to be any of them.
test "over every choice of samples, the overall estimate averages to the true mean square" (
  width: CountableWidth,
  flipping: u16,
  wanted: u8,
) {
  trials = 1 << (width - 1)
  all_flips = Int(flipping) % (trials + 1)
  sample_count = 1 + Int(wanted) % (trials / 2)

  var average = 0.0
  for count in 0..=sample_count {
    measured = Avalanche { width, sample_count, flips: List.filled(width * width, count) }
    estimate = measured.overall_mean_square() else {
      expect sample_count == 1
      return
    }

    choices = ways(all_flips, count) * ways(trials - all_flips, sample_count - count)
    average += estimate * choices / ways(trials, sample_count)
  }

  true_bias = F64(2 * all_flips - trials) / F64(trials)
  expect (average - true_bias * true_bias).abs() < 1e-9
}

fn fair_flips(width: Width, sample_count: Count, edit rng: random.Rng) -> List<Int> {
  var flips = List.filled(width * width, 0)
  for edit count in flips {
    for done in 0..sample_count by 64 {
      count += (rng.next() >> max(done + 64 - sample_count, 0)).count_ones()
    }
  }

  flips
}

// Chernoff's bound on the chance that this many fair cells have at least this root mean square.
fn chance_at_most(bias: F64, cells: Int, sample_count: Count) -> F64 {
  ratio = bias * bias * F64(sample_count)
  if ratio <= 1.0 { 1.0 } else { (ratio * (1.0 - ratio).exp()).pow(F64(cells) / 2.0) }
}

// Each flip that's added makes fair counts a little worse, so some are just under the limit.
test "counts never look perfect if fair coins would hardly ever score as badly" (
  width: SampledWidth,
  wanted: u8,
  spread: u16,
  seed: u64,
) {
  var rng = random.new(seed)
  sample_count = min(1 + Int(wanted), 1 << (width - 2))
  cells = width * width
  flawed = if spread % 2 == 0 { 1 } else { 1 + Int(spread) % cells }

  var measured = Avalanche { width, sample_count, flips: fair_flips(width, sample_count, edit rng) }
  for _ in 0..sample_count {
    if not measured.looks_perfect() { return }
    expect chance_at_most(measured.mean_square().sqrt(), cells, sample_count) > 0.001
    expect F64(cells) * chance_at_most(measured.worst_cell_bias(), 1, sample_count) > 0.001

    for at in 0..flawed {
      measured.flips[at] = min(measured.flips[at] + 1, sample_count)
    }
  }
}

test "fair coins nearly always look perfect" {
  (width, sample_count) = each((3, 2), (4, 4), (8, 64), (32, 1), (32, 3), (32, 100), (64, 128))
  var rng = random.new(1), passed = 0
  for _ in 0..200 {
    flips = fair_flips(width, sample_count, edit rng)
    if (Avalanche { width, sample_count, flips }).looks_perfect() { passed += 1 }
  }

  expect passed >= 195
}

test "counting in two parts gives the same counts" {
  mixer = examples.murmur()
  used = samples.for_search(32, 50, 1)
  var bench = Bench.new(used)
  bench.load(mixer)
  bench.count_up_to(each(1, 20, 50), () => false)
  bench.count_up_to(50, () => false)
  expect Avalanche { width: 32, sample_count: 50, flips: bench.counts.by_input() }
    == measure(mixer, used)
}

// The hash-prospector project tried all 2^32 inputs, and reports 0.26398 parts in a thousand.
test "MurmurHash3's finalizer has its published bias" {
  set_time_limit(120s)
  measured = measure(examples.murmur(), samples.for_search(32, 1 << 22, 1).held_out())
  estimate = estimates.plain(measured)
  overall = measured.overall_mean_square() else panic("there are many samples")
  expect (overall - 0.000_263_98.powi(2)).abs() < 3.0 * estimate.error
  expect estimate.excess > 3.0 * estimate.error
}
