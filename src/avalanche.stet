// Scores how evenly each input bit of a chain flips each output bit.
//
// A cell is one input bit and one output bit. If the output bit flips in a share p of the trials,
// the cell's bias is |2p - 1|, which is 0 for a fair coin and 1 if it flips always or never.
part proofs/avalanche

import ./chain { Chain }
import ./flips { Bench }
import ./model { Measurement }
import ./samples { Count, Samples }
import ./tally { Tally }
import ./word { Width }

// A bias in parts per million, which is as exactly as a score is printed and compared.
pub type Score = Int where 0 <= it <= 1_000_000

// Chance explains a figure that's as likely as being this many standard errors too high.
const errors_by_chance = 3.0

pub type Avalanche {
  pub readonly width: Width,
  pub readonly sample_count: Count,
  pub readonly flips: List<Int>,  // There's a row of output bits for each input bit.
} where flips.size == width * width

pub fn measure(mixer: Chain, samples: Samples) -> Avalanche {
  // These are the flips of just this chain, on just these samples, each counted once.
  claim result.width == mixer.width == samples.width and result.sample_count == samples.size
  claim every input in 0..mixer.width {
    every output in 0..mixer.width {
      result.flips[input * mixer.width + output]
        == model.flip_count(mixer, samples, 0, samples.size, input, output)
    }
  }

  var bench = Bench.new(samples)
  bench.load(mixer)
  bench.count_up_to(samples.size, () => false)
  Avalanche.of(bench.counts, samples.size)
}

fn Avalanche.of(counts: Tally, sample_count: Count) -> Avalanche {
  Avalanche { width: counts.width, sample_count, flips: counts.by_input() }
}

pub fn Avalanche.cell_bias(self, input: Int, output: Int) -> F64 {
  require 0 <= input < @width, 0 <= output < @width

  @bias_of(@flips[input * @width + output])
}

pub fn Avalanche.worst_cell_bias(self) -> F64 {
  var worst = 0.0
  for count in @flips { worst = max(worst, @bias_of(count)) }
  worst
}

fn Avalanche.bias_of(self, flip_count: Int) -> F64 {
  F64((flip_count - (@sample_count - flip_count)).abs()) / F64(@sample_count)
}

// Returns the root mean square of the cells' biases.
pub fn Avalanche.score(self) -> Score { to_score(@mean_square().sqrt()) }

// Estimates the mean square that all of the word's trials would give. Luck can put it below 0. One
// sample makes every chain look alike, and gives no estimate.
pub fn Avalanche.overall_mean_square(self) -> F64? {
  if @sample_count == 1 { return none }
  excess = @estimate().excess
  excess + (1.0 - excess) * overall_noise(@width)
}

// Says whether fair coins could get both this score and this worst cell by chance. The score alone
// would hide one bad cell among a thousand good ones.
pub fn Avalanche.looks_perfect(self) -> Bool {
  chance = noise(@sample_count)
  cells = F64(@flips.size)

  // This is the error that fair coins have. An Estimate's grows with the very bias that's in doubt.
  fair_error = chance * (2.0 * (1.0 - chance) / cells).sqrt()

  // Any of the cells could have been the worst, in either direction.
  as_bad_by_chance = 2.0 * cells * normal_tail(@worst_cell_bias() / chance.sqrt())
  @mean_square() <= chance + errors_by_chance * fair_error
    and as_bad_by_chance >= normal_tail(errors_by_chance)
}

// Returns the probability of being at least this many standard errors too high.
fn normal_tail(errors: F64) -> F64 { (errors / 2.0.sqrt()).erfc() / 2.0 }

pub fn to_score(bias: F64) -> Score {
  (bias * 1e6).round().to_int(0, 1_000_000) else panic("a bias is always from 0 to 1")
}

fn Avalanche.mean_square(self) -> F64 {
  claim identical(result, summed_squares(@flips, @sample_count) / F64(@flips.size))

  var total = 0.0
  for at, count in @flips {
    invariant identical(total, summed_squares(@flips[..at], @sample_count))

    bias = @bias_of(count)
    total += bias * bias
  }

  total / F64(@flips.size)
}

spec fn summed_squares(flips: [Int], sample_count: Count) -> F64 {
  count = flips.last() else return 0.0
  bias = F64(min((2 * count - sample_count).abs(), Int.max_value())) / F64(sample_count)
  summed_squares(flips[..flips.size - 1], sample_count) + bias * bias
}

// The mean square that the model's counts come to.
pub spec fn true_mean_square(measured: Measurement) -> F64 {
  opaque

  (width, size) = (measured.source.width, measured.size)
  if is_exact(size) {
    return F64(measured.squares_before(width)) / F64(size * size) / F64(width * width)
  }

  summed_squares(true_flips(measured), size) / F64(width * width)
}

spec fn true_flips(measured: Measurement) -> List<Int> {
  width = measured.source.width
  range_list(0, width * width).map(at => measured.flips(at / width, at % width))
}

// Says whether no square of a bias is rounded on this many samples, and no sum of them. They can
// then be added up as integers, in any order, and give the same mean square.
pub fn is_exact(sample_count: Count) -> Bool {
  sample_count.is_power_of_two() and sample_count <= tally.max_squared_samples
}

// Returns the mean square of the cells' biases.
pub fn mean_square_of(bench: Bench) -> F64 {
  proved require bench.is_right() and 1 <= bench.counted <= bench.source.size
  spec measured = Measurement { mixer: bench.mixer, source: bench.source, size: bench.counted }
  claim identical(result, true_mean_square(measured))

  (width, sample_count) = (bench.source.width, Count(bench.counted))
  if not is_exact(sample_count) {
    whole = Avalanche.of(bench.counts, sample_count)
    proof flips_are_true(whole.flips, measured)
    return whole.mean_square()
  }

  var squares = 0
  for group in 0..tally.group_count(width) {
    invariant squares == tally.squares_before(group, measured)

    squares += bench.counts.squares(group, sample_count, proof_only(measured))
  }

  mean_of_squares(squares, sample_count, width)
}

// Turns a sum of `Tally.squares` into a mean square.
pub fn mean_of_squares(squares: Int, sample_count: Count, width: Width) -> F64 {
  F64(squares) / F64(sample_count * sample_count) / F64(width * width)
}

// Returns the mean square that a fair coin would get, from chance alone.
pub fn noise(sample_count: Count) -> F64 { 1.0 / F64(sample_count) }

// Returns what a fair coin would get on all of a cell's trials. There's one for each pair of words.
pub fn overall_noise(width: Width) -> F64 { 0.5.powi(width - 1) }

// `excess` estimates how far a chain's mean square is above a fair coin's, so that measurements of
// different sizes can be compared. It's negative if the chain did better than a fair coin usually
// does. `error` is its standard error, as if the cells were independent.
//
// No trial is made twice, so even on all of them a fair coin has some bias, which `excess` leaves
// out. For the chain's own bias, see `Avalanche.overall_mean_square`.
pub data Estimate { excess: F64, error: F64 }

pub fn Avalanche.estimate(self) -> Estimate { Estimate.of(@mean_square(), @sample_count, @width) }

// This has room for 2^56 samples of the widest word, which would take years to count.
const max_squares: i128 = (1 << 126) - 1

type Squares = i128 where 0 <= it <= max_squares

// This is `estimate`, but its squares are added up as integers. So two chains that are equally
// good get equal estimates, where a sum of floats can favor one by how it happens to be rounded.
pub fn Avalanche.exact_estimate(self) -> Estimate {
  spec total = squared_leads(@flips, @sample_count)
  claim total <= max_squares
    and identical(result, Estimate.of_squares(Squares(total), @sample_count, @width))

  var squares: Squares = 0
  for at, count in @flips {
    invariant squares == squared_leads(@flips[..at], @sample_count)

    lead = 2 * i128(count) - @sample_count
    squares += lead * lead
  }

  Estimate.of_squares(squares, @sample_count, @width)
}

spec fn squared_leads(flips: [Int], sample_count: Count) -> Int {
  claim result >= 0

  flips.sum(count => (2 * count - sample_count) * (2 * count - sample_count))
}

// The exact estimate that the model's counts come to, on all of a source's samples.
pub spec fn true_estimate(mixer: Chain, source: Samples) -> Estimate {
  opaque

  claim is_comparable(result, source.size, source.width)

  (width, size) = (source.width, source.size)
  flips = if mixer.width == width { true_flips(Measurement { mixer, source, size }) } else { [] }
  squares = Squares(min(squared_leads(flips, size), max_squares))
  proof squares_give_comparable_estimate(squares, size, width)
  Estimate.of_squares(squares, size, width)
}

fn Estimate.of_squares(squares: Squares, sample_count: Count, width: Width) -> Estimate {
  mean_square = to_float(squares) / (F64(sample_count) * F64(sample_count)) / F64(width * width)
  Estimate.of(mean_square, sample_count, width)
}

// This converts 63 bits at a time, since the prover only knows the range of an Int's float.
fn to_float(squares: Squares) -> F64 {
  F64(Int(squares / (1 << 63))) * 9_223_372_036_854_775_808.0 + F64(Int(squares % (1 << 63)))
}

pub fn Estimate.of(mean_square: F64, sample_count: Count, width: Width) -> Estimate {
  chance = noise(sample_count)

  // A cell with an excess of e is expected to show e + (1 - e) * chance. One sample makes every
  // chain look alike, so it's no evidence of any bias.
  excess = if sample_count == 1 { 0.0 } else { (mean_square - chance) / (1.0 - chance) }
  variance = (2.0 * chance + 4.0 * max(excess, 0.0)) * chance / F64(width * width)
  Estimate { excess, error: variance.sqrt() }
}
