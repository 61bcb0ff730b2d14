// Measures how evenly each input bit of a chain flips each output bit, and works out the figures
// that the report prints. What the search compares is in estimates.stet.
//
// A cell is one input bit and one output bit. If the output bit flips in a share p of the trials,
// the cell's bias is |2p - 1|, which is 0 for a fair coin and 1 if it flips always or never.
import ./chain { Chain }
import ./flips { Bench }
import ./mean_squares
import ./model
import ./samples { Count, Samples }
import ./word { Width }

// A bias in parts per million, which is as exactly as a score is printed and compared.
pub type Score = Int where 0 <= it <= 1_000_000

// A chain is starred if its figures are as likely as being this many standard errors too high.
const errors_for_star = 3.0

pub type Avalanche {
  pub readonly width: Width,
  pub readonly sample_count: Count,
  pub readonly flips: List<Int>,  // There's a row of output bits for each input bit.
} where flips.size == width * width

pub fn measure(mixer: Chain, samples: Samples) -> Avalanche {
  // These are the flips of just this chain, on just these samples, each counted once.
  claim result.width == mixer.width == samples.width and result.sample_count == samples.size
  claim every input in 0..mixer.width {
    every output in 0..mixer.width {
      result.flips[input * mixer.width + output]
        == model.flip_count(mixer, samples, 0, samples.size, input, output)
    }
  }

  var bench = Bench.new(samples)
  bench.load(mixer)
  bench.count_up_to(samples.size, () => false)
  Avalanche {
    width: bench.counts.width,
    sample_count: samples.size,
    flips: bench.counts.by_input(),
  }
}

pub fn Avalanche.cell_bias(self, input: Int, output: Int) -> F64 {
  require 0 <= input < @width, 0 <= output < @width

  mean_squares.cell_bias(@flips[input * @width + output], @sample_count)
}

pub fn Avalanche.worst_cell_bias(self) -> F64 {
  var worst = 0.0
  for count in @flips {
    worst = max(worst, mean_squares.cell_bias(count, @sample_count))
  }

  worst
}

fn Avalanche.mean_square(self) -> F64 { mean_squares.in_floats(@flips, @sample_count) }

// Returns the root mean square of the cells' biases.
pub fn Avalanche.score(self) -> Score { to_score(@mean_square().sqrt()) }

// Estimates the mean square that all of the word's trials would give. Luck can put it below 0. One
// sample makes every chain look alike, and gives no estimate.
pub fn Avalanche.overall_mean_square(self) -> F64? {
  if @sample_count == 1 { return none }
  excess = mean_squares.excess(@mean_square(), @sample_count)
  excess + (1.0 - excess) * overall_noise(@width)
}

// Returns what a fair coin would get on all of a cell's trials. There's one for each pair of words.
pub fn overall_noise(width: Width) -> F64 { 0.5.powi(width - 1) }

// Says whether fair coins could get both this score and this worst cell by chance. The score alone
// would hide one bad cell among a thousand good ones.
pub fn Avalanche.looks_perfect(self) -> Bool {
  chance = mean_squares.noise(@sample_count)
  cells = F64(@flips.size)

  // This is the error that fair coins have. An Estimate's grows with the very bias that's in doubt.
  fair_error = chance * (2.0 * (1.0 - chance) / cells).sqrt()

  // Any of the cells could have been the worst, in either direction.
  as_bad_by_chance = 2.0 * cells * normal_tail(@worst_cell_bias() / chance.sqrt())
  @mean_square() <= chance + errors_for_star * fair_error
    and as_bad_by_chance >= normal_tail(errors_for_star)
}

// Returns the probability of being at least this many standard errors too high.
fn normal_tail(errors: F64) -> F64 { (errors / 2.0.sqrt()).erfc() / 2.0 }

pub fn to_score(bias: F64) -> Score {
  (bias * 1e6).round().to_int(0, 1_000_000) else panic("a bias is always from 0 to 1")
}
