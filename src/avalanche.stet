// Scores how evenly each input bit of a chain flips each output bit.
//
// A cell is one input bit and one output bit. If the output bit flips in a share p of the trials,
// the cell's bias is |2p - 1|, which is 0 for a fair coin and 1 if it flips always or never.
import ./chain { Chain }
import ./flips
import ./samples { Count, Samples }
import ./word { Width }

// A bias in parts per million, which is as exactly as a score is printed and compared.
pub type Score = Int where 0 <= it <= 1_000_000

pub type Avalanche {
  pub readonly width: Width,
  pub readonly sample_count: Count,
  flips: List<Int>,  // There's a row of output bits for each input bit.
} where flips.size == width * width

pub fn measure(mixer: Chain, samples: Samples) -> Avalanche {
  measure_first(samples.size, mixer, samples)
}

pub fn measure_first(count: Count, mixer: Chain, samples: Samples) -> Avalanche {
  var counts = List.filled(mixer.width * mixer.width, 0)
  flips.count(mixer, samples, 0, count, edit counts)
  Avalanche { width: mixer.width, sample_count: count, flips: counts }
}

// Goes on counting until it has seen `count` samples in all.
pub fn Avalanche.refine(edit self, count: Count, mixer: Chain, samples: Samples) {
  flips.count(mixer, samples, @sample_count, count, edit @flips[..])
  @sample_count = count
}

pub fn Avalanche.cell_bias(self, input: Int, output: Int) -> F64 {
  require 0 <= input < @width, 0 <= output < @width

  @bias_of(@flips[input * @width + output])
}

pub fn Avalanche.worst_cell_bias(self) -> F64 {
  var worst = 0.0
  for count in @flips { worst = max(worst, @bias_of(count)) }
  worst
}

fn Avalanche.bias_of(self, flip_count: Int) -> F64 {
  F64((flip_count - (@sample_count - flip_count)).abs()) / F64(@sample_count)
}

// Returns the root mean square of the cells' biases.
pub fn Avalanche.score(self) -> Score { to_score(@mean_square().sqrt()) }

pub fn to_score(bias: F64) -> Score {
  (bias * 1e6).round().to_int(0, 1_000_000) else panic("a bias is always from 0 to 1")
}

fn Avalanche.mean_square(self) -> F64 {
  var total = 0.0
  for count in @flips {
    bias = @bias_of(count)
    total += bias * bias
  }

  total / F64(@flips.size)
}

// Returns the mean square that a fair coin would get, from chance alone.
pub fn noise(sample_count: Count) -> F64 { 1.0 / F64(sample_count) }

// `excess` estimates the mean square that endless samples would give, so that measurements of
// different sizes can be compared. It's negative if the chain did better than a fair coin usually
// does. `error` is its standard error, as if the cells were independent.
pub data Estimate { excess: F64, error: F64 }

pub fn Avalanche.estimate(self) -> Estimate {
  chance = noise(@sample_count)

  // A cell whose true bias is b is expected to show b^2 + (1 - b^2) * chance. One sample makes
  // every chain look alike, so it's no evidence of any bias.
  excess = if @sample_count == 1 { 0.0 } else { (@mean_square() - chance) / (1.0 - chance) }
  variance = (2.0 * chance + 4.0 * max(excess, 0.0)) * chance / F64(@flips.size)
  Estimate { excess, error: variance.sqrt() }
}
