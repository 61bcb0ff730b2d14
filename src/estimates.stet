// The estimates that the search compares chains by. None of them is printed.
part proofs/estimates

import ./avalanche { Avalanche }
import ./chain { Chain }
import ./mean_squares { Squares, max_squares, noise, squared_leads, true_flips }
import ./model { Measurement }
import ./samples { Count, Samples }
import ./word { Width }

// `excess` leaves out what chance adds to a mean square, so that measurements of different sizes
// can be compared. `error` is its standard error, as if the cells were independent.
//
// No trial is made twice, so even on all of them a fair coin has some bias, which `excess` leaves
// out too. For the chain's own bias, see `Avalanche.overall_mean_square`.
pub data Estimate { excess: F64, error: F64 }

pub fn Estimate.of(mean_square: F64, sample_count: Count, width: Width) -> Estimate {
  chance = noise(sample_count)
  excess = mean_squares.excess(mean_square, sample_count)
  variance = (2.0 * chance + 4.0 * max(excess, 0.0)) * chance / F64(width * width)
  Estimate { excess, error: variance.sqrt() }
}

// Measures a chain on all of the samples. Two chains that are equally good get equal estimates.
pub fn in_full(mixer: Chain, source: Samples) -> Estimate {
  claim identical(result, true_estimate(mixer, source))

  counts = avalanche.measure(mixer, source)
  proof mean_squares.flips_are_true(counts.flips, Measurement { mixer, source, size: source.size })
  without_order(counts)
}

fn without_order(counts: Avalanche) -> Estimate {
  (width, size) = (counts.width, counts.sample_count)
  Estimate.of(mean_squares.without_order(counts.flips, size, width), size, width)
}

// The estimate that the model's counts come to, on all of a source's samples.
pub spec fn true_estimate(mixer: Chain, source: Samples) -> Estimate {
  opaque

  claim is_comparable(result, source.size, source.width)

  (width, size) = (source.width, source.size)
  flips = if mixer.width == width { true_flips(Measurement { mixer, source, size }) } else { [] }
  squares = Squares(min(squared_leads(flips, size), max_squares))
  proof squares_give_comparable_estimate(squares, size, width)
  Estimate.of(mean_squares.of_wide_sum(squares, size, width), size, width)
}
