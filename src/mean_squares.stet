// Turns counts of flips into the mean square of the cells' biases, which every score and estimate
// comes from. A sum of floats depends on its order, so the squares are added up in three ways:
//
// - `in_floats` takes the cells in order. The report's figures come from it.
// - `of_bench` gives the same to the last bit, and races use it for speed. Where no float would be
//   rounded, it adds integers in vector code. Only then can a race stop after some of the cells.
// - `without_order` adds wide integers on any number of samples, so equally good chains get the
//   same figure. It's for choosing winners on all of the samples, where a tie has to be a tie. Its
//   last bits may differ from those of the other two.
part proofs/mean_squares

import ./flips { Bench }
import ./model { Measurement }
import ./samples { Count }
import ./tally
import ./word { Width }

pub fn cell_bias(flip_count: Int, sample_count: Count) -> F64 {
  F64((flip_count - (sample_count - flip_count)).abs()) / F64(sample_count)
}

pub fn in_floats(flips: [Int], sample_count: Count) -> F64 {
  claim identical(result, summed_squares(flips, sample_count) / F64(flips.size))

  var total = 0.0
  for at, count in flips {
    invariant identical(total, summed_squares(flips[..at], sample_count))

    bias = cell_bias(count, sample_count)
    total += bias * bias
  }

  total / F64(flips.size)
}

spec fn summed_squares(flips: [Int], sample_count: Count) -> F64 {
  count = flips.last() else return 0.0
  bias = F64(min((2 * count - sample_count).abs(), Int.max_value())) / F64(sample_count)
  summed_squares(flips[..flips.size - 1], sample_count) + bias * bias
}

// The mean square that the model's counts come to.
pub spec fn true_mean_square(measured: Measurement) -> F64 {
  opaque

  (width, size) = (measured.source.width, measured.size)
  if needs_no_rounding(size) {
    return F64(measured.squares_before(width)) / F64(size * size) / F64(width * width)
  }

  summed_squares(true_flips(measured), size) / F64(width * width)
}

pub spec fn true_flips(measured: Measurement) -> List<Int> {
  width = measured.source.width
  range_list(0, width * width).map(at => measured.flips(at / width, at % width))
}

// Says whether no square of a bias is rounded on this many samples, and no sum of them. They can
// then be added up as integers, in any order, and give the same mean square.
pub fn needs_no_rounding(sample_count: Count) -> Bool {
  sample_count.is_power_of_two() and sample_count <= tally.max_squared_samples
}

pub fn of_bench(bench: Bench) -> F64 {
  proved require bench.is_right() and 1 <= bench.counted <= bench.source.size
  spec measured = Measurement { mixer: bench.mixer, source: bench.source, size: bench.counted }
  claim identical(result, true_mean_square(measured))

  (width, sample_count) = (bench.source.width, Count(bench.counted))
  if not needs_no_rounding(sample_count) {
    counts = bench.counts.by_input()
    proof flips_are_true(counts, measured)
    return in_floats(counts, sample_count)
  }

  var squares = 0
  for group in 0..tally.group_count(width) {
    invariant squares == tally.squares_before(group, measured)

    squares += bench.counts.squares(group, sample_count, proof_only(measured))
  }

  of_sum(squares, sample_count, width)
}

// Turns a sum of `Tally.squares` into a mean square.
pub fn of_sum(squares: Int, sample_count: Count, width: Width) -> F64 {
  F64(squares) / F64(sample_count * sample_count) / F64(width * width)
}

// This has room for 2^56 samples of the widest word, which would take years to count.
pub const max_squares: i128 = (1 << 126) - 1

pub type Squares = i128 where 0 <= it <= max_squares

pub fn without_order(flips: [Int], sample_count: Count, width: Width) -> F64 {
  spec total = squared_leads(flips, sample_count)
  claim total <= max_squares and identical(result, of_wide_sum(Squares(total), sample_count, width))

  var squares: Squares = 0
  for at, count in flips {
    invariant squares == squared_leads(flips[..at], sample_count)

    lead = 2 * i128(count) - sample_count
    squares += lead * lead
  }

  of_wide_sum(squares, sample_count, width)
}

pub spec fn squared_leads(flips: [Int], sample_count: Count) -> Int {
  claim result >= 0

  flips.sum(count => (2 * count - sample_count) * (2 * count - sample_count))
}

pub fn of_wide_sum(squares: Squares, sample_count: Count, width: Width) -> F64 {
  to_float(squares) / (F64(sample_count) * F64(sample_count)) / F64(width * width)
}

// This converts 63 bits at a time, since the prover only knows the range of an Int's float.
fn to_float(squares: Squares) -> F64 {
  F64(Int(squares / (1 << 63))) * 9_223_372_036_854_775_808.0 + F64(Int(squares % (1 << 63)))
}

// Returns the mean square that a fair coin would get, from chance alone.
pub fn noise(sample_count: Count) -> F64 { 1.0 / F64(sample_count) }

// Estimates how far a chain's mean square is above a fair coin's, whatever the number of samples.
// It's negative if the chain did better than a fair coin usually does.
pub fn excess(mean_square: F64, sample_count: Count) -> F64 {
  chance = noise(sample_count)

  // A cell with an excess of e is expected to show e + (1 - e) * chance. One sample makes every
  // chain look alike, so it's no evidence of any bias.
  if sample_count == 1 { 0.0 } else { (mean_square - chance) / (1.0 - chance) }
}
