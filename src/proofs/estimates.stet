// Why an estimate on all of the samples can be compared with another.
part of estimates

// An excess is a number, and all those that aren't above 0 have the same error.
pub spec fn is_comparable(estimate: Estimate, size: Count, width: Width) -> Bool {
  chance = noise(size)
  estimate.excess < F64.infinity()
    and estimate.error >= 0.0
    and if estimate.excess <= 0.0 {
      estimate.error == (2.0 * chance * chance / F64(width * width)).sqrt()
    } else {
      true
    }
}

proof fn squares_give_comparable_estimate(squares: Squares, size: Count, width: Width) {
  spec mean_square = mean_squares.of_wide_sum(squares, size, width)
  claim is_comparable(Estimate.of(mean_square, size, width), size, width)

  mean_gives_comparable_estimate(mean_square, size, width)
}

proof fn mean_gives_comparable_estimate(mean_square: F64, size: Count, width: Width) {
  require 0.0 <= mean_square <= 1e40
  claim is_comparable(Estimate.of(mean_square, size, width), size, width)

  chance = noise(size)
  prove 1e-20 <= chance <= 1.0
  prove if size > 1 { chance <= 0.51 }
  excess = Estimate.of(mean_square, size, width).excess
  prove -2.0 <= excess <= 1e41
  prove if excess <= 0.0 { 2.0 * chance + 4.0 * max(excess, 0.0) == 2.0 * chance }
}
