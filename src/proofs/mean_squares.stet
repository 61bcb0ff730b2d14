// Why a stage's mean square is the model's, and is never just above 0.
part of mean_squares

pub spec fn are_flips_of(flips: [Int], measured: Measurement) -> Bool {
  width = measured.source.width
  flips.size == width * width and every input in 0..width {
    every output in 0..width {
      flips[input * width + output] == measured.flips(input, output)
    }
  }
}

pub proof fn flips_are_true(flips: [Int], measured: Measurement) {
  require are_flips_of(flips, measured)
  claim flips == true_flips(measured)
}

// On a few samples, a mean square is either 0 or well above any rounding error.
pub proof fn small_sample_has_clear_bias(measured: Measurement) {
  spec whole = true_mean_square(measured)

  require measured.size <= 512, not needs_no_rounding(measured.size)

  claim identical(whole, 0.0) or 1e-10 <= whole <= 1.01

  width = measured.source.width
  squares_are_clear(true_flips(measured), measured.size)
  mean_is_clear(summed_squares(true_flips(measured), measured.size), width * width)
}

proof fn mean_is_clear(total: F64, cells: Int) {
  require 1 <= cells <= 4096,
    identical(total, 0.0) or (1e-6 <= total <= 5000.0 and total <= 1.001 * F64(cells))
  claim identical(total / F64(cells), 0.0) or 1e-10 <= total / F64(cells) <= 1.01
}

proof fn squares_are_clear(flips: [Int], size: Count) {
  spec total = summed_squares(flips, size)

  require size <= 512, flips.size <= 4096, every count in flips { 0 <= count <= size }

  claim identical(total, 0.0) or (1e-6 <= total <= 5000.0 and total <= 1.001 * F64(flips.size))

  count = flips.last() else return
  others = flips[..flips.size - 1]
  squares_are_clear(others, size)
  square_is_clear(summed_squares(others, size), others.size, (2 * count - size).abs(), size)
}

proof fn square_is_clear(total: F64, cells: Int, lead: Int, size: Count) {
  require size <= 512, 0 <= lead <= size, 0 <= cells < 4096
  require identical(total, 0.0) or (1e-6 <= total <= 5000.0 and total <= 1.001 * F64(cells))

  spec bias = F64(lead) / F64(size)
  spec next = total + bias * bias
  claim identical(next, 0.0) or (1e-6 <= next <= 5000.0 and next <= 1.001 * F64(cells + 1))
}
