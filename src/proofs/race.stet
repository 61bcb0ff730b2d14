// Why a chain that's behind on some of its cells is behind on all of them.
part of race

// The excess grows faster than its error, by much more than rounding can take away.
proof fn more_bias_stays_behind(stage: Stage, less: F64, more: F64) {
  require 0.0 <= less, less + 1e-10 <= more, more <= 1.01
  claim if stage.is_behind(less) { stage.is_behind(more) }

  if stage.size == 1 { return }
  chance = mean_squares.noise(stage.size)
  cells = F64(stage.width * stage.width)
  prove 0.001 <= chance <= 0.5 and 9.0 <= cells <= 4096.0
  excess_grows(less, more, chance)
  lower_bound_grows(excess_of(less, chance), excess_of(more, chance), chance, cells)
}

spec fn excess_of(mean_square: F64, chance: F64) -> F64 { (mean_square - chance) / (1.0 - chance) }

spec fn variance_of(excess: F64, chance: F64, cells: F64) -> F64 {
  (2.0 * chance + 4.0 * max(excess, 0.0)) * chance / cells
}

proof fn excess_grows(a: F64, b: F64, chance: F64) {
  require 0.0 <= a, a + 1e-10 <= b, b <= 1.01, 0.001 <= chance <= 0.5
  claim excess_of(a, chance) + 0.9e-10 <= excess_of(b, chance)
  claim -1.1 <= excess_of(a, chance) <= 1.1, -1.1 <= excess_of(b, chance) <= 1.1
}

proof fn lower_bound_grows(a: F64, b: F64, chance: F64, cells: F64) {
  require -1.1 <= a <= 1.1, -1.1 <= b <= 1.1, a + 0.9e-10 <= b
  require 0.001 <= chance <= 0.5, 9.0 <= cells <= 4096.0
  claim a - margin * variance_of(a, chance, cells).sqrt()
    <= b - margin * variance_of(b, chance, cells).sqrt()

  (u, v) = (variance_of(a, chance, cells), variance_of(b, chance, cells))
  root_grows_slowly(u, v, chance / cells, b - a)
}

proof fn root_grows_slowly(u: F64, v: F64, scale: F64, step: F64) {
  require 1e-7 <= scale <= 0.06, 0.8e-10 <= step <= 2.3, 0.0 <= u <= 1.0, 0.0 <= v <= 1.0
  require 17.0 * scale * scale <= u <= 6.0 * scale, v - u <= 4.01 * scale * step
  claim v.sqrt() - u.sqrt() <= 1.5 * step

  (s, t) = (u.sqrt(), v.sqrt())
  prove s >= 4.0 * scale

  // This is (t - s)(t + s), and t + s is too large for t - s to keep up with the step.
  prove t * t - s * s <= 4.1 * scale * step
}

spec fn Stage.is_of(self, measured: Measurement) -> Bool {
  @width == measured.source.width and @size == measured.size
}

// Says whether a chain is behind every bar that this mean square is behind.
spec fn is_bound(part: F64, measured: Measurement) -> Bool {
  (size, width) = (measured.size, measured.source.width)
  every bar: F64 {
    if is_behind(Estimate.of(part, size, width), bar) {
      is_behind(Estimate.of(mean_squares.true_mean_square(measured), size, width), bar)
    }
  }
}

// Squares can only be added up as integers if they're exact. Otherwise all that's known is 0.
proof fn fewer_squares_are_a_bound(measured: Measurement, squares: Int) {
  spec (size, width) = (measured.size, measured.source.width)

  require size <= first_stage,
    0 <= squares <= measured.squares_before(width),
    mean_squares.needs_no_rounding(size) or squares == 0

  spec part = mean_squares.of_sum(squares, size, width)
  spec whole = mean_squares.true_mean_square(measured)
  claim is_bound(part, measured)
  claim if squares == 0 { identical(part, 0.0) }
  claim if mean_squares.needs_no_rounding(size) and squares == measured.squares_before(width) {
    identical(part, whole)
  }

  unfold mean_squares.true_mean_square(measured)
  prove every bar: F64 {
    if is_behind(Estimate.of(part, size, width), bar) {
      is_behind(Estimate.of(whole, size, width), bar)
    }
  } by {
    stage = Stage { width, size, bar }
    if mean_squares.needs_no_rounding(size) {
      more_squares_stay_behind(stage, squares, measured.squares_before(width))
    } else {
      mean_squares.small_sample_has_clear_bias(measured)
      if whole >= 1e-10 { more_bias_stays_behind(stage, 0.0, whole) }
    }
  }
}

proof fn cells_have_squares(measured: Measurement, cells: Int, end: Int) {
  spec certain =
    range_list(max(end - 8, 0), end).sum(input => model.certain_outputs(measured.mixer, input))

  require end >= 1, 0 <= cells <= certain

  claim 0
    <= cells * measured.size * measured.size
    <= measured.squares_before(end) - measured.squares_before(end - 8)

  model.certain_cells_have_squares(measured, max(end - 8, 0), end)
  prove cells * (measured.size * measured.size) <= certain * (measured.size * measured.size)
}

proof fn squares_grow(measured: Measurement, group: Int) {
  claim tally.squares_before(group, measured) <= tally.squares_before(group + 1, measured)
}

proof fn bound_drops_chain(measured: Measurement, bar: F64, part: F64) {
  spec (size, width) = (measured.size, measured.source.width)
  claim if is_bound(part, measured) and is_behind(Estimate.of(part, size, width), bar) {
    identical(plain_outcome(measured.mixer, measured.source, bar, size), Outcome {
      winner: none,
      samples_used: size,
    })
  }
}
