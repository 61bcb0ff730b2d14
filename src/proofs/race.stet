// Why a chain that's behind on some of its cells is behind on all of them.
part of race

// The excess grows faster than its error, by much more than rounding can take away.
proof fn more_bias_stays_behind(stage: Stage, less: F64, more: F64) {
  require 0.0 <= less, less + 1e-10 <= more, more <= 1.01
  claim if stage.is_behind(less) { stage.is_behind(more) }

  if stage.size == 1 { return }
  chance = avalanche.noise(stage.size)
  cells = F64(stage.width * stage.width)
  prove 0.001 <= chance <= 0.5 and 9.0 <= cells <= 4096.0
  excess_grows(less, more, chance)
  lower_bound_grows(excess_of(less, chance), excess_of(more, chance), chance, cells)
}

spec fn excess_of(mean_square: F64, chance: F64) -> F64 { (mean_square - chance) / (1.0 - chance) }

spec fn variance_of(excess: F64, chance: F64, cells: F64) -> F64 {
  (2.0 * chance + 4.0 * max(excess, 0.0)) * chance / cells
}

proof fn excess_grows(a: F64, b: F64, chance: F64) {
  require 0.0 <= a, a + 1e-10 <= b, b <= 1.01, 0.001 <= chance <= 0.5
  claim excess_of(a, chance) + 0.9e-10 <= excess_of(b, chance)
  claim -1.1 <= excess_of(a, chance) <= 1.1, -1.1 <= excess_of(b, chance) <= 1.1
}

proof fn lower_bound_grows(a: F64, b: F64, chance: F64, cells: F64) {
  require -1.1 <= a <= 1.1, -1.1 <= b <= 1.1, a + 0.9e-10 <= b
  require 0.001 <= chance <= 0.5, 9.0 <= cells <= 4096.0
  claim a - margin * variance_of(a, chance, cells).sqrt()
    <= b - margin * variance_of(b, chance, cells).sqrt()

  variance_grows_slowly(a, b, chance, cells)
  (u, v) = (variance_of(a, chance, cells), variance_of(b, chance, cells))
  root_grows_slowly(u, v, chance / cells, b - a)
  prove 0.0 <= u.sqrt() <= 1.01 and 0.0 <= v.sqrt() <= 1.01
}

proof fn variance_grows_slowly(a: F64, b: F64, chance: F64, cells: F64) {
  require -1.1 <= a <= 1.1, -1.1 <= b <= 1.1, a + 0.9e-10 <= b
  require 0.001 <= chance <= 0.5, 9.0 <= cells <= 4096.0

  spec u = variance_of(a, chance, cells)
  spec v = variance_of(b, chance, cells)
  spec scale = chance / cells
  claim 0.0 <= u <= 1.0, 0.0 <= v <= 1.0, 1e-7 <= scale <= 0.06
  claim 17.0 * scale * scale <= u <= 6.0 * scale
  claim v - u <= 4.01 * scale * (b - a)
}

proof fn root_grows_slowly(u: F64, v: F64, scale: F64, step: F64) {
  require 1e-7 <= scale <= 0.06, 0.8e-10 <= step <= 2.3, 0.0 <= u <= 1.0, 0.0 <= v <= 1.0
  require 17.0 * scale * scale <= u <= 6.0 * scale, v - u <= 4.01 * scale * step
  claim v.sqrt() - u.sqrt() <= 1.5 * step

  (s, t) = (u.sqrt(), v.sqrt())
  prove s >= 4.0 * scale
  prove t * t - s * s <= 4.1 * scale * step
  squares_grow_fast(s, t, scale, step)
}

proof fn squares_grow_fast(s: F64, t: F64, scale: F64, step: F64) {
  require 1e-7 <= scale <= 0.06, 0.8e-10 <= step <= 2.3, 0.0 <= s <= 1.01, 0.0 <= t <= 1.01
  require s >= 4.0 * scale, t * t - s * s <= 4.1 * scale * step
  claim t - s <= 1.5 * step

  if t - s > 1.5 * step {
    prove (t - s) * (t + s) >= 1.4 * step * (t + s)
    prove t * t - s * s >= 1.3 * step * (t + s)
    prove 1.3 * step * (t + s) >= 5.0 * scale * step
  }
}

proof fn one_square_raises_mean(fewer: Int, more: Int, size: Count, width: Width) {
  require size <= first_stage, 0 <= fewer < more <= size * size * width * width

  spec low = avalanche.mean_of_squares(fewer, size, width)
  spec high = avalanche.mean_of_squares(more, size, width)
  claim 0.0 <= low, low + 1e-10 <= high, high <= 1.01
}
