// What a trial is, said as plainly as possible. The tuned code is proved against these definitions.
import ./chain { Chain, after }
import ./samples { Count, Samples }
import ./word { mask }

// The output bits that change when one bit of x is flipped.
pub spec fn change(mixer: Chain, x: u64, input: Int) -> u64 {
  if not (0 <= input < mixer.width) { return 0 }
  after(mixer.steps, mixer.width, x) ^ after(mixer.steps, mixer.width, x ^ (u64(1) << input))
}

// Says whether flipping an input bit of one of the samples flips an output bit.
pub spec fn flips(mixer: Chain, source: Samples, index: Int, input: Int, output: Int) -> Bool {
  has_bit(change(mixer, source.word_at(index), input), output)
}

// How often it does so in the samples from `start` to `end`.
pub spec fn flip_count(
  mixer: Chain,
  source: Samples,
  start: Int,
  end: Int,
  input: Int,
  output: Int,
) -> Int {
  opaque

  claim 0 <= result <= max(end - start, 0)

  range_list(start, end).count(index => flips(mixer, source, index, input, output))
}

// A chain, and the first `size` samples of a source.
pub spec data Measurement { mixer: Chain, source: Samples, size: Count }
  where mixer.width == source.width and size <= source.size

pub spec fn Measurement.flips(self, input: Int, output: Int) -> Int {
  claim 0 <= result <= @size

  flip_count(@mixer, @source, 0, @size, input, output)
}

// The square of the number of trials by which flips outnumber the others.
pub spec fn Measurement.square(self, input: Int, output: Int) -> Int {
  opaque

  claim 0 <= result <= @size * @size

  lead = 2 * @flips(input, output) - @size
  lead * lead
}

pub spec fn Measurement.squares_of(self, input: Int) -> Int {
  opaque

  claim 0 <= result <= @source.width * @size * @size

  range_list(0, @source.width).sum(output => @square(input, output))
}

// The sum of the squares for the input bits before `end`.
pub spec fn Measurement.squares_before(self, end: Int) -> Int {
  claim 0 <= result <= max(end, 0) * @source.width * @size * @size

  if end <= 0 { 0 } else { @squares_before(end - 1) + @squares_of(end - 1) }
}

// Says whether an input bit flips an output bit in every word, or in none.
pub spec fn is_certain(mixer: Chain, input: Int, output: Int) -> Bool {
  every x: u64 {
    if x <= mask(mixer.width) {
      has_bit(change(mixer, x, input), output) == has_bit(change(mixer, 0, input), output)
    }
  }
}

pub spec fn certain_outputs(mixer: Chain, input: Int) -> Int {
  range_list(0, mixer.width).count(output => is_certain(mixer, input, output))
}

pub proof fn one_more_sample(
  mixer: Chain,
  source: Samples,
  start: Int,
  end: Int,
  input: Int,
  output: Int,
) {
  require start <= end
  claim flip_count(mixer, source, start, end + 1, input, output)
    == flip_count(mixer, source, start, end, input, output)
      + Int(flips(mixer, source, end, input, output))
}

pub proof fn nothing_flips(measured: Measurement, input: Int, output: Int) {
  require input < 0
  claim measured.flips(input, output) == 0
}

// A certain cell has the largest square that there is, on any samples.
pub proof fn certain_cells_have_squares(measured: Measurement, start: Int, end: Int) {
  spec certain = range_list(start, end).sum(input => certain_outputs(measured.mixer, input))

  require 0 <= start <= end

  claim certain * measured.size * measured.size
    <= measured.squares_before(end) - measured.squares_before(start)

  if end == start { return }
  certain_cells_have_squares(measured, start, end - 1)
  certain_outputs_have_squares(measured, end - 1, measured.source.width)
  unfold measured.squares_of(end - 1)
  prove certain
    == range_list(start, end - 1).sum(input => certain_outputs(measured.mixer, input))
      + certain_outputs(measured.mixer, end - 1)
}

proof fn certain_outputs_have_squares(measured: Measurement, input: Int, end: Int) {
  spec certain = range_list(0, end).count(output => is_certain(measured.mixer, input, output))

  require end >= 0

  claim certain * measured.size * measured.size
    <= range_list(0, end).sum(output => measured.square(input, output))

  if end == 0 { return }
  certain_outputs_have_squares(measured, input, end - 1)
  if is_certain(measured.mixer, input, end - 1) {
    certain_cell_is_all_or_none(measured.mixer, measured.source, measured.size, input, end - 1)
  }
}

proof fn certain_cell_is_all_or_none(
  mixer: Chain,
  source: Samples,
  end: Int,
  input: Int,
  output: Int,
) {
  require end >= 0, mixer.width == source.width, is_certain(mixer, input, output)
  claim flip_count(mixer, source, 0, end, input, output)
    == if has_bit(change(mixer, 0, input), output) { end } else { 0 }

  if end == 0 { return }
  certain_cell_is_all_or_none(mixer, source, end - 1, input, output)
}
