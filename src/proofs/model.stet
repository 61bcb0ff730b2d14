// Facts about the model's counts and squares.
part of model

pub proof fn one_more_sample(
  mixer: Chain,
  source: Samples,
  start: Int,
  end: Int,
  input: Int,
  output: Int,
) {
  require start <= end
  claim flip_count(mixer, source, start, end + 1, input, output)
    == flip_count(mixer, source, start, end, input, output)
      + Int(flips(mixer, source, end, input, output))
}

pub proof fn nothing_flips(measured: Measurement, input: Int, output: Int) {
  require input < 0
  claim measured.flips(input, output) == 0
}

// A certain cell has the largest square that there is, on any samples.
pub proof fn certain_cells_have_squares(measured: Measurement, start: Int, end: Int) {
  spec certain = range_list(start, end).sum(input => certain_outputs(measured.mixer, input))

  require 0 <= start <= end

  claim certain * measured.size * measured.size
    <= measured.squares_before(end) - measured.squares_before(start)

  if end == start { return }
  certain_cells_have_squares(measured, start, end - 1)
  certain_outputs_have_squares(measured, end - 1, measured.source.width)
  unfold measured.squares_of(end - 1)
  prove certain
    == range_list(start, end - 1).sum(input => certain_outputs(measured.mixer, input))
      + certain_outputs(measured.mixer, end - 1)
}

proof fn certain_outputs_have_squares(measured: Measurement, input: Int, end: Int) {
  spec certain = range_list(0, end).count(output => is_certain(measured.mixer, input, output))

  require end >= 0

  claim certain * measured.size * measured.size
    <= range_list(0, end).sum(output => measured.square(input, output))

  if end == 0 { return }
  certain_outputs_have_squares(measured, input, end - 1)
  if is_certain(measured.mixer, input, end - 1) {
    certain_cell_is_all_or_none(measured.mixer, measured.source, measured.size, input, end - 1)
  }
}

proof fn certain_cell_is_all_or_none(
  mixer: Chain,
  source: Samples,
  end: Int,
  input: Int,
  output: Int,
) {
  require end >= 0, mixer.width == source.width, is_certain(mixer, input, output)
  claim flip_count(mixer, source, 0, end, input, output)
    == if has_bit(change(mixer, 0, input), output) { end } else { 0 }

  if end == 0 { return }
  certain_cell_is_all_or_none(mixer, source, end - 1, input, output)
}
