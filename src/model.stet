// What a trial is, said as plainly as possible. The tuned code is proved against these definitions.
part proofs/model

import ./chain { Chain, after }
import ./samples { Count, Samples }
import ./word { mask }

// The output bits that change when one bit of x is flipped.
pub spec fn change(mixer: Chain, x: u64, input: Int) -> u64 {
  if not (0 <= input < mixer.width) { return 0 }
  after(mixer.steps, mixer.width, x) ^ after(mixer.steps, mixer.width, x ^ (u64(1) << input))
}

// Says whether flipping an input bit of one of the samples flips an output bit.
pub spec fn flips(mixer: Chain, source: Samples, index: Int, input: Int, output: Int) -> Bool {
  has_bit(change(mixer, source.word_at(index), input), output)
}

// How often it does so in the samples from `start` to `end`.
pub spec fn flip_count(
  mixer: Chain,
  source: Samples,
  start: Int,
  end: Int,
  input: Int,
  output: Int,
) -> Int {
  opaque

  claim 0 <= result <= max(end - start, 0)

  range_list(start, end).count(index => flips(mixer, source, index, input, output))
}

// A chain, and the first `size` samples of a source.
pub spec data Measurement { mixer: Chain, source: Samples, size: Count }
  where mixer.width == source.width and size <= source.size

pub spec fn Measurement.flips(self, input: Int, output: Int) -> Int {
  claim 0 <= result <= @size

  flip_count(@mixer, @source, 0, @size, input, output)
}

// The square of the number of trials by which flips outnumber the others.
pub spec fn Measurement.square(self, input: Int, output: Int) -> Int {
  opaque

  claim 0 <= result <= @size * @size

  lead = 2 * @flips(input, output) - @size
  lead * lead
}

pub spec fn Measurement.squares_of(self, input: Int) -> Int {
  opaque

  claim 0 <= result <= @source.width * @size * @size

  range_list(0, @source.width).sum(output => @square(input, output))
}

// The sum of the squares for the input bits before `end`.
pub spec fn Measurement.squares_before(self, end: Int) -> Int {
  claim 0 <= result <= max(end, 0) * @source.width * @size * @size

  if end <= 0 { 0 } else { @squares_before(end - 1) + @squares_of(end - 1) }
}

// Says whether an input bit flips an output bit in every word, or in none.
pub spec fn is_certain(mixer: Chain, input: Int, output: Int) -> Bool {
  every x: u64 {
    if x <= mask(mixer.width) {
      has_bit(change(mixer, x, input), output) == has_bit(change(mixer, 0, input), output)
    }
  }
}

pub spec fn certain_outputs(mixer: Chain, input: Int) -> Int {
  range_list(0, mixer.width).count(output => is_certain(mixer, input, output))
}
