// What a trial is, said as plainly as possible. The tuned code is proved against these definitions.
import ./chain { Chain, after }
import ./samples { Samples }
import ./word { mask }

// The output bits that change when one bit of x is flipped.
pub spec fn change(mixer: Chain, x: u64, input: Int) -> u64 {
  if not (0 <= input < mixer.width) { return 0 }
  after(mixer.steps, mixer.width, x) ^ after(mixer.steps, mixer.width, x ^ (u64(1) << input))
}

// Says whether flipping an input bit of one of the samples flips an output bit.
pub spec fn flips(mixer: Chain, source: Samples, index: Int, input: Int, output: Int) -> Bool {
  has_bit(change(mixer, source.word_at(index), input), output)
}

// How often it does so in the samples from `start` to `end`.
pub spec fn flip_count(
  mixer: Chain,
  source: Samples,
  start: Int,
  end: Int,
  input: Int,
  output: Int,
) -> Int {
  opaque

  claim 0 <= result <= max(end - start, 0)

  range_list(start, end).count(index => flips(mixer, source, index, input, output))
}

// Says whether an input bit flips an output bit in every word, or in none.
pub spec fn is_certain(mixer: Chain, input: Int, output: Int) -> Bool {
  every x: u64 {
    if x <= mask(mixer.width) {
      has_bit(change(mixer, x, input), output) == has_bit(change(mixer, 0, input), output)
    }
  }
}

pub spec fn certain_outputs(mixer: Chain, input: Int) -> Int {
  range_list(0, mixer.width).count(output => is_certain(mixer, input, output))
}

pub proof fn one_more_sample(
  mixer: Chain,
  source: Samples,
  start: Int,
  end: Int,
  input: Int,
  output: Int,
) {
  require start <= end
  claim flip_count(mixer, source, start, end + 1, input, output)
    == flip_count(mixer, source, start, end, input, output)
      + Int(flips(mixer, source, end, input, output))
}

pub proof fn counts_join(
  mixer: Chain,
  source: Samples,
  start: Int,
  middle: Int,
  end: Int,
  input: Int,
  output: Int,
) {
  require start <= middle <= end
  claim flip_count(mixer, source, start, end, input, output)
    == flip_count(mixer, source, start, middle, input, output)
      + flip_count(mixer, source, middle, end, input, output)
}
