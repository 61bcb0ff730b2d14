// What a trial is, said as plainly as possible. The tuned code is proved against these definitions.
import ./chain { Chain, after }
import ./word { mask }

// The output bits that change when one bit of x is flipped.
pub spec fn change(mixer: Chain, x: u64, input: Int) -> u64 {
  if not (0 <= input < mixer.width) { return 0 }
  after(mixer.steps, mixer.width, x) ^ after(mixer.steps, mixer.width, x ^ (u64(1) << input))
}

// Says whether an input bit flips an output bit in every word, or in none.
pub spec fn is_certain(mixer: Chain, input: Int, output: Int) -> Bool {
  every x: u64 {
    if x <= mask(mixer.width) {
      has_bit(change(mixer, x, input), output) == has_bit(change(mixer, 0, input), output)
    }
  }
}

pub spec fn certain_outputs(mixer: Chain, input: Int) -> Int {
  range_list(0, mixer.width).count(output => is_certain(mixer, input, output))
}
