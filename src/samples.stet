// The inputs that chains are scored on.
//
// A trial compares a chain's outputs for two words that differ in one bit, and a sample is a word
// that's tried against all of its neighbors. Two samples that were neighbors would share a trial,
// which happens often in a narrow word. So only words with an even number of ones are used. Every
// possible trial has exactly one of those, so none is favored and none is made twice. The seed
// shuffles these words, and the search gets the first half while the final scores get the second.
import random
import ./chain { Chain, Step }
import ./word { mask }

// A narrower word has too few trials to shuffle and divide.
pub type SampledWidth = Int where 3 <= it <= 64
pub type Count = Int where it >= 1

// How many samples are wanted if the user doesn't say.
pub const usual_count = 4_194_304

pub type Half = search | final

pub type Samples {
  pub readonly width: SampledWidth,
  pub readonly size: Count,
  pub readonly half: Half,
  pub readonly shuffle: Chain,
} where shuffle.width == width - 1 and size <= half_size(width)

pub fn half_size(width: SampledWidth) -> Int { 1 << (width - 2) }

// Returns as many samples as are wanted, or all of the search's half if it's smaller than that.
pub fn for_search(width: SampledWidth, wanted: Count, seed: u64) -> Samples {
  claim result.half == :search and result.width == width
  claim result.size == min(wanted, 1 << (width - 2))

  var rng = random.new(seed), steps = List<Step>()
  for _ in 0..4 {
    steps.push(:multiply((rng.next() & mask(width - 1)) | 1))
    steps.push(:xor_right((width - 1) / 2))
  }

  size = min(wanted, half_size(width))
  Samples { width, size, half: :search, shuffle: Chain { width: width - 1, steps } }
}

// Returns the same number of samples from the half that the search doesn't get.
pub fn Samples.held_out(self) -> Samples {
  claim result.half == :final and result.size == @size

  Samples { ..self, half: :final }
}

// Returns the number that's shuffled to make the first sample. The others follow it.
pub fn Samples.first_position(self) -> Int {
  match @half {
    :search => 0
    :final => half_size(@width)
  }
}

// Turns each number that's one bit narrower than the word into its own word with an even number of
// ones.
const make_even: Step = :xor_left(1)

pub fn Samples.word(self, index: Int) -> u64 {
  require 0 <= index < @size
  claim result == @word_at(index)

  make_even.apply(@width, @shuffle.apply(u64(@first_position() + index)))
}

// The same word, for claims about many samples.
pub spec fn Samples.word_at(self, index: Int) -> u64 {
  claim result <= mask(@width)

  if not (0 <= index < @size) { return 0 }
  make_even.apply(@width, chain.after(@shuffle.steps, @width - 1, u64(@first_position() + index)))
}

// Says whether flipping a bit of x and flipping a bit of y compare the same two words.
spec fn is_same_trial(x: u64, x_bit: Bit, y: u64, y_bit: Bit) -> Bool {
  x_flipped = x ^ (u64(1) << x_bit)
  y_flipped = y ^ (u64(1) << y_bit)
  (x == y and x_flipped == y_flipped) or (x == y_flipped and x_flipped == y)
}

type Bit = Int where 0 <= it < 64

pub proof fn no_final_trial_is_a_search_trial(used: Samples, i: Int, j: Int, a: Bit, b: Bit) {
  require used.half == :search, 0 <= i < used.size, 0 <= j < used.size
  claim not is_same_trial(used.word(i), a, used.held_out().word(j), b)

  first = u64(i)
  second = u64(half_size(used.width) + j)
  both_halves_fit(used.width)
  chain.different_words_stay_different(used.shuffle, first, second)
  even_words_are_apart(used.shuffle.apply(first), used.shuffle.apply(second), used.width, b)
}

// Nor is a trial repeated within one half, which the estimates of chance rely on.
pub proof fn no_trial_is_made_twice(used: Samples, i: Int, j: Int, a: Bit, b: Bit) {
  require 0 <= i < j < used.size
  claim not is_same_trial(used.word(i), a, used.word(j), b)

  first = u64(used.first_position() + i)
  second = u64(used.first_position() + j)
  both_halves_fit(used.width)
  chain.different_words_stay_different(used.shuffle, first, second)
  even_words_are_apart(used.shuffle.apply(first), used.shuffle.apply(second), used.width, b)
}

pub proof fn both_halves_fit(width: SampledWidth) {
  claim 2 * half_size(width) == mask(width - 1) + 1
}

proof fn even_words_are_apart(x: u64, y: u64, width: SampledWidth, bit: Bit) {
  require x != y, x <= mask(width - 1), y <= mask(width - 1)
  claim make_even.apply(width, x) != make_even.apply(width, y)
  claim make_even.apply(width, x) != make_even.apply(width, y) ^ (u64(1) << bit)

  make_even_loses_no_bit(x, width)
  make_even_loses_no_bit(y, width)

  // Both words have an even number of ones, so they can't differ in just one bit.
  prove x ^ (x <<% 1) != (y ^ (y <<% 1)) ^ (u64(1) << bit)
}

pub proof fn make_even_loses_no_bit(x: u64, width: SampledWidth) {
  require x <= mask(width - 1)
  claim x < 1 << 63
  claim make_even.apply(width, x) == x ^ (x <<% 1)
}
