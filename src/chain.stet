// Chains of reversible steps, and their inverses.
part proofs/chain

import ./word { Odd, Width, mask, product }

// How many bits a step shifts or rotates by.
pub type Distance = Int where 1 <= it <= 63

pub type Step =
  | xor_right(Distance)      // x ^= x >> n
  | xor_left(Distance)       // x ^= x << n
  | add_left(Distance)       // x += x << n
  | subtract_left(Distance)  // x -= x << n
  | rotate_left(Distance)
  | multiply(Odd)

pub data Chain { width: Width, steps: List<Step> } where every step in steps { step.fits(width) }

pub fn Step.fits(self, width: Width) -> Bool {
  match self {
    :xor_right(n) | :xor_left(n) | :add_left(n) | :subtract_left(n) | :rotate_left(n) => n < width
    :multiply(factor) => factor <= mask(width)
  }
}

pub fn Step.apply(self, width: Width, x: u64) -> u64 {
  require @fits(width)

  match self {
    :xor_right(n) => x ^ (x >> n)
    :xor_left(n) => (x ^ (x <<% n)) & mask(width)
    :add_left(n) => (x +% (x <<% n)) & mask(width)
    :subtract_left(n) => (x -% (x <<% n)) & mask(width)
    :rotate_left(n) => ((x <<% n) & mask(width)) | (x >> (width - n))
    :multiply(factor) => product(x, factor, width)
  }
}

pub fn Chain.apply(self, x: u64) -> u64 {
  claim result == after(@steps, @width, x)

  var mixed = x
  for step in @steps { mixed = step.apply(@width, mixed) }

  mixed
}

// The word that some steps turn x into.
pub spec fn after(steps: [Step], width: Width, x: u64) -> u64 {
  claim if x <= mask(width) { result <= mask(width) }

  last = steps.last() else return x
  before = after(steps[..steps.size - 1], width, x)
  if not last.fits(width) { return before }
  proof step_stays_in_word(last, width, before)
  last.apply(width, before)
}

pub proof fn inverse_restores_every_word(mixer: Chain, x: u64) {
  require x <= mask(mixer.width)
  claim mixer.apply(x) <= mask(mixer.width)
  claim mixer.inverse().apply(mixer.apply(x)) == x
}

pub proof fn different_words_stay_different(mixer: Chain, x: u64, y: u64) {
  require x != y, x <= mask(mixer.width), y <= mask(mixer.width)
  claim mixer.apply(x) != mixer.apply(y)

  steps_keep_words_apart(mixer.steps, mixer.width, x, y)
}

pub fn Chain.inverse(self) -> Chain {
  claim result.width == @width
  claim every x: u64 {
    if x <= mask(@width) { after(result.steps, @width, after(@steps, @width, x)) == x }
  }

  var steps = List<Step>()
  for at, step in @steps {
    // The steps that are gathered so far undo those that the loop has passed.
    invariant every x: u64 {
      if x <= mask(@width) { after(steps, @width, after(@steps[..at], @width, x)) == x }
    }

    first = step.inverse(@width)
    proof inverse_grows(@steps[..at + 1], first, steps, @width)
    steps = first + steps
  }

  Chain { width: @width, steps }
}

// A shift is undone by shifts alone, so a chain without multiplications has an inverse without any.
fn Step.inverse(self, width: Width) -> List<Step> {
  require @fits(width)
  claim every step in result { step.fits(width) }
  claim every x: u64 {
    if x <= mask(width) { after(result, width, @apply(width, x)) == x }
  }

  first = @opposite(width)
  rest = if @residue(width) is some(left) { left.inverse(width) } else { List<Step>() }
  prove every x: u64 {
    if x <= mask(width) { after([first] + rest, width, @apply(width, x)) == x }
  } by {
    opposite_leaves_residue(self, width, x)
    lists_join([first], rest, width, @apply(width, x))
  }

  [first] + rest
}

// Returns the first step of the inverse.
fn Step.opposite(self, width: Width) -> Step {
  require @fits(width)
  claim result.fits(width)

  match self {
    :xor_right(_) | :xor_left(_) => self
    :add_left(n) => :subtract_left(n)
    :subtract_left(n) => :add_left(n)
    :rotate_left(n) => :rotate_left(width - n)
    :multiply(factor) => :multiply(word.reciprocal(factor) & mask(width))
  }
}

// Returns what a step and its opposite add up to, or none if they cancel out. A shift leaves one of
// twice the distance, until that's so far that it moves every bit out of the word.
fn Step.residue(self, width: Width) -> Step? {
  match self {
    :xor_right(n) if 2 * n < width => :xor_right(2 * n)
    :xor_left(n) if 2 * n < width => :xor_left(2 * n)
    :add_left(n) | :subtract_left(n) if 2 * n < width => :subtract_left(2 * n)
    else => none
  }
}
