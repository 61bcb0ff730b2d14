// Chains of reversible steps, and their inverses.
import ./word { Odd, Width, mask, product }

// How many bits a step shifts or rotates by.
pub type Distance = Int where 1 <= it <= 63

pub type Step =
  | xor_right(Distance)      // x ^= x >> n
  | xor_left(Distance)       // x ^= x << n
  | add_left(Distance)       // x += x << n
  | subtract_left(Distance)  // x -= x << n
  | rotate_left(Distance)
  | multiply(Odd)

pub data Chain { width: Width, steps: List<Step> } where every step in steps { step.fits(width) }

pub fn Step.fits(self, width: Width) -> Bool {
  match self {
    :xor_right(n) | :xor_left(n) | :add_left(n) | :subtract_left(n) | :rotate_left(n) => n < width
    :multiply(factor) => factor <= mask(width)
  }
}

pub fn Step.apply(self, width: Width, x: u64) -> u64 {
  require @fits(width)

  match self {
    :xor_right(n) => x ^ (x >> n)
    :xor_left(n) => (x ^ (x <<% n)) & mask(width)
    :add_left(n) => (x +% (x <<% n)) & mask(width)
    :subtract_left(n) => (x -% (x <<% n)) & mask(width)
    :rotate_left(n) => ((x <<% n) & mask(width)) | (x >> (width - n))
    :multiply(factor) => product(x, factor, width)
  }
}

pub fn Chain.apply(self, x: u64) -> u64 {
  var mixed = x
  for step in @steps { mixed = step.apply(@width, mixed) }
  mixed
}

pub fn Chain.inverse(self) -> Chain {
  var steps = List<Step>()
  for step in @steps { steps = step.inverse(@width) + steps }
  Chain { width: @width, steps }
}

// A shift is undone by shifts alone, so a chain without multiplications has an inverse without any.
fn Step.inverse(self, width: Width) -> List<Step> {
  require @fits(width)

  var steps: List<Step> = [@opposite(width)]
  if @residue(width) is some(rest) { steps.append(rest.inverse(width)) }
  steps
}

// Returns the first step of the inverse.
fn Step.opposite(self, width: Width) -> Step {
  require @fits(width)

  match self {
    :xor_right(_) | :xor_left(_) => self
    :add_left(n) => :subtract_left(n)
    :subtract_left(n) => :add_left(n)
    :rotate_left(n) => :rotate_left(width - n)
    :multiply(factor) => :multiply(word.reciprocal(factor) & mask(width))
  }
}

// Returns what a step and its opposite add up to, or none if they cancel out. A shift leaves one of
// twice the distance, until that's so far that it moves every bit out of the word.
fn Step.residue(self, width: Width) -> Step? {
  match self {
    :xor_right(n) if 2 * n < width => :xor_right(2 * n)
    :xor_left(n) if 2 * n < width => :xor_left(2 * n)
    :add_left(n) | :subtract_left(n) if 2 * n < width => :subtract_left(2 * n)
    else => none
  }
}
