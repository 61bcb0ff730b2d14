// What the user has asked for, and what their seed chooses.
import random { Rng }
import ./chain { Chain }
import ./costs { Cost, Costs }
import ./samples { Count, SampledWidth, Samples }

pub type Rounds = Int where it >= 0
pub type Tries = Int where it >= 1

pub data Settings {
  width: SampledWidth,
  prices: Costs,
  budget: Cost,
  samples: Count,
  seed: u64,
  rounds: Rounds = 1,  // Each try has this many.
  tries: Tries = 1,
  given: List<Chain> = [],  // The user's own chains.
}
  where budget >= prices.of_cheapest_mixer()
    and (rounds >= 1 or not given.is_empty())
    and every mixer in given { mixer.width == width and prices.of_chain(mixer) <= budget }

pub type RunKind =
  | search_alone       // The user gave no chain.
  | search_from_given  // The search starts from the user's chains, and has to be fair to them.
  | score_given        // There are no rounds, so the user's chains only compete with each other.

pub fn Settings.kind(self) -> RunKind {
  if @given.is_empty() { return :search_alone }
  if @rounds == 0 { :score_given } else { :search_from_given }
}

// The seed's first random number shuffles the samples.
pub fn Settings.search_samples(self) -> Samples {
  var rng = random.new(@seed)
  samples.for_search(@width, @samples, rng.next())
}

// The first try goes on from that number, and each later one has a stream of its own.
pub fn Settings.rng_of_try(self, number: Int) -> Rng {
  if number > 1 { return random.stream(@seed, number) }

  var rng = random.new(@seed)
  _ = rng.next()
  rng
}
