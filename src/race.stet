// Measures a candidate only for as long as it might win.
import ./avalanche { Estimate }
import ./chain { Chain }
import ./samples { Samples }

const first_stage = 512

// A candidate is dropped once it's behind by this many standard errors. That loses a few that would
// have won narrowly, but leaves time to try many more.
const margin = 0.5

// A weak chain's bias is known to this share of itself long before the samples run out.
const enough_precision = 0.003

pub data Outcome {
  winner: Estimate?,  // This is none unless the candidate's excess bias is under the bar.
  samples_used: Int,
}

// Doubles the number of samples until it's clear whether the chain's excess bias is under the bar.
pub fn run(mixer: Chain, bar: F64, source: Samples) -> Outcome {
  proved require source.pool == :search

  var measured = avalanche.measure_first(min(first_stage, source.size), mixer, source)
  loop {
    samples_used = measured.sample_count
    estimate = measured.estimate()
    if estimate.excess - margin * estimate.error > bar {
      return Outcome { winner: none, samples_used }
    }

    if samples_used == source.size or estimate.error < enough_precision * estimate.excess {
      return Outcome { winner: if estimate.excess < bar { estimate } else { none }, samples_used }
    }

    measured.refine(samples_used + min(samples_used, source.size - samples_used), mixer, source)
  }
}
