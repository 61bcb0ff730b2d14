// Measures a candidate only for as long as it might win.
import ./avalanche { Estimate }
import ./chain { Chain }
import ./certainty
import ./flips { Bench }
import ./samples { Count }
import ./tally
import ./word { Width }

const first_stage = 512

// A candidate is dropped once it's behind by this many standard errors. That loses a few that would
// have won narrowly, but leaves time to try many more.
const margin = 0.5

// A weak chain's bias is known to this share of itself long before the samples run out.
const enough_precision = 0.003

pub data Outcome {
  winner: Estimate?,  // This is none unless the candidate's excess bias is under the bar.
  samples_used: Int,
}

// Doubles the number of samples until it's clear whether the chain's excess bias is under the bar.
pub fn run(mixer: Chain, bar: F64, edit bench: Bench) -> Outcome {
  proved require bench.source.pool == :search

  available = bench.source.size
  var samples_used = min(first_stage, available)
  var mean_square = first_mean_square(mixer, bar, samples_used, edit bench)
    else return Outcome { winner: none, samples_used }
  loop {
    estimate = Estimate.of(mean_square, samples_used, mixer.width)
    if is_behind(estimate, bar) { return Outcome { winner: none, samples_used } }

    if samples_used == available or estimate.error < enough_precision * estimate.excess {
      return Outcome { winner: if estimate.excess < bar { estimate } else { none }, samples_used }
    }

    samples_used += min(samples_used, available - samples_used)
    bench.count_up_to(samples_used)
    mean_square = avalanche.mean_square_of(bench.counts, samples_used)
  }
}

fn is_behind(estimate: Estimate, bar: F64) -> Bool {
  estimate.excess - margin * estimate.error > bar
}

// Measures the first stage, or returns none as soon as some of the cells put the chain behind. The
// others could only put it further behind, since the excess grows faster than its error does.
fn first_mean_square(mixer: Chain, bar: F64, size: Count, edit bench: Bench) -> F64? {
  if not avalanche.is_exact(size) {
    bench.load(mixer)
    bench.count_up_to(size)
    return avalanche.mean_square_of(bench.counts, size)
  }

  // Until a group is counted, its certain cells stand in for it.
  width = mixer.width
  var certain = [0; tally.max_groups], squares = 0
  for group in 0..tally.group_count(width) {
    certain[group] = certainty.cells(mixer, tally.group_end(width, group)) * size * size
    squares += certain[group]
  }

  if squares_are_behind(squares, size, width, bar) { return none }

  bench.load(mixer)
  is_whole = bench.count_while(size, (counts, group) => {
    squares += counts.squares(group, size) - certain[group]
    not squares_are_behind(squares, size, width, bar)
  })

  if is_whole { avalanche.mean_of_squares(squares, size, width) } else { none }
}

fn squares_are_behind(squares: Int, size: Count, width: Width, bar: F64) -> Bool {
  is_behind(Estimate.of(avalanche.mean_of_squares(squares, size, width), size, width), bar)
}
