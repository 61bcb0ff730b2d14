// Measures a candidate only for as long as it might win.
part proofs/race

import ./avalanche { Estimate }
import ./certainty
import ./chain { Chain }
import ./flips { Bench }
import ./model { Measurement }
import ./records { Key, Record }
import ./samples { Count, SampledWidth }
import ./tally
import ./word { Width }

const first_stage = 512

// A candidate is dropped once it's behind by this many standard errors. That loses a few that would
// have won narrowly, but leaves time to try many more.
const margin = 0.5

// A weak chain's bias is known to this share of itself long before the samples run out.
const enough_precision = 0.003

pub data Outcome {
  winner: Estimate?,  // This is none unless the candidate's excess bias is under the bar.
  samples_used: Int,  // This includes samples whose counts were recalled, or weren't needed.
}

// Doubles the number of samples until it's clear whether the chain's excess bias is under the bar.
//
// `has_other_work` says whether a core that left this race would find something else to do. If so,
// it returns none when it needs what another race is measuring, and has to be run again later.
pub fn run(mixer: Chain, bar: F64, edit bench: Bench, has_other_work: fn() -> Bool) -> Outcome? {
  proved require bench.source.pool == :search

  available = bench.source.size
  first = Stage { width: bench.source.width, size: min(first_stage, available), bar }
  dropped = Outcome { winner: none, samples_used: first.size }
  certain = first.certain_squares(mixer)
  if first.is_behind(first.mean_of(certain.sum())) { return dropped }

  var key = Key.of(mixer), is_loaded = false
  var record = recalled(key) else :at_least(0.0)
  if record is :at_least(part) and not first.is_behind(part) {
    bench.load(mixer)
    is_loaded = true
    record = first.measure_until_behind(certain, edit bench)
    keep(key, record)
  }

  :exactly(first_mean_square) = record else return dropped
  var samples_used = first.size, mean_square = first_mean_square
  loop {
    invariant if is_loaded { bench.is_right() }

    estimate = Estimate.of(mean_square, samples_used, mixer.width)
    if is_behind(estimate, bar) { return Outcome { winner: none, samples_used } }

    if samples_used == available or estimate.error < enough_precision * estimate.excess {
      return Outcome { winner: if estimate.excess < bar { estimate } else { none }, samples_used }
    }

    samples_used += min(samples_used, available - samples_used)
    key = key.map(earlier => earlier.next_stage())
    match recalled(key) {
      some(:exactly(known)) => {
        mean_square = known
        continue
      }
      some(:underway) if has_other_work() => return none
      else => {}
    }

    if samples_used >= bench.pace.worth_waiting_for { keep(key, :underway) }
    if not is_loaded { bench.load(mixer) }
    is_loaded = true
    bench.count_up_to(samples_used, has_other_work)
    mean_square = avalanche.mean_square_of(bench)
    keep(key, :exactly(mean_square))
  }
}

fn recalled(key: Key?) -> Record? { records.recall(try key) }

fn keep(key: Key?, record: Record) {
  if key is some(known) { records.keep(known, record) }
}

fn is_behind(estimate: Estimate, bar: F64) -> Bool {
  estimate.excess - margin * estimate.error > bar
}

// The first stage of a race. Once some of the cells put a chain behind, the others aren't counted.
data Stage { width: SampledWidth, size: Count, bar: F64 } where size <= first_stage

// They could only put it further behind.
pub proof fn more_squares_stay_behind(stage: Stage, fewer: Int, more: Int) {
  require 0 <= fewer <= more <= stage.size * stage.size * stage.width * stage.width
  claim if stage.is_behind(stage.mean_of(fewer)) { stage.is_behind(stage.mean_of(more)) }

  if fewer == more { return }
  one_square_raises_mean(fewer, more, stage.size, stage.width)
  more_bias_stays_behind(stage, stage.mean_of(fewer), stage.mean_of(more))
}

fn Stage.is_behind(self, mean_square: F64) -> Bool {
  is_behind(Estimate.of(mean_square, @size, @width), @bar)
}

fn Stage.mean_of(self, squares: Int) -> F64 { avalanche.mean_of_squares(squares, @size, @width) }

// Returns the least that each group's squares can add up to.
fn Stage.certain_squares(self, mixer: Chain) -> [Int; tally.max_groups] {
  var squares = [0; tally.max_groups]
  if not avalanche.is_exact(@size) { return squares }

  for group in 0..tally.group_count(@width) {
    squares[group] = certainty.cells(mixer, tally.group_end(@width, group)) * @size * @size
  }

  squares
}

fn Stage.measure_until_behind(self, certain: [Int], edit bench: Bench) -> Record {
  proved require bench.counted == 0 and @size <= bench.source.size
  claim bench.is_right() and bench.source == old bench.source

  if not avalanche.is_exact(@size) {
    bench.count_up_to(@size, () => true)
    return :exactly(avalanche.mean_square_of(bench))
  }

  // Until a group is counted, its certain cells stand in for it.
  var squares = certain.sum()
  measured: ProofOnly<Measurement> =
    proof_only(Measurement { mixer: bench.mixer, source: bench.source, size: @size })
  is_whole = bench.count_while(@size, (counts, group) => {
    squares += counts.squares(group, @size, measured) - certain[group]
    not @is_behind(@mean_of(squares))
  })

  if is_whole { :exactly(@mean_of(squares)) } else { :at_least(@mean_of(squares)) }
}
