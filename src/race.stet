// Measures a candidate only for as long as it might win.
part proofs/race

import ./certainty
import ./chain { Chain }
import ./estimates { Estimate }
import ./flips { Bench }
import ./mean_squares
import ./model { Measurement }
import ./records { Key, Record, Records }
import ./samples { Count, SampledWidth, Samples }
import ./tally
import ./word { Width }

const first_stage = 512

// A candidate is dropped once it's behind by this many standard errors. That loses a few that would
// have won narrowly, but leaves time to try many more.
const margin = 0.5

// A weak chain's bias is known to this share of itself long before the samples run out.
const enough_precision = 0.003

pub data Outcome {
  winner: Estimate?,  // This is none unless the candidate's excess bias is under the bar.
  samples_used: Int,  // This includes samples whose counts were recalled, or weren't needed.
}

// How a race ends from a stage of `size` samples on, if every cell is measured afresh at each
// stage.
spec fn plain_outcome(mixer: Chain, source: Samples, bar: F64, size: Count) -> Outcome {
  opaque

  require mixer.width == source.width, size <= source.size
  decreases source.size - size

  mean_square = mean_squares.true_mean_square(Measurement { mixer, source, size })
  estimate = Estimate.of(mean_square, size, source.width)
  if is_behind(estimate, bar) { return Outcome { winner: none, samples_used: size } }
  if size == source.size or estimate.error < enough_precision * estimate.excess {
    return Outcome {
      winner: if estimate.excess < bar { estimate } else { none },
      samples_used: size,
    }
  }

  plain_outcome(mixer, source, bar, min(2 * size, source.size))
}

spec fn stage_size(source: Samples, stage: Int) -> Count {
  claim result <= source.size

  min(if stage <= 0 { first_stage } else { 2 * stage_size(source, stage - 1) }, source.size)
}

// Says whether a record is true of one stage of a chain's race, whatever the bar.
spec fn is_true(record: Record, mixer: Chain, source: Samples, stage: Int) -> Bool {
  if mixer.width != source.width { return false }
  measured = Measurement { mixer, source, size: stage_size(source, stage) }
  match record {
    :exactly(mean_square) => identical(mean_square, mean_squares.true_mean_square(measured))
    :at_least(part) => stage > 0 or is_bound(part, measured)
    :underway => stage > 0
  }
}

spec fn recalls_are_true(mixer: Chain, source: Samples) -> Bool {
  every records.recall(key) returned found {
    if found is some(record) { is_true(record, mixer, source, key.stage) }
  }
}

// Doubles the number of samples until it's clear whether the chain's excess bias is under the bar.
//
// `has_other_work` says whether a core that left this race would find something else to do. If so,
// it returns none when it needs what another race is measuring, and has to be run again later.
pub fn run(mixer: Chain, bar: F64, edit bench: Bench, has_other_work: fn() -> Bool) -> Outcome? {
  spec source = old bench.source
  require mixer.width == bench.source.width
  proved require bench.source.half == :search
  claim bench.source == source
  claim if result is some(outcome) { outcome.samples_used >= 1 }

  // It only touches its own chain's records, and all that it keeps there is true.
  claim never uses Records except [records.recall, records.keep]
  claim before records.recall(key) { key.is_for(mixer) }
  claim before records.keep(key, record) {
    key.is_for(mixer) and is_true(record, mixer, source, key.stage)
  }

  // So neither records, nor waits, nor dropping a chain on some of its cells changes how it ends.
  claim if recalls_are_true(mixer, source) and result is some(outcome) {
    identical(outcome, plain_outcome(mixer, source, bar, min(first_stage, source.size)))
  }

  spec plain = plain_outcome(mixer, source, bar, min(first_stage, source.size))
  var progress = run_first_stage(mixer, bar, edit bench)
    else return Outcome { winner: none, samples_used: min(first_stage, bench.source.size) }

  loop {
    invariant bench.source == source and progress.is_of(mixer, bench)
    invariant if recalls_are_true(mixer, source) {
      progress.is_true(mixer, source)
        and identical(plain_outcome(mixer, source, bar, progress.size), plain)
    }

    estimate = Estimate.of(progress.mean_square, progress.size, mixer.width)
    if outcome_at(estimate, bar, progress.size, bench.source.size) is some(outcome) {
      return outcome
    }

    progress = try run_next_stage(progress, mixer, edit bench, has_other_work)
  }
}

// Returns how a race ends on this estimate, or none if it needs more samples.
fn outcome_at(estimate: Estimate, bar: F64, samples_used: Count, available: Count) -> Outcome? {
  if is_behind(estimate, bar) { return Outcome { winner: none, samples_used } }

  if samples_used == available or estimate.error < enough_precision * estimate.excess {
    return Outcome { winner: if estimate.excess < bar { estimate } else { none }, samples_used }
  }

  none
}

// The latest stage that a race has finished.
data Progress {
  stage: Int,  // The first is 0.
  size: Count,
  mean_square: F64,
  key: Key?,        // A long chain has none, and gets no records.
  is_loaded: Bool,  // The bench isn't given the chain while its stages can be recalled.
}

spec fn Progress.is_of(self, mixer: Chain, bench: Bench) -> Bool {
  @stage >= 0
    and @size == stage_size(bench.source, @stage)
    and (if @key is some(key) { key.is_for(mixer) and key.stage == @stage } else { true })
    and if @is_loaded { bench.is_right() and bench.mixer == mixer } else { true }
}

spec fn Progress.is_true(self, mixer: Chain, source: Samples) -> Bool {
  is_true(:exactly(@mean_square), mixer, source, @stage)
}

// Returns none if the chain is behind before all of its cells are counted. Most candidates end
// here, so it tries the cheapest evidence first: the cells that are certain, a record, and then a
// count.
fn run_first_stage(mixer: Chain, bar: F64, edit bench: Bench) -> Progress? {
  spec source = old bench.source
  spec measured = Measurement { mixer, source, size: min(first_stage, source.size) }
  proved require mixer.width == bench.source.width
  claim bench.source == source
  claim if result is some(progress) { progress.stage == 0 and progress.is_of(mixer, bench) }
  claim if recalls_are_true(mixer, source) {
    if result is some(progress) {
      progress.is_true(mixer, source)
    } else {
      identical(plain_outcome(mixer, source, bar, measured.size), Outcome {
        winner: none,
        samples_used: measured.size,
      })
    }
  }

  first = Stage { width: bench.source.width, size: min(first_stage, bench.source.size), bar }
  certain = first.certain_squares(mixer, proof_only(measured))
  proof fewer_squares_are_a_bound(measured, certain.sum())
  proof fewer_squares_are_a_bound(measured, 0)
  proof bound_drops_chain(measured, bar, first.mean_of(certain.sum()))
  if first.is_behind(first.mean_of(certain.sum())) { return none }

  key = Key.of(mixer)
  var record = recalled(key) else :at_least(0.0)
  needs_counting = record is :at_least(part) and not first.is_behind(part)
  if needs_counting {
    bench.load(mixer)
    record = first.measure_until_behind(certain, edit bench)
    keep(key, record)
  }

  prove if recalls_are_true(mixer, source) { is_true(record, mixer, source, 0) }
  proof {
    if record is :at_least(part) { bound_drops_chain(measured, bar, part) }
  }

  :exactly(mean_square) = record else return none
  Progress { stage: 0, size: first.size, mean_square, key, is_loaded: needs_counting }
}

// Recalls or counts twice as many samples, or all of them. Returns none to wait for another race.
fn run_next_stage(
  last: Progress,
  mixer: Chain,
  edit bench: Bench,
  has_other_work: fn() -> Bool,
) -> Progress? {
  spec source = old bench.source
  proved require mixer.width == bench.source.width and last.is_of(mixer, bench)
  claim bench.source == source
  claim if result is some(next) {
    next.size == min(2 * last.size, source.size) and next.is_of(mixer, bench)
  }

  claim if recalls_are_true(mixer, source) and result is some(next) { next.is_true(mixer, source) }

  stage = last.stage + 1
  size = last.size + min(last.size, bench.source.size - last.size)
  key = last.key.map(earlier => earlier.next_stage())
  match recalled(key) {
    some(:exactly(mean_square)) => {
      return Progress { stage, size, mean_square, key, is_loaded: last.is_loaded }
    }
    some(:underway) if has_other_work() => return none
    else => {}
  }

  if size >= bench.pace.worth_waiting_for { keep(key, :underway) }
  if not last.is_loaded { bench.load(mixer) }
  bench.count_up_to(size, has_other_work)
  mean_square = mean_squares.of_bench(bench)
  keep(key, :exactly(mean_square))
  Progress { stage, size, mean_square, key, is_loaded: true }
}

fn recalled(key: Key?) -> Record? { records.recall(try key) }

fn keep(key: Key?, record: Record) {
  if key is some(known) { records.keep(known, record) }
}

fn is_behind(estimate: Estimate, bar: F64) -> Bool {
  estimate.excess - margin * estimate.error > bar
}

// The first stage of a race. Once some of the cells put a chain behind, the others aren't counted.
data Stage { width: SampledWidth, size: Count, bar: F64 } where size <= first_stage

// They could only put it further behind.
pub proof fn more_squares_stay_behind(stage: Stage, fewer: Int, more: Int) {
  require 0 <= fewer <= more <= stage.size * stage.size * stage.width * stage.width
  claim if stage.is_behind(stage.mean_of(fewer)) { stage.is_behind(stage.mean_of(more)) }

  if fewer == more { return }
  more_bias_stays_behind(stage, stage.mean_of(fewer), stage.mean_of(more))
}

fn Stage.is_behind(self, mean_square: F64) -> Bool {
  is_behind(Estimate.of(mean_square, @size, @width), @bar)
}

fn Stage.mean_of(self, squares: Int) -> F64 { mean_squares.of_sum(squares, @size, @width) }

// Returns the least that each group's squares can add up to.
fn Stage.certain_squares(
  self,
  mixer: Chain,
  measured: ProofOnly<Measurement>,
) -> [Int; tally.max_groups] {
  proved require @is_of(measured) and measured.mixer == mixer
  claim flips.are_least_squares(result, measured)
  claim if not mean_squares.needs_no_rounding(@size) { result.sum() == 0 }

  var squares = [0; tally.max_groups]
  if not mean_squares.needs_no_rounding(@size) {
    prove every group: Int {
      tally.squares_before(group, measured) <= tally.squares_before(group + 1, measured)
    } by {
      squares_grow(measured, group)
    }

    return squares
  }

  for group in 0..tally.group_count(@width) {
    end = tally.group_end(@width, group)
    cells = certainty.cells(mixer, end)
    proof cells_have_squares(measured, cells, end)
    squares[group] = cells * @size * @size
  }

  squares
}

fn Stage.measure_until_behind(self, certain: [Int], edit bench: Bench) -> Record {
  spec measured = Measurement {
    mixer: old bench.mixer,
    source: old bench.source,
    size: min(first_stage, old bench.source.size),
  }

  proved require bench.counted == 0
    and @is_of(measured)
    and flips.are_least_squares(certain, measured)
  claim bench.is_right() and bench.source == old bench.source and bench.mixer == old bench.mixer
  claim is_true(result, measured.mixer, measured.source, 0)
  claim if result is :at_least(part) { @is_behind(part) }

  if not mean_squares.needs_no_rounding(@size) {
    bench.count_up_to(@size, () => true)
    return :exactly(mean_squares.of_bench(bench))
  }

  squares = bench.count_squares(@size, certain, part => @is_behind(@mean_of(part)))
  proof fewer_squares_are_a_bound(measured, squares)
  if bench.counted == @size { :exactly(@mean_of(squares)) } else { :at_least(@mean_of(squares)) }
}
