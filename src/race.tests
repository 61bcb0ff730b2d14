import cores
import ./avalanche
import ./chain { Step }
import ./examples
import ./pace { Pace }
import ./samples { SampledWidth, Samples }
import ./supply { Supply }

// The races of one test share their records.
with Records = records.empty_shelves()

fn first_steps(count: Int) -> Chain { Chain { width: 32, steps: examples.murmur().steps[..count] } }

fn source() -> Samples { samples.for_search(32, 5000, 1) }

fn race(mixer: Chain, bar: F64) -> Outcome {
  var bench = Bench.new(source())
  run(mixer, bar, edit bench, () => false) else panic("it can't wait")
}

// The plain version, which measures every cell afresh at each stage.
fn plain_run(mixer: Chain, bar: F64, wanted: Count, seed: u64) -> Outcome {
  available = samples.for_search(mixer.width, wanted, seed).size
  var samples_used = min(first_stage, available)
  loop {
    stage = samples.for_search(mixer.width, samples_used, seed)
    estimate = estimates.plain(avalanche.measure(mixer, stage))
    if estimate.excess - margin * estimate.error > bar {
      return Outcome { winner: none, samples_used }
    }

    if samples_used == available or estimate.error < enough_precision * estimate.excess {
      return Outcome { winner: if estimate.excess < bar { estimate } else { none }, samples_used }
    }

    samples_used = min(2 * samples_used, available)
  }
}

test "races end as the plain version's do" (
  width: SampledWidth,
  chains: (List<Step>, List<Step>),
  size: u8,
  seed: u64,
) {
  wanted = [1, 64, 100, 512, 2048, 3000][size % 6]
  var bench = Bench.new(samples.for_search(width, wanted, seed))
  for steps in [chains.0, chains.1] {
    mixer = examples.fitted(width, steps.first_items(6))

    // The bars that matter most are those on either side of being dropped at the first stage.
    // They rise, so that each race recalls a part of what it needs.
    first = avalanche.measure(mixer, samples.for_search(width, min(wanted, first_stage), seed))
    edge = estimates.plain(first).excess - margin * estimates.plain(first).error
    for bar in [-1.0, edge / 2.0, edge - 1e-12, edge, edge + 1e-3, 0.0, edge, F64.infinity()] {
      expect run(mixer, bar, edit bench, () => false) == plain_run(mixer, bar, wanted, seed)
    }
  }
}

test "a weak candidate is dropped at the first stage" {
  expect race(first_steps(3), 0.001) == Outcome { winner: none, samples_used: 512 }
}

test "a strong candidate is measured on every sample" {
  expected = estimates.plain(avalanche.measure(examples.murmur(), source()))
  expect race(examples.murmur(), 0.001) == Outcome { winner: expected, samples_used: 5000 }
}

test "a weak winner stops early, with nearly its full measurement" {
  outcome = race(first_steps(2), 1.0)
  full = estimates.plain(avalanche.measure(first_steps(2), source())).excess
  expect outcome.samples_used < 5000
  expect outcome.winner is some(found) and (found.excess - full).abs() < 0.01 * full
}

test "a tie doesn't win" {
  bar = race(first_steps(1), 2.0).winner?.excess else panic("anything beats 2")
  expect race(first_steps(1), bar).winner is none
}

test "a race that can wait does so for a stage that's underway, and one that can't goes ahead" {
  mixer = examples.murmur()
  key = Key.of(mixer) else panic("it's short")
  var bench = Bench.new(source())
  records.keep(key.next_stage().next_stage(), :underway)
  expect run(mixer, 0.001, edit bench, () => true) is none
  expect run(mixer, -1.0, edit bench, () => true) == plain_run(mixer, -1.0, 5000, 1)
  for can_wait in [false, true] {
    expect run(mixer, 0.001, edit bench, () => can_wait) == plain_run(mixer, 0.001, 5000, 1)
  }
}

// Races as a job does: it tries again after a wait, but in the end it has nothing else to do.
fn race_patiently(mixer: Chain, bar: F64, edit bench: Bench) -> Outcome {
  for _ in 0..2 {
    if run(mixer, bar, edit bench, () => true) is some(outcome) { return outcome }
  }

  run(mixer, bar, edit bench, () => false) else panic("it can't wait")
}

test "cores that race the same chains at once each get the plain version's outcomes" {
  strong = examples.fitted(13, examples.splitmix().steps)
  weaker = Chain { width: 13, steps: strong.steps[..4] }
  expected = [strong, weaker].map(mixer => plain_run(mixer, 0.5, 2048, 1))
  expect expected[0].samples_used == 2048

  pace = Pace { worth_waiting_for: 1, slots_per_part: 100 }
  supply = Frozen.of(Supply.new(samples.for_search(13, 2048, 1), 1))
  outcomes = simulate(() => cores.map([true, true, false], is_patient => {
    var bench = Bench.sharing(supply, pace)
    [strong, weaker].map(mixer => {
      if is_patient { return race_patiently(mixer, 0.5, edit bench) }
      run(mixer, 0.5, edit bench, () => false) else panic("it can't wait")
    })
  }))

  expect outcomes == [expected, expected, expected]
}
