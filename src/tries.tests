// Most of these compare a try with a plain version, in which no job takes turns or waits.
import ./costs { Costs }
import ./estimates { Estimate }
import ./examples { SmallCost, giving, small, usual_prices }
import ./mutation
import ./notation
import ./samples { Count, SampledWidth }

pub fn first_of(settings: Settings, pace: Pace = Pace {}) -> Try {
  Try.new(settings, settings.search_samples(), pace)
}

// Makes one of the tries by itself, from a start of its own, and returns its winners.
pub fn searched(settings: Settings, number: Int = 1) -> List<Leader> {
  var search = first_of(settings)
  if number > 1 { search.rng = random.stream(settings.seed, number) }
  search.run(_ => {})
  search.best.leaders
}

// Returns a try whose only winner got this excess in its race.
pub fn won_by(settings: Settings, steps: Str, excess: F64) -> Try {
  mixer = notation.read(steps, settings.width, settings.prices, settings.budget)
  estimate = Estimate { excess, error: 0.0 }
  winner = Leader { mixer, cost: settings.prices.of_chain(mixer), estimate }
  Try { ..first_of(settings), best: Frontier.of(winner) }
}

test "the seed decides the result" {
  settings = Settings { ..small(1), rounds: 2 }
  expect searched(settings) == searched(settings)
  expect searched(settings) != searched(Settings { ..settings, seed: 2 })
}

test "no leader is over the budget" (
  width: SampledWidth,
  prices: (SmallCost, SmallCost, SmallCost),
  spare: u8,
  seed: u64,
) {
  (shift, rotate, multiply) = prices
  budget = min(shift, multiply) + spare % 8
  settings = Settings {
    width: 3 + width % 8,
    prices: Costs { shift, rotate, multiply },
    budget,
    samples: 600,
    seed,
    rounds: 2,
  }

  for leader in searched(settings) {
    expect leader.cost == settings.prices.of_chain(leader.mixer) and leader.cost <= budget
  }
}

// Keeps nothing, and says that every third stage that's asked for is underway.
locked type BusyRecords { asked: Int = 0 }

BusyRecords is Records {
  fn recall(edit self, _shelf: Int, key: records.Key) -> records.Record? {
    @asked += 1
    if key.stage > 0 and @asked % 3 == 0 { :underway } else { none }
  }

  fn keep(self, _shelf: Int, _key: records.Key, _record: records.Record) {}
}

// The plain version, in which each job runs to its end, and no race waits.
fn Try.plain_round(edit self) {
  seed = @rng.next()
  copies = List.filled_by(16, job => @plain_job(seed, job))
  var merged = @best
  for found in copies {
    for leader in found.leaders { merged.offer(leader) }
  }

  top = merged.costliest()
  if top.cost <= @best.costliest().cost and top.estimate.excess > 10.0 * top.estimate.error {
    merged = @plain_leaps(seed, merged)
  }

  if @settings.given.is_empty() {
    @best = merged
    return
  }

  for leader in merged.leaders {
    estimate = estimates.in_full(leader.mixer, @source)
    @best.offer(Leader { ..leader, estimate })
  }
}

fn Try.plain_job(self, seed: u64, job: Int) -> Frontier {
  var rng = random.stream(seed, job), best = @best, work_left: Int = @settings.samples
  count = best.leaders.size
  first = if job % 4 == 0 { count - 1 } else { max(rng.below(count), rng.below(count)) }
  var parent = best.leaders[first], bench = Bench.new(@source)
  heat = 0.3 * rng.float()
  while work_left > 0 {
    slack = heat * rng.float() * F64(work_left) / F64(@settings.samples)
    work_left -= 256
    mixer =
      mutation.mutate(parent.mixer, @settings.prices, @settings.budget, edit rng) else continue
    cost = @settings.prices.of_chain(mixer)
    var bar = best.bar(cost) else continue
    if cost == parent.cost { bar = max(bar, parent.estimate.excess * (1.0 + slack)) }

    outcome = race.run(mixer, bar, edit bench, () => false) else panic("it can't wait")
    work_left -= outcome.samples_used
    estimate = outcome.winner else continue
    child = Leader { mixer, cost, estimate }
    if cost == parent.cost { parent = child }
    best.offer(child)
  }

  best
}

fn Try.plain_leaps(self, seed: u64, take best: Frontier) -> Frontier {
  var rng = random.stream(seed, 16), bench = Bench.new(@source), work = 0
  longest = best.costliest().mixer.steps.size + 16
  while 32 * work < @settings.samples {
    work += 256
    size = rng.between(1, longest)
    mixer = mutation.from_scratch(@source.width, size, @settings.prices, @settings.budget, edit rng)
      else continue
    cost = @settings.prices.of_chain(mixer)
    bar = best.bar(cost) else continue
    outcome = race.run(mixer, bar, edit bench, () => false) else panic("it can't wait")
    work += outcome.samples_used
    estimate = outcome.winner else continue
    best.offer(Leader { mixer, cost, estimate })
  }

  best
}

fn plainly_searched(settings: Settings) -> List<Leader> {
  var plain = first_of(settings)
  with Records = BusyRecords {} {
    for _ in 0..settings.rounds { plain.plain_round() }
  }

  plain.best.leaders
}

test "records and waits don't change where a search that's stuck leaps to" {
  prices = Costs { ..usual_prices, shift: 99 }
  settings = Settings { width: 16, prices, budget: 40, samples: 40_000, seed: 1, rounds: 4 }
  expected = plainly_searched(settings)
  expect expected[expected.size - 1].cost > 20 and searched(settings) == expected
}

test "records, turns and waits don't change what a search finds" {
  set_time_limit(120s)
  (width, wanted, rounds) = each((8, 20_000, 4), (14, 20_000, 4), (13, 300_000, 1))
  settings = Settings { ..small(each(u64(1), u64(2))), width, samples: wanted, rounds }
  var plain = first_of(settings), stalling = first_of(settings)
  with Records = BusyRecords {} {
    for _ in 0..rounds {
      plain.plain_round()
      stalling.run_round()
    }
  }

  expect stalling.best.leaders == plain.best.leaders
  expect searched(settings) == plain.best.leaders
}

test "jobs that share records find the same however they take turns" {
  settings = Settings { ..small(1), width: 13, budget: 4, samples: 3000 }
  expected = searched(settings)
  simulate(() => { expect searched(settings) == expected })
}

fn hurried(work_per_turn: Count, slots_per_part: Count) -> Pace {
  Pace { work_per_turn, worth_waiting_for: 1, slots_per_part }
}

test "jobs that wait for each other and divide their counts find what the plain version does" {
  settings = Settings { ..small(1), samples: 1100 }
  expected = plainly_searched(settings)
  var search = first_of(settings, hurried(600, 100))
  simulate(() => search.run(_ => {}))
  expect search.best.leaders == expected
}

test "jobs that wait for each other find what the plain version does from my chains" {
  settings = giving(Settings { ..small(1), samples: 1000 }, ["rot3 mul0xa5b ^>>5", "-<<3"])
  expected = plainly_searched(settings)
  var search = first_of(settings, hurried(600, 100))
  simulate(() => {
    with Records = records.empty_shelves() { search.run_round() }
  })

  expect search.best.leaders == expected
}

type Turn = Int where 1 <= it <= 5000
type Part = Int where 20 <= it <= 300

test "the pace doesn't change what a search finds" (turn: Turn, part: Part, seed: u64) {
  set_time_limit(120s)
  settings = Settings { ..small(seed), width: [14, 17, 33][seed % 3], samples: 5000 }
  var search = first_of(settings, hurried(turn, part))
  with Records = BusyRecords {} { search.run_round() }
  expect search.best.leaders == plainly_searched(settings)
}
