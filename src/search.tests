import ./avalanche

const usual = Costs { shift: 2, rotate: 1, multiply: 3 }

fn searched(settings: Settings, rounds: Int) -> List<Leader> {
  var search = Search.new(settings)
  search.run(rounds, _ => {})
  search.best.leaders
}

fn small(seed: u64) -> Settings {
  Settings { width: 12, prices: usual, budget: 12, samples: 4096, seed }
}

test "a short search finds a good 12-bit mixer" {
  leaders = searched(small(1), 8)
  best = leaders[leaders.size - 1].mixer
  expect leaders.size >= 4
  expect avalanche.measure(best, samples.for_search(12, 1024, 99)).score() < 100_000
}

test "the seed decides the result" {
  expect searched(small(1), 2) == searched(small(1), 2)
  expect searched(small(1), 2) != searched(small(2), 2)
}

locked type NoRecords {}

NoRecords is Records {
  fn recall(self, _shelf: Int, _key: records.Key) -> records.Record? { none }

  fn keep(self, _shelf: Int, _key: records.Key, _record: records.Record) {}
}

test "the records don't change what a search finds" {
  settings = Settings { ..small(each(u64(1), u64(2))), width: each(8, 14), samples: 20_000 }
  var forgetful = Search.new(settings)
  with Records = NoRecords {} {
    for _ in 0..4 { forgetful.run_round() }
  }

  expect searched(settings, 4) == forgetful.best.leaders
}

test "jobs that share records find the same however they take turns" {
  settings = Settings { ..small(1), width: 13, budget: 4, samples: 3000 }
  expected = searched(settings, 1)
  simulate(() => { expect searched(settings, 1) == expected })
}

type SmallCost = u32 where 1 <= it <= 9

test "no leader is over the budget" (
  width: SampledWidth,
  prices: (SmallCost, SmallCost, SmallCost),
  spare: u8,
  seed: u64,
) {
  (shift, rotate, multiply) = prices
  budget = min(shift, multiply) + spare % 8
  settings = Settings {
    width: 3 + width % 8,
    prices: Costs { shift, rotate, multiply },
    budget,
    samples: 600,
    seed,
  }

  for leader in searched(settings, 2) {
    expect leader.cost == settings.prices.of_chain(leader.mixer) and leader.cost <= budget
  }
}
