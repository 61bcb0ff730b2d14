import ./avalanche

const usual = Costs { shift: 2, rotate: 1, multiply: 3 }

fn searched(settings: Settings, rounds: Int) -> List<Leader> {
  var search = Search.new(settings)
  for _ in 0..rounds { search.run_round() }
  search.best.leaders
}

fn small(seed: u64) -> Settings {
  Settings { width: 12, prices: usual, budget: 12, samples: 4096, seed }
}

test "a short search finds a good 12-bit mixer" {
  leaders = searched(small(1), 8)
  best = leaders[leaders.size - 1].mixer
  expect leaders.size >= 4
  expect avalanche.measure(best, samples.for_search(12, 1024, 99)).score() < 100_000
}

test "the seed decides the result" {
  expect searched(small(1), 2) == searched(small(1), 2)
  expect searched(small(1), 2) != searched(small(2), 2)
}

type SmallCost = u32 where 1 <= it <= 9

test "no leader is over the budget" (
  width: SampledWidth,
  prices: (SmallCost, SmallCost, SmallCost),
  spare: u8,
  seed: u64,
) {
  (shift, rotate, multiply) = prices
  budget = min(shift, multiply) + spare % 8
  settings = Settings {
    width: 3 + width % 8,
    prices: Costs { shift, rotate, multiply },
    budget,
    samples: 600,
    seed,
  }

  for leader in searched(settings, 2) {
    expect leader.cost == settings.prices.of_chain(leader.mixer) and leader.cost <= budget
  }
}
