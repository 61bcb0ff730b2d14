import ./examples { giving, small }
import ./settings { Settings }

fn kept(costs_and_scores: [(Int, Score)]) -> List<(Int, Score)> {
  mixer = Chain { width: 3, steps: [] }
  measured = avalanche.measure(mixer, samples.for_search(3, 1, 1))
  entries = costs_and_scores.map(((cost, score)) => Entry { mixer, cost, measured, score })
  unbeaten(entries).map(entry => (entry.cost, entry.score))
}

test "a chain is left out if a cheaper one is better, or as good" {
  expect kept([(2, 50), (3, 60), (4, 55), (5, 50), (6, 49)]) == [(2, 50), (6, 49)]
  expect kept([(6, 70), (2, 50), (1, 90)]) == [(2, 50), (1, 90)]
  expect kept([]).is_empty()
}

// In a word this narrow, the search's own scores are far too kind.
test "the final scores come from the held-out samples" {
  seed = each(u64(1), u64(2))
  settings = Settings { ..small(seed), width: 8, budget: 14, samples: 8192, rounds: 6 }
  finished = search.run(settings, (_, _) => {})

  entries = of(finished)
  for i, entry in entries {
    expect entry.measured == avalanche.measure(entry.mixer, finished.source.held_out())
    expect entry.score == entry.measured.score()
    if i > 0 {
      expect entries[i - 1].cost < entry.cost and entries[i - 1].score > entry.score
    }
  }

  best = entries[entries.size - 1]
  expect best.score > avalanche.measure(best.mixer, finished.source).score()
}

test "each of my chains gets its held-out score, and is listed only if its very steps are" {
  mine = ["mul43 rot2", "mul43 rot1", "mul3 rot1 mul3", "mul0x2b rot2"]
  settings = giving(Settings { ..small(1), width: 8, samples: 64 }, mine)
  finished = search.run(Settings { ..settings, rounds: 0 }, (_, _) => {})
  expect verdicts(finished, of(finished)) == [
    Verdict { cost: 4, score: 790_000, is_listed: true },
    Verdict { cost: 4, score: 790_000, is_listed: false },
    Verdict { cost: 7, score: 715_484, is_listed: true },
    Verdict { cost: 4, score: 790_000, is_listed: true },
  ]
}
