// Short searches find good chains. The scripts in test/ and slow/ try longer ones.
import random { Rng }
import ./avalanche
import ./chain { Chain, Step }
import ./costs { Costs }
import ./examples { small }
import ./samples { Samples }
import ./settings { Settings }
import ./tries { searched, simplest_mixer }

test "a short search finds a good 12-bit mixer" {
  leaders = searched(Settings { ..small(1), rounds: 8 })
  best = leaders[leaders.size - 1].mixer
  expect leaders.size >= 4
  expect avalanche.measure(best, samples.for_search(12, 1024, 99)).score() < 100_000
}

// Returns a chain that takes two kinds of step in turn, with random numbers, until the budget ends.
fn alternating(kinds: (Int, Int), settings: Settings, edit rng: Rng) -> Chain {
  var steps = List<Step>(), cost = 0
  loop {
    n = rng.between(1, settings.width - 1)
    choices: List<Step> = [:xor_right(n), :add_left(n), :rotate_left(n), :multiply(rng.next() | 1)]
    step = choices[if steps.size % 2 == 0 { kinds.0 } else { kinds.1 }]
    cost += settings.prices.of_step(step)
    if cost > settings.budget { return examples.fitted(settings.width, steps) }
    steps.push(step)
  }
}

// Returns the score that spending the whole budget typically gets, with no search at all.
fn score_without_searching(settings: Settings, source: Samples) -> Int {
  var rng = random.new(1), best = 1_000_000
  for kinds in [(0, 1), (0, 3), (1, 2), (3, 2)] {
    var scores = List<Int>()
    for _ in 0..9 {
      scores.push(avalanche.measure(alternating(kinds, settings, edit rng), source).score())
    }

    best = min(best, scores.sorted()[4])
  }

  best
}

// A kind of step may be cheap, take most of the budget, or be ruled out.
test "whatever the prices, a search doesn't end far worse than chains picked at random" {
  set_time_limit(120s)
  prices = Costs { shift: each(2, 30, 99), rotate: each(1, 99), multiply: each(3, 30, 99) }
  if prices.of_cheapest_mixer() > 40 { return }  // Such a budget is refused.

  (width, seed, has_my_chain) = each((16, u64(8), false), (20, u64(1), true))
  alone = Settings { width, prices, budget: 40, samples: 16_384, seed, rounds: 20 }
  settings = if has_my_chain { Settings { ..alone, given: [simplest_mixer(alone)] } } else { alone }
  leaders = searched(settings)
  source = settings.search_samples()
  found = avalanche.measure(leaders[leaders.size - 1].mixer, source).score()
  expect found <= 2 * score_without_searching(settings, source)
}
