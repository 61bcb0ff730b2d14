import random { Rng }
import ./avalanche
import ./chain { Chain, Step }
import ./costs { Costs }
import ./examples { giving, small, usual_prices }
import ./notation
import ./samples { Count, SampledWidth }
import ./tries { searched, simplest_mixer }

test "a short search finds a good 12-bit mixer" {
  leaders = searched(Settings { ..small(1), rounds: 8 })
  best = leaders[leaders.size - 1].mixer
  expect leaders.size >= 4
  expect avalanche.measure(best, samples.for_search(12, 1024, 99)).score() < 100_000
}

fn winners_of(settings: Settings) -> List<Leader> {
  run(settings, (_, _) => {}).winners
}

fn written(leaders: [Leader]) -> List<Text> { leaders.map(leader => notation.write(leader.mixer)) }

// Returns those of my chains that lead as a search begins.
fn opening(settings: Settings) -> List<Text> {
  written(contest.open(settings, settings.search_samples()).leaders)
}

// Returns the chains that win if there are no rounds.
fn only_scored(settings: Settings) -> List<Text> {
  written(winners_of(Settings { ..settings, rounds: 0 }))
}

test "my chains begin alone, and a cheaper one only beats them if there are rounds" {
  settings =
    giving(small(1), ["mul3 rot1 mul3", "mul0xa5b ^>>6 mul0x5d3", "^>>1 ^>>2 ^<<3 ^>>4 rot1"])
  unbeaten: List<Text> = ["mul0x003 rot1 mul0x003", "mul0xa5b ^>>6 mul0x5d3"]
  expect opening(settings) == unbeaten
  expect only_scored(settings) == unbeaten + ["^>>1 ^>>2 ^<<3 ^>>4 rot1"]
}

test "only in a search does a chain that's clearly better than perfect shut out later ones" {
  (first, better, costlier) = (
    "^>>1 ^>>2 +<<4 ^>>5 mul0x059 ^>>5",
    "^>>1 ^>>2 -<<5 ^>>3 mul0x173 ^>>5",
    "^>>3 rot4 -<<2 ^>>3 mul0x0b3 ^>>4 ^>>8",
  )

  settings = giving(Settings { ..small(13), width: 9, budget: 20 }, [first, better, costlier])
  expect opening(settings) == [first] and only_scored(settings) == [better, costlier]
}

// These only differ in how their output bits are numbered. Most of the sample counts aren't powers
// of two, so a sum of floats would part them.
test "of my chains that tie at one cost, the first wins" {
  rotated = List.filled_by(11, at => "mul0xa5b rot{at + 1}")
  first = each(0..11)
  typed = rotated[first..] + rotated[..first]
  samples = each(1, 7, 300, 512)
  settings = giving(Settings { ..small(1), samples }, typed.map(text => text[..]))
  expect opening(settings) == [rotated[first]] and only_scored(settings) == [rotated[first]]
}

test "in a search, my chain gives way to a cheaper one that ties it" {
  settings = Settings { ..small(1), samples: each(7, 300) }
  rotated = "mul0xa5b rot{each(1..12)}"
  expect opening(giving(settings, [rotated, "mul0xa5b"])) == ["mul0xa5b"]
}

test "my chain doesn't give way to the search's own start, which only ties it" {
  prices = Costs { shift: 2, rotate: 9, multiply: 9 }
  settings = Settings { width: 8, prices, budget: 2, samples: 1, seed: 1, rounds: 2 }
  expect written(searched(giving(settings, ["^<<5"]))) == ["^<<5"]
}

test "the search mutates my chain, and finds cheaper ones of its own" {
  // This is MurmurHash3's finalizer, but its last shift is far too long.
  mine = "^>>16 mul0x85ebca6b ^>>13 mul0xc2b2ae35 ^>>29"
  leaders = written(searched(giving(Settings { ..small(1), width: 32, rounds: 2 }, [mine])))
  expect not leaders.has(mine) and leaders[leaders.size - 1].contains("mul0x85ebca6b")
  expect leaders[0].words().count() == 1
}

// Adds up the squares of how far each cell is from fair, on all of the search's samples.
fn squares_of(mixer: Chain, settings: Settings) -> Int {
  source = settings.search_samples()
  avalanche.measure(mixer, source).flips.sum(count => (2 * count - source.size).pow(2))
}

// Says whether NOTES.md lets a chain of mine give way to a rival. It doesn't use the estimates.
fn may_give_way(mine: Chain, rival: Chain, settings: Settings) -> Bool {
  (my_cost, rival_cost) = (settings.prices.of_chain(mine), settings.prices.of_chain(rival))
  if rival_cost > my_cost { return false }

  // A perfect mixer's squares add up to about this, give or take `error`.
  source = settings.search_samples()
  cells = F64(source.width * source.width)
  perfect = cells * F64(source.size)
  error = perfect * (2.0 / cells).sqrt() * (1.0 - 1.0 / F64(source.size))
  squares = squares_of(rival, settings)
  if F64(squares) < perfect - 1.999 * error { return true }

  is_earlier = settings.given.find(rival) is some(at)
    and settings.given.find(mine) is some(my_at)
    and at < my_at
  if rival_cost < my_cost or is_earlier {
    squares <= squares_of(mine, settings)
  } else {
    squares < squares_of(mine, settings)
  }
}

// Checks my chains as they enter, and after each number of rounds up to the settings' own.
fn check_my_chains(settings: Settings) {
  for rounds in 0..=settings.rounds {
    leaders = if rounds == 0 {
      contest.open(settings, settings.search_samples()).leaders
    } else {
      searched(Settings { ..settings, rounds })
    }

    for mine in settings.given {
      expect leaders.any(
        leader => leader.mixer == mine or may_give_way(mine, leader.mixer, settings)
      )
    }
  }
}

// These run from one sample to three stages of a race, and most aren't powers of two.
fn some_sample_count(choice: u8) -> Count { [1, 7, 64, 300, 1500][choice % 5] }

test "my chains give way only to rivals that have earned it" (
  width: SampledWidth,
  chains: (List<Step>, List<Step>, List<Step>),
  size: u8,
  seed: u64,
) {
  narrow = 3 + width % 14
  given = [chains.0, chains.1, chains.2].map(steps => examples.fitted(narrow, steps.first_items(4)))
  samples = some_sample_count(size)
  check_my_chains(Settings { ..small(seed), width: narrow, samples, rounds: 2, given })
}

// A race of such a weak chain stops early. Each of these has a neighbor that looks better by then,
// and is worse on all of the samples.
test "an earlier search's winner doesn't give way to a lucky estimate" {
  (width, seed, mine) = each(
    (32, u64(1), "mul0x954aaaab ^>>15"),
    (64, u64(1), "mul0x6b6a9aab2a65a6ad ^>>31"),
    (64, u64(2), "mul0x26d2d5aa4aa554ad"),
  )

  settings = Settings { ..small(seed), width, budget: 5, samples: 20_000, rounds: 2 }
  check_my_chains(giving(settings, [mine]))
}

test "one try is the search alone, and so are any number without rounds" {
  alone = Settings { ..small(1), rounds: 2 }
  mine = giving(alone, ["mul3 rot1 mul3", "mul0xa5b ^>>6"])
  expect winners_of(alone) == searched(alone)
  expect winners_of(mine) == searched(mine)

  no_rounds = Settings { ..mine, rounds: 0 }
  expect winners_of(Settings { ..no_rounds, tries: Int.max_value() }) == winners_of(no_rounds)
}

// The plain version, which keeps every try's winners, and then returns the best at each cost. It
// doesn't use the estimates.
fn plainly_tried(settings: Settings) -> List<Chain> {
  var winners = List<(Int, Int, Chain)>()
  for number in 1..=settings.tries {
    for leader in searched(settings, number) {
      winners.push((leader.cost, squares_of(leader.mixer, settings), leader.mixer))
    }
  }

  winners.sort_by(winner => (winner.0, winner.1))
  winners.dedup_by(winner => winner.0)
  winners.map(winner => winner.2)
}

test "with no rounds, the best of my chains at each cost is kept, however good a cheaper one is" (
  width: SampledWidth,
  size: u8,
  seed: u64,
) {
  samples = some_sample_count(size)
  settings = Settings { ..small(seed), width: 3 + width % 8, budget: 20, samples, rounds: 3 }
  given = [1, 2, 3].flat_map(number => searched(settings, number)).map(leader => leader.mixer)
  merged = winners_of(Settings { ..settings, given, rounds: 0 })

  var expected =
    given.sorted_by(mixer => (usual_prices.of_chain(mixer), squares_of(mixer, settings)))
  expected.dedup_by(mixer => usual_prices.of_chain(mixer))
  expect merged.map(leader => leader.mixer) == expected
}

type FewTries = Int where 2 <= it <= 4

test "tries find the best of what separate searches do, and my chains give way as in one" (
  width: SampledWidth,
  tries: FewTries,
  chains: List<List<Step>>,
  size: u8,
  seed: u64,
) {
  narrow = 3 + width % 14
  given = chains.first_items(size % 3).map(steps => examples.fitted(narrow, steps.first_items(4)))
  samples = some_sample_count(size)
  settings = Settings { ..small(seed), width: narrow, samples, rounds: 2, tries, given }
  results = run(settings, (_, _) => {})
  found = results.winners.map(leader => leader.mixer)
  expect found == plainly_tried(settings)
  expect results.source == settings.search_samples()
  for mine in given {
    expect found.any(rival => rival == mine or may_give_way(mine, rival, settings))
  }
}

test "a lucky estimate doesn't win, in the first try or a later one" {
  settings = Settings { ..small(1), samples: 300 }
  lucky = tries.won_by(settings, "mul0x003", 0.01)
  better = tries.won_by(settings, "mul0xa5b", 0.99)
  var best = Finalists.new(settings.prices, lucky.source)
  for tried in each([lucky, better], [better, lucky]) { enter_winners(edit best, tried) }
  expect written(best.leaders) == ["mul0xa5b"]
}

// Races of such weak chains stop early, so their estimates aren't those of all the samples.
test "each further try has luck of its own, and makes no cost worse" {
  set_time_limit(120s)
  seed = each(u64(0), u64.max_value())
  settings = Settings { ..small(seed), width: 32, samples: 10_000, rounds: 2 }
  alone = List.filled_by(4, at => written(searched(settings, at + 1)))
  expect Set.of(alone).size == 4

  var fewer = winners_of(settings)
  for tries in 2..=4 {
    more = winners_of(Settings { ..settings, tries })
    expect more.map(leader => leader.mixer) == plainly_tried(Settings { ..settings, tries })
    expect written(more) != alone[0]
    for earlier in fewer {
      now = more.first_where(leader => leader.cost == earlier.cost)?.mixer
      expect now is some(mixer)
        and (mixer == earlier.mixer
          or squares_of(mixer, settings) < squares_of(earlier.mixer, settings))
    }

    fewer = more
  }
}

// Returns a chain that takes two kinds of step in turn, with random numbers, until the budget ends.
fn alternating(kinds: (Int, Int), settings: Settings, edit rng: Rng) -> Chain {
  var steps = List<Step>(), cost = 0
  loop {
    n = rng.between(1, settings.width - 1)
    choices: List<Step> = [:xor_right(n), :add_left(n), :rotate_left(n), :multiply(rng.next() | 1)]
    step = choices[if steps.size % 2 == 0 { kinds.0 } else { kinds.1 }]
    cost += settings.prices.of_step(step)
    if cost > settings.budget { return examples.fitted(settings.width, steps) }
    steps.push(step)
  }
}

// Returns the score that spending the whole budget typically gets, with no search at all.
fn score_without_searching(settings: Settings, source: Samples) -> Int {
  var rng = random.new(1), best = 1_000_000
  for kinds in [(0, 1), (0, 3), (1, 2), (3, 2)] {
    var scores = List<Int>()
    for _ in 0..9 {
      scores.push(avalanche.measure(alternating(kinds, settings, edit rng), source).score())
    }

    best = min(best, scores.sorted()[4])
  }

  best
}

// A kind of step may be cheap, take most of the budget, or be ruled out.
test "whatever the prices, a search doesn't end far worse than chains picked at random" {
  set_time_limit(120s)
  prices = Costs { shift: each(2, 30, 99), rotate: each(1, 99), multiply: each(3, 30, 99) }
  if prices.of_cheapest_mixer() > 40 { return }  // Such a budget is refused.

  (width, seed, has_my_chain) = each((16, u64(8), false), (20, u64(1), true))
  alone = Settings { width, prices, budget: 40, samples: 16_384, seed, rounds: 20 }
  settings = if has_my_chain { Settings { ..alone, given: [simplest_mixer(alone)] } } else { alone }
  leaders = searched(settings)
  source = settings.search_samples()
  found = avalanche.measure(leaders[leaders.size - 1].mixer, source).score()
  expect found <= 2 * score_without_searching(settings, source)
}
