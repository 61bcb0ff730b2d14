// Which winners a run ends with, after several tries or with no rounds.
import ./avalanche
import ./chain { Chain, Step }
import ./examples { giving, small, some_sample_count, usual_prices, written }
import ./samples { SampledWidth }
import ./tries { searched }

pub fn winners_of(settings: Settings) -> List<Leader> {
  run(settings, (_, _) => {}).winners
}

// Adds up the squares of how far each cell is from fair, on all of the search's samples.
pub fn squares_of(mixer: Chain, settings: Settings) -> Int {
  source = settings.search_samples()
  avalanche.measure(mixer, source).flips.sum(count => (2 * count - source.size).pow(2))
}

test "one try is the search alone, and so are any number without rounds" {
  alone = Settings { ..small(1), rounds: 2 }
  mine = giving(alone, ["mul3 rot1 mul3", "mul0xa5b ^>>6"])
  expect winners_of(alone) == searched(alone)
  expect winners_of(mine) == searched(mine)

  no_rounds = Settings { ..mine, rounds: 0 }
  expect winners_of(Settings { ..no_rounds, tries: Int.max_value() }) == winners_of(no_rounds)
}

// The plain version, which keeps every try's winners, and then returns the best at each cost. It
// doesn't use the estimates.
fn plainly_tried(settings: Settings) -> List<Chain> {
  var winners = List<(Int, Int, Chain)>()
  for number in 1..=settings.tries {
    for leader in searched(settings, number) {
      winners.push((leader.cost, squares_of(leader.mixer, settings), leader.mixer))
    }
  }

  winners.sort_by(winner => (winner.0, winner.1))
  winners.dedup_by(winner => winner.0)
  winners.map(winner => winner.2)
}

test "with no rounds, the best of my chains at each cost is kept, however good a cheaper one is" (
  width: SampledWidth,
  size: u8,
  seed: u64,
) {
  samples = some_sample_count(size)
  settings = Settings { ..small(seed), width: 3 + width % 8, budget: 20, samples, rounds: 3 }
  given = [1, 2, 3].flat_map(number => searched(settings, number)).map(leader => leader.mixer)
  merged = winners_of(Settings { ..settings, given, rounds: 0 })

  var expected =
    given.sorted_by(mixer => (usual_prices.of_chain(mixer), squares_of(mixer, settings)))
  expected.dedup_by(mixer => usual_prices.of_chain(mixer))
  expect merged.map(leader => leader.mixer) == expected
}

type FewTries = Int where 2 <= it <= 4

test "tries find the best of what separate searches do, and my chains give way as in one" (
  width: SampledWidth,
  tries: FewTries,
  chains: List<List<Step>>,
  size: u8,
  seed: u64,
) {
  narrow = 3 + width % 14
  given = chains.first_items(size % 3).map(steps => examples.fitted(narrow, steps.first_items(4)))
  samples = some_sample_count(size)
  settings = Settings { ..small(seed), width: narrow, samples, rounds: 2, tries, given }
  results = run(settings, (_, _) => {})
  found = results.winners.map(leader => leader.mixer)
  expect found == plainly_tried(settings)
  expect results.source == settings.search_samples()
  for mine in given {
    expect found.any(rival => rival == mine or contest.may_give_way(mine, rival, settings))
  }
}

test "a lucky estimate doesn't win, in the first try or a later one" {
  settings = Settings { ..small(1), samples: 300 }
  lucky = tries.won_by(settings, "mul0x003", 0.01)
  better = tries.won_by(settings, "mul0xa5b", 0.99)
  var best = Finalists.new(settings.prices, lucky.source)
  for tried in each([lucky, better], [better, lucky]) { enter_winners(edit best, tried) }
  expect written(best.leaders) == ["mul0xa5b"]
}

// Races of such weak chains stop early, so their estimates aren't those of all the samples.
test "each further try has luck of its own, and makes no cost worse" {
  set_time_limit(120s)
  seed = each(u64(0), u64.max_value())
  settings = Settings { ..small(seed), width: 32, samples: 10_000, rounds: 2 }
  alone = List.filled_by(4, at => written(searched(settings, at + 1)))
  expect Set.of(alone).size == 4

  var fewer = winners_of(settings)
  for tries in 2..=4 {
    more = winners_of(Settings { ..settings, tries })
    expect more.map(leader => leader.mixer) == plainly_tried(Settings { ..settings, tries })
    expect written(more) != alone[0]
    for earlier in fewer {
      now = more.first_where(leader => leader.cost == earlier.cost)?.mixer
      expect now is some(mixer)
        and (mixer == earlier.mixer
          or squares_of(mixer, settings) < squares_of(earlier.mixer, settings))
    }

    fewer = more
  }
}
