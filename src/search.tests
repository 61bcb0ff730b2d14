import ./avalanche
import ./chain { Step }
import ./costs { Costs }
import ./estimates
import ./examples { SmallCost, giving, small, usual_prices }
import ./leaders { Leader }
import ./mutation
import ./notation
import ./samples { Count, SampledWidth }

fn searched(settings: Settings) -> List<Leader> {
  var search = Search.new(settings)
  search.run(_ => {})
  search.best.leaders
}

test "a short search finds a good 12-bit mixer" {
  leaders = searched(Settings { ..small(1), rounds: 8 })
  best = leaders[leaders.size - 1].mixer
  expect leaders.size >= 4
  expect avalanche.measure(best, samples.for_search(12, 1024, 99)).score() < 100_000
}

test "the seed decides the result" {
  settings = Settings { ..small(1), rounds: 2 }
  expect searched(settings) == searched(settings)
  expect searched(settings) != searched(Settings { ..settings, seed: 2 })
}

// Keeps nothing, and says that every third stage that's asked for is underway.
locked type BusyRecords { asked: Int = 0 }

BusyRecords is Records {
  fn recall(edit self, _shelf: Int, key: records.Key) -> records.Record? {
    @asked += 1
    if key.stage > 0 and @asked % 3 == 0 { :underway } else { none }
  }

  fn keep(self, _shelf: Int, _key: records.Key, _record: records.Record) {}
}

// The plain version, in which each job runs to its end, and no race waits.
fn Search.plain_round(edit self) {
  seed = @rng.next()
  copies = List.filled_by(16, job => @plain_job(seed, job))
  var merged = @best
  for found in copies {
    for leader in found.leaders { merged.offer(leader) }
  }

  top = merged.costliest()
  if top.cost <= @best.costliest().cost and top.estimate.excess > 10.0 * top.estimate.error {
    merged = @plain_leaps(seed, merged)
  }

  if @settings.given.is_empty() {
    @best = merged
    return
  }

  for leader in merged.leaders {
    estimate = estimates.in_full(leader.mixer, @source)
    @best.offer(Leader { ..leader, estimate })
  }
}

fn Search.plain_job(self, seed: u64, job: Int) -> Frontier {
  var rng = random.stream(seed, job), best = @best, work_left: Int = @settings.samples
  count = best.leaders.size
  first = if job % 4 == 0 { count - 1 } else { max(rng.below(count), rng.below(count)) }
  var parent = best.leaders[first], bench = Bench.new(@source)
  heat = 0.3 * rng.float()
  while work_left > 0 {
    slack = heat * rng.float() * F64(work_left) / F64(@settings.samples)
    work_left -= 256
    mixer =
      mutation.mutate(parent.mixer, @settings.prices, @settings.budget, edit rng) else continue
    cost = @settings.prices.of_chain(mixer)
    var bar = best.bar(cost) else continue
    if cost == parent.cost { bar = max(bar, parent.estimate.excess * (1.0 + slack)) }

    outcome = race.run(mixer, bar, edit bench, () => false) else panic("it can't wait")
    work_left -= outcome.samples_used
    estimate = outcome.winner else continue
    child = Leader { mixer, cost, estimate }
    if cost == parent.cost { parent = child }
    best.offer(child)
  }

  best
}

fn Search.plain_leaps(self, seed: u64, take best: Frontier) -> Frontier {
  var rng = random.stream(seed, 16), bench = Bench.new(@source), work = 0
  longest = best.costliest().mixer.steps.size + 16
  while 32 * work < @settings.samples {
    work += 256
    size = rng.between(1, longest)
    mixer = mutation.from_scratch(@source.width, size, @settings.prices, @settings.budget, edit rng)
      else continue
    cost = @settings.prices.of_chain(mixer)
    bar = best.bar(cost) else continue
    outcome = race.run(mixer, bar, edit bench, () => false) else panic("it can't wait")
    work += outcome.samples_used
    estimate = outcome.winner else continue
    best.offer(Leader { mixer, cost, estimate })
  }

  best
}

fn plainly_searched(settings: Settings) -> List<Leader> {
  var plain = Search.new(settings)
  with Records = BusyRecords {} {
    for _ in 0..settings.rounds { plain.plain_round() }
  }

  plain.best.leaders
}

test "records and waits don't change where a search that's stuck leaps to" {
  prices = Costs { ..usual_prices, shift: 99 }
  settings = Settings { width: 16, prices, budget: 40, samples: 40_000, seed: 1, rounds: 4 }
  expected = plainly_searched(settings)
  expect expected[expected.size - 1].cost > 20 and searched(settings) == expected
}

test "records, turns and waits don't change what a search finds" {
  set_time_limit(120s)
  (width, wanted, rounds) = each((8, 20_000, 4), (14, 20_000, 4), (13, 300_000, 1))
  settings = Settings { ..small(each(u64(1), u64(2))), width, samples: wanted, rounds }
  var plain = Search.new(settings), stalling = Search.new(settings)
  with Records = BusyRecords {} {
    for _ in 0..rounds {
      plain.plain_round()
      stalling.run_round()
    }
  }

  expect stalling.best.leaders == plain.best.leaders
  expect searched(settings) == plain.best.leaders
}

test "jobs that share records find the same however they take turns" {
  settings = Settings { ..small(1), width: 13, budget: 4, samples: 3000 }
  expected = searched(settings)
  simulate(() => { expect searched(settings) == expected })
}

fn hurried(work_per_turn: Count, slots_per_part: Count) -> Pace {
  Pace { work_per_turn, worth_waiting_for: 1, slots_per_part }
}

test "jobs that wait for each other and divide their counts find what the plain version does" {
  settings = Settings { ..small(1), samples: 1100 }
  expected = plainly_searched(settings)
  var search = Search.new(settings, hurried(600, 100))
  simulate(() => search.run(_ => {}))
  expect search.best.leaders == expected
}

type Turn = Int where 1 <= it <= 5000
type Part = Int where 20 <= it <= 300

test "the pace doesn't change what a search finds" (turn: Turn, part: Part, seed: u64) {
  set_time_limit(120s)
  settings = Settings { ..small(seed), width: [14, 17, 33][seed % 3], samples: 5000 }
  var search = Search.new(settings, hurried(turn, part))
  with Records = BusyRecords {} { search.run_round() }
  expect search.best.leaders == plainly_searched(settings)
}

test "no leader is over the budget" (
  width: SampledWidth,
  prices: (SmallCost, SmallCost, SmallCost),
  spare: u8,
  seed: u64,
) {
  (shift, rotate, multiply) = prices
  budget = min(shift, multiply) + spare % 8
  settings = Settings {
    width: 3 + width % 8,
    prices: Costs { shift, rotate, multiply },
    budget,
    samples: 600,
    seed,
    rounds: 2,
  }

  for leader in searched(settings) {
    expect leader.cost == settings.prices.of_chain(leader.mixer) and leader.cost <= budget
  }
}

fn written(leaders: [Leader]) -> List<Text> { leaders.map(leader => notation.write(leader.mixer)) }

// Returns the chains that lead before the first round.
fn opening(settings: Settings) -> List<Text> { written(Search.new(settings).best.leaders) }

// Returns the chains that win if there are no rounds.
fn only_scored(settings: Settings) -> List<Text> {
  written(searched(Settings { ..settings, rounds: 0 }))
}

test "my chains begin alone, and a cheaper one only beats them if there are rounds" {
  settings =
    giving(small(1), ["mul3 rot1 mul3", "mul0xa5b ^>>6 mul0x5d3", "^>>1 ^>>2 ^<<3 ^>>4 rot1"])
  unbeaten: List<Text> = ["mul0x003 rot1 mul0x003", "mul0xa5b ^>>6 mul0x5d3"]
  expect opening(settings) == unbeaten
  expect only_scored(settings) == unbeaten + ["^>>1 ^>>2 ^<<3 ^>>4 rot1"]
}

test "only in a search does a chain that's clearly better than perfect shut out later ones" {
  (first, better, costlier) = (
    "^>>1 ^>>2 +<<4 ^>>5 mul0x059 ^>>5",
    "^>>1 ^>>2 -<<5 ^>>3 mul0x173 ^>>5",
    "^>>3 rot4 -<<2 ^>>3 mul0x0b3 ^>>4 ^>>8",
  )

  settings = giving(Settings { ..small(13), width: 9, budget: 20 }, [first, better, costlier])
  expect opening(settings) == [first] and only_scored(settings) == [better, costlier]
}

// These only differ in how their output bits are numbered. Most of the sample counts aren't powers
// of two, so a sum of floats would part them.
test "of my chains that tie at one cost, the first wins" {
  rotated = List.filled_by(11, at => "mul0xa5b rot{at + 1}")
  first = each(0..11)
  typed = rotated[first..] + rotated[..first]
  samples = each(1, 7, 300, 512)
  settings = giving(Settings { ..small(1), samples }, typed.map(text => text[..]))
  expect opening(settings) == [rotated[first]] and only_scored(settings) == [rotated[first]]
}

test "in a search, my chain gives way to a cheaper one that ties it" {
  settings = Settings { ..small(1), samples: each(7, 300) }
  rotated = "mul0xa5b rot{each(1..12)}"
  expect opening(giving(settings, [rotated, "mul0xa5b"])) == ["mul0xa5b"]
}

test "my chain doesn't give way to the search's own start, which only ties it" {
  prices = Costs { shift: 2, rotate: 9, multiply: 9 }
  settings = Settings { width: 8, prices, budget: 2, samples: 1, seed: 1, rounds: 2 }
  expect written(searched(giving(settings, ["^<<5"]))) == ["^<<5"]
}

test "the search mutates my chain, and finds cheaper ones of its own" {
  // This is MurmurHash3's finalizer, but its last shift is far too long.
  mine = "^>>16 mul0x85ebca6b ^>>13 mul0xc2b2ae35 ^>>29"
  leaders = written(searched(giving(Settings { ..small(1), width: 32, rounds: 2 }, [mine])))
  expect not leaders.has(mine) and leaders[leaders.size - 1].contains("mul0x85ebca6b")
  expect leaders[0].words().count() == 1
}

// Adds up the squares of how far each cell is from fair, on all of the search's samples.
fn Search.squares_of(self, mixer: Chain) -> Int {
  avalanche.measure(mixer, @source).flips.sum(count => (2 * count - @source.size).pow(2))
}

// Says whether NOTES.md lets a chain of mine give way to a rival. It doesn't use the estimates.
fn Search.may_give_way(self, mine: Chain, rival: Chain) -> Bool {
  (my_cost, rival_cost) = (@settings.prices.of_chain(mine), @settings.prices.of_chain(rival))
  if rival_cost > my_cost { return false }

  // A perfect mixer's squares add up to about this, give or take `error`.
  cells = F64(@source.width * @source.width)
  perfect = cells * F64(@source.size)
  error = perfect * (2.0 / cells).sqrt() * (1.0 - 1.0 / F64(@source.size))
  squares = @squares_of(rival)
  if F64(squares) < perfect - 1.999 * error { return true }

  is_earlier = @settings.given.find(rival) is some(at)
    and @settings.given.find(mine) is some(my_at)
    and at < my_at
  if rival_cost < my_cost or is_earlier {
    squares <= @squares_of(mine)
  } else {
    squares < @squares_of(mine)
  }
}

// Checks my chains at the start, and after each of two runs of the search.
fn check_my_chains(settings: Settings) {
  var search = Search.new(settings)
  for runs in 0..=2 {
    if runs > 0 {
      search.run(_ => {})
    }

    for mine in settings.given {
      expect search.best.leaders.any(leader => {
        leader.mixer == mine or search.may_give_way(mine, leader.mixer)
      })
    }
  }
}

// These run from one sample to three stages of a race, and most aren't powers of two.
fn some_sample_count(choice: u8) -> Count { [1, 7, 64, 300, 1500][choice % 5] }

test "my chains give way only to rivals that have earned it" (
  width: SampledWidth,
  chains: (List<Step>, List<Step>, List<Step>),
  size: u8,
  seed: u64,
) {
  narrow = 3 + width % 14
  given = [chains.0, chains.1, chains.2].map(steps => examples.fitted(narrow, steps.first_items(4)))
  samples = some_sample_count(size)
  check_my_chains(Settings { ..small(seed), width: narrow, samples, given })
}

// A race of such a weak chain stops early. Each of these has a neighbor that looks better by then,
// and is worse on all of the samples.
test "an earlier search's winner doesn't give way to a lucky estimate" {
  (width, seed, mine) = each(
    (32, u64(1), "mul0x954aaaab ^>>15"),
    (64, u64(1), "mul0x6b6a9aab2a65a6ad ^>>31"),
    (64, u64(2), "mul0x26d2d5aa4aa554ad"),
  )

  check_my_chains(giving(Settings { ..small(seed), width, budget: 5, samples: 20_000 }, [mine]))
}

test "jobs that wait for each other find what the plain version does from my chains" {
  settings = giving(Settings { ..small(1), samples: 1000 }, ["rot3 mul0xa5b ^>>5", "-<<3"])
  expected = plainly_searched(settings)
  var search = Search.new(settings, hurried(600, 100))
  simulate(() => {
    with Records = records.empty_shelves() { search.run_round() }
  })

  expect search.best.leaders == expected
}

fn tried(settings: Settings) -> Search {
  var search = Search.new(settings)
  search.run_tries((_, _) => {})
  search
}

test "one try is the search alone, and so are any number without rounds" {
  alone = Settings { ..small(1), rounds: 2 }
  mine = giving(alone, ["mul3 rot1 mul3", "mul0xa5b ^>>6"])
  expect tried(alone).best.leaders == searched(alone)
  expect tried(mine).best.leaders == searched(mine)

  no_rounds = Settings { ..mine, rounds: 0 }
  expect tried(Settings { ..no_rounds, tries: Int.max_value() }).best.leaders == searched(no_rounds)
}

// Makes one of the tries by itself, as a new search.
fn plain_try(settings: Settings, number: Int) -> Search {
  var search = Search.new(settings)
  if number > 1 { search.rng = random.stream(settings.seed, number) }
  search.run(_ => {})
  search
}

// The plain version, which keeps every try's winners, and then returns the best at each cost. It
// doesn't use the estimates.
fn plainly_tried(settings: Settings) -> List<Chain> {
  var winners = List<(Int, Int, Chain)>()
  for number in 1..=settings.tries {
    search = plain_try(settings, number)
    for leader in search.best.leaders {
      winners.push((leader.cost, search.squares_of(leader.mixer), leader.mixer))
    }
  }

  winners.sort_by(winner => (winner.0, winner.1))
  winners.dedup_by(winner => winner.0)
  winners.map(winner => winner.2)
}

test "with no rounds, the best of my chains at each cost is kept, however good a cheaper one is" (
  width: SampledWidth,
  size: u8,
  seed: u64,
) {
  samples = some_sample_count(size)
  settings = Settings { ..small(seed), width: 3 + width % 8, budget: 20, samples, rounds: 3 }
  given = [1, 2, 3]
    .flat_map(number => plain_try(settings, number).best.leaders)
    .map(leader => leader.mixer)
  merged = tried(Settings { ..settings, given, rounds: 0 })

  var expected = given.sorted_by(mixer => (usual_prices.of_chain(mixer), merged.squares_of(mixer)))
  expected.dedup_by(mixer => usual_prices.of_chain(mixer))
  expect merged.best.leaders.map(leader => leader.mixer) == expected
}

type FewTries = Int where 2 <= it <= 4

test "tries find the best of what separate searches do, and my chains give way as in one" (
  width: SampledWidth,
  tries: FewTries,
  chains: List<List<Step>>,
  size: u8,
  seed: u64,
) {
  narrow = 3 + width % 14
  given = chains.first_items(size % 3).map(steps => examples.fitted(narrow, steps.first_items(4)))
  samples = some_sample_count(size)
  settings = Settings { ..small(seed), width: narrow, samples, rounds: 2, tries, given }
  search = tried(settings)
  found = search.best.leaders.map(leader => leader.mixer)
  expect found == plainly_tried(settings)
  expect search.source == Search.new(settings).source
  for mine in given {
    expect found.any(rival => rival == mine or search.may_give_way(mine, rival))
  }
}

// Races of such weak chains stop early, so their estimates aren't those of all the samples.
test "each further try has luck of its own, and makes no cost worse" {
  set_time_limit(120s)
  seed = each(u64(0), u64.max_value())
  settings = Settings { ..small(seed), width: 32, samples: 10_000, rounds: 2 }
  alone = List.filled_by(4, at => written(plain_try(settings, at + 1).best.leaders))
  expect Set.of(alone).size == 4

  var fewer = tried(settings)
  for tries in 2..=4 {
    more = tried(Settings { ..settings, tries })
    expect more.best.leaders.map(leader => leader.mixer) == plainly_tried(more.settings)
    expect written(more.best.leaders) != alone[0]
    for earlier in fewer.best.leaders {
      now = more.best.leaders.first_where(leader => leader.cost == earlier.cost)?.mixer
      expect now is some(mixer)
        and (mixer == earlier.mixer or more.squares_of(mixer) < more.squares_of(earlier.mixer))
    }

    fewer = more
  }
}

// Returns a chain that takes two kinds of step in turn, with random numbers, until the budget ends.
fn alternating(kinds: (Int, Int), settings: Settings, edit rng: Rng) -> Chain {
  var steps = List<Step>(), cost = 0
  loop {
    n = rng.between(1, settings.width - 1)
    choices: List<Step> = [:xor_right(n), :add_left(n), :rotate_left(n), :multiply(rng.next() | 1)]
    step = choices[if steps.size % 2 == 0 { kinds.0 } else { kinds.1 }]
    cost += settings.prices.of_step(step)
    if cost > settings.budget { return examples.fitted(settings.width, steps) }
    steps.push(step)
  }
}

// Returns the score that spending the whole budget typically gets, with no search at all.
fn score_without_searching(settings: Settings, source: Samples) -> Int {
  var rng = random.new(1), best = 1_000_000
  for kinds in [(0, 1), (0, 3), (1, 2), (3, 2)] {
    var scores = List<Int>()
    for _ in 0..9 {
      scores.push(avalanche.measure(alternating(kinds, settings, edit rng), source).score())
    }

    best = min(best, scores.sorted()[4])
  }

  best
}

// A kind of step may be cheap, take most of the budget, or be ruled out.
test "whatever the prices, a search doesn't end far worse than chains picked at random" {
  set_time_limit(120s)
  prices = Costs { shift: each(2, 30, 99), rotate: each(1, 99), multiply: each(3, 30, 99) }
  if prices.of_cheapest_mixer() > 40 { return }  // Such a budget is refused.

  (width, seed, has_my_chain) = each((16, u64(8), false), (20, u64(1), true))
  alone = Settings { width, prices, budget: 40, samples: 16_384, seed, rounds: 20 }
  settings = if has_my_chain { Settings { ..alone, given: [simplest_mixer(alone)] } } else { alone }
  leaders = searched(settings)
  source = Search.new(settings).source
  found = avalanche.measure(leaders[leaders.size - 1].mixer, source).score()
  expect found <= 2 * score_without_searching(settings, source)
}
