// Improves a frontier of chains, round by round, in one try or several.
import random { Rng }
import ./candidates { Candidate }
import ./chain { Chain }
import ./contest
import ./flips { Bench }
import ./frontier { Frontier }
import ./leaders { are_affordable }
import ./pace { Pace }
import ./pool
import ./race
import ./records { Records }
import ./rounds
import ./samples { Samples }
import ./settings { Settings }
import ./supply { Supply }

// Every race begins with the same samples, so this many tiles of them are only made once.
const ready_tiles = 256

pub type Search {
  pub readonly settings: Settings,
  pub readonly source: Samples,
  pub readonly best: Frontier,
  supply: Frozen<Supply>,
  rng: Rng,
  pace: Pace,
}
  claim @supply.source == @source
  claim @source.pool == :search and @source.width == @settings.width
  claim @source.size == min(@settings.samples, 1 << (@settings.width - 2))
  claim are_affordable(@best.leaders, @settings)
  claim if @settings.kind() is not :search_alone { contest.is_fair(@best, @settings, @source) }
  claim if @settings.kind() is :score_given { contest.has_just_winners(@best, @settings, @source) }

// Neither this nor `run` may use a caller's table of records, which could be for other samples.
// Each makes its own, and races only on the search's samples.
pub fn Search.new(settings: Settings, pace: Pace = Pace {}) -> Search uses nothing {
  claim result.settings == settings
  claim if settings.kind() is not :search_alone {
    every leader in result.best.leaders { settings.given.has(leader.mixer) }
  }

  claim samples.for_search.calls.size <= 1
  claim if succeeds {
    every race.run(_, _, raced_on, _) returned _ { raced_on.source == result.source }
  }

  var rng = random.new(settings.seed)
  source = samples.for_search(settings.width, settings.samples, rng.next())
  supply = Frozen.of(Supply.new(source, ready_tiles))
  if settings.kind() is not :search_alone {
    best = contest.open(settings, source)
    return Search { settings, source, best, supply, rng, pace }
  }

  mixer = simplest_mixer(settings)
  start = Candidate { mixer, cost: settings.prices.of_chain(mixer), bar: F64.infinity() }
  var bench = Bench.sharing(supply, pace)
  finish = with Records = records.empty_shelves() { start.run_to_end(edit bench) }
  best = Frontier.of(finish.winner else panic("any bias is finite"))
  Search { settings, source, best, supply, rng, pace }
}

fn simplest_mixer(settings: Settings) -> Chain {
  prices = settings.prices
  Chain {
    width: settings.width,
    steps: [if prices.shift <= prices.multiply { :xor_right(1) } else { :multiply(3) }],
  }
}

// Makes each of the tries from this start, and ends with the best of their winners at each cost.
// They all use this search's samples, since another seed's would overlap the held-out ones.
//
// `starting` is told the number of the try and of its round, both from 1.
pub fn Search.run_tries(edit self, starting: fn(Int, Int)) uses tasks {
  claim @settings == old @settings and @source == old @source
  claim if @settings.kind() is :score_given { identical(@best, old @best) }
  claim before race.run(_, _, raced_on, _) { raced_on.source == old @source }
  claim samples.for_search never called

  // Every try is made, with the same settings, and none starts from another's winners.
  claim if succeeds {
    Search.run.calls.size == if @settings.kind() is :score_given { 1 } else { @settings.tries }
  }

  claim before Search.run(search, _) {
    number = Search.run.calls.size + 1
    (search.settings, search.source) == (old @settings, old @source)
      and identical(search.best, old @best)
      and identical(
        search.rng,
        if number == 1 { old @rng } else { random.stream(search.settings.seed, number) },
      )
  }

  // At each cost, it ends with one try's winner, and no try had a better one.
  claim if succeeds {
    every kept in @best.leaders {
      any Search.run(tried, _) returned _ { pool.has(tried.best, kept.mixer) }
    }
  }

  claim if succeeds {
    every Search.run(tried, _) returned _ { pool.matches(@best, tried.best, @source) }
  }

  start = self
  @run(round => starting(1, round))
  if @settings.tries == 1 or @settings.kind() is :score_given { return }

  @best = pool.open(@best, @settings, @source)
  for number in 2..=@settings.tries {
    invariant every Search.run(tried, _) returned _ { pool.matches(@best, tried.best, @source) }

    var later = Search { ..start, rng: random.stream(@settings.seed, number) }
    later.run(round => starting(number, round))
    pool.add(edit @best, later.best, @settings, @source)
  }
}

// Makes one try. `starting` is told the number of each round, from 1.
pub fn Search.run(edit self, starting: fn(Int)) uses tasks {
  claim @settings == old @settings and @source == old @source
  claim if @settings.kind() is :score_given { identical(@best, old @best) }
  claim before race.run(_, _, raced_on, _) { raced_on.source == old @source }

  // Samples from another shuffle would overlap the held-out ones.
  claim samples.for_search never called

  // With no rounds, the user's chains compete alone. Otherwise the search has its usual start too.
  if @settings.kind() is :search_from_given {
    contest.admit(edit @best, [simplest_mixer(@settings)], @settings, @source)
  }

  with Records = records.empty_shelves() {
    for round in 1..=@settings.rounds {
      starting(round)
      @run_round()
    }
  }
}

fn Search.run_round(edit self) {
  proved require @settings.rounds > 0
  claim @settings == old @settings and @source == old @source
  claim before race.run(_, _, raced_on, _) { raced_on.source == old @source }

  found = rounds.run(@best, @settings, @rng.next(), @supply, @pace)
  if @settings.kind() is :search_alone {
    @best = found
  } else {
    contest.admit(edit @best, found.leaders.map(leader => leader.mixer), @settings, @source)
  }
}
