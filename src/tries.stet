// A try is one whole search, which improves a frontier round by round. A run may make several.
import random { Rng }
import ./candidates { Candidate }
import ./chain { Chain }
import ./contest
import ./flips { Bench }
import ./frontier { Frontier }
import ./leaders { Leader, are_affordable, are_measured }
import ./pace { Pace }
import ./race
import ./records { Records }
import ./rounds
import ./samples { Samples }
import ./settings { Settings }
import ./supply { Supply }

// Every race begins with the same samples, so this many tiles of them are only made once.
const ready_tiles = 256

pub type Try {
  pub readonly settings: Settings,
  pub readonly source: Samples,
  pub readonly best: Frontier,
  pub readonly rng: Rng,
  supply: Frozen<Supply>,
  pace: Pace,
}
  claim @supply.source == @source and @source.half == :search
  claim are_affordable(@best.leaders, @settings)
  claim if @settings.kind() is :search_from_given {
    contest.is_fair(@best.leaders, @settings, @source)
  }

// Returns the first try, before its first round.
//
// Neither this nor `run` may use a caller's table of records, which could be for other samples.
// Each makes its own, and races only on the search's samples.
pub fn Try.new(settings: Settings, source: Samples, pace: Pace = Pace {}) -> Try uses nothing {
  proved require source.half == :search
  claim result.settings == settings and result.source == source
  claim if settings.kind() is :search_from_given {
    every leader in result.best.leaders {
      settings.given.has(leader.mixer) or leader.mixer == simplest_mixer(settings)
    }
  }

  claim before race.run(_, _, raced_on, _) { raced_on.source == source }

  supply = Frozen.of(Supply.new(source, ready_tiles))
  best = if settings.kind() is :search_from_given {
    var mine = contest.open(settings, source)
    contest.admit(edit mine, [simplest_mixer(settings)], settings, source)
    mine
  } else {
    var bench = Bench.sharing(supply, pace)
    raced_start(settings, edit bench)
  }

  Try { settings, source, best, rng: settings.rng_of_try(1), supply, pace }
}

fn raced_start(settings: Settings, edit bench: Bench) -> Frontier {
  proved require bench.source.half == :search

  mixer = simplest_mixer(settings)
  start = Candidate { mixer, cost: settings.prices.of_chain(mixer), bar: F64.infinity() }
  finish = with Records = records.empty_shelves() { start.run_to_end(edit bench) }
  Frontier.of(finish.winner else panic("any bias is finite"))
}

// The search's own chains all descend from this one, apart from its leaps.
pub fn simplest_mixer(settings: Settings) -> Chain {
  prices = settings.prices
  Chain {
    width: settings.width,
    steps: [if prices.shift <= prices.multiply { :xor_right(1) } else { :multiply(3) }],
  }
}

// Returns a try that starts where this one is, with the random numbers of the given one.
pub fn Try.numbered(self, number: Int) -> Try { Try { ..self, rng: @settings.rng_of_try(number) } }

// Returns the leaders that have been measured in full, which is all of them or none.
pub fn Try.measured_leaders(self) -> [Leader] {
  claim are_measured(result, @settings.prices, @source)

  if @settings.kind() is :search_from_given { @best.leaders } else { [] }
}

// Makes all of the try's rounds. `starting` is told the number of each, from 1.
pub fn Try.run(edit self, starting: fn(Int)) uses tasks {
  claim @settings == old @settings and @source == old @source
  claim before race.run(_, _, raced_on, _) { raced_on.source == old @source }

  // Samples from another shuffle would overlap the held-out ones.
  claim samples.for_search never called

  with Records = records.empty_shelves() {
    for round in 1..=@settings.rounds {
      starting(round)
      @run_round()
    }
  }
}

fn Try.run_round(edit self) {
  claim @settings == old @settings and @source == old @source
  claim before race.run(_, _, raced_on, _) { raced_on.source == old @source }

  found = rounds.run(@best, @settings, @rng.next(), @supply, @pace)
  if @settings.kind() is :search_from_given {
    contest.admit(edit @best, found.chains(), @settings, @source)
  } else {
    @best = found
  }
}
