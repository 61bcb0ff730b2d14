// Finds a run's winners on the search's samples, by making its tries or by comparing the user's
// chains. tries.stet has what happens within a try, and listing.stet what the final scores do.
part proofs/search

import random
import ./chain { Chain }
import ./contest
import ./finalists { Finalists }
import ./leaders { Leader, are_affordable, rise_in_cost }
import ./race
import ./samples { Samples }
import ./settings { Settings }
import ./tries { Try }

pub type Results {
  pub readonly settings: Settings,
  pub readonly source: Samples,
  pub readonly winners: List<Leader>,
}
  claim @source.half == :search and @source.width == @settings.width
  claim @source.size == min(@settings.samples, 1 << (@settings.width - 2))
  claim not @winners.is_empty() and rise_in_cost(@winners) and are_affordable(@winners, @settings)
  claim if @settings.kind() is not :search_alone { contest.is_fair(@winners, @settings, @source) }
  claim if @settings.kind() is :score_given {
    finalists.are_winners_of(@winners, @settings.given, @settings.prices, @source)
  }

// `starting` is told the number of the try and of its round, both from 1.
pub fn run(settings: Settings, starting: fn(Int, Int)) -> Results uses tasks {
  claim result.settings == settings and result.source == settings.search_samples()

  // All tries share these samples, since another seed's would overlap the held-out ones.
  claim samples.for_search.calls.size <= 1
  claim before race.run(_, _, raced_on, _) { raced_on.source == settings.search_samples() }

  // With no rounds there's no try. Otherwise the winners are those of all of the tries.
  claim if succeeds {
    Try.run.calls.size == if settings.kind() is :score_given { 0 } else { settings.tries }
  }

  claim if succeeds and settings.kind() is not :score_given {
    any best_of_tries(start, _) returned winners {
      (start.settings, start.source) == (settings, result.source)
        and identical(winners, result.winners)
    }
  }

  source = settings.search_samples()
  winners = match settings.kind() {
    :score_given => best_of_given(settings, source)
    :search_alone | :search_from_given => best_of_tries(Try.new(settings, source), starting)
  }

  Results { settings, source, winners }
}

fn best_of_given(settings: Settings, source: Samples) -> List<Leader> {
  proved require settings.kind() is :score_given
  claim not result.is_empty() and rise_in_cost(result) and are_affordable(result, settings)
  claim finalists.are_winners_of(result, settings.given, settings.prices, source)
  claim contest.is_fair(result, settings, source)

  var best = Finalists.new(settings.prices, source)
  best.enter(settings.given, known: [])
  best.leaders
}

fn best_of_tries(start: Try, starting: fn(Int, Int)) -> List<Leader> {
  claim not result.is_empty() and rise_in_cost(result) and are_affordable(result, start.settings)
  claim if start.settings.kind() is :search_from_given {
    contest.is_fair(result, start.settings, start.source)
  }

  claim before race.run(_, _, raced_on, _) { raced_on.source == start.source }
  claim samples.for_search never called

  // Every try is made, with the same settings, and none starts from another's winners.
  claim if succeeds { Try.run.calls.size == start.settings.tries }
  claim before Try.run(tried, _) {
    number = Try.run.calls.size + 1
    (tried.settings, tried.source) == (start.settings, start.source)
      and identical(tried.best, start.best)
      and identical(
        tried.rng,
        if number == 1 { start.rng } else { random.stream(start.settings.seed, number) },
      )
  }

  // At each cost, it ends with one try's winner, and no try had a better one.
  claim if succeeds {
    every kept in result {
      any Try.run(tried, _) returned _ { finalists.has(tried.best.leaders, kept.mixer) }
    }
  }

  claim if succeeds {
    every Try.run(tried, _) returned _ { matches_winners(result, tried) }
  }

  (settings, source) = (start.settings, start.source)
  var first = start
  first.run(round => starting(1, round))

  // A lone try's winners have no rivals, so they needn't be measured in full.
  if settings.tries == 1 { return first.best.leaders }

  var best = Finalists.new(settings.prices, source)
  enter_winners(edit best, first)
  proof first_winners_stay_fair(first, best)
  for number in 2..=settings.tries {
    invariant best.prices == settings.prices and best.source == source
    invariant not best.leaders.is_empty() and are_affordable(best.leaders, settings)
    invariant if settings.kind() is :search_from_given {
      contest.is_fair(best.leaders, settings, source)
    }

    invariant every Try.run(tried, _) returned _ {
      (tried.settings, tried.source) == (settings, source) and matches_winners(best.leaders, tried)
    }

    invariant every kept in best.leaders {
      any Try.run(tried, _) returned _ { finalists.has(tried.best.leaders, kept.mixer) }
    }

    var later = start.numbered(number)
    later.run(round => starting(number, round))
    spec before = best
    enter_winners(edit best, later)
    proof later_winners_only_improve(before, best, settings)
  }

  best.leaders
}

fn enter_winners(edit best: Finalists, tried: Try) {
  proved require (best.prices, best.source) == (tried.settings.prices, tried.source)
  claim best.prices == old best.prices and best.source == old best.source
  claim matches_winners(best.leaders, tried)
  claim finalists.keeps(best.leaders, old best.leaders, best.source)
  claim every kept in best.leaders {
    finalists.has(old best.leaders, kept.mixer) or finalists.has(tried.best.leaders, kept.mixer)
  }

  best.enter(tried.best.chains(), known: tried.measured_leaders())
}

spec fn matches_winners(best: [Leader], tried: Try) -> Bool {
  every winner in tried.best.leaders {
    finalists.matches(best, winner.mixer, tried.settings.prices, tried.source)
  }
}
