// Why the finalists are as fair to the user's chains as the first try was, and stay so.
part of search

proof fn first_winners_stay_fair(first: Try, best: Finalists) {
  spec (settings, source) = (first.settings, first.source)

  require (best.prices, best.source) == (settings.prices, source),
    matches_winners(best.leaders, first)
  require every kept in best.leaders { finalists.has(first.best.leaders, kept.mixer) }

  claim if settings.kind() is :search_from_given { contest.is_fair(best.leaders, settings, source) }

  if settings.kind() is not :search_from_given { return }

  // The try has one winner at each cost, so that's the finalist that matches it.
  prove every winner in first.best.leaders {
    any kept in best.leaders { kept.cost == winner.cost and kept.mixer == winner.mixer }
  }

  contest.better_leaders_stay_fair(first.best.leaders, best.leaders, settings, source)
}

proof fn later_winners_only_improve(before: Finalists, after: Finalists, settings: Settings) {
  spec source = after.source

  require before.prices == settings.prices, after.prices == settings.prices, before.source == source
  require finalists.keeps(after.leaders, before.leaders, source)

  claim if contest.is_fair(before.leaders, settings, source) {
    contest.is_fair(after.leaders, settings, source)
  }

  claim every mixer: Chain {
    if finalists.matches(before.leaders, mixer, settings.prices, source) {
      finalists.matches(after.leaders, mixer, settings.prices, source)
    }
  }

  if contest.is_fair(before.leaders, settings, source) {
    contest.better_leaders_stay_fair(before.leaders, after.leaders, settings, source)
  }
}
