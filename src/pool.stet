// Pools the winners of several tries, and keeps the best at each cost.
//
// A race can stop early, on an estimate that's lucky, so a winner is measured on all of the
// search's samples before it meets another try's. Only the final scores compare different costs.
import parallel
import ./contest
import ./frontier { Frontier }
import ./samples { Samples }
import ./search { Settings }

// Returns a pool of the first try's winners.
pub fn open(first: Frontier, settings: Settings, source: Samples) -> Frontier {
  // With chains of the user's, every leader has been measured in full already.
  if not settings.given.is_empty() { return first }

  var pooled = Frontier.of(contest.measured(first.leaders[0].mixer, settings, source))
  add(edit pooled, first, settings, source)
  pooled
}

// Adds a later try's winners. Those that are there already win any tie.
pub fn add(edit pooled: Frontier, later: Frontier, settings: Settings, source: Samples) {
  newcomers =
    later.leaders.filter(winner => not pooled.leaders.any(kept => kept.mixer == winner.mixer))
  for entrant in parallel.map(
    newcomers,
    winner => contest.measured(winner.mixer, settings, source),
  ) {
    pooled.offer_at_cost(entrant)
  }
}
