// Keeps the frontier of a search that the user has given chains to.
//
// A race can stop early, on an estimate that's lucky, and the user's chains mustn't lose to that.
// So here no chain leads until it has been measured on all of the search's samples.
import parallel
import ./avalanche
import ./chain { Chain }
import ./costs { Costs }
import ./frontier { Frontier, Leader }
import ./samples { Samples }

// Returns the frontier of the user's chains alone.
pub fn open(given: [Chain], prices: Costs, source: Samples) -> Frontier {
  require not given.is_empty()

  entrants = parallel.map(given, mixer => measured(mixer, prices, source))
  var best = Frontier.of(entrants[0])
  for at in 1..entrants.size { best.offer(entrants[at]) }

  best
}

// Measures the chains that don't lead yet, and offers them in order.
pub fn admit(edit best: Frontier, mixers: [Chain], prices: Costs, source: Samples) {
  newcomers = mixers.filter(mixer => not best.leaders.any(leader => leader.mixer == mixer))
  for leader in parallel.map(newcomers, mixer => measured(mixer, prices, source)) {
    best.offer(leader)
  }
}

fn measured(mixer: Chain, prices: Costs, source: Samples) -> Leader {
  estimate = avalanche.measure(mixer, source).exact_estimate()
  Leader { mixer, cost: prices.of_chain(mixer), estimate }
}
