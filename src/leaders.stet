// A chain that's in the running, with the estimate that it's compared by.
//
// A race can stop early, on an estimate that's lucky. That's good enough to steer a search, but the
// user's chains and the winners of different tries are only compared once they're measured in full.
import parallel
import ./chain { Chain }
import ./costs { Costs }
import ./estimates { Estimate }
import ./samples { Samples }
import ./settings { Settings }

// A chain that's this many standard errors better than a fair coin can't be beaten except by luck.
// It's above 0 because the best of many slightly biased chains often looks fair.
const luck_needed = 2.0

pub data Leader { mixer: Chain, cost: Int, estimate: Estimate }

pub fn Leader.is_unbeatable(self) -> Bool { @estimate.excess <= -luck_needed * @estimate.error }

pub spec fn rise_in_cost(leaders: [Leader]) -> Bool {
  every j in 0..leaders.size {
    every i in 0..j { leaders[i].cost < leaders[j].cost }
  }
}

pub spec fn are_affordable(leaders: [Leader], settings: Settings) -> Bool {
  every leader in leaders {
    leader.cost == settings.prices.of_chain(leader.mixer) and leader.cost <= settings.budget
  }
}

// Says whether a leader has its true cost, and its true estimate on all of these samples.
pub spec fn is_measured(leader: Leader, prices: Costs, source: Samples) -> Bool {
  leader.cost == prices.of_chain(leader.mixer)
    and identical(leader.estimate, estimates.true_estimate(leader.mixer, source))
}

pub spec fn are_measured(leaders: [Leader], prices: Costs, source: Samples) -> Bool {
  every leader in leaders { is_measured(leader, prices, source) }
}

// Returns each chain as a leader. One that's among the `known` isn't measured again.
pub fn measure_in_full(
  mixers: [Chain],
  known: [Leader],
  prices: Costs,
  source: Samples,
) -> List<Leader> {
  proved require are_measured(known, prices, source)
  claim result.size == mixers.size and are_measured(result, prices, source)
  claim every at, leader in result { leader.mixer == mixers[at] }

  parallel.map(mixers, mixer => {
    if known.first_where(leader => leader.mixer == mixer) is some(same) { return same }
    Leader { mixer, cost: prices.of_chain(mixer), estimate: estimates.in_full(mixer, source) }
  })
}
