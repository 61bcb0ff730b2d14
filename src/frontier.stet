// The best chains found so far. Each costs more than the one before it, and has less bias.
import ./avalanche { Estimate }
import ./chain { Chain }

// A chain that's this many standard errors better than a fair coin can't be beaten except by luck.
// It's above 0 because the best of many slightly biased chains often looks fair.
const luck_needed = 2.0

pub data Leader { mixer: Chain, cost: Int, estimate: Estimate }

fn Leader.is_unbeatable(self) -> Bool { @estimate.excess <= -luck_needed * @estimate.error }

pub type Frontier { pub readonly leaders: List<Leader> }
  claim not @leaders.is_empty()
  claim every j in 0..@leaders.size {
    every i in 0..j { @leaders[i].cost < @leaders[j].cost }
  }

pub fn Frontier.of(take first: Leader) -> Frontier {
  claim result.leaders.size == 1 and identical(result.leaders[0], first)

  Frontier { leaders: [first] }
}

// Returns the excess bias that a chain of this cost has to get under, or none if it's not worth
// measuring.
pub fn Frontier.bar(self, cost: Int) -> F64? {
  rival = @leaders.last_where(leader => leader.cost <= cost) else return F64.infinity()
  if rival.is_unbeatable() { none } else { rival.estimate.excess }
}

// Adds the candidate if it's under the bar, and removes the leaders that it makes pointless.
pub fn Frontier.offer(edit self, take candidate: Leader) {
  claim every leader in @leaders {
    identical(leader, candidate) or any earlier in old @leaders { identical(leader, earlier) }
  }

  bar = @bar(candidate.cost) else return
  if candidate.estimate.excess >= bar { return }

  @leaders.retain(leader => {
    leader.cost < candidate.cost
      or (leader.estimate.excess < candidate.estimate.excess and not candidate.is_unbeatable())
  })

  @leaders.insert(@leaders.count(leader => leader.cost < candidate.cost), candidate)
}
