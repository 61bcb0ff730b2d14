// The best chains that a try has found so far. Each costs more than the one before it, and has less
// bias, so a candidate only has to beat the costliest leader that costs no more than it does.
import ./chain { Chain }
import ./leaders { Leader, rise_in_cost }

// Says whether a candidate has earned a leader's place.
pub spec fn ousts(candidate: Leader, leader: Leader) -> Bool {
  excess = candidate.estimate.excess
  if candidate.cost == leader.cost { return not (excess >= leader.estimate.excess) }
  candidate.cost < leader.cost
    and (not (leader.estimate.excess < excess) or candidate.is_unbeatable())
}

// Says whether a leader is reason enough to turn a candidate away.
spec fn bars(leader: Leader, candidate: Leader) -> Bool {
  leader.cost <= candidate.cost
    and (leader.estimate.excess <= candidate.estimate.excess or leader.is_unbeatable())
}

pub type Frontier { pub readonly leaders: List<Leader> }
  claim not @leaders.is_empty() and rise_in_cost(@leaders)

pub fn Frontier.of(take first: Leader) -> Frontier {
  claim result.leaders.size == 1 and identical(result.leaders[0], first)

  Frontier { leaders: [first] }
}

pub fn Frontier.costliest(self) -> read Leader { @leaders[@leaders.size - 1] }

pub fn Frontier.chains(self) -> List<Chain> { @leaders.map(leader => leader.mixer) }

// Returns the excess bias that a chain of this cost has to get under, or none if it's not worth
// measuring.
pub fn Frontier.bar(self, cost: Int) -> F64? {
  rival = @leaders.last_where(leader => leader.cost <= cost) else return F64.infinity()
  if rival.is_unbeatable() { none } else { rival.estimate.excess }
}

pub spec fn Frontier.has(self, wanted: Leader) -> Bool {
  any leader in @leaders { identical(leader, wanted) }
}

// Says whether this can be what's left when a candidate has been offered to an earlier frontier.
pub spec fn Frontier.follows(self, before: Frontier, candidate: Leader) -> Bool {
  (every leader in @leaders { identical(leader, candidate) or before.has(leader) })
    and (every leader in before.leaders {
      @has(leader) or (@has(candidate) and ousts(candidate, leader))
    })
    and (@has(candidate)
      or candidate.estimate.excess == F64.infinity()
      or any leader in before.leaders { @has(leader) and bars(leader, candidate) })
}

// Adds the candidate if it's under the bar, and removes the leaders that it makes pointless.
pub fn Frontier.offer(edit self, take candidate: Leader) {
  claim every leader in @leaders {
    identical(leader, candidate) or any earlier in old @leaders { identical(leader, earlier) }
  }

  claim @follows(old self, candidate)

  bar = @bar(candidate.cost) else return
  if candidate.estimate.excess >= bar { return }

  @leaders.retain(leader => {
    leader.cost < candidate.cost
      or (leader.estimate.excess < candidate.estimate.excess and not candidate.is_unbeatable())
  })

  @leaders.insert(@leaders.count(leader => leader.cost < candidate.cost), candidate)
}
