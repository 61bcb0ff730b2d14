// Races a chain for a place on a frontier.
import ./chain { Chain }
import ./costs { Costs }
import ./flips { Bench }
import ./frontier { Frontier }
import ./leaders { Leader }
import ./race
import ./settings { Settings }

// It wins its race if its excess bias is under the bar.
pub data Candidate { mixer: Chain, cost: Int, bar: F64 }

pub data Finish { winner: Leader?, samples_used: Int }

// Returns none if no chain of this cost is worth measuring.
pub fn Candidate.against(best: Frontier, take mixer: Chain, prices: Costs) -> Candidate? {
  cost = prices.of_chain(mixer)
  Candidate { mixer, cost, bar: try best.bar(cost) }
}

pub spec fn Candidate.is_affordable(self, settings: Settings) -> Bool {
  @cost == settings.prices.of_chain(@mixer) and @cost <= settings.budget
}

// Returns none if the race has to wait, as `race.run` does.
pub fn Candidate.run(self, edit bench: Bench, has_other_work: fn() -> Bool) -> Finish? {
  proved require bench.source.half == :search

  outcome = try race.run(@mixer, @bar, edit bench, has_other_work)
  winner = outcome.winner.map(estimate => Leader { mixer: @mixer, cost: @cost, estimate })
  Finish { winner, samples_used: outcome.samples_used }
}

pub fn Candidate.run_to_end(self, edit bench: Bench) -> Finish {
  proved require bench.source.half == :search

  @run(edit bench, () => false) else panic("a race only waits if there's other work")
}
