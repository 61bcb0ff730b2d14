// Gets a search that's stuck going again, with whole chains that are made from scratch.
//
// Jobs only walk from leaders, a small change at a time. But a well-tuned leader can beat every
// chain that's a few steps longer, as it does without shifts, and still lose to far longer ones.
import random { Rng }
import ./candidates { Candidate }
import ./flips { Bench }
import ./frontier { Frontier }
import ./jobs
import ./leaders { are_affordable }
import ./mutation
import ./race
import ./settings { Settings }

// A leap has at most this many more steps than the costliest leader.
const reach = 16

// The other cores wait for the leaps, so those get only one part in this many of a job's work.
const parts_of_allowance = 32

// Nearer to a fair coin than this many standard errors, a long chain could only win by luck.
const errors_of_clear_bias = 10.0

// Says whether a round has found nothing costlier, though its best chain is clearly biased.
pub fn is_stuck(before: Frontier, after: Frontier) -> Bool {
  best = after.costliest()
  best.cost <= before.costliest().cost
    and best.estimate.excess > errors_of_clear_bias * best.estimate.error
}

// Races random chains of many lengths, and offers those that get under the bar.
pub fn offer(edit best: Frontier, settings: Settings, edit rng: Rng, edit bench: Bench) {
  proved require are_affordable(best.leaders, settings) and bench.source.half == :search
  claim are_affordable(best.leaders, settings)
  claim before race.run(_, _, raced_on, _) { raced_on.source == old bench.source }

  longest = best.costliest().mixer.steps.size + reach
  var work_left = jobs.allowance(settings).ceil_div(parts_of_allowance)
  while work_left > 0 {
    work_left -= jobs.work_per_candidate
    size = rng.between(1, longest)
    mixer = mutation.from_scratch(settings.width, size, settings.prices, settings.budget, edit rng)
      else continue
    candidate = Candidate.against(best, mixer, settings.prices) else continue
    finish = candidate.run_to_end(edit bench)
    work_left -= finish.samples_used
    if finish.winner is some(leader) { best.offer(leader) }
  }
}
