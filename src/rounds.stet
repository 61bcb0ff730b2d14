// Runs one round of a try, on all cores.
//
// Each job works on its own copy of the frontier, with its own random numbers and a fixed allowance
// of work. The copies are then merged in order, so the result doesn't depend on the number of cores
// or on the clock. The jobs share their measurements, which only saves time. If they leave the try
// stuck, the round ends with leaps to random chains.
import cores
import random
import ./flips { Bench }
import ./frontier { Frontier }
import ./jobs { Job, Line, Waiting }
import ./leaders { are_affordable }
import ./leaps
import ./pace { Pace }
import ./race
import ./settings { Settings }
import ./supply { Supply }

const jobs_per_round = 16

// Each job draws from the stream of the round's seed that has its number, so the leaps take the
// next.
const stream_of_leaps = jobs_per_round

// Returns the frontier with what the round's races have found.
pub fn run(
  best: Frontier,
  settings: Settings,
  seed: u64,
  supply: Frozen<Supply>,
  pace: Pace,
) -> Frontier {
  proved require are_affordable(best.leaders, settings) and supply.source.half == :search
  claim are_affordable(result.leaders, settings)
  claim before race.run(_, _, raced_on, _) { raced_on.source == supply.source }

  waiting = List.filled_by(jobs_per_round, number => Job.new(number, seed, settings, best))
  workers = List.filled(min(cores.count(), jobs_per_round), 0)
  finished = with Waiting = Line.of(waiting) {
    cores.map(workers, _ => work(supply, pace)).flatten()
  }

  ordered = in_order(finished, settings) else panic("each of the round's jobs comes back once")
  var found = best
  for job in ordered {
    for leader in job.best.leaders { found.offer(leader) }
  }

  if leaps.is_stuck(best, found) {
    var rng = random.stream(seed, stream_of_leaps), bench = Bench.sharing(copy supply, pace)
    leaps.offer(edit found, settings, edit rng, edit bench)
  }

  found
}

fn work(supply: Frozen<Supply>, pace: Pace) -> List<Job> {
  proved require supply.source.half == :search
  claim before race.run(_, _, raced_on, _) { raced_on.source == supply.source }

  var bench = Bench.sharing(supply, pace)
  jobs.work(edit bench)
}

// Returns the jobs by number, or none unless they're just those of one round of this search.
//
// The line and each worker are proved to lose no job. But a proof can't follow a job from one core
// to another, so the round as a whole is checked here.
fn in_order(take finished: List<Job>, settings: Settings) -> List<Job>? {
  claim if result is some(ordered) {
    ordered.size == jobs_per_round
      and is_permutation(ordered, finished)
      and every i, job in ordered { job.number == i and job.settings == settings }
  }

  finished.sort_by(job => job.number)
  if finished.size != jobs_per_round { return none }
  for number, job in finished {
    if job.number != number or job.settings != settings { return none }
  }

  finished
}
