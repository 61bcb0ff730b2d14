// The jobs of a round, which take turns on the cores.
//
// Jobs with the same allowance of work can take very different times. If each ran to its end, the
// cores would often wait for the last one. In short turns, they all finish at about the same time.
import random { Rng }
import ./candidates { Candidate }
import ./flips { Bench }
import ./frontier { Frontier }
import ./leaders { Leader, are_affordable }
import ./mutation
import ./race
import ./samples
import ./settings { Settings }

// Work is counted in samples. Making a candidate and reading its counters take about this much.
pub const work_per_candidate = 256

// A job's step can raise the excess bias by at most this share of it.
const max_heat = 0.3

// Walks from one leader through chains of the same cost, and offers every good child that it meets,
// whatever that costs. It may step to a slightly worse chain, less and less so as its work runs
// out, since the best multipliers are seldom one change away from the good ones.
pub type Job {
  pub readonly number: Int,
  pub readonly settings: Settings,
  pub readonly best: Frontier,
  parent: Leader,
  rng: Rng,
  heat: F64,
  work_left: Int,
  stalled: Candidate? = none,  // Its race needs what another job is measuring.
}
  claim are_affordable(@best.leaders, @settings)
  claim if @stalled is some(candidate) { candidate.is_affordable(@settings) }
  // Samples that the word doesn't have never give a job more work than usual.
  claim @work_left <= max(1 << (@settings.width - 2), samples.usual_count)
  claim every method { @number == old @number and @settings == old @settings }

pub fn Job.new(number: Int, seed: u64, settings: Settings, best: Frontier) -> Job {
  proved require are_affordable(best.leaders, settings)
  claim result.number == number and result.settings == settings and identical(result.best, best)

  // The costlier chains take longer to measure and to improve, so they get more of the jobs.
  var rng = random.stream(seed, number)
  count = best.leaders.size
  first = if number % 4 == 0 { count - 1 } else { max(rng.below(count), rng.below(count)) }
  heat = max_heat * rng.float()
  Job {
    number,
    settings,
    best,
    parent: best.leaders[first],
    rng,
    heat,
    work_left: allowance(settings),
  }
}

// Returns a job's work for a round, which is enough to measure one chain on every sample. A narrow
// word has so few that it needs more than that, but no more than it gets by default.
pub fn allowance(settings: Settings) -> Int {
  min(settings.samples, max(samples.half_size(settings.width), samples.usual_count))
}

fn Job.next_candidate(edit self) -> Candidate? {
  claim if result is some(candidate) { candidate.is_affordable(@settings) }

  slack = @heat * @rng.float() * F64(@work_left) / F64(allowance(@settings))
  @work_left -= work_per_candidate
  mixer = try mutation.mutate(@parent.mixer, @settings.prices, @settings.budget, edit @rng)
  var candidate = try Candidate.against(@best, mixer, @settings.prices)
  if candidate.cost == @parent.cost {
    candidate.bar = max(candidate.bar, @parent.estimate.excess * (1.0 + slack))
  }

  candidate
}

pub fn Job.is_finished(self) -> Bool { @work_left <= 0 and @stalled is none }

fn Job.take_turn(edit self, edit bench: Bench) {
  proved require bench.source.half == :search
  claim before race.run(_, _, raced_on, _) { raced_on.source == old bench.source }

  turn_ends = @work_left - bench.pace.work_per_turn
  while @work_left > turn_ends and not @is_finished() {
    candidate = (@stalled.take() else @next_candidate()) else continue
    finish = candidate.run(edit bench, () => Waiting.can_any_run()) else {
      @stalled = candidate
      return
    }

    @work_left -= finish.samples_used
    child = take finish.winner else continue
    if child.cost == @parent.cost { @parent = child }
    @best.offer(child)
  }
}

// Gives turns to the waiting jobs until there are none, and returns those that it finished.
pub fn work(edit bench: Bench) -> List<Job> {
  proved require bench.source.half == :search
  claim before race.run(_, _, raced_on, _) { raced_on.source == old bench.source }

  // Each time that it takes a job, it either puts it back or returns it finished.
  claim every number: Int {
    times_taken(Waiting.exchange.calls, number)
      == times_put_back(Waiting.exchange.calls, number) + result.count(job => job.number == number)
  }

  claim every job in result { job.is_finished() }
  claim last Waiting.exchange returned none

  var finished = List<Job>(), next = Waiting.exchange(none)
  while next.take() is some(taken) {
    invariant every number: Int {
      times_taken(Waiting.exchange.calls, number)
        == times_put_back(Waiting.exchange.calls, number)
          + finished.count(job => job.number == number)
          + Int(has_number(next, number))
    }

    var job = taken
    job.take_turn(edit bench)
    if job.is_finished() {
      finished.push(job)
      next = Waiting.exchange(none)
    } else {
      next = Waiting.exchange(job)
    }
  }

  finished
}

spec fn has_number(job: Job?, number: Int) -> Bool { job is some(it) and it.number == number }

spec fn times_taken(calls: [CallOf<Waiting.exchange>], number: Int) -> Int {
  calls.count(call => call.result is some(taken) and has_number(taken, number))
}

spec fn times_put_back(calls: [CallOf<Waiting.exchange>], number: Int) -> Int {
  calls.count(call => has_number(call.args.unfinished, number))
}

pub port Waiting {
  // Puts a job at the back of the line, if it's given one, and takes the one at the front.
  exchange(take unfinished: Job?) -> Job?

  // Says whether any job in the line isn't stalled.
  can_any_run() -> Bool
}

pub locked type Line { jobs: Deque<Job> }

pub fn Line.of(take waiting: List<Job>) -> Line {
  claim identical(result.jobs.items(), waiting)

  var jobs = Deque<Job>()
  for job in take waiting { jobs.push_back(job) }
  Line { jobs }
}

pub Line is Waiting {
  fn exchange(edit self, take unfinished: Job?) -> Job? {
    // No job is lost, copied or changed, and none is held back.
    claim identical(listed(result) + @jobs.items(), (old @jobs).items() + listed(unfinished))
    claim if result is none { @jobs.size == 0 }

    if take unfinished is some(job) { @jobs.push_back(job) }
    @jobs.pop_front()
  }

  fn can_any_run(self) -> Bool { @jobs.any(job => job.stalled is none) }
}

spec fn listed(job: Job?) -> List<Job> {
  if job is some(one) { [one] } else { [] }
}
