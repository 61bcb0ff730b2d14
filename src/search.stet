// Improves a frontier of chains, round by round, on all cores.
//
// In a round, each job works on its own copy of the frontier, with its own random numbers and a
// fixed allowance of work. The copies are then merged in order, so the result doesn't depend on the
// number of cores or on the clock. The jobs share their measurements, which only saves time.
import cores
import random { Rng }
import ./chain { Chain }
import ./costs { Cost, Costs }
import ./flips { Bench }
import ./frontier { Frontier, Leader }
import ./mutation
import ./race
import ./records { Records }
import ./samples { Count, SampledWidth, Samples }

const jobs_per_round = 16

// Work is counted in samples. Making a candidate and reading its counters take about this much.
const work_per_try = 256

// A job's step can raise the excess bias by at most this share of it.
const max_heat = 0.3

pub data Settings { width: SampledWidth, prices: Costs, budget: Cost, samples: Count, seed: u64 }
  where budget >= prices.of_cheapest_mixer()

pub type Search {
  pub readonly settings: Settings,
  pub readonly source: Samples,
  pub readonly best: Frontier,
  rng: Rng,
}
  claim @source.pool == :search
  claim is_affordable(@best, @settings)

pub spec fn is_affordable(best: Frontier, settings: Settings) -> Bool {
  every leader in best.leaders { settings.prices.of_chain(leader.mixer) <= settings.budget }
}

pub fn Search.new(settings: Settings) -> Search {
  claim result.settings == settings
  claim if succeeds {
    every race.run(_, _, raced_on) returned _ { raced_on.source == result.source }
  }

  var rng = random.new(settings.seed)
  source = samples.for_search(settings.width, settings.samples, rng.next())
  prices = settings.prices
  start = Chain {
    width: settings.width,
    steps: [if prices.shift <= prices.multiply { :xor_right(1) } else { :multiply(3) }],
  }

  var bench = Bench.new(source)
  outcome = with Records = records.empty_shelves() { race.run(start, F64.infinity(), edit bench) }
  estimate = outcome.winner else panic("any bias is finite")
  best = Frontier.of(Leader { mixer: start, cost: prices.of_chain(start), estimate })
  Search { settings, source, best, rng }
}

// `starting` is told the number of each round, from 1.
pub fn Search.run(edit self, rounds: Int, starting: fn(Int)) {
  claim @settings == old @settings and @source == old @source

  with Records = records.empty_shelves() {
    for round in 1..=rounds {
      starting(round)
      @run_round()
    }
  }
}

fn Search.run_round(edit self) {
  claim @settings == old @settings and @source == old @source

  seed = @rng.next()
  jobs = List.filled_by(jobs_per_round, job => job)
  copies = cores.map(jobs, job => @run_job(seed, job))
  for found in copies {
    for leader in found.leaders { @best.offer(leader) }
  }
}

// Walks from one leader through chains of the same cost, and offers every good child that it meets,
// whatever that costs. It may step to a slightly worse chain, less and less so as its work runs
// out, since the best multipliers are seldom one change away from the good ones.
fn Search.run_job(self, seed: u64, job: Int) -> Frontier {
  claim is_affordable(result, @settings)
  claim before race.run(_, _, raced_on) { raced_on.source == @source }

  var rng = random.stream(seed, job), best = @best, work_left: Int = @settings.samples
  var parent = @first_parent(job, edit rng), bench = Bench.new(@source)
  heat = max_heat * rng.float()
  while work_left > 0 {
    slack = heat * rng.float() * F64(work_left) / F64(@settings.samples)
    work_left -= work_per_try
    mixer =
      mutation.mutate(parent.mixer, @settings.prices, @settings.budget, edit rng) else continue
    cost = @settings.prices.of_chain(mixer)
    var bar = best.bar(cost) else continue
    if cost == parent.cost { bar = max(bar, parent.estimate.excess * (1.0 + slack)) }

    outcome = race.run(mixer, bar, edit bench)
    work_left -= outcome.samples_used
    estimate = outcome.winner else continue
    child = Leader { mixer, cost, estimate }
    if cost == parent.cost { parent = child }
    best.offer(child)
  }

  best
}

// The costlier chains take longer to measure and to improve, so they get more of the jobs.
fn Search.first_parent(self, job: Int, edit rng: Rng) -> Leader {
  count = @best.leaders.size
  @best.leaders[if job % 4 == 0 { count - 1 } else { max(rng.below(count), rng.below(count)) }]
}
