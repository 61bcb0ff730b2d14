import ./examples { small }
import ./tries

test "a round is refused if a job is lost, comes back twice or is from another search" {
  best = tries.first_of(small(1)).best
  all = List.filled_by(jobs_per_round, number => Job.new(number, 0, small(1), best))
  expect in_order(all.reversed(), small(1)) is some(ordered) and ordered[0].number == 0

  others = all[..jobs_per_round - 1]
  foreign = Job.new(jobs_per_round - 1, 0, Settings { ..small(1), budget: 99 }, best)
  for last in [List<Job>(), [all[0]], [foreign], [all[jobs_per_round - 1], all[0]]] {
    expect in_order(others + last, small(1)) is none
  }
}
