import ./examples
import ./samples

test "adding up the squares as integers gives the same mean square, to the last bit" {
  set_time_limit(120s)
  (width, size) =
    each((3, 2), (13, 512), (29, 4096), (64, 1), (64, 600), (64, tally.max_squared_samples))
  mixer = examples.fitted(width, examples.splitmix().steps[..each(1, 2, 5)])
  var bench = Bench.new(samples.for_search(width, size, 1))
  bench.load(mixer)
  bench.count_up_to(size, () => false)
  expect of_bench(bench) == in_floats(bench.counts.by_input(), size)
}
