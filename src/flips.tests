import ./chain { Step }
import ./examples
import ./samples { SampledWidth }

// The plain version, which makes one trial and looks at one bit at a time.
fn plain_counts(mixer: Chain, source: Samples, start: Int, end: Int) -> List<Int> {
  var flips = List.filled(mixer.width * mixer.width, 0)
  for index in start..end {
    x = source.word(index)
    mixed = mixer.apply(x)
    for input in 0..mixer.width {
      changed = mixed ^ mixer.apply(x ^ (u64(1) << input))
      for output in 0..mixer.width {
        flips[input * mixer.width + output] += Int((changed >> output) & 1)
      }
    }
  }

  flips
}

fn fast_counts(mixer: Chain, source: Samples, start: Int, end: Int) -> List<Int> {
  var bench = Bench.new(source)
  bench.load(mixer)
  bench.count_range(start, end)
  bench.counts.by_input()
}

test "it counts what the plain version does" (
  width: SampledWidth,
  steps: List<Step>,
  seed: u64,
  skipped: u8,
  wanted: u8,
  is_final: Bool,
) {
  mixer = examples.fitted(width, steps.first_items(6))
  used = samples.for_search(width, 1 + Int(skipped) + Int(wanted), seed)
  source = if is_final { used.held_out() } else { used }
  start = min(Int(skipped), source.size)
  expect fast_counts(mixer, source, start, source.size)
    == plain_counts(mixer, source, start, source.size)
}

test "it counts across the ends of tiles and batches" {
  width = each(16, 17, 33)
  mixer = examples.fitted(width, examples.splitmix().steps)
  per_slot = Layout.of(width).words_per_slot
  whole_batch = batch_slots * per_slot
  size = each(rows * per_slot, tiles.slots * per_slot, tiles.slots * per_slot + 1, whole_batch + 9)

  // A 16-bit word has just one batch of samples.
  source = samples.for_search(width, size, 1)
  expect fast_counts(mixer, source, 0, source.size) == plain_counts(mixer, source, 0, source.size)
}

test "each of the inner loops counts what the plain version does" {
  first = each<List<Step>>([], [:xor_right(37)], [:xor_left(3), :rotate_left(11)])
  middle = each<List<Step>>(
    [],
    [:xor_right(7), :add_left(9)],
    [:rotate_left(5), :xor_right(7), :subtract_left(3)],
    [:xor_right(7), :rotate_left(5), :multiply(0x9e37)],
    [:rotate_left(5), :multiply(0x9e37)],
  )

  last = each<List<Step>>([], [:xor_right(6)])
  width = each(13, 16, 32, 61, 64)
  mixer = examples.fitted(width, first + [Step.multiply(0xbf58_476d_1ce4_e5b9)] + middle + last)
  source = samples.for_search(width, 131, 1)
  expect fast_counts(mixer, source, 0, source.size) == plain_counts(mixer, source, 0, source.size)
}

test "samples that are kept ready are the same as those that are made" {
  width = each(12, 20, 33)
  mixer = examples.fitted(width, examples.splitmix().steps)
  source = samples.for_search(width, 1500, 1).held_out()
  var bench = Bench.sharing(Frozen.of(Supply.new(source, each(1, 2, 99))))
  bench.load(mixer)
  bench.count_up_to(each(7, 512), () => false)
  bench.count_up_to(source.size, () => false)
  expect bench.counts.by_input() == plain_counts(mixer, source, 0, source.size)
}

test "a count that's divided into parts misses no sample" {
  width = each(24, 33)
  mixer = examples.fitted(width, examples.splitmix().steps)
  part_size = Pace {}.slots_per_part * Layout.of(width).words_per_slot
  source = samples.for_search(width, each(1, max_parts) * part_size + each(8, 4999), 1)
  var bench = Bench.new(source)
  bench.load(mixer)
  bench.count_up_to(7, () => false)
  are_busy = each(false, true)
  bench.count_up_to(source.size, () => are_busy)
  expect bench.counts.by_input() == fast_counts(mixer, source, 0, source.size)
}

test "a bit that flips in every trial doesn't overflow its counter" {
  width = each(16, 32, 64)
  source = samples.for_search(width, 2 * batch_slots * Layout.of(width).words_per_slot, 1)
  flips = fast_counts(Chain { width, steps: [] }, source, 0, source.size)
  for cell, total in flips {
    expect total == if cell / width == cell % width { source.size } else { 0 }
  }
}

test "it reaches the last samples of the widest word" {
  source = samples.for_search(64, Int.max_value(), 1).held_out()
  expect fast_counts(examples.splitmix(), source, source.size - 3, source.size)
    == plain_counts(examples.splitmix(), source, source.size - 3, source.size)
}
