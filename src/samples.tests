// Lists each trial as the pair of words that it compares, with the smaller one first.
fn trials(samples: Samples) -> List<(u64, u64)> {
  var pairs = List<(u64, u64)>()
  for index in 0..samples.size {
    x = samples.word(index)
    for bit in 0..samples.width {
      neighbor = x ^ (u64(1) << bit)
      pairs.push((min(x, neighbor), max(x, neighbor)))
    }
  }

  pairs
}

test "in a narrow word, the two halves make every possible trial exactly once" {
  width = each(3..=10)
  used = for_search(width, 1_000_000, each(u64(0), u64(7)))
  both = trials(used) + trials(used.held_out())
  expect both.size == width * (1 << width) / 2
  expect Set.of(both).size == both.size
  expect both.all(pair => pair.1 <= mask(width))
}

test "no trial is repeated at any width" (width: SampledWidth, seed: u64) {
  used = for_search(width, 8, seed)
  both = trials(used) + trials(used.held_out())
  expect Set.of(both).size == both.size
}

test "every bit of a sample is set about half of the time" {
  width = each(16, 33, 64)
  used = for_search(width, 1000, 1)
  for samples in [used, used.held_out()] {
    words = List.filled_by(samples.size, index => samples.word(index))
    for bit in 0..width { expect 430 <= words.count(x => (x >> bit) & 1 == 1) <= 570 }
  }
}

test "the seed chooses the samples" {
  expect for_search(32, 9, 1).word(5) != for_search(32, 9, 2).word(5)
}
