import ./chain { Step }
import ./examples
import ./samples { SampledWidth }

// The plain version, which makes one trial and looks at one bit at a time.
fn plain_counts(mixer: Chain, source: Samples, start: Int, end: Int) -> List<Int> {
  var flips = List.filled(mixer.width * mixer.width, 0)
  for index in start..end {
    x = source.word(index)
    mixed = mixer.apply(x)
    for input in 0..mixer.width {
      changed = mixed ^ mixer.apply(x ^ (u64(1) << input))
      for output in 0..mixer.width {
        flips[input * mixer.width + output] += Int((changed >> output) & 1)
      }
    }
  }

  flips
}

fn fast_counts(mixer: Chain, source: Samples, start: Int, end: Int) -> List<Int> {
  var flips = List.filled(mixer.width * mixer.width, 0)
  count(mixer, source, start, end, edit flips)
  flips
}

test "it counts what the plain version does" (
  width: SampledWidth,
  steps: List<Step>,
  seed: u64,
  skipped: u8,
  wanted: u8,
  is_final: Bool,
) {
  mixer = examples.fitted(width, steps.first_items(6))
  used = samples.for_search(width, 1 + Int(skipped) + Int(wanted), seed)
  source = if is_final { used.held_out() } else { used }
  start = min(Int(skipped), source.size)
  expect fast_counts(mixer, source, start, source.size)
    == plain_counts(mixer, source, start, source.size)
}

test "it counts across the ends of tiles and batches" {
  width = each(16, 33)
  mixer = examples.fitted(width, examples.splitmix().steps)
  per_tile = Layout.of(width).words_per_tile()
  size = each(per_tile, per_tile + 1, batch_tiles * per_tile + per_tile / 2 + 1)
  source = samples.for_search(width, size, 1)
  expect fast_counts(mixer, source, 0, size) == plain_counts(mixer, source, 0, size)
}

test "a bit that flips in every trial doesn't overflow its counter" {
  width = each(32, 64)
  size = 2 * batch_tiles * Layout.of(width).words_per_tile()
  flips = fast_counts(Chain { width, steps: [] }, samples.for_search(width, size, 1), 0, size)
  for cell, total in flips {
    expect total == if cell / width == cell % width { size } else { 0 }
  }
}

test "it reaches the last samples of the widest word" {
  source = samples.for_search(64, Int.max_value(), 1).held_out()
  expect fast_counts(examples.splitmix(), source, source.size - 3, source.size)
    == plain_counts(examples.splitmix(), source, source.size - 3, source.size)
}
