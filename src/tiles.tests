import ./chain { Step }
import ./examples

test "a tile's words are mixed as each would be by itself" (width: Width, steps: List<Step>) {
  mixer = examples.fitted(width, steps)
  layout = Layout.of(width)
  words =
    List.filled_by(layout.words_per_tile(), n => examples.splitmix().apply(u64(n)) & mask(width))
  var tile = layout.tile(n => words[n])
  run(layout.compile(mixer), edit tile)
  expect tile == layout.tile(n => mixer.apply(words[n]))
}

test "no bit crosses from one word of a pair to the other" {
  n = each(1, 16, 31)
  step = each(
    Step.xor_right(n),
    Step.xor_left(n),
    Step.add_left(n),
    Step.subtract_left(n),
    Step.rotate_left(n),
    Step.multiply(0xffff_fff1),
  )

  var tile = Layout.pairs.tile(_ => 0)
  tile[0][0] = low_half
  tile[0][1] = ~low_half
  run(Layout.pairs.compile(Chain { width: 32, steps: [step] }), edit tile)
  expect tile[0][0] == step.apply(32, low_half)
  expect tile[0][1] == step.apply(32, low_half) << 32
}
