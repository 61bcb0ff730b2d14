import ./avalanche
import ./chain { Step }
import ./examples
import ./samples { SampledWidth }

test "it finds no more cells than are fully biased" (
  width: SampledWidth,
  steps: List<Step>,
  at: u8,
) {
  mixer = examples.fitted(width, steps.first_items(5))
  measured = avalanche.measure(mixer, samples.for_search(width, 64, 1))
  end = 1 + Int(at) % width
  var biased = 0
  for input in max(end - lanes, 0)..end {
    for output in 0..width { biased += Int(measured.cell_bias(input, output) == 1.0) }
  }

  expect cells(mixer, end) <= biased
}

test "every cell is certain without a multiplication, and a triangle of them with one" {
  expect cells(Chain { width: 9, steps: [:xor_right(2), :rotate_left(4), :xor_left(1)] }, 9) == 72
  expect cells(Chain { width: 64, steps: [:multiply(12345)] }, 3) == 1 + 2 + 3
  expect cells(examples.murmur(), 32) == 0
}
