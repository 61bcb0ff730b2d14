import ./chain { Chain }

test "each symbol starts where the legend says" {
  biases = [1.0, 0.9, 0.89, 0.5, 0.49, 0.1, 0.09, 0.01, 0.009, 0.0041, 0.0039, 0.0]
  expect biases.map(bias => symbol(bias, 1_000_000)).join("") == "@@##**++::.."
}

// In 3x, an input bit never changes a lower bit, and always changes its own. One in the middle of
// the word changes the next ones in 2/3, 2/3, 1/3, 1/6, 1/12 and then 1/24 of the trials.
test "rows are input bits, and columns are output bits" {
  mixer = Chain { width: 16, steps: [:multiply(3)] }
  lines = draw(avalanche.measure(mixer, samples.for_search(16, 16_384, 1)))
  expect lines.size == 17
  expect lines[0] == "  out 0               8"
  expect lines[1].starts_with("in  0 @ @ . ")
  expect lines[9] == "    8 @ @ @ @ @ @ @ @ @ * * * # # @ @"
  expect lines[16] == "   15 @ @ @ @ @ @ @ @ @ @ @ @ @ @ @ @"
}

test "a wide word has one character for each cell" {
  lines = draw(avalanche.measure(Chain { width: 33, steps: [] }, samples.for_search(33, 1, 1)))
  expect lines[0] == "  out 0       8       16      24      32"
  expect lines[33] == "   32 " + "@".repeat(33)
}
