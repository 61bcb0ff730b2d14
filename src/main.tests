// These tests run the real main on a simulated machine.
import server/scenarios { CommandResult, run_command, start_command }
import ./c_reader { Function }
import ./chain { Step }
import ./examples { SmallCost, usual_prices }
import ./samples { Samples }
import ./word

fn with_tool(scene: fn()) { scenarios.run(main, autostart: false, scene) }

fn refusal(arguments: Str) -> Text {
  result = run_command(arguments)
  expect result.exit_code == 2 and result.stdout.is_empty()
  result.stderr.lines()[0]
}

test "it prints each winner with its inverse" with scenarios {
  with_tool(() => {
    result = run_command("-w 10 -b 5 --shift 9 --rotate 9 --multiply 4 --rounds 1 --samples 999")
    expect result.exit_code == 0 and result.stderr.is_empty()
    expect result.stdout.starts_with("// Mixers of 10-bit words, for a budget of 5, from seed 1.\n")
    expect result.stdout.contains("A shift costs 9, a rotation 9 and a multiplication 4.")
    expect result.stdout.contains("measured on 256 samples")
    expect result.stdout.count("static inline") == 2
    expect result.stdout.contains(" mix10_cost4(uint32_t x) \{\n    x = (x * 0x")
    expect result.stdout.contains(" unmix10_cost4(uint32_t x) \{\n    x = (x * 0x")
  })
}

test "the smallest and largest settings work" with scenarios {
  width = each(3, 64)
  costs = each(
    "-b 1 --shift 1",
    "-b 4294967295",
    "-b 4294967295 --shift 4294967295 --rotate 4294967295 --multiply 4294967295",
  )

  with_tool(() => {
    result = run_command("-w {width} {costs} --samples 1 --rounds 2 --seed 18446744073709551615")
    expect result.exit_code == 0 and result.stdout.contains("unmix{width}_cost")
  })
}

test "asking for every sample of a narrow word is the same search as the default" with scenarios {
  with_tool(() => {
    usual = run_command("-w 8 -b 3 --rounds 1")
    expect usual.exit_code == 0
    expect run_command("-w 8 -b 3 --rounds 1 --samples {Int.max_value()}") == usual
  })
}

test "the help says that fewer samples mean fewer chains" with scenarios {
  with_tool(() => {
    help = run_command("--help").stdout
    expect help.lines().any(line => line.contains("--samples N") and line.contains("fewer chains"))
  })
}

test "settings that make no sense are refused" with scenarios {
  with_tool(() => {
    expect refusal("-b 1").contains("--budget has to cover one shift or one multiplication")
    for option in [
      "--width 2", "--width 65", "--rotate 0", "--shift -1", "--rounds 0", "--samples 0",
    ] {
      expect refusal(option).contains(option.cut(' ').0)
    }
  })
}

test "a budget or a cost that's out of range is refused with the right range" with scenarios {
  with_tool(() => {
    for option in ["--budget 4294967296", "--rotate -1", "--multiply 4294967296"] {
      expect refusal(option).contains("1 to 4294967295")
    }
  })
}

test "every cost gives its range for any number outside it, and takes both ends" with scenarios {
  (typed, name) = each(
    ("-b ", "--budget"),
    ("--budget=", "--budget"),
    ("--shift ", "--shift"),
    ("--rotate ", "--rotate"),
    ("--multiply ", "--multiply"),
  )

  with_tool(() => {
    // These are just outside 32 bits, 64 bits with and without a sign, and 128 bits.
    too_large = ["4294967296", "9223372036854775808", "18446744073709551616", "9".repeat(40)[..]]
    for number in ["-1"] + too_large.flat_map(size => ["{size}", "-{size}"]) {
      expect refusal(typed + number) == "mixers: {name} must be from 1 to 4294967295 (see --help)"
    }

    expect refusal("{typed}0") == "mixers: {name}: has to be at least 1 (see --help)"
    expect refusal("{typed}2.5") == "mixers: {name} has to be an integer (see --help)"
    for end in ["1", "4294967295"] {
      expect run_command("-w 4 --samples 1 --rounds 1 --shift 1 {typed}{end}").exit_code == 0
    }
  })
}

test "a bad chain is refused, with its number and its fault" with scenarios {
  (arguments, message) = each(
    (
      "--chain '^>>16 mul0xed5ad4bb ^>>11 mul0xac4c1b51 ^>>15 mul0x31848bab ^>>14'",
      "chain 1 costs 17, which is over the budget",
    ),
    (
      "--width 16 --chain '^>>8 mul0x88b5' --chain '^>>8 mul0x88B4 ^>>7'",
      "chain 2 has a bad step: mul0x88B4",
    ),
    ("--width 8 --rounds 0 --chain 'mul3 ^>>8'", "chain 1 has a bad step: ^>>8"),
    ("--budget 1 --chain mul3", "chain 1 costs 3, which is over the budget"),
    ("--chain '-<<0' --chain rot1", "chain 1 has a bad step: -<<0"),
    ("--chain mul3 --chain mul3 --chain ''", "chain 3 has no steps"),
    ("--chain 'rot1 rot2'", "chain 1 has only rotations, which mix nothing"),
  )

  with_tool(() => {
    expect refusal(arguments) == "mixers: {message} (see --help)"
  })
}

test "no rounds are only allowed with a chain, which may begin with a dash" with scenarios {
  with_tool(() => {
    expect refusal("-w 8 --rounds 0").contains("--rounds must be at least 1 without --chain")
    expect refusal("-w 8 --rounds -1 --chain mul3").contains("--rounds")
    result = run_command("-w 8 --rounds 0 {each("--chain '-<<3'", "'--chain=-<<3'")}")
    expect result.exit_code == 0 and result.stdout.count("static inline") == 2
    expect result.stdout.contains("\n// --chain '-<<3'\n")
  })
}

// Returns each cell's bias, with a row for each input bit, by running the C one trial at a time.
fn biases_of(mix: Function, source: Samples) -> List<F64> {
  width = source.width
  var leads = List.filled(width * width, 0)
  for index in 0..source.size {
    x = source.word(index)
    mixed = mix.call(x)
    for input in 0..width {
      changed = mixed ^ mix.call(x ^ (u64(1) << input))
      for output in 0..width {
        leads[input * width + output] += if (changed >> output) & 1 == 1 { 1 } else { -1 }
      }
    }
  }

  leads.map(lead => F64(lead.abs()) / F64(source.size))
}

fn share_of(percentage: Str) -> F64 {
  (percentage.strip_suffix("%")?.to_float() else panic("{percentage} isn't a percentage")) / 100.0
}

// Allows for the rounding of the last digit that's printed.
fn is_printed_as(bias: F64, percentage: Str) -> Bool {
  (bias - share_of(percentage)).abs() <= 0.500_001e-6
}

// `row` has the words of the chain's line in the summary, without its star.
fn check_biases(biases: [F64], source: Samples, row: [Str], section: Str) {
  var squares = 0.0, worst = 0.0
  for bias in biases { (squares, worst) = (squares + bias * bias, max(worst, bias)) }
  mean_square = squares / F64(biases.size)
  chance = 1.0 / F64(source.size)
  expect is_printed_as(mean_square.sqrt(), row[2])

  // The samples are drawn without replacement, so the trials that they leave out cause the noise.
  trials = 2.0.powi(source.width - 1)
  noise = chance * (trials - F64(source.size)) / (trials - 1.0)
  if source.width <= 8 {
    expect row[3] == "unknown"
  } else {
    expect is_printed_as(max((mean_square - noise) / (1.0 - noise), 0.0).sqrt(), row[3])
  }

  expect is_printed_as(worst, row[4])
  expect section.starts_with("{row[1]}, with a bias of {row[2]} ====")

  symbols = biases.map(bias => {
    if bias >= 0.9 { return '@' }
    if bias <= 4.0 * chance.sqrt() { return '.' }
    if bias >= 0.5 { '#' } else if bias >= 0.1 { '*' } else if bias >= 0.01 { '+' } else { ':' }
  })

  map_rows = section.cut_text("// bias:").0.lines()[4..].map(line => line[9..].replace(" ", ""))
  expect map_rows.join("").char_list() == symbols
}

fn check_test_values(mix: Function, unmix: Function, section: Str) {
  values = section.lines().filter_map(line => line.strip_prefix("// {mix.name}(0x"))
  expect values.size == 6
  for value in values {
    [some(x), some(mixed)] = value.split_text(") == 0x").map(c_reader.from_hex) else {
      panic("{value} isn't a test value")
    }

    expect mix.call(x) == mixed and unmix.call(mixed) == x
  }
}

// Returns the words of each row of a report's table, without its star.
fn rows_of(output: Str) -> List<List<Str>> {
  output.cut_text("// ==== Cost ").0
    .lines()
    .map(line => line.words().filter(word => word != "*"))
    .filter(row => row.size > 5 and row[1].to_int() is not none)
}

// Checks every rule in the spec against the printed text alone.
fn check_output(output: Str, settings: Settings) {
  held_out = Search.new(settings).source.held_out()
  expect output.contains("measured on {held_out.size.with_commas()} samples")

  parts = output.split_text("// ==== Cost ").list()
  rows = rows_of(output)
  expect rows.size > 0 and rows.size == parts.size - 1
  expect c_reader.functions(output).size == 2 * rows.size

  prices = settings.prices
  var last_cost = 0, last_bias = F64.infinity()
  for at, row in rows {
    section = parts[at + 1]
    [mix, unmix] = c_reader.functions("//" + section) else panic("a section has two functions")
    cost = mix.cost(prices.shift, prices.rotate, prices.multiply)
    expect last_cost < cost <= settings.budget and share_of(row[2]) < last_bias
    (last_cost, last_bias) = (cost, share_of(row[2]))

    expect row[1] == "{cost}" and mix.name == "mix{settings.width}_cost{cost}"
    expect unmix.name == "un{mix.name}"
    inverse_cost = unmix.cost(prices.shift, prices.rotate, prices.multiply)
    expect section.contains("The inverse costs {inverse_cost}.")
    check_test_values(mix, unmix, section)
    check_biases(biases_of(mix, held_out), held_out, row, section)
  }
}

fn check_command(settings: Settings) {
  prices = settings.prices
  with_tool(() => {
    result = run_command(
      "-w {settings.width} -b {settings.budget} --samples {settings.samples} --seed {settings.seed}"
        + " --shift {prices.shift} --rotate {prices.rotate} --multiply {prices.multiply} --rounds 6"
        + (if settings.tries > 1 { " --tries {settings.tries}" } else { "" })
    )
    expect result.exit_code == 0
    check_output(result.stdout, settings)
  })
}

test "the printed C has exactly the printed costs, scores, maps and test values" with scenarios {
  (width, samples) = each((3, 9), (12, 2000), (32, 100), (33, 64), (64, 40))
  check_command(Settings { width, prices: usual_prices, budget: 12, samples, seed: 1 })
}

// The scores are checked on the held-out samples of a search without tries.
test "the printed C has them after several tries" with scenarios {
  (width, samples) = each((3, 9), (8, 64), (12, 2000), (33, 64))
  check_command(Settings { width, prices: usual_prices, budget: 12, samples, seed: 1, tries: 3 })
}

test "the printed C has them whatever the options are" (
  width: SampledWidth,
  costs: (SmallCost, SmallCost, SmallCost),
  spare: u8,
  seed: u64,
) with scenarios {
  (shift, rotate, multiply) = costs
  budget = min(shift, multiply) + spare % 16
  check_command(Settings {
    width,
    prices: Costs { shift, rotate, multiply },
    budget,
    samples: 24,
    seed,
  })
}

// Returns the root mean square of the cells' biases, by running the C on every word.
fn bias_on_all_inputs(mix: Function, width: SampledWidth) -> F64 {
  mixed = List.filled_by(1 << width, x => mix.call(u64(x)))
  var squares = 0.0
  for input in 0..width {
    changes = List.filled_by(mixed.size, x => mixed[x] ^ mixed[x ^ (1 << input)])
    for output in 0..width {
      flips = changes.count(changed => (changed >> output) & 1 == 1)
      squares += (2.0 * F64(flips) / F64(mixed.size) - 1.0).powi(2)
    }
  }

  (squares / F64(width * width)).sqrt()
}

test "on all of a word's samples, a figure for less chance is near the true bias" with scenarios {
  set_time_limit(120s)
  (width, seed) = (SampledWidth(each(3..=11)), each(1..=4))
  with_tool(() => {
    output = run_command("-w {width} -b 20 --rounds 4 --samples 8192 --seed {seed}").stdout
    (rows, functions) = (rows_of(output), c_reader.functions(output))
    expect not rows.is_empty()
    for at, row in rows {
      if width <= 8 and row[3] == "unknown" { continue }
      true_bias = bias_on_all_inputs(functions[2 * at], width)
      expect (share_of(row[3]) - true_bias).abs() <= true_bias / 3.0
    }
  })
}

const murmur_report: [u8] = embed "golden/murmur.txt"
const ties_report: [u8] = embed "golden/ties.txt"
const unsimplified_report: [u8] = embed "golden/unsimplified.txt"
const unbeaten_report: [u8] = embed "golden/unbeaten.txt"
const no_chains_report: [u8] = embed "golden/no_chains.txt"
const tries_no_rounds_report: [u8] = embed "golden/tries_no_rounds.txt"
const tries_verdicts_report: [u8] = embed "golden/tries_verdicts.txt"
const tries_last_seed_report: [u8] = embed "golden/tries_last_seed.txt"
const other_seed_report: [u8] = embed "golden/other_seed.txt"
const narrow_report: [u8] = embed "golden/narrow.txt"
const merged_report: [u8] = embed "golden/merged.txt"
const merged_same_cost_report: [u8] = embed "golden/merged_same_cost.txt"
const merged_thinned_report: [u8] = embed "golden/merged_thinned.txt"

fn chain_options(chains: [Str]) -> Text { chains.map(steps => " --chain '{steps}'").join("") }

fn check_report(options: Str, chains: [Str], expected: [u8]) {
  with_tool(() => {
    expect run_command(options + chain_options(chains))
      == CommandResult { stdout: expected.utf8_lossy() }
  })
}

test "a known mixer is scored, and a worse one of its cost is left out" with scenarios {
  chains = [
    "^>>16 mul0x85ebca6b ^>>13 mul0xc2b2ae35 ^>>16",
    "mul0x85ebca6b ^>>16 mul0xc2b2ae35 ^>>13 ^<<7",
  ]

  check_report("--rounds 0 --samples 4096", chains, murmur_report)
}

test "the first of a tie is listed, and so is a repeat of a listed chain" with scenarios {
  chains = [
    "mul3 rot1 mul3",
    "-<<3 rot1 mul171",
    "mul0xab rot1 mul0xab",
    "^>>1 ^>>2 ^<<3 ^>>4",
    "mul43 rot2",
    "mul43 rot1",
    "mul171 rot1 mul171",
  ]

  check_report("--width 8 --rounds 0", chains, ties_report)
}

test "my chain is priced, scored and printed as given" with scenarios {
  options = "--width 12 --rounds 0 --seed 5 --samples 300"
  check_report(options, ["rot3  mul0xA5B mul1 ^>>5 +<<2 rot7"], unsimplified_report)
}

test "my chain stays if the search finds none that's better" with scenarios {
  options = "--width 12 --budget 3 --shift 9 --rotate 9 --rounds 2 --samples 64"
  check_report(options, ["mul5", "mul3243"], unbeaten_report)
}

test "a chain from another seed is scored with a warning" with scenarios {
  chains = ["-<<3 ^>>5 +<<2 ^>>4 mul0xb27 ^>>6"]
  check_report("--width 12 --budget 17 --rounds 0", chains, other_seed_report)
}

// On all inputs, the second chain has a bias of 6.25%.
test "less chance is unknown in an 8-bit word, even beside a star" with scenarios {
  check_report("--width 8 --seed 6 --rounds 0", ["+<<1", "^>>2 ^<<1 -<<4 ^>>2 ^>>4"], narrow_report)
}

// In these two, the first chain is clearly better than a perfect mixer on the search's samples.
test "a merge keeps a costlier chain whose final score is better" with scenarios {
  chains = [
    "^>>9 mul0x26ad ^>>4 -<<5 ^>>8 mul0x366b ^>>8",
    "^>>9 mul0x62ad ^>>7 mul0xc393 ^>>6 mul0xc755 ^>>7",
  ]

  check_report("--width 16 --budget 20 --seed 2 --rounds 0", chains, merged_report)
}

test "a merge keeps the best of a cost on the search's samples, even a later one" with scenarios {
  chains = [
    "^>>1 ^>>2 +<<4 ^>>5 mul0x059 ^>>5",
    "^>>1 ^>>2 -<<5 ^>>3 mul0x173 ^>>5",
    "^>>3 rot4 -<<2 ^>>3 mul0x0b3 ^>>4 ^>>8",
  ]

  check_report("--width 9 --budget 20 --seed 13 --rounds 0", chains, merged_same_cost_report)
}

test "the final scores thin a merged list" with scenarios {
  chains = [
    "^>>1 ^>>2 -<<5 ^>>3 mul0x173 ^>>5",
    "+<<3 ^>>4 mul0x0eb ^>>3 +<<2 ^>>4",
    "^>>3 rot4 -<<2 ^>>3 mul0x0b3 ^>>4 ^>>8",
  ]

  check_report("--width 9 --budget 20 --rounds 0", chains, merged_thinned_report)
}

test "without a chain there are no verdicts" with scenarios {
  set_time_limit(120s)
  check_report("--width 8 --budget 3", [], no_chains_report)
}

test "one try prints what a run without the option does" with scenarios {
  set_time_limit(120s)
  check_report("--width 8 --budget 3 --tries 1", [], no_chains_report)
}

test "without rounds, tries only change the first line" with scenarios {
  chains = ["^>>16 mul0x85ebca6b ^>>13 mul0xc2b2ae35 ^>>16", "mul0x9e3779b1 ^>>16"]
  tries = each(4, Int.max_value())
  expected = tries_no_rounds_report.replace("in 4 tries", "in {tries} tries")
  check_report("--rounds 0 --samples 4096 --tries {tries}", chains, expected)
}

test "each of my chains gets one verdict after several tries" with scenarios {
  set_time_limit(120s)
  options = "--width 40 --budget 2 --rounds 1 --samples 131072 --seed 7 --tries 3"
  check_report(options, ["^>>20", "+<<4"], tries_verdicts_report)
}

test "the largest seed can have several tries" with scenarios {
  set_time_limit(120s)
  options = "--width 40 --budget 2 --rounds 1 --samples 131072 --seed 18446744073709551615"
  check_report("{options} --tries 2", ["+<<4", "+<<4"], tries_last_seed_report)
}

test "tries are a whole number from 1, and don't stand in for rounds" with scenarios {
  with_tool(() => {
    for tries in ["0", "-1", "2.5", "two", "''", "9223372036854775808"] {
      expect refusal("--tries {tries}").contains("--tries")
    }

    expect refusal("--tries 3 --rounds 0").contains("--rounds")
    expect run_command("--help").stdout.contains("--tries N")
  })
}

// Returns the lines of progress that a terminal is shown, until the final scores.
fn progress_of(options: Str) -> List<Text> {
  run = start_command("-w 8 -b 3 --samples 64 {options}", has_terminal: true)
  expect run.wait_for_exit(60s) == 0
  shown = run.terminal_output()
  shown.cut_text("final scores").0
    .split('\r')
    .map(line => "{line.trim()}")
    .filter(line => line != "")
}

test "progress names the try only if there are several" with scenarios {
  with_tool(() => {
    expect progress_of("--rounds 2 --tries 1") == ["round 1 of 2", "round 2 of 2"]
    expect progress_of("--rounds 2 --tries 3") == [
      "try 1 of 3, round 1 of 2",
      "try 1 of 3, round 2 of 2",
      "try 2 of 3, round 1 of 2",
      "try 2 of 3, round 2 of 2",
      "try 3 of 3, round 1 of 2",
      "try 3 of 3, round 2 of 2",
    ]
  })
}

fn sections_of(output: Str) -> List<Text> {
  output.split_text("\n// ==== ").map(section => "{section}")[1..]
}

test "any printed chain, given back alone, prints the same section" (
  width: SampledWidth,
  steps: List<Step>,
  is_given: Bool,
  has_two_tries: Bool,
  seed: u64,
) with scenarios {
  mine = examples.fitted(width, steps.first_items(3) + [:add_left(1)])
  options = "-w {width} --samples {[1, 24, 64][seed % 3]} --seed {seed}"
    + (if has_two_tries { " --tries 2" } else { "" })
  with_tool(() => {
    given = if is_given { " --chain '{notation.write(mine)}'" } else { "" }
    sections = sections_of(run_command("{options} --rounds 2{given}").stdout)
    expect not sections.is_empty()
    for section in sections {
      line = section.lines()[1].trim_prefix("// ")
      expect sections_of(run_command("{options} --rounds 0 {line}").stdout) == [section]
    }
  })
}

type NarrowWidth = Int where 3 <= it <= 12

// In a narrow word, many winners are clearly better than a perfect mixer on the search's samples.
test "all of a report's chains, given back together, print the same table and sections" (
  width: NarrowWidth,
  is_reversed: Bool,
  seed: u64,
) with scenarios {
  options = "-w {width} -b 20 --samples {[24, 512, 2048][seed % 3]} --seed {seed} --tries 4"
  with_tool(() => {
    first = run_command("{options} --rounds 3").stdout
    var lines = sections_of(first).map(section => "{section.lines()[1].trim_prefix("//")}")
    if is_reversed { lines.reverse() }

    again = run_command("{options} --rounds 0{lines.join("")}").stdout
    expect again.cut_text("//\n// Your chain 1 ").0 == first.cut_text("//\n// A pair of bits").0
    expect sections_of(again) == sections_of(first) and not lines.is_empty()
  })
}

const warning =
  "// A chain found under another seed may have met this run's samples, which can flatter it."

test "the warning is directly under my last verdict, in just the runs that I give a chain" (
  width: SampledWidth,
  chains: List<List<Step>>,
  has_rounds: Bool,
  has_two_tries: Bool,
  seed: u64,
) with scenarios {
  given = chains.first_items(3).map(steps => {
    notation.write(examples.fitted(width, steps.first_items(3) + [:add_left(1)]))
  })

  options = "-w {width} --samples 24 --seed {seed} --rounds {Int(has_rounds or given.is_empty())}"
    + (if has_two_tries { " --tries 2" } else { "" })
  with_tool(() => {
    result = run_command(options + chain_options(given.map(steps => steps[..])))
    lines = result.stdout.lines()
    expect result.exit_code == 0 and result.stdout.count(warning) == Int(not given.is_empty())
    expect lines.find_last_where(line => line.starts_with("// Your chain ")).map(at => at + 1)
      == lines.find(warning)
  })
}

test "the C for my chain does just my steps, and its inverse undoes them" (
  width: SampledWidth,
  ends: (List<Step>, List<Step>),
  bits: u64,
) with scenarios {
  mine = examples.fitted(width, ends.0 + [:xor_right(1)] + ends.1)
  with_tool(() => {
    result =
      run_command("-w {width} -b 9999 --samples 24 --rounds 0 --chain '{notation.write(mine)}'")
    [mix, unmix] = c_reader.functions(result.stdout) else panic("one chain has two functions")
    expect mix.cost(1, 1, 1) == mine.steps.size
    for x in [bits & word.mask(width), ~bits & word.mask(width)] {
      expect mix.call(x) == mine.apply(x) and unmix.call(mix.call(x)) == x
    }

    check_output(result.stdout, Settings {
      width,
      prices: usual_prices,
      budget: 9999,
      samples: 24,
      seed: 1,
    })
  })
}
