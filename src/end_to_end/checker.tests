// Reads a printed report, and works out its figures again from the C that's printed with them.
import ../c_reader { Function }
import ../samples { Samples }
import ../settings { Settings }

// Checks every rule in the spec against the printed text alone.
pub fn check_output(output: Str, settings: Settings) {
  held_out = settings.search_samples().held_out()
  expect output.contains("measured on {held_out.size.with_commas()} samples")

  parts = output.split_text("// ==== Cost ").list()
  rows = rows_of(output)
  expect rows.size > 0 and rows.size == parts.size - 1
  expect c_reader.functions(output).size == 2 * rows.size

  prices = settings.prices
  var last_cost = 0, last_bias = F64.infinity()
  for at, row in rows {
    section = parts[at + 1]
    [mix, unmix] = c_reader.functions("//" + section) else panic("a section has two functions")
    cost = mix.cost(prices.shift, prices.rotate, prices.multiply)
    expect last_cost < cost <= settings.budget and share_of(row[2]) < last_bias
    (last_cost, last_bias) = (cost, share_of(row[2]))

    expect row[1] == "{cost}" and mix.name == "mix{settings.width}_cost{cost}"
    expect unmix.name == "un{mix.name}"
    inverse_cost = unmix.cost(prices.shift, prices.rotate, prices.multiply)
    expect section.contains("The inverse costs {inverse_cost}.")
    check_test_values(mix, unmix, section)
    check_biases(biases_of(mix, held_out), held_out, row, section)
  }
}

// Returns the words of each row of a report's table, without its star.
pub fn rows_of(output: Str) -> List<List<Str>> {
  output.cut_text("// ==== Cost ").0
    .lines()
    .map(line => line.words().filter(word => word != "*"))
    .filter(row => row.size > 5 and row[1].to_int() is not none)
}

fn check_test_values(mix: Function, unmix: Function, section: Str) {
  values = section.lines().filter_map(line => line.strip_prefix("// {mix.name}(0x"))
  expect values.size == 6
  for value in values {
    [some(x), some(mixed)] = value.split_text(") == 0x").map(c_reader.from_hex) else {
      panic("{value} isn't a test value")
    }

    expect mix.call(x) == mixed and unmix.call(mixed) == x
  }
}

// `row` has the words of the chain's line in the summary, without its star.
fn check_biases(biases: [F64], source: Samples, row: [Str], section: Str) {
  var squares = 0.0, worst = 0.0
  for bias in biases { (squares, worst) = (squares + bias * bias, max(worst, bias)) }
  mean_square = squares / F64(biases.size)
  chance = 1.0 / F64(source.size)
  expect is_printed_as(mean_square.sqrt(), row[2])

  // The samples are drawn without replacement, so the trials that they leave out cause the noise.
  trials = 2.0.powi(source.width - 1)
  noise = chance * (trials - F64(source.size)) / (trials - 1.0)
  if source.width <= 8 {
    expect row[3] == "unknown"
  } else {
    expect is_printed_as(max((mean_square - noise) / (1.0 - noise), 0.0).sqrt(), row[3])
  }

  expect is_printed_as(worst, row[4])
  expect section.starts_with("{row[1]}, with a bias of {row[2]} ====")

  symbols = biases.map(bias => {
    if bias >= 0.9 { return '@' }
    if bias <= 4.0 * chance.sqrt() { return '.' }
    if bias >= 0.5 { '#' } else if bias >= 0.1 { '*' } else if bias >= 0.01 { '+' } else { ':' }
  })

  map_rows = section.cut_text("// bias:").0.lines()[4..].map(line => line[9..].replace(" ", ""))
  expect map_rows.join("").char_list() == symbols
}

// Returns each cell's bias, with a row for each input bit, by running the C one trial at a time.
fn biases_of(mix: Function, source: Samples) -> List<F64> {
  width = source.width
  var leads = List.filled(width * width, 0)
  for index in 0..source.size {
    x = source.word(index)
    mixed = mix.call(x)
    for input in 0..width {
      changed = mixed ^ mix.call(x ^ (u64(1) << input))
      for output in 0..width {
        leads[input * width + output] += if (changed >> output) & 1 == 1 { 1 } else { -1 }
      }
    }
  }

  leads.map(lead => F64(lead.abs()) / F64(source.size))
}

pub fn share_of(percentage: Str) -> F64 {
  (percentage.strip_suffix("%")?.to_float() else panic("{percentage} isn't a percentage")) / 100.0
}

// Allows for the rounding of the last digit that's printed.
fn is_printed_as(bias: F64, percentage: Str) -> Bool {
  (bias - share_of(percentage)).abs() <= 0.500_001e-6
}
