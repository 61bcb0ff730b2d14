// A report's costs, scores, maps and test values are those of its C.
import server/scenarios { run_command }
import ./checker { check_output, rows_of, share_of }
import ../c_reader { Function }
import ../chain { Step }
import ../costs { Costs }
import ../examples { SmallCost, small, usual_prices }
import ../main { with_tool }
import ../notation
import ../samples { SampledWidth }
import ../settings { Settings }
import ../word

fn check_command(settings: Settings) {
  prices = settings.prices
  with_tool(() => {
    result = run_command(
      "-w {settings.width} -b {settings.budget} --samples {settings.samples} --seed {settings.seed}"
        + " --shift {prices.shift} --rotate {prices.rotate} --multiply {prices.multiply} --rounds 6"
        + (if settings.tries > 1 { " --tries {settings.tries}" } else { "" })
    )
    expect result.exit_code == 0
    check_output(result.stdout, settings)
  })
}

test "the printed C has exactly the printed costs, scores, maps and test values" with scenarios {
  (width, samples) = each((3, 9), (12, 2000), (32, 100), (33, 64), (64, 40))
  check_command(Settings { width, prices: usual_prices, budget: 12, samples, seed: 1 })
}

// The scores are checked on the held-out samples of a search without tries.
test "the printed C has them after several tries" with scenarios {
  (width, samples) = each((3, 9), (8, 64), (12, 2000), (33, 64))
  check_command(Settings { width, prices: usual_prices, budget: 12, samples, seed: 1, tries: 3 })
}

test "the printed C has them whatever the options are" (
  width: SampledWidth,
  costs: (SmallCost, SmallCost, SmallCost),
  spare: u8,
  seed: u64,
) with scenarios {
  (shift, rotate, multiply) = costs
  budget = min(shift, multiply) + spare % 16
  check_command(Settings {
    width,
    prices: Costs { shift, rotate, multiply },
    budget,
    samples: 24,
    seed,
  })
}

test "the C for my chain does just my steps, and its inverse undoes them" (
  width: SampledWidth,
  ends: (List<Step>, List<Step>),
  bits: u64,
) with scenarios {
  mine = examples.fitted(width, ends.0 + [:xor_right(1)] + ends.1)
  with_tool(() => {
    result =
      run_command("-w {width} -b 9999 --samples 24 --rounds 0 --chain '{notation.write(mine)}'")
    [mix, unmix] = c_reader.functions(result.stdout) else panic("one chain has two functions")
    expect mix.cost(1, 1, 1) == mine.steps.size
    for x in [bits & word.mask(width), ~bits & word.mask(width)] {
      expect mix.call(x) == mine.apply(x) and unmix.call(mix.call(x)) == x
    }

    check_output(result.stdout, Settings { ..small(1), width, budget: 9999, samples: 24 })
  })
}

// Returns the root mean square of the cells' biases, by running the C on every word.
fn bias_on_all_inputs(mix: Function, width: SampledWidth) -> F64 {
  mixed = List.filled_by(1 << width, x => mix.call(u64(x)))
  var squares = 0.0
  for input in 0..width {
    changes = List.filled_by(mixed.size, x => mixed[x] ^ mixed[x ^ (1 << input)])
    for output in 0..width {
      flips = changes.count(changed => (changed >> output) & 1 == 1)
      squares += (2.0 * F64(flips) / F64(mixed.size) - 1.0).powi(2)
    }
  }

  (squares / F64(width * width)).sqrt()
}

test "on all of a word's samples, a figure for less chance is near the true bias" with scenarios {
  set_time_limit(120s)
  (width, seed) = (SampledWidth(each(3..=11)), each(1..=4))
  with_tool(() => {
    output = run_command("-w {width} -b 20 --rounds 4 --samples 8192 --seed {seed}").stdout
    (rows, functions) = (rows_of(output), c_reader.functions(output))
    expect not rows.is_empty()
    for at, row in rows {
      if width <= 8 and row[3] == "unknown" { continue }
      true_bias = bias_on_all_inputs(functions[2 * at], width)
      expect (share_of(row[3]) - true_bias).abs() <= true_bias / 3.0
    }
  })
}
