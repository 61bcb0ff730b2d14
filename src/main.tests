// These tests run the real main on a simulated machine, and so do those in end_to_end/. The ones
// here are about its options, its help, its progress and its warning.
import server/scenarios { run_command, start_command }
import ./chain { Step }
import ./examples

pub fn with_tool(scene: fn()) { scenarios.run(main, autostart: false, scene) }

pub fn chain_options(chains: [Str]) -> Text { chains.map(steps => " --chain '{steps}'").join("") }

test "it prints each winner with its inverse" with scenarios {
  with_tool(() => {
    result = run_command("-w 10 -b 5 --shift 9 --rotate 9 --multiply 4 --rounds 1 --samples 999")
    expect result.exit_code == 0 and result.stderr.is_empty()
    expect result.stdout.starts_with("// Mixers of 10-bit words, for a budget of 5, from seed 1.\n")
    expect result.stdout.contains("A shift costs 9, a rotation 9 and a multiplication 4.")
    expect result.stdout.contains("measured on 256 samples")
    expect result.stdout.count("static inline") == 2
    expect result.stdout.contains(" mix10_cost4(uint32_t x) \{\n    x = (x * 0x")
    expect result.stdout.contains(" unmix10_cost4(uint32_t x) \{\n    x = (x * 0x")
  })
}

test "the smallest and largest settings work" with scenarios {
  width = each(3, 64)
  costs = each(
    "-b 1 --shift 1",
    "-b 4294967295",
    "-b 4294967295 --shift 4294967295 --rotate 4294967295 --multiply 4294967295",
  )

  with_tool(() => {
    result = run_command("-w {width} {costs} --samples 1 --rounds 2 --seed 18446744073709551615")
    expect result.exit_code == 0 and result.stdout.contains("unmix{width}_cost")
  })
}

test "asking for every sample of a narrow word is the same search as the default" with scenarios {
  with_tool(() => {
    usual = run_command("-w 8 -b 3 --rounds 1")
    expect usual.exit_code == 0
    expect run_command("-w 8 -b 3 --rounds 1 --samples {Int.max_value()}") == usual
  })
}

test "the help says that fewer samples mean fewer chains" with scenarios {
  with_tool(() => {
    help = run_command("--help").stdout
    expect help.lines().any(line => line.contains("--samples N") and line.contains("fewer chains"))
  })
}

// Returns the lines of progress that a terminal is shown, until the final scores.
fn progress_of(options: Str) -> List<Text> {
  run = start_command("-w 8 -b 3 --samples 64 {options}", has_terminal: true)
  expect run.wait_for_exit(60s) == 0
  shown = run.terminal_output()
  shown.cut_text("final scores").0
    .split('\r')
    .map(line => "{line.trim()}")
    .filter(line => line != "")
}

test "progress names the try only if there are several" with scenarios {
  with_tool(() => {
    expect progress_of("--rounds 2 --tries 1") == ["round 1 of 2", "round 2 of 2"]
    expect progress_of("--rounds 2 --tries 3") == [
      "try 1 of 3, round 1 of 2",
      "try 1 of 3, round 2 of 2",
      "try 2 of 3, round 1 of 2",
      "try 2 of 3, round 2 of 2",
      "try 3 of 3, round 1 of 2",
      "try 3 of 3, round 2 of 2",
    ]
  })
}

const warning =
  "// A chain found under another seed may have met this run's samples, which can flatter it."

test "the warning is directly under my last verdict, in just the runs that I give a chain" (
  width: SampledWidth,
  chains: List<List<Step>>,
  has_rounds: Bool,
  has_two_tries: Bool,
  seed: u64,
) with scenarios {
  given = chains.first_items(3).map(steps => {
    notation.write(examples.fitted(width, steps.first_items(3) + [:add_left(1)]))
  })

  options = "-w {width} --samples 24 --seed {seed} --rounds {Int(has_rounds or given.is_empty())}"
    + (if has_two_tries { " --tries 2" } else { "" })
  with_tool(() => {
    result = run_command(options + chain_options(given.map(steps => steps[..])))
    lines = result.stdout.lines()
    expect result.exit_code == 0 and result.stdout.count(warning) == Int(not given.is_empty())
    expect lines.find_last_where(line => line.starts_with("// Your chain ")).map(at => at + 1)
      == lines.find(warning)
  })
}
