// These tests run the real main on a simulated machine.
import server/scenarios { CommandResult, run_command }

fn with_tool(scene: fn()) { scenarios.run(main, autostart: false, scene) }

fn refusal(arguments: Str) -> Text {
  result = run_command(arguments)
  expect result.exit_code == 2 and result.stdout.is_empty()
  result.stderr.lines()[0]
}

test "it prints each winner with its inverse" with scenarios {
  with_tool(() => {
    result = run_command("-w 10 -b 5 --shift 9 --rotate 9 --multiply 4 --rounds 1 --samples 999")
    expect result.exit_code == 0 and result.stderr.is_empty()
    expect result.stdout.starts_with("// Mixers of 10-bit words, for a budget of 5, from seed 1.\n")
    expect result.stdout.contains("A shift costs 9, a rotation 9 and a multiplication 4.")
    expect result.stdout.contains("measured on 256 samples")
    expect result.stdout.count("static inline") == 2
    expect result.stdout.contains(" mix10_cost4(uint32_t x) \{\n    x = (x * 0x")
    expect result.stdout.contains(" unmix10_cost4(uint32_t x) \{\n    x = (x * 0x")
  })
}

test "the smallest and largest settings work" with scenarios {
  width = each(3, 64)
  costs = each(
    "-b 1 --shift 1",
    "-b 4294967295",
    "-b 4294967295 --shift 4294967295 --rotate 4294967295 --multiply 4294967295",
  )

  with_tool(() => {
    result = run_command("-w {width} {costs} --samples 1 --rounds 2 --seed 18446744073709551615")
    expect result.exit_code == 0 and result.stdout.contains("unmix{width}_cost")
  })
}

test "settings that make no sense are refused" with scenarios {
  with_tool(() => {
    expect refusal("-b 1").contains("--budget has to cover one shift or one multiplication")
    for option in [
      "--width 2", "--width 65", "--rotate 0", "--shift -1", "--rounds 0", "--samples 0",
    ] {
      expect refusal(option).contains(option.cut(' ').0)
    }
  })
}
