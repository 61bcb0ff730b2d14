// The options and chains that the command refuses, and what it says.
import server/scenarios { run_command }
import ../main { with_tool }

// Returns the first line of the message.
fn refusal(arguments: Str) -> Text {
  result = run_command(arguments)
  expect result.exit_code == 2 and result.stdout.is_empty()
  result.stderr.lines()[0]
}

test "settings that make no sense are refused" with scenarios {
  with_tool(() => {
    for budget in ["-b 1", "--budget 1"] {
      expect refusal(budget).contains("--budget has to cover one shift or one multiplication")
    }

    for option in [
      "--width 2", "--width 65", "--rotate 0", "--shift -1", "--rounds 0", "--samples 0",
    ] {
      expect refusal(option).contains(option.cut(' ').0)
    }
  })
}

test "a budget or a cost that's out of range is refused with the right range" with scenarios {
  with_tool(() => {
    for option in ["--budget 4294967296", "--rotate -1", "--multiply 4294967296"] {
      expect refusal(option).contains("1 to 4294967295")
    }
  })
}

test "every cost gives its range for any number outside it, and takes both ends" with scenarios {
  (typed, name) = each(
    ("-b ", "--budget"),
    ("--budget=", "--budget"),
    ("--shift ", "--shift"),
    ("--rotate ", "--rotate"),
    ("--multiply ", "--multiply"),
  )

  with_tool(() => {
    // These are just outside 32 bits, 64 bits with and without a sign, and 128 bits.
    too_large = ["4294967296", "9223372036854775808", "18446744073709551616", "9".repeat(40)[..]]
    for number in ["-1"] + too_large.flat_map(size => ["{size}", "-{size}"]) {
      expect refusal(typed + number) == "mixers: {name} must be from 1 to 4294967295 (see --help)"
    }

    expect refusal("{typed}0") == "mixers: {name}: has to be at least 1 (see --help)"
    expect refusal("{typed}2.5") == "mixers: {name} has to be an integer (see --help)"
    for end in ["1", "4294967295"] {
      expect run_command("-w 4 --samples 1 --rounds 1 --shift 1 {typed}{end}").exit_code == 0
    }
  })
}

test "tries are a whole number from 1, and don't stand in for rounds" with scenarios {
  with_tool(() => {
    for tries in ["0", "-1", "2.5", "two", "''", "9223372036854775808"] {
      expect refusal("--tries {tries}").contains("--tries")
    }

    expect refusal("--tries 3 --rounds 0").contains("--rounds")
    expect run_command("--help").stdout.contains("--tries N")
  })
}

test "no rounds are only allowed with a chain, which may begin with a dash" with scenarios {
  with_tool(() => {
    expect refusal("-w 8 --rounds 0").contains("--rounds must be at least 1 without --chain")
    expect refusal("-w 8 --rounds -1 --chain mul3").contains("--rounds")
    result = run_command("-w 8 --rounds 0 {each("--chain '-<<3'", "'--chain=-<<3'")}")
    expect result.exit_code == 0 and result.stdout.count("static inline") == 2
    expect result.stdout.contains("\n// --chain '-<<3'\n")
  })
}

test "a bad chain is refused, with its number and its fault" with scenarios {
  (arguments, message) = each(
    (
      "--chain '^>>16 mul0xed5ad4bb ^>>11 mul0xac4c1b51 ^>>15 mul0x31848bab ^>>14'",
      "chain 1 costs 17, which is over the budget",
    ),
    (
      "--width 16 --chain '^>>8 mul0x88b5' --chain '^>>8 mul0x88B4 ^>>7'",
      "chain 2 has a bad step: mul0x88B4",
    ),
    ("--width 8 --rounds 0 --chain 'mul3 ^>>8'", "chain 1 has a bad step: ^>>8"),
    ("--budget 1 --chain mul3", "chain 1 costs 3, which is over the budget"),
    ("--chain '-<<0' --chain rot1", "chain 1 has a bad step: -<<0"),
    ("--chain mul3 --chain mul3 --chain ''", "chain 3 has no steps"),
    ("--chain 'rot1 rot2'", "chain 1 has only rotations, which mix nothing"),
    ("--chain mul3 --chain 'rot1 rot2'", "chain 2 has only rotations, which mix nothing"),
  )

  with_tool(() => {
    expect refusal(arguments) == "mixers: {message} (see --help)"
  })
}
