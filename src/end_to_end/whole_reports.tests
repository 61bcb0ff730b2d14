// Compares whole reports with the files in golden/, byte for byte.
import server/scenarios { CommandResult, run_command }
import ../main { chain_options, with_tool }

const golden_files = embed "golden/"

fn golden(name: Str) -> Text {
  (_, bytes) = golden_files.first_where(file => file.0 == "{name}.txt") else panic("no {name}.txt")
  bytes.utf8_lossy()
}

fn check_report(options: Str, chains: [Str], expected: Str) {
  with_tool(() => {
    expect run_command(options + chain_options(chains)) == CommandResult { stdout: expected }
  })
}

test "without a chain there are no verdicts" with scenarios {
  set_time_limit(120s)
  check_report("--width 8 --budget 3", [], golden("no_chains"))
}

test "a search without shifts reaches a long chain" with scenarios {
  options = "--width 10 --budget 24 --shift 99 --rounds 3 --samples 2048"
  check_report(options, [], golden("no_shifts"))
}

test "a known mixer is scored, and a worse one of its cost is left out" with scenarios {
  chains = [
    "^>>16 mul0x85ebca6b ^>>13 mul0xc2b2ae35 ^>>16",
    "mul0x85ebca6b ^>>16 mul0xc2b2ae35 ^>>13 ^<<7",
  ]

  check_report("--rounds 0 --samples 4096", chains, golden("murmur"))
}

test "the first of a tie is listed, and so is a repeat of a listed chain" with scenarios {
  chains = [
    "mul3 rot1 mul3",
    "-<<3 rot1 mul171",
    "mul0xab rot1 mul0xab",
    "^>>1 ^>>2 ^<<3 ^>>4",
    "mul43 rot2",
    "mul43 rot1",
    "mul171 rot1 mul171",
  ]

  check_report("--width 8 --rounds 0", chains, golden("ties"))
}

test "my chain is priced, scored and printed as given" with scenarios {
  options = "--width 12 --rounds 0 --seed 5 --samples 300"
  check_report(options, ["rot3  mul0xA5B mul1 ^>>5 +<<2 rot7"], golden("unsimplified"))
}

test "the widest word" with scenarios {
  chains = ["^>>30 mul0xbf58476d1ce4e5b9 ^>>27 mul0x94d049bb133111eb ^>>31"]
  check_report("--width 64 --rounds 0 --samples 256", chains, golden("widest"))
}

test "the narrowest word" with scenarios {
  check_report("--width 3 --rounds 0", ["mul5 rot2 mul3", " ^>>01 "], golden("narrowest"))
}

test "one sample makes every chain look alike" with scenarios {
  check_report("--width 10 --rounds 0 --samples 1", ["mul0x2a5 ^>>5", "^>>5"], golden("one_sample"))
}

test "an inverse may cost more than the budget" with scenarios {
  options = "--width 11 --budget 9 --shift 3 --rotate 2 --multiply 50 --rounds 0"
  check_report(options, ["+<<1 ^>>2 -<<3"], golden("costly_inverse"))
}

test "a chain from another seed is scored with a warning" with scenarios {
  chains = ["-<<3 ^>>5 +<<2 ^>>4 mul0xb27 ^>>6"]
  check_report("--width 12 --budget 17 --rounds 0", chains, golden("other_seed"))
}

// On all inputs, the second chain has a bias of 6.25%.
test "less chance is unknown in an 8-bit word, even beside a star" with scenarios {
  check_report(
    "--width 8 --seed 6 --rounds 0",
    ["+<<1", "^>>2 ^<<1 -<<4 ^>>2 ^>>4"],
    golden("narrow"),
  )
}

// In these two, the first chain is clearly better than a perfect mixer on the search's samples.
test "a merge keeps a costlier chain whose final score is better" with scenarios {
  chains = [
    "^>>9 mul0x26ad ^>>4 -<<5 ^>>8 mul0x366b ^>>8",
    "^>>9 mul0x62ad ^>>7 mul0xc393 ^>>6 mul0xc755 ^>>7",
  ]

  check_report("--width 16 --budget 20 --seed 2 --rounds 0", chains, golden("merged"))
}

test "a merge keeps the best of a cost on the search's samples, even a later one" with scenarios {
  chains = [
    "^>>1 ^>>2 +<<4 ^>>5 mul0x059 ^>>5",
    "^>>1 ^>>2 -<<5 ^>>3 mul0x173 ^>>5",
    "^>>3 rot4 -<<2 ^>>3 mul0x0b3 ^>>4 ^>>8",
  ]

  check_report("--width 9 --budget 20 --seed 13 --rounds 0", chains, golden("merged_same_cost"))
}

test "the final scores thin a merged list" with scenarios {
  chains = [
    "^>>1 ^>>2 -<<5 ^>>3 mul0x173 ^>>5",
    "+<<3 ^>>4 mul0x0eb ^>>3 +<<2 ^>>4",
    "^>>3 rot4 -<<2 ^>>3 mul0x0b3 ^>>4 ^>>8",
  ]

  check_report("--width 9 --budget 20 --rounds 0", chains, golden("merged_thinned"))
}

test "my chain stays if the search finds none that's better" with scenarios {
  options = "--width 12 --budget 3 --shift 9 --rotate 9 --rounds 2 --samples 64"
  check_report(options, ["mul5", "mul3243"], golden("unbeaten"))
}

test "one try prints what a run without the option does" with scenarios {
  set_time_limit(120s)
  check_report("--width 8 --budget 3 --tries 1", [], golden("no_chains"))
}

test "without rounds, tries only change the first line" with scenarios {
  chains = ["^>>16 mul0x85ebca6b ^>>13 mul0xc2b2ae35 ^>>16", "mul0x9e3779b1 ^>>16"]
  tries = each(4, Int.max_value())
  expected = golden("tries_no_rounds").replace("in 4 tries", "in {tries} tries")
  check_report("--rounds 0 --samples 4096 --tries {tries}", chains, expected)
}

test "tries improve on my chain" with scenarios {
  options = "--width 10 --budget 8 --rounds 2 --tries 3 --samples 1000 --seed 4"
  check_report(options, ["^>>5 mul0x2a5 ^>>9"], golden("tries_improve"))
}

test "each of my chains gets one verdict after several tries" with scenarios {
  set_time_limit(120s)
  options = "--width 40 --budget 2 --rounds 1 --samples 131072 --seed 7 --tries 3"
  check_report(options, ["^>>20", "+<<4"], golden("tries_verdicts"))
}

test "the largest seed can have several tries" with scenarios {
  set_time_limit(120s)
  options = "--width 40 --budget 2 --rounds 1 --samples 131072 --seed 18446744073709551615"
  check_report("{options} --tries 2", ["+<<4", "+<<4"], golden("tries_last_seed"))
}
