import ./chain { Chain, Step }
import ./examples { usual_prices }

fn report_on(mixer: Chain, sample_count: Count, verdicts: [Verdict] = []) -> Text {
  settings = Settings {
    width: mixer.width,
    prices: usual_prices,
    budget: 12,
    samples: sample_count,
    seed: 7,
  }

  measured = avalanche.measure(mixer, samples.for_search(mixer.width, sample_count, 1))
  entry = Entry { mixer, cost: usual_prices.of_chain(mixer), measured, score: measured.score() }
  text(settings, sample_count, [entry], verdicts)
}

test "a whole report" {
  expect report_on(Chain { width: 4, steps: [:xor_right(1)] }, 4) == """
    // Mixers of 4-bit words, for a budget of 12, from seed 7.
    // A shift costs 2, a rotation 1 and a multiplication 3.
    //
    // cost       bias  less chance      worst  steps
    //    2  100.0000%      unknown  100.0000%  ^>>1
    //
    // A pair of bits has a bias of 0% if the input bit flips the output bit half of the time, and
    // 100% if always or never. "bias" is the root mean square of all pairs, and "worst" the largest.
    // They're measured on 4 samples that the search didn't use.
    // There a perfect mixer, whose outputs look random, would get about 50.0000% by chance.
    // "less chance" estimates the bias on all inputs, where it would get about 35.3553%.
    // A cost is left out if nothing that was found at it beats a cheaper chain.

    #include <stdint.h>

    // ==== Cost 2, with a bias of 100.0000% ====
    // --chain '^>>1'

    //   out 0
    // in  0 @ @ @ @
    //     1 @ @ @ @
    //     2 @ @ @ @
    //     3 @ @ @ @
    // bias: @ from 90%   # from 50%   * from 10%   + from 1%   : less   . may be chance

    // mix4_cost2(0x0) == 0x0
    // mix4_cost2(0x1) == 0x1
    // mix4_cost2(0x2) == 0x3
    // mix4_cost2(0x3) == 0x2
    // mix4_cost2(0x8) == 0xc
    // mix4_cost2(0xf) == 0x8
    static inline uint32_t mix4_cost2(uint32_t x) \{
        x ^= x >> 1;
        return x;
    }

    // The inverse costs 4.
    static inline uint32_t unmix4_cost2(uint32_t x) \{
        x ^= x >> 1;
        x ^= x >> 2;
        return x;
    }

    """
}

test "the verdicts come between the table and its notes" {
  verdicts = [
    Verdict { cost: 2, score: 1_000_000, is_listed: true },
    Verdict { cost: 1200, score: 549, is_listed: false },
  ]

  expect report_on(Chain { width: 4, steps: [:xor_right(1)] }, 4, verdicts).contains("""
    //    2  100.0000%      unknown  100.0000%  ^>>1
    //
    // Your chain 1 costs 2 and has a bias of 100.0000%. It is listed.
    // Your chain 2 costs 1200 and has a bias of 0.0549%. It is left out.
    // A chain found under another seed may have met this run's samples, which can flatter it.
    //
    // A pair of bits
    """)
}

test "a chain is marked if the samples are too few to show its bias" {
  expect report_on(examples.murmur(), 1024).contains("* On these samples, a perfect mixer")
}

// Returns the words in the summary's row for a report's only chain, from its cost on.
fn row_of(report: Str) -> List<Str> { report.lines()[4].words().list()[1..] }

test "the summary writes each kind of step as README.md says" {
  steps: List<Step> = [
    :xor_right(1),
    :xor_left(2),
    :add_left(3),
    :subtract_left(4),
    :rotate_left(5),
    :multiply(7),
  ]

  row = row_of(report_on(Chain { width: 8, steps }, 4))
  expect row.last_items(6).join(" ") == "^>>1 ^<<2 +<<3 -<<4 rot5 mul"
}

// Running this chain's C on all 65,536 words gives it a bias of 0.5506%.
test "less chance is close to a 16-bit chain's bias on all inputs" {
  steps: List<Step> = [
    :xor_right(8),
    :multiply(0xc4a3),
    :xor_right(6),
    :subtract_left(3),
    :xor_right(5),
    :multiply(0x0533),
    :xor_right(7),
  ]

  row = row_of(report_on(Chain { width: 16, steps }, 16_384)).filter(word => word != "*")
  expect row[2].strip_suffix("%")?.to_float() is some(printed) and 0.45 < printed < 0.65
}

test "one sample doesn't make a lone shift look unbiased" {
  expect row_of(report_on(Chain { width: 32, steps: [:xor_right(1)] }, 1)).has("unknown")
}

// Its score is close to a perfect mixer's, but one pair of bits is eight standard errors from fair.
test "a chain isn't starred if its worst pair shows a bias" {
  steps: List<Step> = [
    :xor_right(21),
    :multiply(0x9a84_4d14_1dd3),
    :xor_right(16),
    :multiply(0x2188_cd11_9ba5),
    :xor_right(35),
  ]

  expect not row_of(report_on(Chain { width: 48, steps }, 4096)).has("*")
}

test "a chain isn't starred if its score shows a bias, even on four samples" {
  expect not row_of(report_on(Chain { width: 4, steps: [:add_left(1)] }, 4)).has("*")
}

test "a score keeps its leading zeros" { expect percent(549) == "0.0549%" }
