// When my chains give way in a search, and how that differs from a run without rounds.
import ./chain { Step }
import ./costs { Costs }
import ./examples { giving, small, some_sample_count, written }
import ./samples { SampledWidth }
import ./search { squares_of, winners_of }
import ./tries { searched }

// Returns those of my chains that lead as a search begins.
fn opening(settings: Settings) -> List<Text> {
  written(open(settings, settings.search_samples()).leaders)
}

// Returns the chains that win if there are no rounds.
fn only_scored(settings: Settings) -> List<Text> {
  written(winners_of(Settings { ..settings, rounds: 0 }))
}

test "my chains begin alone, and a cheaper one only beats them if there are rounds" {
  settings =
    giving(small(1), ["mul3 rot1 mul3", "mul0xa5b ^>>6 mul0x5d3", "^>>1 ^>>2 ^<<3 ^>>4 rot1"])
  unbeaten: List<Text> = ["mul0x003 rot1 mul0x003", "mul0xa5b ^>>6 mul0x5d3"]
  expect opening(settings) == unbeaten
  expect only_scored(settings) == unbeaten + ["^>>1 ^>>2 ^<<3 ^>>4 rot1"]
}

test "only in a search does a chain that's clearly better than perfect shut out later ones" {
  (first, better, costlier) = (
    "^>>1 ^>>2 +<<4 ^>>5 mul0x059 ^>>5",
    "^>>1 ^>>2 -<<5 ^>>3 mul0x173 ^>>5",
    "^>>3 rot4 -<<2 ^>>3 mul0x0b3 ^>>4 ^>>8",
  )

  settings = giving(Settings { ..small(13), width: 9, budget: 20 }, [first, better, costlier])
  expect opening(settings) == [first] and only_scored(settings) == [better, costlier]
}

// These only differ in how their output bits are numbered. Most of the sample counts aren't powers
// of two, so a sum of floats would part them.
test "of my chains that tie at one cost, the first wins" {
  rotated = List.filled_by(11, at => "mul0xa5b rot{at + 1}")
  first = each(0..11)
  typed = rotated[first..] + rotated[..first]
  samples = each(1, 7, 300, 512)
  settings = giving(Settings { ..small(1), samples }, typed.map(text => text[..]))
  expect opening(settings) == [rotated[first]] and only_scored(settings) == [rotated[first]]
}

test "in a search, my chain gives way to a cheaper one that ties it" {
  settings = Settings { ..small(1), samples: each(7, 300) }
  rotated = "mul0xa5b rot{each(1..12)}"
  expect opening(giving(settings, [rotated, "mul0xa5b"])) == ["mul0xa5b"]
}

test "my chain doesn't give way to the search's own start, which only ties it" {
  prices = Costs { shift: 2, rotate: 9, multiply: 9 }
  settings = Settings { width: 8, prices, budget: 2, samples: 1, seed: 1, rounds: 2 }
  expect written(searched(giving(settings, ["^<<5"]))) == ["^<<5"]
}

test "the search mutates my chain, and finds cheaper ones of its own" {
  // This is MurmurHash3's finalizer, but its last shift is far too long.
  mine = "^>>16 mul0x85ebca6b ^>>13 mul0xc2b2ae35 ^>>29"
  leaders = written(searched(giving(Settings { ..small(1), width: 32, rounds: 2 }, [mine])))
  expect not leaders.has(mine) and leaders[leaders.size - 1].contains("mul0x85ebca6b")
  expect leaders[0].words().count() == 1
}

// Says whether NOTES.md lets a chain of mine give way to a rival. It doesn't use the estimates.
pub fn may_give_way(mine: Chain, rival: Chain, settings: Settings) -> Bool {
  (my_cost, rival_cost) = (settings.prices.of_chain(mine), settings.prices.of_chain(rival))
  if rival_cost > my_cost { return false }

  // A perfect mixer's squares add up to about this, give or take `error`.
  source = settings.search_samples()
  cells = F64(source.width * source.width)
  perfect = cells * F64(source.size)
  error = perfect * (2.0 / cells).sqrt() * (1.0 - 1.0 / F64(source.size))
  squares = squares_of(rival, settings)
  if F64(squares) < perfect - 1.999 * error { return true }

  is_earlier = settings.given.find(rival) is some(at)
    and settings.given.find(mine) is some(my_at)
    and at < my_at
  if rival_cost < my_cost or is_earlier {
    squares <= squares_of(mine, settings)
  } else {
    squares < squares_of(mine, settings)
  }
}

// Checks my chains as they enter, and after each number of rounds up to the settings' own.
fn check_my_chains(settings: Settings) {
  for rounds in 0..=settings.rounds {
    leaders = if rounds == 0 {
      open(settings, settings.search_samples()).leaders
    } else {
      searched(Settings { ..settings, rounds })
    }

    for mine in settings.given {
      expect leaders.any(
        leader => leader.mixer == mine or may_give_way(mine, leader.mixer, settings)
      )
    }
  }
}

test "my chains give way only to rivals that have earned it" (
  width: SampledWidth,
  chains: (List<Step>, List<Step>, List<Step>),
  size: u8,
  seed: u64,
) {
  narrow = 3 + width % 14
  given = [chains.0, chains.1, chains.2].map(steps => examples.fitted(narrow, steps.first_items(4)))
  samples = some_sample_count(size)
  check_my_chains(Settings { ..small(seed), width: narrow, samples, rounds: 2, given })
}

// A race of such a weak chain stops early. Each of these has a neighbor that looks better by then,
// and is worse on all of the samples.
test "an earlier search's winner doesn't give way to a lucky estimate" {
  (width, seed, mine) = each(
    (32, u64(1), "mul0x954aaaab ^>>15"),
    (64, u64(1), "mul0x6b6a9aab2a65a6ad ^>>31"),
    (64, u64(2), "mul0x26d2d5aa4aa554ad"),
  )

  settings = Settings { ..small(seed), width, budget: 5, samples: 20_000, rounds: 2 }
  check_my_chains(giving(settings, [mine]))
}
