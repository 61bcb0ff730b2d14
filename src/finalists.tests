import ./estimates { Estimate }
import ./examples { usual_prices, written }
import ./notation
import ./samples { Count }

// Enters each try's winners in turn.
fn finalists_of(tried: [List<Text>], wanted: Count = 300) -> List<Text> {
  var best = Finalists.new(usual_prices, samples.for_search(12, wanted, 1))
  for winners in tried {
    best.enter(winners.map(steps => notation.read(steps, 12, usual_prices, 12)), known: [])
  }

  written(best.leaders)
}

test "an entrant only displaces a worse leader of that cost" (
  first: (u8, u8),
  others: List<(u8, u8)>,
) {
  // The errors tell the offers apart, and the lowest excesses look perfect.
  var offers = List<Leader>()
  for at, (cost, excess) in [first] + others {
    estimate = Estimate { excess: F64(excess % 6) - 3.0, error: 1.0 / F64(at + 1) }
    offers.push(Leader { mixer: Chain { width: 8, steps: [] }, cost: cost % 6, estimate })
  }

  var best = List<Leader>()
  for offer in offers { keep_if_best(edit best, offer) }

  var expected = offers.sorted_by(offer => (offer.cost, offer.estimate.excess))
  expected.dedup_by(offer => offer.cost)
  expect best == expected
}

test "each cost gets the best chain of any try" {
  tried: List<List<Text>> = [
    ["^>>1", "mul0xa5b", "mul0x003 ^>>1"],
    ["+<<3", "mul0x003"],
    ["^<<1", "mul0xa5b ^>>6", "mul0xa5b ^>>6 mul0x5d3"],
  ]

  first = each(0..3)
  expect finalists_of(tried[first..] + tried[..first])
    == ["+<<3", "mul0xa5b", "mul0xa5b ^>>6", "mul0xa5b ^>>6 mul0x5d3"]
}

// These only differ in how their output bits are numbered, which a sum of floats would part.
test "an earlier try wins a tie" {
  rotated = List.filled_by(11, at => "mul0xa5b rot{at + 1}")
  first = each(0..11)
  tried: List<List<Text>> =
    (rotated[first..] + rotated[..first]).map(steps => List.filled(1, steps))
  expect finalists_of(tried, each(1, 7, 300, 512)) == [rotated[first]]
}

test "a winner that a cheaper one beats is left to the final scores" {
  expect finalists_of([["^>>1 ^>>2"], ["mul0xa5b"]]) == ["mul0xa5b", "^>>1 ^>>2"]
}
