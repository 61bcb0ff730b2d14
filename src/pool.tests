import ./estimates { Estimate }
import ./examples { usual_prices }
import ./notation
import ./samples { Count }

// Returns a try's winners, which all have this excess from their races.
fn winners(typed: [Str], excess: F64 = 0.5) -> Frontier {
  leaders = typed.map(steps => {
    mixer = notation.read(steps, 12, usual_prices, 12)
    Leader { mixer, cost: usual_prices.of_chain(mixer), estimate: Estimate { excess, error: 0.0 } }
  })

  var best = Frontier.of(leaders[0])
  for leader in leaders { best.offer_at_cost(leader) }
  best
}

fn pool_of(tried: [Frontier], wanted: Count = 300) -> List<Text> {
  settings = Settings { width: 12, prices: usual_prices, budget: 12, samples: wanted, seed: 1 }
  source = samples.for_search(12, wanted, 1)
  var pooled = open(tried[0], settings, source)
  for later in tried[1..] { add(edit pooled, later, settings, source) }
  pooled.leaders.map(leader => notation.write(leader.mixer))
}

test "each cost gets the best chain of any try" {
  tried = [
    winners(["^>>1", "mul0xa5b", "mul0x003 ^>>1"]),
    winners(["+<<3", "mul0x003"]),
    winners(["^<<1", "mul0xa5b ^>>6", "mul0xa5b ^>>6 mul0x5d3"]),
  ]

  first = each(0..3)
  expect pool_of(tried[first..] + tried[..first])
    == ["+<<3", "mul0xa5b", "mul0xa5b ^>>6", "mul0xa5b ^>>6 mul0x5d3"]
}

test "a lucky estimate doesn't win, in the first try or a later one" {
  (lucky, better) = (winners(["mul0x003"], 0.01), winners(["mul0xa5b"], 0.99))
  expect pool_of([lucky, better]) == ["mul0xa5b"] and pool_of([better, lucky]) == ["mul0xa5b"]
}

// These only differ in how their output bits are numbered, which a sum of floats would part.
test "an earlier try wins a tie" {
  rotated = List.filled_by(11, at => "mul0xa5b rot{at + 1}")
  first = each(0..11)
  tried = (rotated[first..] + rotated[..first]).map(steps => winners([steps]))
  expect pool_of(tried, each(1, 7, 300, 512)) == [rotated[first]]
}

test "a winner that a cheaper one beats is left to the final scores" {
  expect pool_of([winners(["^>>1 ^>>2"]), winners(["mul0xa5b"])]) == ["mul0xa5b", "^>>1 ^>>2"]
}
