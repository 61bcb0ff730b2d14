import ./estimates { Estimate }

fn leader(cost: Int, excess: F64) -> Leader {
  Leader { mixer: Chain { width: 8, steps: [] }, cost, estimate: Estimate { excess, error: 1.0 } }
}

fn Frontier.summary(self) -> List<(Int, F64)> {
  @leaders.map(each => (each.cost, each.estimate.excess))
}

test "it keeps just the offers that no other one beats" (first: (u8, u8), others: List<(u8, u8)>) {
  offers = ([first] + others).map(((cost, excess)) => (Int(cost % 6), F64(excess % 6)))
  var best = Frontier.of(leader(offers[0].0, offers[0].1))
  for (cost, excess) in offers[1..] { best.offer(leader(cost, excess)) }

  var unbeaten = offers
    .filter(a => not offers.any(b => b != a and b.0 <= a.0 and b.1 <= a.1))
    .sorted_by(offer => offer.0)
  unbeaten.dedup()
  expect best.summary() == unbeaten
}

test "nothing is measured at or above the cost of a chain that looks perfect" {
  var best = Frontier.of(leader(2, 9.0))
  best.offer(leader(8, -3.0))
  best.offer(leader(5, -2.5))
  best.offer(leader(7, -4.0))
  expect best.summary() == [(2, 9.0), (5, -2.5)]
  expect best.bar(4) == 9.0 and best.bar(5) is none and best.bar(99) is none
}
