// Gives the search's winners their final scores, and chooses which of them to list.
import parallel
import ./avalanche { Avalanche, Score }
import ./chain { Chain }
import ./costs { Costs }
import ./finalists
import ./samples { Samples }
import ./search { Results }

pub data Entry { mixer: Chain, cost: Int, measured: Avalanche, score: Score }

// How one of the user's chains did.
pub data Verdict { cost: Int, score: Score, is_listed: Bool }

// No two entries have the same cost, which would give their functions the same name.
spec fn rise_in_cost(entries: [Entry]) -> Bool {
  every j in 0..entries.size {
    every i in 0..j { entries[i].cost < entries[j].cost }
  }
}

pub fn of(finished: Results) -> List<Entry> {
  claim not result.is_empty() and rise_in_cost(result)
  claim every entry in result {
    entry.cost == finished.settings.prices.of_chain(entry.mixer)
      and entry.cost <= finished.settings.budget
  }

  claim every entry in result {
    entry.measured == avalanche.measure(entry.mixer, finished.source.held_out())
      and entry.score == entry.measured.score()
  }

  // A chain is only listed if it's better than every cheaper one in the list.
  claim every a in result {
    every b in result {
      if a.cost < b.cost { b.score < a.score }
    }
  }

  // A winner is only left out for a cheaper one that does at least as well.
  claim every winner in all_winners(finished) {
    result.has(winner) or any other in all_winners(finished) {
      other.cost < winner.cost and other.score <= winner.score
    }
  }

  // With no rounds, a chain of the user's is listed only if it wins its cost on the search's
  // samples. One that does is left out only for a cheaper one whose final score is as good.
  spec settings = finished.settings
  claim if settings.kind() is :score_given {
    every entry in result {
      any at, mine in settings.given { mine == entry.mixer and wins_its_cost(at, finished) }
    }
  }

  claim if settings.kind() is :score_given {
    every at, mine in settings.given {
      if wins_its_cost(at, finished) {
        (any entry in result { entry.mixer == mine }) or any other in settings.given {
          settings.prices.of_chain(other) < settings.prices.of_chain(mine)
            and final_score(other, finished) <= final_score(mine, finished)
        }
      }
    }
  }

  winners = all_winners(finished)
  prove if settings.kind() is :score_given {
    every winner in winners {
      settings.given.has(winner.mixer) and winner.score == final_score(winner.mixer, finished)
    }
  }

  prove if settings.kind() is :score_given {
    every at, mine in settings.given {
      if wins_its_cost(at, finished) {
        any winner in winners { winner.mixer == mine }
      }
    }
  }

  unbeaten(winners)
}

spec fn wins_its_cost(at: Int, finished: Results) -> Bool {
  finalists.wins_its_cost(at, finished.settings.given, finished.settings.prices, finished.source)
}

spec fn final_score(mixer: Chain, finished: Results) -> Score {
  avalanche.measure(mixer, finished.source.held_out()).score()
}

// Returns a verdict on each of the user's chains, in the order given.
pub fn verdicts(finished: Results, entries: [Entry]) -> List<Verdict> {
  claim result.size == finished.settings.given.size
  claim every i, mixer in finished.settings.given {
    result[i].cost == finished.settings.prices.of_chain(mixer)
      and result[i].score == avalanche.measure(mixer, finished.source.held_out()).score()
      and result[i].is_listed == any entry in entries { entry.mixer == mixer }
  }

  held_out = finished.source.held_out()
  prices = finished.settings.prices
  parallel.map(finished.settings.given, mixer => {
    own = scored(mixer, prices, held_out)
    Verdict {
      cost: own.cost,
      score: own.score,
      is_listed: entries.any(entry => entry.mixer == mixer),
    }
  })
}

fn all_winners(finished: Results) -> List<Entry> {
  claim result.size == finished.winners.size and rise_in_cost(result)
  claim every i, entry in result { entry.mixer == finished.winners[i].mixer }
  claim every entry in result {
    entry.cost == finished.settings.prices.of_chain(entry.mixer)
      and entry.cost <= finished.settings.budget
      and entry.measured == avalanche.measure(entry.mixer, finished.source.held_out())
      and entry.score == entry.measured.score()
  }

  held_out = finished.source.held_out()
  prices = finished.settings.prices
  parallel.map(finished.winners, leader => scored(leader.mixer, prices, held_out))
}

fn scored(mixer: Chain, prices: Costs, source: Samples) -> Entry {
  measured = avalanche.measure(mixer, source)
  score = measured.score()
  Entry { mixer, cost: prices.of_chain(mixer), measured, score }
}

// A chain that won by luck in the search can lose its lead on fresh samples.
fn unbeaten(entries: [Entry]) -> List<Entry> {
  claim every entry in result { entries.has(entry) }
  claim if rise_in_cost(entries) {
    rise_in_cost(result) and result.is_empty() == entries.is_empty()
  }

  claim every a in result {
    every b in result {
      if a.cost < b.cost { b.score < a.score }
    }
  }

  // Nothing else is left out.
  claim every entry in entries {
    result.has(entry)
      or any other in entries { other.cost < entry.cost and other.score <= entry.score }
  }

  entries.filter(
    entry => not entries.any(other => other.cost < entry.cost and other.score <= entry.score)
  )
}
