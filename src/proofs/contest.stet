// Why a chain that ousts the winner over one of the user's chains is a winner over it too.
part of contest

proof fn answer_stays(
  before: Frontier,
  offered: Leader,
  after: Frontier,
  at: Int,
  settings: Settings,
  source: Samples,
) {
  require is_measured(offered, settings, source), after.follows(before, offered)
  require every leader in before.leaders { is_measured(leader, settings, source) }
  require is_answered(before, at, settings, source)
  claim is_answered(after, at, settings, source)

  prove every leader in before.leaders {
    if answers(leader, at, settings, source) and offered.ousts(leader) {
      answers(offered, at, settings, source)
    }
  } by {
    successor_answers(leader, offered, at, settings, source)
  }
}

proof fn successor_answers(
  leader: Leader,
  successor: Leader,
  at: Int,
  settings: Settings,
  source: Samples,
) {
  require is_measured(leader, settings, source), is_measured(successor, settings, source)
  claim if answers(leader, at, settings, source) and successor.ousts(leader) {
    answers(successor, at, settings, source)
  }
}

proof fn entrant_is_answered(
  before: Frontier,
  entrant: Leader,
  after: Frontier,
  at: Int,
  settings: Settings,
  source: Samples,
) {
  require 0 <= at < settings.given.size,
    entrant.mixer == settings.given[at],
    is_measured(entrant, settings, source)
  require after.follows(before, entrant)
  require every leader in before.leaders {
    any i in 0..at { settings.given[i] == leader.mixer }
  }

  claim is_answered(after, at, settings, source)
}
