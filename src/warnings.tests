import ./town { second }

// Each is a plate's number and where it turned, if it did. They're for one call, a second apart.
fn history_of(outcomes: [(Int, Metres?)]) -> History {
  var history = History.new()
  for at, (number, turned_at) in outcomes {
    history.record("KDA{number}", Outcome { route: 0, call: 3000, turned_at }, second(at))
  }

  history
}

fn History.tally(self, progress: Metres = 0, at_second: Int = 60) -> Tally? {
  @warning(0, 3000, progress, second(at_second))
}

fn tally(turned: Int, of: Int, earliest: Metres) -> Tally { Tally { turned, of, earliest } }

test "it takes two turns, at the same call of the same route" {
  expect history_of([(1, 2000), (2, none)]).tally() is none
  history = history_of([(1, 2000), (2, none), (3, 1200)])
  expect history.tally() == tally(2, 3, 1200)
  expect history.warning(1, 3000, 0, second(60)) is none
  expect history.warning(0, 2000, 0, second(60)) is none
}

test "a turn that's over 100 m behind is left out of both counts" {
  history = history_of([(1, 2000), (2, 1200), (3, 2500), (4, none)])
  expect history.tally(1300) == tally(3, 4, 1200)
  expect history.tally(1301) == tally(2, 3, 2000)
  expect history.tally(2101) is none
}

test "a plate's new outcome replaces its old one" {
  expect history_of([(1, 2000), (1, 1200)]).tally() is none
  expect history_of([(1, 2000), (2, 1200), (2, none)]).tally() is none
  expect history_of([(1, none), (2, 1200), (1, 2000), (2, 2500)]).tally() == tally(2, 2, 2000)
}

test "the ten that were settled last are kept, and a replaced outcome goes to the back" {
  others: List<(Int, Metres?)> = List.filled_by(8, n => (10 + n, none))
  turns: List<(Int, Metres?)> = [(1, 2000), (2, 2000)]
  expect history_of(turns + others + others).tally() == tally(2, 10, 2000)
  expect history_of(turns + others + [(3, none)]).tally() is none
  expect history_of(turns + others + turns + [(3, none)]).tally() == tally(2, 10, 2000)
}

test "each outcome is kept for an hour, and not for longer if the clock is set back a day" {
  history = history_of([(1, none), (2, 2000), (3, 2000)])
  expect history.tally(0, 3600) == tally(2, 3, 2000)
  expect history.tally(0, 3601) == tally(2, 2, 2000)
  expect history.tally(0, each(3602, -86_400)) is none
}
