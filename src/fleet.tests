import ./board { Arrival }
import ./replays { Replay, Seen, main_road, path, unnamed }
import ./town { outbound, second }

fn Replay.progress(self) -> Int? { @fleet.vehicles["A"].matches.first()?.progress }

fn progress_from(past: [Seen]) -> Int? { Replay.having_heard(past).progress() }

test "two feeds' reports make one trip" {
  replay = Replay.having_heard([unnamed(0, 500), unnamed(10, 650, feed: 1), unnamed(20, 800)])
  expect replay.fleet.vehicles.size == 1 and replay.progress() == 800
}

test "a late or repeated report isn't a turn" {
  var replay = Replay.having_heard([unnamed(0, 500), unnamed(30, 900)])
  replay.hear(unnamed(each(10, 30), 600, feed: each(0, 1)), arrives: 35)
  expect replay.progress() == 900
}

test "an impossible jump starts the minibus afresh" {
  expect progress_from([unnamed(0, 500), unnamed(10, 600), unnamed(20, 1250)]) == 1250
  expect progress_from([unnamed(0, 500), unnamed(10, 600), unnamed(20, 1251)]) is none
}

test "two trackers can be 500 m apart without a jump" {
  expect progress_from([unnamed(0, 500), unnamed(10, 600), unnamed(11, 1140, feed: 1)]) == 1140
  expect progress_from([unnamed(0, 500), unnamed(10, 600), unnamed(11, 1141, feed: 1)]) is none
}

test "a trip outlasts a short silence, but not a long one" {
  expect progress_from([unnamed(0, 500), unnamed(10, 600), unnamed(190, 800)]) == 800
  expect progress_from([unnamed(0, 500), unnamed(10, 600), unnamed(191, 800)]) is none
}

test "reports still count after the clock is set back" {
  expect progress_from([unnamed(3600, 500), unnamed(0, 600), unnamed(10, 700)]) == 700
}

test "silent minibuses are forgotten" {
  var replay = Replay.having_heard([unnamed(0, 500)])
  replay.fleet.forget_silent(second(2100))
  expect replay.fleet.vehicles.size == 1
  replay.fleet.forget_silent(second(2101))
  expect replay.fleet.vehicles.is_empty()
}

test "three trips teach a leg's time, and a trip that two feeds report is only one" {
  var replay = Replay.new()
  route = replay.fleet.network.routes[outbound]
  for plate in ["KDA1", "KDA2", "KDA3"] {
    expect replay.fleet.times.estimate(route, outbound, 1000, 2000, second(0)).longest == 360s
    for step in 0..=12 {
      for feed in 0..2 {
        replay.hear(unnamed(step * 20, 900 + step * 100, feed: feed, plate: plate))
      }
    }
  }

  expect replay.fleet.times.estimate(route, outbound, 1000, 2000, second(0)).longest == 230s
}

// Where the minibuses that are remembered at Estate turned, if they did.
fn Replay.turns(self) -> List<Int?> {
  @fleet.history.at(outbound, 3000).map(entry => entry.turned_at.map(place => Int(place)))
}

// Three advances, which end at this place at 10 s.
fn driven_to(east: Int) -> List<Seen> {
  main_road().reports(path(east - 300, [east]), start: -20, name: none)
}

test "an outcome is dated by its report, and outlasts its minibus" {
  var replay = Replay.having_heard(driven_to(1200) + [unnamed(20, 900)])
  replay.hear(unnamed(30, 800), arrives: 100)
  replay.fleet.forget_silent(second(3000))
  expect replay.fleet.vehicles.is_empty() and replay.turns() == [1200]
  expect replay.fleet.history.at(outbound, 3000)[0].settled == second(30)
}

test "being matched afresh calls a turn off, and is neither a turn nor an arrival" {
  (next, turns): (List<Seen>, List<Int?>) = each(
    ([unnamed(20, 1700), unnamed(200, 1600)], [2000]),
    ([unnamed(20, 1700), unnamed(201, 1600), unnamed(210, 1500)], []),
    ([unnamed(20, 1300), unnamed(30, 1200), unnamed(40, 1100)], []),
    ([unnamed(191, 2900)], []),
  )
  expect Replay.having_heard(driven_to(2000) + next).turns() == turns
}

test "a late report isn't one of the two that show a turn, and doesn't come between them" {
  var replay = Replay.having_heard(driven_to(2000) + [unnamed(20, 1700)])
  replay.hear(unnamed(each(15, 20), each(1600, 2000)), arrives: 25)
  expect replay.turns() == []
  replay.hear(unnamed(30, 1600))
  expect replay.turns() == [2000]
}

test "a late report from the last stop calls off no turn, and nor does one after it has counted" {
  var replay = Replay.having_heard(
    driven_to(2700) + [unnamed(20, 2400), unnamed(each(15, 20), 3000, feed: 1), unnamed(30, 2300)]
  )
  expect replay.turns() == [2700]
  replay.hear(unnamed(50, 3000))
  expect replay.turns() == [2700]
}

type Number = Int where 1 <= it <= 3
type Hop = Int where -300 <= it <= 300
type Hops = List<(Number, Hop)> where it.size <= 60

test "warnings add, hide, reorder and change no row" (hops: Hops) {
  var replay = Replay.new(), places = [0, 20, 500, 900]
  for plate in ["KDB1", "KDB2"] {
    replay.hear_all(main_road().reports([1500, 1700, 1400, 1300], -40, plate: plate, name: none))
  }

  for step, (number, hop) in hops {
    now = step * 10
    places[number] += hop
    replay.hear(unnamed(now, places[number], plate: "KDA{number}"))
    var unwarned = copy replay
    unwarned.fleet.history = History.new()
    for stop in town.stops() {
      expect replay.arrivals(stop.id, now).map(row => Arrival { ..row, may_turn: none })
        == unwarned.arrivals(stop.id, now)
    }
  }
}
