import ./board { Arrival }
import ./town { outbound, report, second }

// Each entry is a second, a place and a feed. A report arrives as soon as it's made.
fn after(entries: [(Int, Int, Size)]) -> Fleet {
  var fleet = Fleet.new(town.new())
  for (at, east, feed) in entries { fleet.accept(report("KDA1", at, east), feed, second(at)) }
  fleet
}

fn Fleet.progress(self) -> Int? { @vehicles["KDA1"].matches.first()?.progress }

test "two feeds' reports make one trip" {
  fleet = after([(0, 500, 0), (10, 650, 1), (20, 800, 0)])
  expect fleet.vehicles.size == 1 and fleet.progress() == 800
}

test "a late or repeated report isn't a turn" {
  var fleet = after([(0, 500, 0), (30, 900, 0)])
  fleet.accept(report("KDA1", each(10, 30), 600), each(0, 1), second(35))
  expect fleet.progress() == 900
}

test "an impossible jump starts the minibus afresh" {
  expect after([(0, 500, 0), (10, 600, 0), (20, 1250, 0)]).progress() == 1250
  expect after([(0, 500, 0), (10, 600, 0), (20, 1251, 0)]).progress() is none
}

test "two trackers can be 500 m apart without a jump" {
  expect after([(0, 500, 0), (10, 600, 0), (11, 1140, 1)]).progress() == 1140
  expect after([(0, 500, 0), (10, 600, 0), (11, 1141, 1)]).progress() is none
}

test "a trip outlasts a short silence, but not a long one" {
  expect after([(0, 500, 0), (10, 600, 0), (190, 800, 0)]).progress() == 800
  expect after([(0, 500, 0), (10, 600, 0), (191, 800, 0)]).progress() is none
}

test "reports still count after the clock is set back" {
  expect after([(3600, 500, 0), (0, 600, 0), (10, 700, 0)]).progress() == 700
}

test "silent minibuses are forgotten" {
  var fleet = after([(0, 500, 0)])
  fleet.forget_silent(second(2100))
  expect fleet.vehicles.size == 1
  fleet.forget_silent(second(2101))
  expect fleet.vehicles.is_empty()
}

test "three trips teach a leg's time, and a trip that two feeds report is only one" {
  var fleet = Fleet.new(town.new())
  route = fleet.network.routes[outbound]
  for plate in ["KDA1", "KDA2", "KDA3"] {
    expect fleet.times.estimate(route, outbound, 1000, 2000, second(0)).longest == 360s
    for step in 0..=12 {
      for feed in 0..2 {
        fleet.accept(report(plate, step * 20, 900 + step * 100), feed, second(step * 20))
      }
    }
  }

  expect fleet.times.estimate(route, outbound, 1000, 2000, second(0)).longest == 230s
}

// Where the minibuses that are remembered at Estate turned, if they did.
fn Fleet.turns(self) -> List<Int?> {
  @history.at(outbound, 3000).map(entry => entry.turned_at.map(place => Int(place)))
}

// Three advances, which end at this place at 10 s.
fn driven_to(east: Int) -> List<(Int, Int, Size)> {
  [(-20, east - 300, 0), (-10, east - 200, 0), (0, east - 100, 0), (10, east, 0)]
}

test "an outcome is dated by its report, and outlasts its minibus" {
  var fleet = after(driven_to(1200) + [(20, 900, 0)])
  fleet.accept(report("KDA1", 30, 800), 0, second(100))
  fleet.forget_silent(second(3000))
  expect fleet.vehicles.is_empty() and fleet.turns() == [1200]
  expect fleet.history.at(outbound, 3000)[0].settled == second(30)
}

test "being matched afresh calls a turn off, and is neither a turn nor an arrival" {
  start = driven_to(2000)
  expect after(start + [(20, 1700, 0), (200, 1600, 0)]).turns() == [2000]
  expect after(start + [(20, 1700, 0), (201, 1600, 0), (210, 1500, 0)]).turns() == []
  expect after(start + [(20, 1300, 0), (30, 1200, 0), (40, 1100, 0)]).turns() == []
  expect after(start + [(191, 2900, 0)]).turns() == []
}

test "a late report isn't one of the two that show a turn, and doesn't come between them" {
  var fleet = after(driven_to(2000) + [(20, 1700, 0)])
  fleet.accept(report("KDA1", each(15, 20), each(1600, 2000)), 0, second(25))
  expect fleet.turns() == []
  fleet.accept(report("KDA1", 30, 1600), 0, second(30))
  expect fleet.turns() == [2000]
}

test "a late report from the last stop calls off no turn, and nor does one after it has counted" {
  var fleet = after(driven_to(2700) + [(20, 2400, 0), (each(15, 20), 3000, 1), (30, 2300, 0)])
  expect fleet.turns() == [2700]
  fleet.accept(report("KDA1", 50, 3000), 0, second(50))
  expect fleet.turns() == [2700]
}

type Number = Int where 1 <= it <= 3
type Hop = Int where -300 <= it <= 300
type Hops = List<(Number, Hop)> where it.size <= 60

test "warnings add, hide, reorder and change no row" (hops: Hops) {
  var fleet = Fleet.new(town.new()), places = [0, 20, 500, 900]
  for plate in ["KDB1", "KDB2"] {
    for step, east in [1500, 1700, 1400, 1300] {
      fleet.accept(report(plate, step * 10 - 40, east), 0, second(step * 10 - 40))
    }
  }

  for step, (number, hop) in hops {
    now = second(step * 10)
    places[number] += hop
    fleet.accept(report("KDA{number}", step * 10, places[number]), 0, now)
    unwarned = Fleet { ..fleet, history: History.new() }
    for stop in 0..fleet.network.stops.size {
      rows = board.picture(fleet, stop, now, 30s).arrivals
      expect rows.map(row => Arrival { ..row, may_turn: none })
        == board.picture(unwarned, stop, now, 30s).arrivals
    }
  }
}
