// Crews that turn short, from their reports to the warnings on a display.
import json
import ./board { Arrival, Warning }
import ./network { Network }
import ./replays { Replay, Seen, followed_by, main_road, path }
import ./reports { Plate }
import ./town

// It goes from 400 m to each of these places in turn, at 100 m a report.
fn drive(plate: Plate, start: Int, ends: [Int], feed: Size = 0, name: Text? = "46") -> List<Seen> {
  main_road().reports(path(400, ends), start, feed: feed, plate: plate, name: name)
}

// A and B turn short at Fork, C gets through, and X is the one that passengers are waiting for.
fn a(start: Int = 0, feed: Size = 0) -> List<Seen> { drive("A", start, [2000, 1500], feed) }
fn b() -> List<Seen> { drive("B", 100, [2000, 1500]) }
fn c() -> List<Seen> { drive("C", 200, [3000]) }
fn x(name: Text? = "46") -> List<Seen> { drive("X", 1000, [2700], name: name) }

fn Replay.x_at(edit self, stop_id: Str, now: Int) -> Arrival? {
  @arrivals(stop_id, now).first_where(row => row.plate == "X")
}

fn Replay.warning(edit self, stop_id: Str, now: Int) -> Warning? {
  (@x_at(stop_id, now) else panic("X isn't listed")).may_turn
}

// X's warning, by default when it's first listed.
fn warning(script: [Seen], stop_id: Str = "estate", now: Int = 1010) -> Warning? {
  Replay.new(script).warning(stop_id, now)
}

fn may_turn(after: Str, turned: Int, of: Int) -> Warning { Warning { after, turned, of } }

test "two turns warn the stop beyond, until the minibus is past where they turned" {
  var replay = Replay.new(a() + b() + c() + x())
  for now in 1010..=1230 {
    row = replay.x_at("estate", now) else panic("X isn't listed")
    expect row.status.value is :coming(_)
    expect row.may_turn == if now < 1180 { may_turn("Fork", 2, 3) } else { none }
    expect replay.x_at("fork", now)?.may_turn is none
  }
}

test "a warning is sent as may_turn, and other rows have no such field" {
  var replay = Replay.new(a() + b() + c() + x())
  expect json.encode(replay.picture("estate", 1010))
    .contains(`"may_turn":{"after":"Fork","turned":2,"of":3}`)
  sent = json.encode(replay.picture("fork", 1010))
  expect sent.contains("coming") and not sent.contains("may_turn")
}

test "a loading minibus has the warning as soon as the second turn counts" {
  var replay = Replay.new(a() + b() + main_road().reports(List.filled(31, 20), plate: "X"))
  for now in [299, 300] {
    expect replay.x_at("estate", now)?.status.value is some(:loading(_))
    expect replay.warning("estate", now) == if now < 300 { none } else { may_turn("Fork", 2, 2) }
  }
}

test "one minibus isn't enough" {
  expect warning(a() + a(start: 500) + x()) is none
  expect warning(a() + a(start: 25, feed: 1) + x()) is none
  expect warning(a() + b() + drive("A", 600, [3000]) + x()) is none
}

test "a turn counts though a second feed is 25 s behind" {
  expect warning(a() + a(start: 25, feed: 1) + b() + x()) == may_turn("Fork", 2, 2)
}

test "a wild position, a silence and a turn by the end of the route aren't turning short" {
  silent = drive("B", 100, [2000])
  wild = followed_by(silent, [1650, 2200, 2300, 2400, 2500])
  expect warning(a() + each(wild, silent, drive("B", 100, [2800, 2300])) + x()) is none
}

test "the earliest turn names the stop, and counts only until it's left behind" {
  var replay = Replay.new(a() + drive("B", 100, [1200, 700]) + c() + x())
  for now in 1010..=1230 {
    expect replay.warning("estate", now) == if now < 1100 { may_turn("Market", 2, 3) } else { none }
    expect replay.x_at("fork", now)?.may_turn is none
  }
}

test "a turn before any stop is after the terminus" {
  expect warning(a() + drive("B", 100, [800, 400]) + x()) == may_turn("Town", 2, 2)
}

test "the ninth minibus to get through pushes out the first turn" {
  others = List.filled_by(9, n => drive("C{n}", 200 + n * 10, [3000]))
  expect warning(others[..8].join([]) + a() + b() + x()) == may_turn("Fork", 2, 10)
  expect warning(others.join([]) + a() + b() + x()) is none
}

test "a turn is forgotten after an hour" {
  script = a() + b() + drive("X", 3750, [2700])
  expect warning(script, "estate", 3800) == may_turn("Fork", 2, 2)
  expect warning(script, "estate", 3801) is none
}

// X is for School, after two minibuses with no name have made this drive.
fn school_warning(ends: [Int]) -> Warning? {
  warning(with_b(drive("A", 0, ends, name: none)) + x("111"), "school")
}

test "a turn on a shared road counts for each route, and one beyond it doesn't" {
  expect school_warning([1200, 700]) == may_turn("Market", 2, 2)
  expect school_warning([3000, 1500]) is none
}

test "a row with two routes takes the warning with more turns, or else the first route's" {
  on_46 = [drive("A", 0, [1200, 700]), drive("B", 0, [1200, 700])]
  on_111 = List.filled_by(3, n => drive("C{n}", 0, [800, 400], name: "111"))
  expect warning(on_111[..2].join([]) + x(none), "fork") == may_turn("Town", 2, 2)
  expect warning((on_46 + on_111[..2]).join([]) + x(none), "fork") == may_turn("Market", 2, 2)
  expect warning((on_46 + on_111).join([]) + x(none), "fork") == may_turn("Town", 3, 3)
  expect warning(on_46[0] + on_111[0] + x(none), "fork") is none
}

test "reaching a stop on one route doesn't clear a turn short of it on another" {
  turning = with_b(drive("A", 0, [1200, 700], name: "111"))
  again = with_b(drive("A", 500, [3000]))
  expect warning(turning + again + x("111"), "fork") == may_turn("Market", 2, 2)
  expect warning(turning + again + x(), "fork") is none
}

test "on a route that calls at a stop twice, the warning is for the next call" {
  turning = ["A", "B"].flat_map(plate => drive(plate, 0, [2400, 2000], name: "9"))
  var replay = Replay.new(turning + x("9"), Network.new(town.stops(), [town.loop_route()]))
  expect replay.warning("market", 1060) is none
  expect replay.warning("market", 1070) == may_turn("Fork", 2, 2)
}

test "a turn stays behind when a tracker that lags has the minibus before it" {
  lagging = main_road().reports([1500, 1600, 1700], start: 1185, feed: 1, plate: "X")
  expect warning(a() + b() + drive("X", 1000, [2200]) + lagging, "estate", 1205) is none
}

// A makes these reports, and B does the same 100 s later.
fn with_b(script: [Seen]) -> List<Seen> {
  script + script.map(first => Seen { ..first, plate: "B", second: first.second + 100 })
}

test "one wild position is no turn on the way home" {
  driving = path(400, [2000]) + [1650] + path(2200, [3000])
  standing = path(400, [1500]) + [1500; 6] + [1350] + [1500; 6] + path(1600, [3000])
  homeward = main_road().reports(path(2600, [300]), start: 1000, plate: "X")
  var replay = Replay.new(with_b(main_road().reports(each(driving, standing))) + homeward)
  row = replay.x_at(each("town", "market"), 1010) else panic("X isn't listed")
  expect row.status.value is :coming(_) and row.may_turn is none
}

// Whether Estate warns X of two turns after Market. If not, it has no warning at all.
fn warns(script: [Seen]) -> Bool {
  found = warning(with_b(script) + x())
  expect found is none or found == may_turn("Market", 2, 2)
  found is not none
}

test "a turn takes three advances" {
  expect warns(main_road().reports(path(1300, [1600, 1100])))
  expect not warns(main_road().reports(path(1400, [1600, 1100])))
}

test "an advance is measured from the last one" {
  expect warns(main_road().reports(path(1300, [1600], 50) + path(1500, [1100])))
  expect not warns(main_road().reports(path(1300, [1600], 60) + path(1500, [1100])))
}

test "the advances are counted again from a report that falls back" {
  expect warns(main_road().reports(path(400, [1000]) + [750] + path(1200, [1400, 900])))
  expect not warns(main_road().reports(path(400, [1000]) + [750] + path(1200, [1300, 800])))
}

test "each feed counts its own advances" {
  (sent, counts) = each((4, true), (3, false))
  script = main_road().reports(path(1100, [1600, 1100]))
  expect warns(script[..sent] + script[sent..].map(later => Seen { ..later, feed: 1 })) == counts
}

test "a minibus that's seen in the last stop's yard didn't turn short" {
  (north, expected) = each((100, none), (130, some(may_turn("Fork", 2, 2))))
  to_yard = followed_by(drive("A", 0, [2700]), [3000], north)
  expect warning(with_b(followed_by(to_yard, path(2400, [2000]))) + x()) == expected
}

test "one wild position where two routes part is no turn on the one that isn't taken" {
  (east, north) = each((2150, 0), (2500, -200), (2500, 150))
  to_wild = followed_by(drive("A", 0, [2400], name: none), [east], north)
  expect warning(with_b(followed_by(to_wild, path(2600, [3000, 1500]))) + x("111"), "school")
    is none
}

// A crew drives out to a place, and then turns back or goes silent. A second tracker may follow it,
// some seconds behind and some metres out.
type Crew = Int where 0 <= it <= 12
type Hundreds = Int where 7 <= it <= 29
type Lag = Int where 1 <= it <= 29
type Offset = Int where -40 <= it <= 40
type Rest = Int where 0 <= it <= 600
type Shift { crew: Crew, out_to: Hundreds, turns: Bool, tracker: (Lag, Offset)?, rest: Rest }
type Shifts = List<Shift> where it.size <= 20

// What really came of a crew at a stop, and the second by which the keeper can tell.
data Fact { crew: Int, stop: Int, turned_at: Int?, second: Int }

// Town, Market, Fork and Estate, and the places from which they're reached.
const stop_names = ["Town", "Market", "Fork", "Estate"]
const reached_from = [0, 880, 1880, 2780]

fn Shift.facts(self, start: Int) -> List<Fact> {
  place = @out_to * 100
  var facts = List<Fact>()
  for stop in 1..=3 {
    if place >= reached_from[stop] {
      steps = (reached_from[stop] - 400).ceil_div(100)
      facts.push(Fact { crew: @crew, stop, turned_at: none, second: start + steps * 10 })
    } else if @turns {
      facts.push(Fact { crew: @crew, stop, turned_at: place, second: start + @out_to * 10 })
    }
  }

  facts
}

// A slow model of the warning for a minibus at `east`, from all that has ever happened.
fn true_warning(facts: [Fact], stop: Int, east: Int, now: Int) -> Warning? {
  var latest = List<Fact>()
  for _, fact in reverse facts {
    if fact.stop == stop and latest.all(later => later.crew != fact.crew) { latest.push(fact) }
  }

  kept = latest.first_items(10).filter(fact => now - fact.second <= 3600)
  places = kept.filter_map(fact => fact.turned_at).filter(place => east <= place + 100).sorted()
  [earliest, _, ..] = places else return none
  name = stop_names[reached_from.count(from => from <= earliest) - 1]
  may_turn(name, places.size, places.size + kept.count(fact => fact.turned_at is none))
}

fn check_shifts(shifts: [Shift]) {
  var script = List<Seen>(), facts = List<Fact>(), now = 0
  for index, shift in shifts {
    // A crew that goes out again soon takes long enough to be matched afresh.
    if shifts[..index].last_items(2).any(earlier => earlier.crew == shift.crew) { now += 200 }
    var places = path(400, [shift.out_to * 100])
    if shift.turns {
      places += List.filled_by(4, n => shift.out_to * 100 - (n + 1) * 120)
    }

    plate: Plate = "K{shift.crew}"
    script += main_road().reports(places, now, plate: plate)
    if shift.tracker is some((lag, offset)) {
      script += main_road()
        .reports(places.map(east => east + offset), now + lag, feed: 1, plate: plate)
    }

    facts += shift.facts(now)
    now += places.size * 10 + 60 + shift.rest
  }

  // X drives the whole route, while Y loads for the way back, on which nobody has turned.
  route = List.filled_by(24, n => 350 + n * 100)
  script += main_road().reports(route, now, plate: "X")
  script += main_road().reports(List.filled(24, 3000), now, plate: "Y")
  var replay = Replay.new(script)
  for step in 1..route.size {
    (at, east) = (now + step * 10, route[step])
    for stop, id in ["town", "market", "fork", "estate"] {
      rows = replay.arrivals(id, at)
      expect rows.first_where(row => row.plate == "Y")?.may_turn == none
      if east < stop * 1000 {
        expect replay.warning(id, at) == true_warning(facts, stop, east, at)
      }
    }
  }
}

test "with a second tracker that lags, the warnings tell what crews really did" (shifts: Shifts) {
  check_shifts(shifts)
}

test "the same holds on a morning that's busier than a stop remembers" (tracker: (Lag, Offset)?) {
  check_shifts(List.filled_by(20, n => {
    Shift { crew: n % 13, out_to: 7 + n * 7 % 23, turns: n % 5 != 0, tracker, rest: 0 }
  }))
}
