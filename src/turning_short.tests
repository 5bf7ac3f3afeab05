// Crews that turn short, from their reports to the warnings on a display.
import json
import ./board { Arrival, Picture, Warning }
import ./fleet { Fleet }
import ./network { Network }
import ./reports { Plate, Report }
import ./town { second }

// A minibus reports from each of its places, 10 s apart.
data Drive {
  plate: Plate,
  start: Int,
  places: List<Int>,
  north: Int = 0,
  name: Text? = "46",
  feed: Size = 0,
}

// Returns the places from this one to each of those in turn, a step apart.
fn path(from: Int, ends: [Int], step: Int = 100) -> List<Int> {
  var places: List<Int> = [from], east = from
  for end in ends {
    while east != end {
      east += (end - east).clamp(-step, step)
      places.push(east)
    }
  }

  places
}

// It goes from 400 m to each of these places in turn, at 100 m a report.
fn drive(plate: Plate, start: Int, ends: [Int]) -> Drive {
  Drive { plate, start, places: path(400, ends) }
}

fn a() -> Drive { drive("A", 0, [2000, 1500]) }
fn b() -> Drive { drive("B", 100, [2000, 1500]) }
fn c() -> Drive { drive("C", 200, [3000]) }
fn x() -> Drive { drive("X", 1000, [2700]) }

fn Drive.named(self, name: Text?) -> Drive { Drive { ..self, name } }

type Morning { drives: List<Drive>, fleet: Fleet, next_second: Int = 0 }

fn Morning.new(drives: [Drive], network: Network = town.new()) -> Morning {
  Morning { drives: copy drives, fleet: Fleet.new(network) }
}

// Hears the reports up to a second, and returns what a stop shows then.
fn Morning.picture(edit self, stop_id: Str, now: Int) -> Picture {
  for at in @next_second..=now {
    for Drive { plate, start, places, north, name, feed } in @drives {
      if (at - start) % 10 != 0 { continue }
      east = places.get((at - start) / 10) else continue
      report = Report { ..town.report(plate, at, east), lat: town.degrees(north), route: name }
      @fleet.accept(report, feed, second(at))
    }
  }

  @next_second = now + 1
  stop = @fleet.network.find_stop(stop_id) else panic("the town has no such stop")
  board.picture(@fleet, stop, second(now), 30s)
}

fn Morning.row(edit self, stop_id: Str, now: Int) -> Arrival? {
  @picture(stop_id, now).arrivals.first_where(row => row.plate == "X")
}

fn Morning.warning(edit self, stop_id: Str, now: Int) -> Warning? {
  (@row(stop_id, now) else panic("X isn't listed")).may_turn
}

fn warning(drives: [Drive], stop_id: Str = "estate", now: Int = 1010) -> Warning? {
  var morning = Morning.new(drives)
  morning.warning(stop_id, now)
}

fn after(stop: Str, turned: Int, of: Int) -> Warning { Warning { after: stop, turned, of } }

test "two turns warn the stop beyond, until the minibus is past where they turned" {
  var morning = Morning.new([a(), b(), c(), x()])
  for now in 1010..=1230 {
    row = morning.row("estate", now) else panic("X isn't listed")
    expect row.status.value is :coming(_)
    expect row.may_turn == if now < 1180 { after("Fork", 2, 3) } else { none }
    expect morning.row("fork", now)?.may_turn is none
  }
}

test "a warning is sent as may_turn, and other rows have no such field" {
  var morning = Morning.new([a(), b(), c(), x()])
  expect json.encode(morning.picture("estate", 1010))
    .contains(`"may_turn":{"after":"Fork","turned":2,"of":3}`)
  sent = json.encode(morning.picture("fork", 1010))
  expect sent.contains("coming") and not sent.contains("may_turn")
}

test "a loading minibus has the warning as soon as the second turn counts" {
  var morning = Morning.new([a(), b(), Drive { plate: "X", start: 0, places: List.filled(31, 20) }])
  for now in [299, 300] {
    expect morning.row("estate", now)?.status.value is some(:loading(_))
    expect morning.warning("estate", now) == if now < 300 { none } else { after("Fork", 2, 2) }
  }
}

test "one minibus isn't enough" {
  expect warning([a(), Drive { ..a(), start: 500 }, x()]) is none
  expect warning([a(), Drive { ..a(), start: 25, feed: 1 }, x()]) is none
  expect warning([a(), b(), drive("A", 600, [3000]), x()]) is none
}

test "a turn counts though a second feed is 25 s behind" {
  expect warning([a(), Drive { ..a(), start: 25, feed: 1 }, b(), x()]) == after("Fork", 2, 2)
}

test "a wild position, a silence and a turn by the end of the route aren't turning short" {
  silent = drive("B", 100, [2000])
  wild = Drive { ..silent, places: silent.places + [1650, 2200, 2300, 2400, 2500] }
  expect warning([a(), each(wild, silent, drive("B", 100, [2800, 2300])), x()]) is none
}

test "the earliest turn names the stop, and counts only until it's left behind" {
  var morning = Morning.new([a(), drive("B", 100, [1200, 700]), c(), x()])
  for now in 1010..=1230 {
    expect morning.warning("estate", now) == if now < 1100 { after("Market", 2, 3) } else { none }
    expect morning.row("fork", now)?.may_turn is none
  }
}

test "a turn before any stop is after the terminus" {
  expect warning([a(), drive("B", 100, [800, 400]), x()]) == after("Town", 2, 2)
}

test "the ninth minibus to get through pushes out the first turn" {
  others = List.filled_by(9, n => drive("C{n}", 200 + n * 10, [3000]))
  expect warning(others[..8] + [a(), b(), x()]) == after("Fork", 2, 10)
  expect warning(others + [a(), b(), x()]) is none
}

test "a turn is forgotten after an hour" {
  drives = [a(), b(), Drive { ..x(), start: 3750 }]
  expect warning(drives, "estate", 3800) == after("Fork", 2, 2)
  expect warning(drives, "estate", 3801) is none
}

// X is for School, after two minibuses with no name have made this drive.
fn school_warning(ends: [Int]) -> Warning? {
  unnamed = [drive("A", 0, ends).named(none), drive("B", 100, ends).named(none)]
  warning(unnamed + [x().named("111")], "school")
}

test "a turn on a shared road counts for each route, and one beyond it doesn't" {
  expect school_warning([1200, 700]) == after("Market", 2, 2)
  expect school_warning([3000, 1500]) is none
}

test "a row with two routes takes the warning with more turns, or else the first route's" {
  on_46 = [drive("A", 0, [1200, 700]), drive("B", 0, [1200, 700])]
  on_111 = List.filled_by(3, n => drive("C{n}", 0, [800, 400]).named("111"))
  unnamed = x().named(none)
  expect warning(on_111[..2] + [unnamed], "fork") == after("Town", 2, 2)
  expect warning(on_46 + on_111[..2] + [unnamed], "fork") == after("Market", 2, 2)
  expect warning(on_46 + on_111 + [unnamed], "fork") == after("Town", 3, 3)
  expect warning([on_46[0], on_111[0], unnamed], "fork") is none
}

test "reaching a stop on one route doesn't clear a turn short of it on another" {
  turning = with_b([drive("A", 0, [1200, 700]).named("111")])
  again = with_b([drive("A", 500, [3000])])
  expect warning(turning + again + [x().named("111")], "fork") == after("Market", 2, 2)
  expect warning(turning + again + [x()], "fork") is none
}

test "on a route that calls at a stop twice, the warning is for the next call" {
  turning = ["A", "B"].map(plate => drive(plate, 0, [2400, 2000]))
  drives = (turning + [x()]).map(each_drive => each_drive.named("9"))
  var morning = Morning.new(drives, Network.new(town.stops(), [town.loop_route()]))
  expect morning.warning("market", 1060) is none
  expect morning.warning("market", 1070) == after("Fork", 2, 2)
}

test "a turn stays behind when a tracker that lags has the minibus before it" {
  lagging = Drive { plate: "X", start: 1185, places: [1500, 1600, 1700], feed: 1 }
  var morning = Morning.new([a(), b(), drive("X", 1000, [2200]), lagging])
  expect morning.warning("estate", 1205) is none
}

fn a_at(places: [Int]) -> Drive { Drive { ..a(), places: copy places } }

// The same minibus's next reports.
fn Drive.then(self, places: [Int], north: Int = 0) -> Drive {
  Drive { ..self, start: @start + 10 * @places.size, places: copy places, north }
}

// A makes these drives, and B does the same 100 s later.
fn with_b(drives: [Drive]) -> List<Drive> {
  drives + drives.map(first => Drive { ..first, plate: "B", start: first.start + 100 })
}

fn homeward_x() -> Drive { Drive { ..x(), places: path(2600, [300]) } }

test "one wild position is no turn on the way home" {
  driving = path(400, [2000]) + [1650] + path(2200, [3000])
  standing = path(400, [1500]) + [1500; 6] + [1350] + [1500; 6] + path(1600, [3000])
  var morning = Morning.new(with_b([a_at(each(driving, standing))]) + [homeward_x()])
  row = morning.row(each("town", "market"), 1010) else panic("X isn't listed")
  expect row.status.value is :coming(_) and row.may_turn is none
}

// Whether Estate warns X of two turns after Market. If not, it has no warning at all.
fn warns(drives: [Drive]) -> Bool {
  found = warning(with_b(drives) + [x()])
  expect found is none or found == after("Market", 2, 2)
  found is not none
}

test "a turn takes three advances" {
  expect warns([a_at(path(1300, [1600, 1100]))])
  expect not warns([a_at(path(1400, [1600, 1100]))])
}

test "an advance is measured from the last one" {
  expect warns([a_at(path(1300, [1600], 50) + path(1500, [1100]))])
  expect not warns([a_at(path(1300, [1600], 60) + path(1500, [1100]))])
}

test "the advances are counted again from a report that falls back" {
  expect warns([a_at(path(400, [1000]) + [750] + path(1200, [1400, 900]))])
  expect not warns([a_at(path(400, [1000]) + [750] + path(1200, [1300, 800]))])
}

test "each feed counts its own advances" {
  (sent, counts) = each((4, true), (3, false))
  places = path(1100, [1600, 1100])
  first = a_at(places[..sent])
  expect warns([first, Drive { ..first.then(places[sent..]), feed: 1 }]) == counts
}

test "a minibus that's seen in the last stop's yard didn't turn short" {
  (north, expected) = each((100, none), (130, some(after("Fork", 2, 2))))
  out = drive("A", 0, [2700])
  yard = out.then([3000], north)
  expect warning(with_b([out, yard, yard.then(path(2400, [2000]))]) + [x()]) == expected
}

test "one wild position where two routes part is no turn on the one that isn't taken" {
  (east, north) = each((2150, 0), (2500, -200), (2500, 150))
  out = drive("A", 0, [2400]).named(none)
  wild = out.then([east], north)
  drives = with_b([out, wild, wild.then(path(2600, [3000, 1500]))])
  expect warning(drives + [x().named("111")], "school") is none
}

// A crew drives out to a place, and then turns back or goes silent. A second tracker may follow it,
// some seconds behind and some metres out.
type Crew = Int where 0 <= it <= 12
type Hundreds = Int where 7 <= it <= 29
type Lag = Int where 1 <= it <= 29
type Offset = Int where -40 <= it <= 40
type Rest = Int where 0 <= it <= 600
type Shift { crew: Crew, out_to: Hundreds, turns: Bool, tracker: (Lag, Offset)?, rest: Rest }
type Shifts = List<Shift> where it.size <= 20

// What really came of a crew at a stop, and the second by which the ticket's rules can tell.
data Fact { crew: Int, stop: Int, turned_at: Int?, second: Int }

// Town, Market, Fork and Estate, and the places from which they're reached.
const stop_names = ["Town", "Market", "Fork", "Estate"]
const reached_from = [0, 880, 1880, 2780]

fn Shift.facts(self, start: Int) -> List<Fact> {
  place = @out_to * 100
  var facts = List<Fact>()
  for stop in 1..=3 {
    if place >= reached_from[stop] {
      steps = (reached_from[stop] - 400).ceil_div(100)
      facts.push(Fact { crew: @crew, stop, turned_at: none, second: start + steps * 10 })
    } else if @turns {
      facts.push(Fact { crew: @crew, stop, turned_at: place, second: start + @out_to * 10 })
    }
  }

  facts
}

// A slow model of the warning for a minibus at `east`, from all that has ever happened.
fn true_warning(facts: [Fact], stop: Int, east: Int, now: Int) -> Warning? {
  var latest = List<Fact>()
  for _, fact in reverse facts {
    if fact.stop == stop and latest.all(later => later.crew != fact.crew) { latest.push(fact) }
  }

  kept = latest.first_items(10).filter(fact => now - fact.second <= 3600)
  places = kept.filter_map(fact => fact.turned_at).filter(place => east <= place + 100).sorted()
  [earliest, _, ..] = places else return none
  name = stop_names[reached_from.count(from => from <= earliest) - 1]
  after(name, places.size, places.size + kept.count(fact => fact.turned_at is none))
}

fn check_shifts(shifts: [Shift]) {
  var drives = List<Drive>(), facts = List<Fact>(), now = 0
  for index, shift in shifts {
    // A crew that goes out again soon takes long enough to be matched afresh.
    if shifts[..index].last_items(2).any(earlier => earlier.crew == shift.crew) { now += 200 }
    var trip = drive("K{shift.crew}", now, [shift.out_to * 100])
    if shift.turns {
      trip.places += List.filled_by(4, n => shift.out_to * 100 - (n + 1) * 120)
    }

    drives.push(trip)
    if shift.tracker is some((lag, offset)) {
      places = trip.places.map(east => east + offset)
      drives.push(Drive { ..trip, start: now + lag, places, feed: 1 })
    }

    facts += shift.facts(now)
    now += trip.places.size * 10 + 60 + shift.rest
  }

  // X drives the whole route, while Y loads for the way back, on which nobody has turned.
  route = List.filled_by(24, n => 350 + n * 100)
  drives.push(Drive { plate: "X", start: now, places: route })
  drives.push(Drive { plate: "Y", start: now, places: List.filled(24, 3000) })
  var morning = Morning.new(drives)
  for step in 1..route.size {
    (at, east) = (now + step * 10, route[step])
    for stop, id in ["town", "market", "fork", "estate"] {
      rows = morning.picture(id, at).arrivals
      expect rows.first_where(row => row.plate == "Y")?.may_turn == none
      if east < stop * 1000 {
        expect morning.warning(id, at) == true_warning(facts, stop, east, at)
      }
    }
  }
}

test "with a second tracker that lags, the warnings tell what crews really did" (shifts: Shifts) {
  check_shifts(shifts)
}

test "the same holds on a morning that's busier than a stop remembers" (tracker: (Lag, Offset)?) {
  check_shifts(List.filled_by(20, n => {
    Shift { crew: n % 13, out_to: 7 + n * 7 % 23, turns: n % 5 != 0, tracker, rest: 0 }
  }))
}
