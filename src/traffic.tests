// Drives several minibuses about a winding street, each with two imperfect trackers, and checks the
// displays against where they really are. It uses none of the program's own limits or helpers.
import random
import ./board { Arrival }
import ./network { Network, RoutePlan }
import ./replays { Replay, unnamed }
import ./reports { Plate }
import ./town { degrees }

// The street has a corner every 500 m, and a stop every 1,000 m. A place is metres along it.
const corners = [(0, 0), (500, 0), (900, 300), (900, 800), (1300, 1100), (1700, 800), (2200, 800)]
const stop_places = [0, 1000, 2000, 3000]

fn position(place: Int) -> (Int, Int) {
  piece = min(place / 500, 5)
  (from, to, metres) = (corners[piece], corners[piece + 1], place - piece * 500)
  (from.0 + (to.0 - from.0) * metres / 500, from.1 + (to.1 - from.1) * metres / 500)
}

// Either there's a route each way, or one route goes out, round a block of 1,600 m, and home.
type Layout = two_way | looped

fn Layout.network(self) -> Network {
  stops =
    stop_places.map(place => town.stop("{place}", "Stop", position(place).0, position(place).1))
  out: List<network.Waypoint> = List.filled_by(7, n => {
    if n % 2 == 0 { :stop("{n * 500}") } else { bend(corners[n]) }
  })

  block = [(2600, 800), (2600, 1200), (2200, 1200)].map(bend)
  paths: List<List<network.Waypoint>> = match self {
    :two_way => [out, out.reversed()]
    :looped => [out + block + out.reversed()]
  }

  Network.new(stops, paths.map(path => RoutePlan { name: "9", path })) catch e { panic("{e}") }
}

fn bend(corner: (Int, Int)) -> network.Waypoint { :bend(degrees(corner.1), degrees(corner.0)) }

// How far a minibus has to drive to a stop, or none if it's not going there.
fn Layout.metres_to(self, stop_place: Int, place: Int, heading: Int) -> Int? {
  ahead = (stop_place - place) * heading
  if ahead >= 0 { return ahead }
  if self == :looped and heading > 0 { (3000 - place) + 1600 + (3000 - stop_place) } else { none }
}

fn Layout.metres_to_terminus(self, place: Int) -> Int {
  if self == :two_way { min(place, 3000 - place) } else { place }
}

// The first tracker says where the minibus is, and the second where it was `lag` seconds ago. Each
// is out by up to 14 m each way, and reports at its own interval.
type Interval = Int where 3 <= it <= 15
type Lag = Int where 0 <= it <= 30
type Trackers { intervals: (Interval, Interval), lag: Lag }

// A minibus drives at 10 m/s, and stands when it reaches an end of the street.
type Seconds = Int where 1 <= it <= 150
type Action = drive(Seconds) | turn_and_drive(Seconds) | stand(Seconds)
type Actions = List<Action> where it.size <= 8
type Place = Int where 0 <= it <= 3000
type Driver { start: Place, actions: Actions, trackers: Trackers }

data Truth { place: Int, heading: Int }

// Returns the truth for each second. It ends with a long drive, so that there's always one.
fn Driver.journey(self) -> List<Truth> {
  var truth = Truth { place: @start, heading: if @start < 1500 { 1 } else { -1 } }
  var journey: List<Truth> = [truth]
  for action in @actions + [:drive(120)] {
    if action is :turn_and_drive(_) { truth.heading *= -1 }
    (:drive(seconds) | :turn_and_drive(seconds) | :stand(seconds)) = action
    speed = if action is :stand(_) { 0 } else { 10 }
    for _ in 0..seconds {
      truth.place = (truth.place + truth.heading * speed).clamp(0, 3000)
      journey.push(truth)
    }
  }

  journey
}

type Minibus {
  plate: Plate,
  trackers: Trackers,
  journey: List<Truth>,
  seen_at: Int = 0,        // the second of the first tracker's last report
  turned_at: Int = 0,      // its first report since the minibus last turned
  hidden_at: Int? = none,  // `seen_at`, when the minibus went missing since then
}

fn Minibus.has_turned_unseen(self, now: Int) -> Bool {
  @journey[@seen_at..=now].any(truth => truth.heading != @journey[now].heading)
}

// Sends the reports that are due in this second, and returns whether there were any.
fn Minibus.report(edit self, edit replay: Replay, edit rng: random.Rng, now: Int) -> Bool {
  if now >= @journey.size { return false }
  is_due = [now % @trackers.intervals.0 == 0, now % @trackers.intervals.1 == 1]
  for feed, lag in [0, @trackers.lag] {
    if not is_due[feed] or now < lag { continue }
    (east, north) = position(@journey[now - lag].place)
    (north_error, east_error) = (rng.below(29) - 14, rng.below(29) - 14)
    replay.hear(unnamed(now, east + east_error, north + north_error, feed, @plate))
  }

  if is_due[0] {
    if @has_turned_unseen(now) {
      @turned_at = now
      @hidden_at = none
    }

    @seen_at = now
  }

  is_due.has(true)
}

fn Minibus.check(edit self, layout: Layout, stop_place: Int, shown: [Arrival], now: Int) {
  listed = shown.filter(arrival => arrival.plate == @plate)
  expect listed.size <= 1

  Truth { place, heading } = @journey[@seen_at]
  has_countdown = listed.any(arrival => arrival.status.value is :coming(_))
  is_standing = now >= 130 and @journey[now - 130..=now].all(truth => truth.place == place)
  is_at_terminus =
    @journey[@seen_at..=now].all(truth => layout.metres_to_terminus(truth.place) <= 95)
  if is_at_terminus or is_standing { expect not has_countdown }

  // The rest needs a direction that the first tracker has had the chance to see.
  driven = (place - @journey[@turned_at].place).abs()
  if driven < 150 or @has_turned_unseen(now) { return }

  // GPS error at a corner can put it 90 m short. It may have driven on since the report, and just
  // after a turn, the second tracker's last position can be from a minute before the turn.
  (most_short, most_ahead) = (90, if driven < 800 { 650 } else { 170 })
  if -most_short <= (stop_place - place) * heading <= most_ahead { return }

  // It can wait 60 m beyond the stop, and then creep 40 m, or 20 m more with GPS error.
  is_waiting_here = listed is [here] and here.status.value is :waiting(_) and here.metres == 0
  if is_waiting_here and 0 < (place - stop_place) * heading <= 120 { return }
  to_go = layout.metres_to(stop_place, place, heading)

  // It hasn't passed the stop, and isn't going the other way.
  if listed is [arrival] and arrival.status.value is not :loading(_) {
    expect to_go is some(metres) and -most_short <= metres - arrival.metres <= most_ahead
  }

  // A minibus that's plainly on its way is shown. The second tracker may hide it once, until the
  // first reports again.
  if driven >= 800 and layout.metres_to_terminus(place) >= 800 and to_go is not none {
    if listed.is_empty() {
      expect now != @seen_at and (@hidden_at else @seen_at) == @seen_at
      @hidden_at = @seen_at
    } else if now >= 50 and (place - @journey[now - 50].place).abs() >= 350 {
      // The second tracker can take until here to see it leave a terminus.
      is_leaving = layout.metres_to_terminus(place) < 1000 and listed[0].status.value is :near(_)
      expect has_countdown or is_leaving
    }
  }
}

fn check_traffic(layout: Layout, drivers: [Driver], seed: u64) {
  var replay = Replay.new([], layout.network()), rng = random.new(seed)
  var minibuses = List.filled_by(drivers.size, n => {
    Minibus { plate: "KDA{n}", trackers: drivers[n].trackers, journey: drivers[n].journey() }
  })

  end = minibuses.map(minibus => minibus.journey.size).max() else 0
  for now in 0..=end + 90 {
    for edit minibus in minibuses {
      has_reported = minibus.report(edit replay, edit rng, now)
      is_stale = now == minibus.journey.size + 90
      if not has_reported and not is_stale { continue }
      for stop_place in stop_places {
        shown = replay.arrivals("{stop_place}", now)
        if is_stale {
          expect shown.all(arrival => arrival.plate != minibus.plate)
        } else {
          minibus.check(layout, stop_place, shown, now)
        }
      }
    }
  }
}

test "with GPS error, a lagging tracker and a road that's used twice, no display misleads" (
  layout: Layout,
  drivers: [Driver; 3],
  seed: u64,
) {
  check_traffic(layout, drivers, seed)
}

fn driver(start: Place, actions: Actions, intervals: (Interval, Interval), lag: Lag) -> Driver {
  Driver { start, actions, trackers: Trackers { intervals, lag } }
}

test "a turn that's over doesn't keep a minibus hidden" {
  check_traffic(:two_way, [driver(472, [:turn_and_drive(56), :turn_and_drive(1)], (3, 4), 21)], 0)
}

test "GPS error doesn't give a standing minibus a countdown" (seed: u64) {
  check_traffic(
    :looped,
    [driver(1991, [:turn_and_drive(1), :stand(150), :drive(111)], (12, 5), 0)],
    seed,
  )
}

test "a tracker that replays a zigzag doesn't undo the last turn" (seed: u64) {
  zigzag = driver(528, [:turn_and_drive(67), :turn_and_drive(16), :turn_and_drive(1)], (3, 9), 29)
  check_traffic(:looped, [zigzag], seed)
}

test "a tracker that lags neither takes a minibus back nor puts off its match" (seed: u64) {
  zigzags: Actions = [
    :drive(26),
    :stand(3),
    :drive(12),
    :turn_and_drive(27),
    :turn_and_drive(1),
    :turn_and_drive(8),
    :turn_and_drive(1),
  ]
  check_traffic(
    :looped,
    [driver(0, zigzags, (15, 3), 28), driver(1500, [:drive(137), :turn_and_drive(1)], (3, 11), 27)],
    seed,
  )
}

test "a slow tracker that lags doesn't put off a countdown for long" (seed: u64) {
  check_traffic(:two_way, [driver(0, [], (4, 15), 25)], seed)
}

test "a minibus that waits at the far end of a stage is gone once it has driven off" (
  layout: Layout,
  seed: u64,
) {
  check_traffic(layout, [driver(155, [:drive(90), :stand(101)], (3, 4), 10)], seed)
}
