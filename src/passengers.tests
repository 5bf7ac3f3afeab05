// These tests know where a minibus really is, and check the displays as a passenger would. They use
// none of the program's own limits or helpers.
import random
import ./board
import ./network { StopPlan }
import ./replays { Replay, seen, unnamed }
import ./town

// The main road's stops are the town's first four.
const stops_east = [0, 1000, 2000, 3000]

table Move   | metres: Int | seconds: Int {
  dash_east  | 400         | 30
  east       | 130         | 10
  creep_east | 30          | 10
  stand      | 0           | 40
  creep_west | -30         | 10
  west       | -130        | 10
  dash_west  | -400        | 30
}

type Start = Int where 0 <= it <= 3000

test "whatever a minibus does, no display misleads" (start: Start, moves: List<(Move, Bool)>) {
  var replay = Replay.new(), east: Int = start, now = 0
  replay.hear(unnamed(now, east))
  for (move, is_echoed) in moves {
    if not (0 <= east + move.metres <= 3000) { continue }
    echo = unnamed(now, east, feed: 1)
    east += move.metres
    now += move.seconds
    replay.hear(unnamed(now, east))

    // A second feed passes on the same tracker's reports, late.
    if is_echoed { replay.hear(echo, arrives: now) }

    is_at_terminus = east <= 120 or east >= 2880
    is_well_clear = 700 <= east <= 2300
    for stop, stop_east in stops_east {
      StopPlan { id, name, .. } = town.stops()[stop]
      arrivals = replay.arrivals(id, now)
      expect arrivals.size <= 1
      expect replay.arrivals(id, now + 91) == []

      // A minibus that's plainly on its way is shown. Estate isn't on every route that goes east.
      is_approaching = (stop_east - east) * move.metres > 0
      if move.metres.abs() == 400 and is_well_clear and is_approaching and stop < 3 {
        expect arrivals is [arrival] and arrival.status.value is :coming(_)
      }

      [arrival] = arrivals else continue
      if arrival.status.value is :loading(_) { continue }
      expect not (is_at_terminus and arrival.status.value is :coming(_))
      heading = if arrival.routes[0].to == "Town" { -1 } else { 1 }
      is_waiting_here =
        arrival.status.value is :waiting(place) and place.at == name and arrival.metres == 0

      // It hasn't passed the stop. It can wait 60 m beyond, and then creep 40 m.
      expect (east - stop_east) * heading <= if is_waiting_here { 100 } else { 0 }
      expect move.metres * heading > -100  // It isn't driving the other way.
    }
  }
}

// A countdown at Fork, and the second that it was shown.
data Promise { at_second: Int, countdown: board.Countdown }

test "in steady traffic, with GPS error and short halts, ranges narrow and hold" (seed: u64) {
  var rng = random.new(seed), replay = Replay.new(), now = 0
  var first_widths = List<Int>(), kept = 0, made = 0
  for trip in 0..8 {
    var east = 0, promises = List<Promise>()
    while east < 2000 {
      now += 10
      is_halted = rng.below(10) == 0
      if not is_halted { east += 60 + rng.below(30) }
      replay.hear(unnamed(now, east + rng.below(31) - 15, plate: "KDA{trip}"))
      for arrival in replay.arrivals("fork", now) {
        if arrival.plate == "KDA{trip}" and arrival.status.value is :coming(countdown) {
          promises.push(Promise { at_second: now, countdown })
        }
      }
    }

    replay.hear(unnamed(now + 10, east + 75, plate: "KDA{trip}"))
    first_widths.push(promises[0].countdown.max_minutes - promises[0].countdown.min_minutes)
    made += promises.size
    kept += promises.count(promise => {
      wait = now - promise.at_second
      promise.countdown.min_minutes * 60 <= wait <= promise.countdown.max_minutes * 60
    })
  }

  expect kept * 100 >= made * 90
  expect first_widths[0] >= 9 and first_widths[7] <= 6
}

// A feed has a minibus standing somewhere for a while, perhaps on a named route, and falls silent.
type Midway = Int where 300 <= it <= 2000
type Minutes = Int where 0 <= it <= 70
type Named = unnamed | to_estate | to_school | unheard_of
type LastWords { east: Midway, minutes: Minutes, route: Named }

table Named.text(self) -> Text? {
  :unnamed    => none
  :to_estate  => "46"
  :to_school  => "111"
  :unheard_of => "7"
}

// Another takes over, with a tracker that may be ahead, and the minibus drives on.
type Lead = Int where 0 <= it <= 300
type Speed = Int where 1 <= it <= 12

test "what a feed said before it fell silent stops counting" (
  last: LastWords,
  lead: Lead,
  speed: Speed,
) {
  var replay = Replay.new(), never_heard_it = Replay.new()
  for now in -last.minutes * 60..=0 by 30 {
    replay.hear(seen(now, last.east, name: last.route.text()))
  }

  for now in 10..=400 by 10 {
    east = last.east + lead + speed * now
    if east > 2700 { break }
    replay.hear(unnamed(now, east, feed: 1))
    never_heard_it.hear(unnamed(now, east, feed: 1))
    if now < 150 { continue }
    for stop in town.stops() {
      expect without_ranges(replay.arrivals(stop.id, now))
        == without_ranges(never_heard_it.arrivals(stop.id, now))
    }
  }
}

// The ranges are left out, since they depend on which legs were timed.
fn without_ranges(arrivals: [board.Arrival]) -> List<(List<board.Service>, Bool)> {
  arrivals.map(arrival => (arrival.routes, arrival.status.value is :coming(_)))
}

// After a turn, a second feed may put the minibus anywhere, and the first on a side street.
type Afterward = second_feed(Start) | side_street
type Afterwards = List<Afterward> where it.size <= 18

test "for 90 s, no other feed undoes a turn" (turn: Midway, afterwards: Afterwards) {
  var replay = Replay.new()
  for (now, east) in [(-20, turn - 200), (-10, turn), (0, turn - 80)] {
    replay.hear(unnamed(now, east))
  }

  for index, afterward in afterwards {
    now = (index + 1) * 5
    replay.hear(match afterward {
      :second_feed(east) => unnamed(now, east, feed: 1)
      :side_street => unnamed(now, turn, north: -100)
    })

    for stop in town.stops() {
      for arrival in replay.arrivals(stop.id, now) {
        expect arrival.status.value is :loading(_)
          or arrival.routes.all(route => route.to == "Town")
      }
    }
  }
}
