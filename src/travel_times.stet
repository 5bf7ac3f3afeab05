// Remembers how long each leg has taken lately, and estimates from that.
import ./geometry { Metres }
import ./network { Route }

// One minibus's time over one leg of a route.
pub data Lap { route: Size, leg: Size, took: Duration, finished: Moment }

// Traffic changes, so a lap is forgotten after this long, or once there are this many newer ones.
const memory = 45m
const laps_kept = 8

// With fewer laps than this, a leg's range also covers everything from 40 km/h down to 10 km/h.
const laps_trusted = 3
const quickest_per_metre = 90ms
const slowest_per_metre = 360ms

// The next minibus may be a little quicker or slower than any that has been seen.
const margin_percent = 15

pub data Span { shortest: Duration, longest: Duration }

pub fn Span.covering(self, other: Span) -> Span {
  Span { shortest: min(@shortest, other.shortest), longest: max(@longest, other.longest) }
}

// Each list is for a route and a leg, and has its newest lap last.
pub type TravelTimes { laps: Map<(Size, Size), List<Lap>> = Map() }

pub fn TravelTimes.new() -> TravelTimes { TravelTimes {} }

pub fn TravelTimes.record(edit self, lap: Lap) {
  edit laps = @laps.get_or_insert((lap.route, lap.leg), [])
  laps.push(lap)
  if laps.size > laps_kept { laps.remove(0) }
}

// Estimates the time between two distances along a route, which has this index in the network.
pub fn TravelTimes.estimate(
  self,
  route: Route,
  index: Size,
  from: Metres,
  to: Metres,
  now: Moment,
) -> Span {
  var total = Span { shortest: 0s, longest: 0s }
  for leg in 0..route.calls.size - 1 {
    (start, end) = (route.calls[leg].at, route.calls[leg + 1].at)
    metres = min(to, end) - max(from, start)
    if metres <= 0 { continue }
    length = end - start
    whole = @estimate_leg(index, leg, length, now)
    total.shortest += whole.shortest * metres / length
    total.longest += whole.longest * metres / length
  }

  total
}

fn TravelTimes.estimate_leg(self, route: Size, leg: Size, metres: Int, now: Moment) -> Span {
  assumed = Span { shortest: quickest_per_metre * metres, longest: slowest_per_metre * metres }
  laps = @laps.get((route, leg)) else return assumed
  var seen = Span { shortest: forever, longest: 0s }, count = 0
  for lap in laps {
    if (now - lap.finished).abs() > memory { continue }
    count += 1
    seen = seen.covering(Span {
      shortest: lap.took * (100 - margin_percent) / 100,
      longest: lap.took * (100 + margin_percent) / 100,
    })
  }

  if count >= laps_trusted { seen } else { seen.covering(assumed) }
}
