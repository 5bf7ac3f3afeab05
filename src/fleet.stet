// All the minibuses that the feeds have reported, and what their trips have taught.
import ./fixes { Fix }
import ./geometry { Metres }
import ./network { Network }
import ./reports { Plate, Report }
import ./travel_times { TravelTimes }
import ./vehicles { Vehicle }
import ./warnings { History }

// A tracker may report seldom while the engine is off, and its minibus is still loading or parked.
const forget_after = 35m

const max_plates_per_feed = 50_000

pub type TooManyPlates {}

pub TooManyPlates is Shown {
  fn text(self) -> LogLine {
    "its plate is new, and this feed already has {max_plates_per_feed}"
  }
}

pub type Fleet {
  pub readonly network: Network,
  pub readonly vehicles: Map<Plate, Vehicle> = Map(),
  pub readonly times: TravelTimes = TravelTimes.new(),
  pub readonly history: History = History.new(),
  plates_by_feed: Map<Size, Int> = Map(),
}
  claim every _, vehicle in @vehicles { vehicle.belongs_to(@network) }
  claim every _, vehicle in @vehicles { vehicle.is_placed(@network) }

  // A minibus that was last seen at a terminus hasn't left it, and so doesn't count as moving.
  claim every _, vehicle in @vehicles { vehicle.keeps_visit(none, @network) }

  // No feed can fill the memory with minibuses.
  claim every feed: Size { first_reported_by(feed, @vehicles) <= 50_000 }
  claim every feed: Size {
    (@plates_by_feed.get(feed) else 0) == first_reported_by(feed, @vehicles)
  }

spec fn first_reported_by(feed: Size, known: Map<Plate, Vehicle>) -> Int {
  known.values().count(vehicle => vehicle.first_feed == feed)
}

pub spec fn Fleet.has_room_for(self, plate: Plate, feed: Size) -> Bool {
  @vehicles.has(plate) or first_reported_by(feed, @vehicles) < 50_000
}

// Whether a report is newer than what's known of its minibus, and there's room for that minibus.
pub spec fn Fleet.is_news(self, report: Report, feed: Size) -> Bool {
  @has_room_for(report.plate, feed)
    and if @vehicles.get(report.plate) is some(known) { report.time > known.last.time }
}

// Whether a report is no newer than one of its minibus that's still fresh.
pub spec fn Fleet.is_late(self, report: Report, now: Moment) -> Bool {
  @vehicles.get(report.plate) is some(known)
    and report.time <= known.last.time
    and now - 90s <= known.last.time <= now + 15s
}

pub fn Fleet.new(take network: Network) -> Fleet { Fleet { network } }

// A report affects only its own minibus, which moves on to it unless it's late or has no room.
pub spec fn Fleet.has_accepted(self, report: Report, feed: Size, before: Fleet) -> Bool {
  identical(@network, before.network)
    and (every other: Plate {
      other == report.plate or identical(@vehicles.get(other), before.vehicles.get(other))
    })
    and if before.has_room_for(report.plate, feed) {
      (not before.is_news(report, feed) and @has_left_in_place(report.plate, before))
        or @has_taken(report, feed, before.vehicles.get(report.plate))
    } else {
      identical(self, before)
    }
}

pub spec fn Fleet.has_left_in_place(self, plate: Plate, before: Fleet) -> Bool {
  @vehicles.get(plate) is some(vehicle)
    and before.vehicles.get(plate) is some(earlier)
    and vehicle.differs_only_in_signs(earlier)
    and identical(@history, before.history)
}

// Whether the report's minibus has moved on to it, from the state that it had before.
pub spec fn Fleet.has_taken(self, report: Report, feed: Size, before: Vehicle?) -> Bool {
  vehicle = @vehicles.get(report.plate) else return false
  vehicle.last.time == report.time
    and vehicle.last.feed == feed
    and vehicle.first_feed == (before?.first_feed else feed)
    and vehicle.last.point == @network.plane.point(report.lat, report.lon)
    and vehicle.keeps_visit(before?.visit, @network)
    and vehicle.keeps_sightings(before?.sightings, @network)
    and vehicle.drives_on(before, @network)
}

// Takes in a report from the feed with this number. Of all the feeds' positions, the newest counts.
pub fn Fleet.accept(edit self, report: Report, feed: Size, now: Moment) {
  // A report is never lost, unless the minibus has one that's at least as new, or there's no room.
  claim succeeds == (old self).has_room_for(report.plate, feed)
  claim if succeeds {
    @vehicles.get(report.plate) is some(vehicle) and vehicle.last.time >= report.time
  }

  claim @has_accepted(report, feed, old self)
  claim if (old self).is_late(report, now) { @has_left_in_place(report.plate, old self) }

  // Whichever feed it's from, its outcomes go under its own plate.
  claim every route: Size, call: Metres {
    every entry in @history.at(route, call) {
      entry.plate == report.plate or (old @history).at(route, call).has(entry)
    }
  }

  point = @network.plane.point(report.lat, report.lon)
  fix = Fix { time: report.time, point, feed, route: report.route }
  if edit @vehicles.get(report.plate) is some(vehicle) {
    // The last fix can be newer and yet not fresh, if this machine's clock has been set back.
    if fix.time <= vehicle.last.time and reports.is_fresh(vehicle.last.time, now) {
      return vehicle.read_sign(fix)
    }

    if vehicle.last.can_lead_to(fix) {
      findings = vehicle.observe(@network, fix)
      for lap in findings.laps { @times.record(lap) }
      for outcome in findings.outcomes { @history.record(report.plate, outcome, report.time) }
      return
    }
  } else {
    edit plates = @plates_by_feed.get_or_insert(feed, 0)
    if plates >= max_plates_per_feed { fail TooManyPlates {} }
    plates += 1
  }

  @vehicles[report.plate] = Vehicle.new(@network, fix, @vehicles.get(report.plate))
}

// A stale minibus is off the displays long before it's forgotten.
pub fn Fleet.forget_silent(edit self, now: Moment) {
  claim every plate, vehicle in old @vehicles {
    if now - 35m <= vehicle.last.time <= now + 35m { identical(@vehicles.get(plate), vehicle) }
  }

  claim every _, vehicle in @vehicles { now - vehicle.last.time <= 35m }

  @vehicles.retain((_, vehicle) => (now - vehicle.last.time).abs() <= forget_after)
  @plates_by_feed = count_by_feed(@vehicles)
}

fn count_by_feed(known: Map<Plate, Vehicle>) -> Map<Size, Int> {
  claim every feed: Size { (result.get(feed) else 0) == first_reported_by(feed, known) }

  var counts = Map<Size, Int>()
  for _, vehicle in known { counts.increment(vehicle.first_feed) }
  counts
}
