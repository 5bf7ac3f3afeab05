// All the minibuses that the feeds have reported, and what their trips have taught.
import ./network { Network }
import ./reports { Plate, Report }
import ./travel_times { TravelTimes }
import ./vehicles { Fix, Vehicle }

// After a longer silence, there's no telling what a minibus did in between.
const longest_gap = 3m

// A silent minibus is kept until no report that's still fresh could continue its trip.
const forget_after = 5m

pub type Fleet {
  pub readonly network: Network,
  pub readonly vehicles: Map<Plate, Vehicle> = Map(),
  pub readonly times: TravelTimes = TravelTimes.new(),
}
  claim every _, vehicle in @vehicles { vehicle.belongs_to(@network) }

  // No minibus that was last seen at a terminus counts as moving.
  claim every _, vehicle in @vehicles {
    if @network.is_in_loading_area(vehicle.last.point) { vehicle.activity is not :moving }
  }

pub fn Fleet.new(take network: Network) -> Fleet { Fleet { network } }

// Takes in a report from the feed with this number. Of all the feeds' reports, the newest counts.
pub fn Fleet.accept(edit self, report: Report, feed: Size, now: Moment) {
  // A report is never lost, unless the minibus has one that's at least as new.
  claim @vehicles.get(report.plate) is some(vehicle) and vehicle.last.time >= report.time

  point = @network.plane.point(report.lat, report.lon)
  fix = Fix { time: report.time, point, feed, route: report.route }
  if edit @vehicles.get(report.plate) is some(vehicle) {
    // The last fix can be newer and yet not fresh, if this machine's clock has been set back.
    if fix.time <= vehicle.last.time and reports.is_fresh(vehicle.last.time, now) { return }
    if could_follow(vehicle.last, fix) {
      for lap in vehicle.observe(@network, fix) { @times.record(lap) }
      return
    }
  }

  @vehicles[report.plate] = Vehicle.new(@network, fix, @vehicles.get(report.plate)?.stay)
}

fn could_follow(last: Fix, next: Fix) -> Bool {
  0s < next.time - last.time <= longest_gap
    and next.point.is_within(last.reach_to(next), last.point)
}

// This only frees memory. A stale minibus is off the displays long before.
pub fn Fleet.forget_silent(edit self, now: Moment) {
  @vehicles.retain((_, vehicle) => (now - vehicle.last.time).abs() <= forget_after)
}
