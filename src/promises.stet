// The program's rules, from end to end. Each function here gives reports to the keeper as the feeds
// do, asks for a picture as a display does, and returns whether a rule held. None is ever run. They
// are proved to return true for every network, every earlier state and every report.
import ./board { Picture }
import ./geometry { Point }
import ./keeper { State }
import ./network { Network }
import ./reports { Plate, Report }
import ./stays

// A report, the feed that sent it, and when it arrived.
pub data Heard { report: Report, feed: Size, at: Moment }

// What a display asks for.
pub data Request { stop_id: Text, at: Moment, lifetime: Duration }

spec fn Heard.point(self, network: Network) -> Point {
  network.plane.point(@report.lat, @report.lon)
}

spec fn has_countdown(picture: Picture?, plate: Plate) -> Bool {
  picture is some(shown)
    and any listed in shown.arrivals { listed.plate == plate and listed.status.value is :coming(_) }
}

// Once a minibus has been reported in a loading area, it has no countdown for as long as its
// reports are within 100 m of one. They can be from any feeds, in any order, among other
// minibuses'.
pub fn creeping_gets_no_countdown(
  take state: State,
  first: Heard,
  later: [Heard],
  request: Request,
) -> ProofOnly<Bool> {
  proved require state.fleet.is_news(first.report)
  proved require state.fleet.network.is_in_loading_area(first.point(state.fleet.network))
  proved require every heard in later {
    if heard.report.plate == first.report.plate {
      stays.is_creeping(state.fleet.network, heard.point(state.fleet.network))
    }
  }

  claim result

  plate = first.report.plate
  state.accept(first.report, first.feed, first.at)
  for heard in later {
    invariant identical(state.fleet.network, old state.fleet.network)
    invariant state.fleet.vehicles.get(plate) is some(vehicle) and vehicle.stay is not none

    state.accept(heard.report, heard.feed, heard.at)
  }

  picture = state.picture(request.stop_id, request.at, request.lifetime)
  proof_only(not has_countdown(picture, plate))
}

// Nor does one wild position, however far off, give it a countdown.
pub fn one_wild_position_gets_no_countdown(
  take state: State,
  first: Heard,
  wild: Heard,
  request: Request,
) -> ProofOnly<Bool> {
  proved require state.fleet.is_news(first.report)
  proved require state.fleet.network.is_in_loading_area(first.point(state.fleet.network))
  claim result

  state.accept(first.report, first.feed, first.at)
  state.accept(wild.report, wild.feed, wild.at)
  picture = state.picture(request.stop_id, request.at, request.lifetime)
  proof_only(not has_countdown(picture, first.report.plate))
}
