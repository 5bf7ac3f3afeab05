// The state that the tasks share. No other task runs during one of its calls, so a picture is never
// made from half a report.
must not panic  // A panic here would end the process, and with it every display's updates.

import ./board { Picture }
import ./fleet { Fleet, TooManyPlates }
import ./network { Network }
import ./reports { Plate, Report }

pub shared port Keeper = State { accept, forget_silent, picture }

pub type State { pub readonly fleet: Fleet }

pub fn State.new(take network: Network) -> State { State { fleet: Fleet.new(network) } }

pub fn State.accept(edit self, report: Report, feed: Size, now: Moment) fails TooManyPlates {
  claim @fleet.has_accepted(report, feed, old @fleet)
  claim if (old @fleet).is_late(report, now) { @fleet.has_left_in_place(report.plate, old @fleet) }

  @fleet.accept(report, feed, now)
}

pub fn State.forget_silent(edit self, now: Moment) { @fleet.forget_silent(now) }

// Returns none if no stop has this id.
pub fn State.picture(self, stop_id: Str, now: Moment, lifetime: Duration) -> Picture? {
  claim (result is none) == (@fleet.network.find_stop(stop_id) is none)
  claim if result is some(shown) {
    shown.expires_at == now + lifetime
      and every plate: Plate { shown.arrivals.count(listed => listed.plate == plate) <= 1 }
  }

  claim if result is some(shown) {
    @fleet.network.find_stop(stop_id) is some(stop)
      and shown.stop == @fleet.network.stops[stop].name
      and every listed in shown.arrivals { board.is_honest(listed, @fleet, stop, now) }
      and every listed in shown.arrivals { board.is_fairly_warned(listed, @fleet, stop, now) }
      and every plate, vehicle in @fleet.vehicles {
        if board.is_due(@fleet.network, vehicle, stop, now) {
          shown.arrivals.any(listed => listed.plate == plate)
        }
      }
  }

  board.picture(@fleet, try @fleet.network.find_stop(stop_id), now, lifetime)
}
