// The state that the tasks share. No other task runs during one of its calls, so a picture is never
// made from half a report.
import ./board { Picture }
import ./fleet { Fleet }
import ./network { Network }
import ./reports { Report }

pub shared port Keeper = State { accept, forget_silent, find_stop, picture }

pub type State { fleet: Fleet }

pub fn State.new(take network: Network) -> State { State { fleet: Fleet.new(network) } }

pub fn State.accept(edit self, report: Report, feed: Size, now: Moment) {
  @fleet.accept(report, feed, now)
}

pub fn State.forget_silent(edit self, now: Moment) { @fleet.forget_silent(now) }

pub fn State.find_stop(self, id: Str) -> Size? { @fleet.network.find_stop(id) }

pub fn State.picture(self, stop: Size, now: Moment, lifetime: Duration) -> Picture {
  board.picture(@fleet, stop, now, lifetime)
}
