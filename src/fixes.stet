// A minibus's reported position, and how far it can have come since the one before.
import ./geometry { Point }
import ./witnesses { Witness }

// A report, placed on the map.
pub data Fix { time: Moment, point: Point, feed: Size, route: Text? = none }

pub fn Fix.witness(self) -> Witness { Witness { feed: @feed, time: @time } }

// A move that's further than this speed and this error can explain didn't happen. Two trackers
// can each be out by as much.
const top_metres_per_second = 40
const error_metres = 250

// The most metres that the minibus can have moved between this fix and the next.
pub fn Fix.reach_to(self, next: Fix) -> Int {
  error = if next.feed == @feed { error_metres } else { 2 * error_metres }
  (next.time - @time).seconds() * top_metres_per_second + error
}

// After a longer silence, there's no telling which way a minibus has driven.
const longest_gap = 3m

pub fn Fix.is_long_before(self, next: Fix) -> Bool { next.time - @time > longest_gap }

// Whether the minibus can be followed from this fix to the next. If not, it's matched afresh.
pub fn Fix.can_lead_to(self, next: Fix) -> Bool {
  next.time > @time and not @is_long_before(next) and next.point.is_within(@reach_to(next), @point)
}
