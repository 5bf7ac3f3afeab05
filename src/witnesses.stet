// Settles a disagreement between two feeds. One may be running behind the other, so what it says
// can be older news, even though its report is newer.

// A feed that saw something, and when.
pub data Witness { feed: Size, time: Moment }

// What a feed saw stands for as long as its report is fresh, unless it sees otherwise itself.
const stands_for = 90s

pub fn Witness.stands_at(self, time: Moment) -> Bool { time - @time <= stands_for }

pub fn Witness.overrules(self, later: Witness) -> Bool {
  later.feed != @feed and @stands_at(later.time)
}
