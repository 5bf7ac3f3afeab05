// Follows one minibus along one route, and tells going forward from turning back.

// How far along the route a feed put the minibus.
pub data Mark { metres: Int, feed: Size }

// A minibus has to come this far along a route before it counts as driving it.
const proof_metres = 100

// Falling back this far is a turn, and not GPS error. It's less than `proof_metres`, so that a
// minibus has left one direction before it can be seen in the other.
const turn_metres = 75

// Two trackers on one minibus can disagree by several seconds of driving. Without this allowance,
// each report from the slower one would look like a turn.
const disagreement_metres = 150

fn Mark.is_beyond(self, other: Mark, metres: Int) -> Bool {
  allowance = if @feed == other.feed { 0 } else { disagreement_metres }
  @metres - other.metres >= metres + allowance
}

pub type Track {
  start: Mark,
  furthest: Mark,
  // Whether the minibus has been seen to drive forward since it joined the route or last turned.
  pub readonly is_under_way: Bool = false,
}

pub fn Track.new(start: Mark) -> Track { Track { start, furthest: start } }

// The furthest that the minibus has come. GPS error can't take it back before a stop.
pub fn Track.progress(self) -> Int { @furthest.metres }

pub fn Track.metres_followed(self) -> Int { @furthest.metres - @start.metres }

// The earliest place on the route where the minibus could be next, unless it has turned.
pub fn Track.earliest_next(self) -> Int { @furthest.metres - turn_metres - disagreement_metres }

// Whether a mark shows that the minibus has turned: it's 75 m back by the feed that saw it get
// furthest, or 225 m by another.
pub spec fn Track.is_reversed_by(self, mark: Mark) -> Bool {
  mark.metres <= @furthest.metres - if mark.feed == @furthest.feed { 75 } else { 225 }
}

// Moves on to a new mark. If the minibus has turned back, the track starts again from there, and
// this returns false.
pub fn Track.advance(edit self, mark: Mark) -> Bool {
  claim result == not (old self).is_reversed_by(mark)
  claim if result { @progress() == max(old @progress(), mark.metres) } else { not @is_under_way }

  if @furthest.is_beyond(mark, turn_metres) {
    self = Track.new(mark)
    return false
  }

  if mark.metres > @furthest.metres { @furthest = mark }
  if mark.is_beyond(@start, proof_metres) { @is_under_way = true }
  true
}
