// Follows one minibus along one route, and tells going forward from turning back.
import ./witnesses { Witness }

// How far along the route a feed put the minibus.
pub data Mark { metres: Int, witness: Witness }

// A minibus has to come this far along a route before it counts as driving it.
const proof_metres = 100

// Falling back this far is a turn, and not GPS error. It's less than `proof_metres`, so that a
// minibus has left one direction before it can be seen in the other.
const turn_metres = 75

// When a feed is first this far behind the others, either the minibus has turned or that feed lags.
const doubt_metres = 225

// What one feed has seen. Two trackers on one minibus can disagree by hundreds of metres, so its
// direction is judged by comparing each with itself.
data Trail { start: Int, furthest: Int, is_lagging: Bool = false }

fn Trail.new(metres: Int) -> Trail { Trail { start: metres, furthest: metres } }

pub type Track {
  start: Int,
  // The furthest that the minibus has come. GPS error can't take it back before a stop.
  pub readonly progress: Int,
  // Whether the minibus has been seen to drive forward since it joined the route or last turned.
  pub readonly is_under_way: Bool = false,
  trails: Map<Size, Trail>,  // by feed
  turn: Witness? = none,
}

pub fn Track.new(mark: Mark) -> Track {
  trails = Map.of_pairs([(mark.witness.feed, Trail.new(mark.metres))])
  Track { start: mark.metres, progress: mark.metres, trails }
}

pub fn Track.metres_followed(self) -> Int { @progress - @start }

// How far a mark is from where its own feed had the minibus, or failing that, any feed.
pub fn Track.metres_from(self, mark: Mark) -> Int {
  (mark.metres - (@trails.get(mark.witness.feed)?.furthest else @progress)).abs()
}

// Whether a mark shows that the minibus may have turned: it's 75 m behind the furthest that its own
// feed has seen, or it's 225 m behind any feed's and its own isn't known to lag.
pub spec fn Track.is_reversed_by(self, mark: Mark) -> Bool {
  trail = @trails.get(mark.witness.feed) else return mark.metres <= @progress - 225
  mark.metres <= trail.furthest - 75 or (mark.metres <= @progress - 225 and not trail.is_lagging)
}

// Moves on to a new mark. If the minibus has turned back, the track starts again from there, and
// this returns false.
pub fn Track.advance(edit self, mark: Mark) -> Bool {
  claim if (old self).is_reversed_by(mark) { not @is_under_way } else { result }
  claim if result { @progress == max(old @progress, mark.metres) } else { not @is_under_way }

  Mark { metres, witness } = mark
  trail = @trails.get(witness.feed) else Trail.new(metres)
  if trail.furthest - metres >= turn_metres {
    self = Track { ..Track.new(mark), turn: witness }
    return false
  }

  // The progress is kept, so that a feed that lags can't bring back a stop that has been passed.
  if @progress - metres >= doubt_metres and not trail.is_lagging {
    @trails[witness.feed] = Trail { ..Trail.new(metres), is_lagging: true }
    @is_under_way = false
    return true
  }

  @trails[witness.feed] = Trail { ..trail, furthest: max(trail.furthest, metres) }
  @progress = max(@progress, metres)

  // After a turn, a feed that lags still shows the minibus going forward for a while.
  is_overruled = @turn is some(turn) and turn.overrules(witness)
  if metres - trail.start >= proof_metres and not is_overruled { @is_under_way = true }
  true
}
