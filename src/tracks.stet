// Follows one minibus along one route, and tells going forward from turning back.
part proofs/tracks

import ./geometry { Metres }
import ./witnesses { Witness }

// How far along the route a feed put the minibus.
pub data Mark { metres: Metres, witness: Witness }

// A minibus has to come this far along a route before it counts as driving it.
const proof_metres = 100

// Falling back this far is a turn, and not GPS error. It's less than `proof_metres`, so that a
// minibus has left one direction before it can be seen in the other.
pub const turn_metres = 75

// When a feed is first this far behind the others, either the minibus has turned or that feed lags.
const doubt_metres = 225

// An advance takes a minibus this far beyond its last. One wild position can make an advance, and
// so match the minibus to a route, but it can't make three.
const advance_metres = 100
const least_advances = 3

// How many advances a feed has seen, and the place of the last, or else of its first position.
data Advances { count: Size = 0, last: Metres } where count * advance_metres <= last

fn Advances.after(self, metres: Metres) -> Advances {
  if metres - @last >= advance_metres { Advances { count: @count + 1, last: metres } } else { self }
}

// What one feed has seen. Two trackers on one minibus can disagree by hundreds of metres, so its
// direction is judged by comparing each with itself.
data Trail {
  // Where this feed's account begins: its first position, or its furthest at another feed's turn.
  first_place: Metres,
  // The minibus has to get `proof_metres` beyond this to be going forward. It's `first_place`,
  // unless this feed has since been doubted for being far behind the others.
  baseline: Metres,
  furthest: Metres,
  latest: Witness,
  advances: Advances,
  is_lagging: Bool = false,
  turn: Witness? = none,  // when it saw the minibus turn, until it sees it drive forward again
  // Another feed has seen a turn since this one's last position. So its advances no longer count,
  // and it's dropped if it goes quiet.
  predates_turn: Bool = false,
}

fn Trail.new(mark: Mark) -> Trail {
  Mark { metres, witness } = mark
  advances = Advances { last: metres }
  Trail { first_place: metres, baseline: metres, furthest: metres, latest: witness, advances }
}

// Takes in its feed's next mark, which is no turn.
fn Trail.extend(edit self, mark: Mark) {
  @advances = if @predates_turn {
    Advances { last: mark.metres }
  } else {
    @advances.after(mark.metres)
  }

  @predates_turn = false
  @latest = mark.witness
  @furthest = max(@furthest, mark.metres)
}

// Whether it has a say in where the minibus is, at a new position from this witness.
fn Trail.counts_at(self, witness: Witness) -> Bool {
  @latest.feed == witness.feed or @latest.stands_at(witness.time)
}

pub type Track {
  // Where the minibus joined the route or last turned, for comparing how long it has followed each.
  pub readonly followed_from: Metres,
  // The furthest that the minibus has come, by the feeds that haven't gone quiet. GPS error can't
  // take it back before a stop.
  pub readonly progress: Metres,
  // Whether the minibus has been seen to drive forward since it joined the route or last turned.
  pub readonly is_under_way: Bool = false,
  // The same, but it stays true while a feed that's far behind casts doubt on that.
  pub readonly has_set_off: Bool = false,
  trails: Map<Size, Trail>,  // by feed
}
  claim @followed_from <= @progress
  claim every feed, trail in @trails { trail.latest.feed == feed }

pub fn Track.new(mark: Mark) -> Track {
  trails = Map.of_pairs([(mark.witness.feed, Trail.new(mark))])
  Track { followed_from: mark.metres, progress: mark.metres, trails }
}

pub fn Track.metres_followed(self) -> Metres { @progress - @followed_from }

pub fn Track.covers(self, metres: Metres) -> Bool { @followed_from <= metres <= @progress }

// Returns each feed's number, and the furthest that it has put the minibus.
pub fn Track.furthest_by_feed(self) -> List<(Size, Metres)> {
  @trails.map((feed, trail) => (feed, trail.furthest))
}

// How far a mark is from where its own feed lately had the minibus, or failing that, any feed.
pub fn Track.metres_from(self, mark: Mark) -> Int {
  if @trails.get(mark.witness.feed) is some(own) and own.latest.stands_at(mark.witness.time) {
    return (mark.metres - own.furthest).abs()
  }

  (mark.metres - @progress).abs()
}

pub fn Track.has_turned_at(self, witness: Witness) -> Bool {
  @trails.get(witness.feed)?.turn == witness
}

// Whether this feed has seen the minibus drive forward since it joined the route or last turned.
pub fn Track.has_gone_forward(self, feed: Size) -> Bool {
  @trails.get(feed) is some(trail) and trail.furthest - trail.baseline >= proof_metres
}

// Whether one feed has seen enough advances, since the minibus joined the route or last turned, to
// be sure that it's driving this way.
pub fn Track.is_established(self) -> Bool {
  @trails.any((_, trail) => not trail.predates_turn and trail.advances.count >= least_advances)
}

// Whether a mark shows that the minibus may have turned: it's 75 m behind the furthest that its own
// feed has seen, or it's 225 m behind that of a feed of the last 90 s and its own isn't known to
// lag.
pub spec fn Track.is_reversed_by(self, mark: Mark) -> Bool {
  own = @trails.get(mark.witness.feed) else return @is_far_ahead_of(mark)
  mark.metres <= own.furthest - 75 or (@is_far_ahead_of(mark) and not own.is_lagging)
}

spec fn Track.is_far_ahead_of(self, mark: Mark) -> Bool {
  any _, trail in @trails {
    mark.witness.time - trail.latest.time <= 90s and mark.metres <= trail.furthest - 225
  }
}

// Whether the track remembers that this feed has put the minibus at least this far along, and no
// other has seen a turn since its last position.
pub spec fn Track.remembers(self, metres: Int, feed: Size) -> Bool {
  @trails.get(feed) is some(trail) and trail.furthest >= metres and not trail.predates_turn
}

// Whether the minibus is at least this far along, on this feed's word.
pub spec fn Track.has_reached(self, metres: Int, feed: Size) -> Bool {
  @progress >= metres and @remembers(metres, feed)
}

// Whether it's no further along than it was put by a feed that's at most 90 s old at this time.
pub spec fn Track.is_current_at(self, time: Moment) -> Bool {
  any _, trail in @trails {
    trail.furthest >= @progress and time - trail.latest.time <= 90s
  }
}

// Whether it's exactly as far along as the furthest of a mark, what that mark's feed had seen
// earlier, and what the feeds of the last 90 s had.
spec fn Track.takes_furthest(self, earlier: Track, mark: Mark) -> Bool {
  @progress >= mark.metres
    and (every feed, trail in earlier.trails {
      if has_say(feed, trail, mark) { @progress >= trail.furthest }
    })
    and (@progress == mark.metres or any feed, trail in earlier.trails {
      has_say(feed, trail, mark) and @progress == trail.furthest
    })
}

spec fn has_say(feed: Size, trail: Trail, mark: Mark) -> Bool {
  feed == mark.witness.feed or mark.witness.time - trail.latest.time <= 90s
}

// Whether this track is an earlier one after a mark that's no turn, with nothing forgotten that was
// seen since the last turn.
pub spec fn Track.drives_on(self, earlier: Track, mark: Mark) -> Bool {
  not earlier.is_reversed_by(mark)
    and @takes_furthest(earlier, mark)
    and every feed, trail in earlier.trails {
      if not trail.predates_turn { @remembers(trail.furthest, feed) }
    }
}

// Moves on to a new mark. If the minibus has turned back, the track starts again from there, and
// this returns false.
pub fn Track.advance(edit self, mark: Mark) -> Bool {
  claim if (old self).is_reversed_by(mark) { not @is_under_way } else { result }
  claim if result { @takes_furthest(old self, mark) } else { not @is_under_way }
  claim if @is_under_way { @drives_on(old self, mark) }
  claim @has_reached(mark.metres, mark.witness.feed)
  claim @is_current_at(mark.witness.time)

  Mark { metres, witness } = mark
  @place_by_current_feeds(mark)
  var trail = @trails.get(witness.feed) else Trail.new(mark)
  if trail.furthest - metres >= turn_metres {
    @restart(mark)
    return false
  }

  has_gone_forward = metres - trail.baseline >= proof_metres
  if has_gone_forward { trail.turn = none }
  if @progress - metres >= doubt_metres and not trail.is_lagging {
    // It takes a new 100 m to tell a lag from a turn, unless that's already being counted.
    if trail.turn is none { trail.baseline = metres }
    trail.is_lagging = true
    @is_under_way = false
  } else if has_gone_forward and not @has_turn_against(witness) {
    @is_under_way = true
    @has_set_off = true
  }

  trail.extend(mark)
  @trails[witness.feed] = trail

  // Whichever feed has it furthest on has a say. This step keeps the search short.
  prove @progress <= @trails[witness.feed].furthest or any feed, other in (old self).trails {
    has_say(feed, other, mark)
      and feed != witness.feed
      and @trails.get(feed) is some(kept)
      and kept.furthest == @progress
      and kept.latest == other.latest
  }

  true
}

// Puts the minibus at the furthest of a mark and the trails that count. A quiet feed's trail is
// kept to compare its next position with, unless it's from before a turn.
fn Track.place_by_current_feeds(edit self, mark: Mark) {
  claim @takes_furthest(old self, mark)

  @trails.retain((_, trail) => trail.counts_at(mark.witness) or not trail.predates_turn)
  var furthest = mark.metres, first_place: Metres? = none
  for _, trail in @trails {
    if not trail.counts_at(mark.witness) { continue }
    furthest = max(furthest, trail.furthest)
    first_place = max(first_place else 0, trail.first_place)
  }

  if furthest < @progress {
    // A feed isn't in doubt for being far behind one that has gone quiet.
    for _, edit trail in @trails {
      if furthest - trail.furthest < doubt_metres { trail.baseline = trail.first_place }
    }
  }

  @followed_from = min(min(@followed_from, first_place else furthest), furthest)
  @progress = furthest
}

// The other feeds' furthest points stand until each sees the turn itself, since this may be old
// news from a feed that lags.
fn Track.restart(edit self, mark: Mark) {
  // A feed that's first heard again after a turn is seeing that one, and not a new one.
  is_new_turn = @trails.get(mark.witness.feed) is some(own) and not own.predates_turn
  @trails.retain((_, trail) => trail.latest.overrules(mark.witness))
  @progress = mark.metres
  for _, edit trail in @trails {
    if is_new_turn {
      trail.baseline = trail.furthest
      trail.first_place = trail.furthest
    }

    trail.predates_turn = true
    @progress = max(@progress, trail.furthest)
  }

  @trails[mark.witness.feed] = Trail { ..Trail.new(mark), turn: mark.witness }
  @followed_from = @progress
  @is_under_way = false
  @has_set_off = false
}

// After a turn, a feed that lags still shows the minibus going forward for a while.
fn Track.has_turn_against(self, witness: Witness) -> Bool {
  @trails.any((_, trail) => trail.turn is some(turn) and turn.overrules(witness))
}
